// This runs in the page, and says where its letters are really drawn, which a scene can't see.

// Each screen opens at the time that the script has set, however slow the machine is.
Date.now = () => opensAt + Math.floor(performance.now())

// The server draws the first screen, and the page's script has taken over once it makes a call.
let hasTakenOver = false
const realFetch = fetch
window.fetch = (...args) => {
  hasTakenOver = true
  return realFetch(...args)
}

const all = selector => [...document.querySelectorAll(selector)]
function has(selector) { return hasTakenOver && all(selector).length > 0 }
function click(selector) { all(selector)[0].dispatchEvent(new MouseEvent("click", { bubbles: true })) }
function selectText(selector) { all(selector)[0].focus(); all(selector)[0].select() }
function wholeSize() { return [innerWidth, document.documentElement.scrollHeight] }
function settle() { for (const animation of document.getAnimations()) animation.cancel() }

// A dialog covers the rest.
const front = () => all("dialog[open]")[0] ?? document.body

function textNodesIn(element) {
  const walker = document.createTreeWalker(element, NodeFilter.SHOW_TEXT), nodes = []
  while (walker.nextNode()) nodes.push(walker.currentNode)
  return nodes.filter(node => node.parentElement.checkVisibility() && !node.parentElement.closest(".sr-only"))
}

function lettersIn(element) {
  const range = new Range()
  return textNodesIn(element).flatMap(node => [...node.data.matchAll(/[^\s\p{Cc}\p{Cf}\p{M}]/gu)].map(found => {
    range.setStart(node, found.index)
    range.setEnd(node, found.index + found[0].length)
    const isTyped = node.parentElement.matches(".typed")
    return { letter: found[0], box: range.getBoundingClientRect(), isTyped }
  })).filter(it => it.box.width > 0)
}

// The letters a line at a time, each from left to right.
function linesOf(element) {
  const middle = it => (it.box.top + it.box.bottom) / 2, lines = []
  for (const it of lettersIn(element).sort((a, b) => middle(a) - middle(b))) {
    if (lines.length > 0 && middle(it) < lines.at(-1)[0].box.bottom) lines.at(-1).push(it)
    else lines.push([it])
  }
  return lines.map(line => line.sort((a, b) => a.box.left - b.box.left))
}

// Each match's lines, with a space wherever there's a gap.
function read(selector) {
  const spelled = line => line.map((it, i) => (i > 0 && it.box.left - line[i - 1].box.right > 2 ? " " : "") + it.letter)
  return all(selector).map(element => linesOf(element).map(line => spelled(line).join("")))
}

// Paints what someone typed in a color that nothing else has, and returns how many places show it.
function markTyped(pattern) {
  for (const node of textNodesIn(front())) {
    const parts = node.data.split(new RegExp(`(${pattern})`, "u"))
    if (parts.length === 1) continue
    node.replaceWith(...parts.map((part, i) => {
      if (i % 2 === 0) return part
      const span = Object.assign(document.createElement("span"), { className: "typed", textContent: part })
      span.style.color = "#f0f"
      return span
    }))
  }
  return all(".typed").length
}

function retype(text) { for (const span of all(".typed")) span.textContent = text }

// Tries each text in every marked place, and says if one changes how the words around it read.
function findScrambling(texts) {
  const blockOf = it => (getComputedStyle(it).display.startsWith("inline") ? blockOf(it.parentElement) : it)
  const blocks = [...new Set(all(".typed").map(span => blockOf(span.parentElement)))]
  const reading = block => linesOf(block).flat().map(it => (it.isTyped ? "*" : it.letter)).join("").replace(/\*+/g, "*")
  const expected = blocks.map(reading)
  for (const text of texts) {
    retype(text)
    const wrong = blocks.map(reading).find((found, i) => found !== expected[i])
    if (wrong) return `${escape(text)} gives ${wrong}`
  }
}

// The pixels of a picture that have that color.
async function inkIn(picture) {
  const decoded = atob(picture), bytes = new Uint8Array(decoded.length).map((_, i) => decoded.charCodeAt(i))
  const image = await createImageBitmap(new Blob([bytes]))
  const canvas = new OffscreenCanvas(image.width, image.height).getContext("2d", { willReadFrequently: true })
  canvas.drawImage(image, 0, 0)
  const { data } = canvas.getImageData(0, 0, image.width, image.height), ink = []
  for (let at = 0; at < data.length; at += 4) {
    if (Math.min(data[at], data[at + 2]) - data[at + 1] > 80) {
      ink.push({ x: ((at / 4) % image.width) + 0.5, y: Math.floor(at / 4 / image.width) + 0.5 })
    }
  }
  return ink
}

async function countInk(picture) { return (await inkIn(picture)).length }

// How many of them are off their own line or circle, or on another letter or a control.
async function countStrayInk(picture) {
  const isIn = ({ x, y }, box, slack) =>
    box.left - slack < x && x < box.right + slack && box.top - slack < y && y < box.bottom + slack
  const own = all(".typed").flatMap(span => [...(span.closest(".avatar") ?? span).getClientRects()])
  const controls = [...front().querySelectorAll("button, input, progress")].filter(it => !it.querySelector(".typed"))
  const others = lettersIn(front()).filter(it => !it.isTyped).map(it => it.box)
    .concat(controls.map(it => it.getBoundingClientRect()))
  const isStray = dot => !own.some(box => isIn(dot, box, box.height / 2)) || others.some(box => isIn(dot, box, -2))
  return (await inkIn(picture)).filter(isStray).length
}

function scrollsSideways() {
  return all("html, dialog, .card, :has(> table)").some(it => it.scrollWidth > it.clientWidth)
}

// Stops anything from cutting off what was typed, to see what that had hidden.
function unclip() {
  for (const element of all(":has(.typed)")) {
    if (element.offsetHeight < 100) element.style.overflow = "visible"
  }
}
