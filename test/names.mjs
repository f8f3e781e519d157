#!/usr/bin/env node
// Names and notes keep to their own place. This goes by what Chromium draws, from left to right.
import assert from "node:assert/strict"
import { startBrowser } from "./support/chromium.mjs"
import { joined, signedIn, startServer } from "./support/server.mjs"

const browser = startBrowser()
await startServer()
const admin = await signedIn("admin"), mabel = await joined("mabel", "mabel")
await admin.send("people/set_role", { id: mabel.id, role: "mason" })

const planFor = name => ({ name, ground: Array(20).fill(true), height: 2, bell_left: 0, bell_weight: 20, allowance: 9 })
const found = (name, mason = mabel) => mason.send("towers/found", { plan: planFor(name) })

const lay = (builder, id, course) => builder.send("building/lay", { id, place: { course, left: 0, width: 4 } })

function give(id, builder, stones, mason = mabel) {
  const change = { was: { stones: null }, now: { stones } }
  return mason.send("crew/set_allowance", { id, builder_id: builder.id, change })
}

async function check(what, steps) {
  for (const width of [360, 1280]) {
    try {
      await steps(width)
    } catch (error) {
      console.error(`failed at ${width} pixels: ${what}\n${error.message}`)
      process.exitCode = 1
    }
  }
}

const sentences = async selector => (await browser.call("read", selector)).map(lines => lines.join(" "))
const label = text => `[aria-label^="${text}"]`

const screensOf = id => ({
  town: ["/", ".towers"],
  stone: [`/towers/${id}`, label("Inspect stone 1"), ":has(.inspected):has(.diary)"],
  crew: [`/towers/${id}`, "[role=tab]:last-of-type", "td .person"],
  people: ["/people", ".list"],
})

const sarah = await joined("sarah", "\u05E9\u05E8\u05D4"), eve = await joined("eve", "Eve\u202E")
const stAnnes = await found("St. Anne's")
await lay(sarah, stAnnes, 1)
browser.setClock(Date.now() + 5 * 60_000)
await give(stAnnes, sarah, 5)
await give(stAnnes, eve, 20)

await check("a name runs its own way, and leaves the words around it alone", async width => {
  await browser.show(mabel, width, screensOf(stAnnes).stone)
  assert.deepEqual((await sentences(".diary p")).slice(0, 2), [
    "mabel gave Eve 20 stones a day.",
    "mabel gave \u05D4\u05E8\u05E9 5 stones a day.",
  ])
  assert.deepEqual(await sentences(".inspected .byline p"), ["Laid by \u05D4\u05E8\u05E9, 5 minutes ago"])
})

await joined("fay", "ann (ann@example.com)\u202E")
await joined("gus", "ann (ann@example.com)")

await check("an address on People reads forward, on a line of its own", async width => {
  await browser.show(admin, width, ["/people", ".list"])
  assert.deepEqual((await browser.call("read", ".list li > div")).slice(-2), [
    ["ann (ann@example.com)", "fay@example.com", "builder"],
    ["ann (ann@example.com)", "gus@example.com", "builder"],
  ])
})

const accented = times => "Z" + "\u0301\u0308\u0302".repeat(times)
const zed = await joined("zed", accented(33)), streaked = await found(accented(19))
await lay(zed, streaked, 1)
await zed.send("diary/write", { id: streaked, note: accented(33) })

await check("a heap of accents draws on no other line, row or control", async width => {
  for (const [name, screen] of Object.entries(screensOf(streaked))) {
    await browser.show(mabel, width, screen)
    assert.ok(await browser.call("markTyped", "Z\\p{M}+"), `${name} shows it`)
    assert.equal(await browser.call("countStrayInk", await browser.picture()), 0, `it strays on ${name}`)
  }
})

// The tower's name has the letters that reach furthest up, down and sideways.
const ordinary = ["Nguyễn Thị Ánh", "น้ำผึ้ง"], reaching = "j Ễ Ậ ĩ f", marked = await found(reaching)
for (const [i, name] of ordinary.entries()) {
  const builder = await joined(`ordinary${i}`, name)
  await lay(builder, marked, i + 1)
  await builder.send("diary/write", { id: marked, note: name })
}

await check("ordinary names show with all their marks", async width => {
  for (const [name, screen] of Object.entries(screensOf(marked))) {
    await browser.show(mabel, width, screen)
    await browser.call("markTyped", [...ordinary, reaching].join("|"))
    const shown = await browser.call("countInk", await browser.picture())
    await browser.call("unclip")
    assert.ok(shown > 0, `${name} shows it`)
    assert.equal(shown, await browser.call("countInk", await browser.picture()), `it's cut off on ${name}`)
  }
})

// From here on, every name and note is a letter that the page never uses. So each place that shows
// one can be found, whatever draws it, and other texts can be tried there.
const marker = "Ж", mason = await joined("mason", marker), builder = await joined("builder", marker)
await admin.send("people/set_role", { id: mason.id, role: "admin" })
const id = await found(marker, mason), { town, stone, crew, people } = screensOf(id)
for (const course of [1, 2]) await lay(builder, id, course)
await give(id, builder, 5, mason)
await builder.send("diary/write", { id, note: marker })

async function showPlanForm(width, typed) {
  const id = await found("Old")
  await browser.show(mabel, width, [`/towers/${id}/plan`, "form"])
  await browser.type(".card input", typed)
  return id
}

const places = {
  "the town": width => browser.show(mason, width, town),
  "a stone's card": width => browser.show(mason, width, stone),
  "a builder's screen": width => browser.show(builder, width, [`/towers/${id}`, ".diary"]),
  "the chalking screen": width => browser.show(mason, width, [`/towers/${id}/design`, "hgroup"]),
  "erasing": width => browser.show(mason, width, [`/towers/${id}`, label("Erase"), "dialog[open]"]),
  "the crew": width => browser.show(mason, width, [...crew.slice(0, 2), "td .person small"]),
  "an allowance": width => browser.show(mason, width, [...crew.slice(0, 2), label(`Change ${marker}`), "dialog[open]"]),
  "People": width => browser.show(mason, width, people),
  "a plan that was overtaken": async width => {
    const id = await showPlanForm(width, "Mine")
    await mabel.send("oversight/change_plan", { id, change: { was: planFor("Old"), now: planFor(marker) } })
    await browser.follow("form .primary", ".field-error button")
  },
  "a plan that can't be saved": async width => {
    await admin.send("oversight/take_over", { id: await showPlanForm(width, marker) })
    await browser.follow(".unsaved button")
  },
  "a renaming that was overtaken": async width => {
    const rename = (was, now) =>
      admin.send("people/rename", { id: builder.id, change: { was: { name: was }, now: { name: now } } })
    await rename(marker, "Old")
    await browser.show(mason, width, ["/people", label("Rename builder@"), "dialog[open]"])
    await browser.type("dialog input", "Mine")
    await rename("Old", marker)
    await browser.follow("dialog .primary", ".field-error button")
  },
}

// Letters and digits that run either way, a bracket, each control of direction, and paragraph ends.
const pieces = [..."\u05D0\u0627\u06611(\u200F\u202A\u202B\u202C\u202D\u202E\u2066\u2067\u2068\u2069\u2029\u0085\n"]
const scramblers = pieces.flatMap(first => pieces.map(second => `${first}x${second}`)).concat("\u05D0")

// These pile up, down and sideways.
const heaps = [accented(16) + "\u0323\u0324\u0325".repeat(16), "\u0915" + "\u093E".repeat(99)]

for (const [place, show] of Object.entries(places)) {
  await check(`any text keeps to its own place on ${place}`, async width => {
    await show(width)
    assert.ok(await browser.call("markTyped", marker), "it shows none")
    if (width === 1280) assert.equal(await browser.call("findScrambling", scramblers), undefined)
    for (const heap of heaps) {
      await browser.call("retype", heap)
      assert.equal(await browser.call("countStrayInk", await browser.picture()), 0, `${heap[0]} strays`)
      assert.ok(!(await browser.call("scrollsSideways")), `${heap[0]} widens it`)
    }
  })
}

await browser.close()
process.exit()
