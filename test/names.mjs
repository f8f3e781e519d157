#!/usr/bin/env node
// Names and notes keep to their own place. This goes by what Chromium draws, from left to right.
import assert from "node:assert/strict"
import { startBrowser } from "./support/chromium.mjs"
import { joined, signedIn, startServer } from "./support/server.mjs"

const browser = startBrowser()
await startServer()
const admin = await signedIn("admin"), mabel = await joined("mabel", "mabel")
await admin.send("people/set_role", { id: mabel.id, role: "mason" })

function found(name) {
  const plan = { name, ground: Array(20).fill(true), height: 2, bell_left: 0, bell_weight: 20, allowance: 9 }
  return mabel.send("towers/found", { plan })
}

const lay = (builder, id, course) => builder.send("building/lay", { id, place: { course, left: 0, width: 4 } })

function give(id, builder, stones) {
  const change = { was: { stones: null }, now: { stones } }
  return mabel.send("crew/set_allowance", { id, builder_id: builder.id, change })
}

async function check(what, steps) {
  for (const width of [360, 1280]) {
    try {
      await steps(width)
    } catch (error) {
      console.error(`failed at ${width} pixels: ${what}\n${error.message}`)
      process.exitCode = 1
    }
  }
}

const sentences = async selector => (await browser.call("read", selector)).map(lines => lines.join(" "))
const label = text => `[aria-label^="${text}"]`

const screensOf = id => ({
  town: ["/", ".towers"],
  stone: [`/towers/${id}`, label("Inspect stone 1"), ":has(.inspected):has(.diary)"],
  crew: [`/towers/${id}`, "[role=tab]:last-of-type", "td .person"],
  people: ["/people", ".list"],
})

const sarah = await joined("sarah", "\u05E9\u05E8\u05D4"), eve = await joined("eve", "Eve\u202E")
const stAnnes = await found("St. Anne's")
await lay(sarah, stAnnes, 1)
await give(stAnnes, sarah, 5)
await give(stAnnes, eve, 20)

await check("a name runs its own way, and leaves the words around it alone", async width => {
  await browser.show(mabel, width, screensOf(stAnnes).stone)
  assert.deepEqual((await sentences(".diary p")).slice(0, 2), [
    "mabel gave Eve 20 stones a day.",
    "mabel gave \u05D4\u05E8\u05E9 5 stones a day.",
  ])
  assert.deepEqual(await sentences(".inspected .byline p"), ["Laid by \u05D4\u05E8\u05E9, 5 minutes ago"])
})

await joined("fay", "ann (ann@example.com)\u202E")
await joined("gus", "ann (ann@example.com)")

await check("an address on People reads forward, on a line of its own", async width => {
  await browser.show(admin, width, ["/people", ".list"])
  assert.deepEqual((await browser.call("read", ".list li > div")).slice(-2), [
    ["ann (ann@example.com)", "fay@example.com", "builder"],
    ["ann (ann@example.com)", "gus@example.com", "builder"],
  ])
})

const accented = times => "Z" + "\u0301\u0308\u0302".repeat(times)
const zed = await joined("zed", accented(33)), streaked = await found(accented(19))
await lay(zed, streaked, 1)
await zed.send("diary/write", { id: streaked, note: accented(33) })

await check("a heap of accents draws on no other line, row or control", async width => {
  for (const [name, screen] of Object.entries(screensOf(streaked))) {
    await browser.show(mabel, width, screen)
    assert.ok(await browser.call("markTyped", "Z\\p{M}+"), `${name} shows it`)
    assert.equal(await browser.call("countStrayInk", await browser.picture()), 0, `it strays on ${name}`)
  }
})

const ordinary = ["Nguyễn Thị Ánh", "น้ำผึ้ง"], marked = await found(ordinary.join(" "))
for (const [i, name] of ordinary.entries()) {
  const builder = await joined(`ordinary${i}`, name)
  await lay(builder, marked, i + 1)
  await builder.send("diary/write", { id: marked, note: name })
}

async function assertWhole(where) {
  const shown = await browser.call("countInk", await browser.picture())
  await browser.call("unclip")
  assert.ok(shown > 0, `${where} shows it`)
  assert.equal(shown, await browser.call("countInk", await browser.picture()), `it's cut off on ${where}`)
}

await check("ordinary names show with all their marks", async width => {
  for (const [name, screen] of Object.entries(screensOf(marked))) {
    await browser.show(mabel, width, screen)
    await browser.call("markTyped", ordinary.join("|"))
    await assertWhole(name)
  }
})

await browser.close()
process.exit()
