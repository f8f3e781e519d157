#!/usr/bin/env node
// Awkward names keep to their own place. This goes by what Chromium draws, from left to right.
import assert from "node:assert/strict"
import { joined } from "./support/server.mjs"
import { accented, admin, browser, check, found, give, lay, mabel, screensOf } from "./support/town.mjs"

const sentences = async selector => (await browser.call("read", selector)).map(lines => lines.join(" "))

const sarah = await joined("sarah", "\u05E9\u05E8\u05D4"), eve = await joined("eve", "Eve\u202E")
const stAnnes = await found("St. Anne's")
await lay(sarah, stAnnes, 1)
browser.setClock(Date.now() + 5 * 60_000)
await give(stAnnes, sarah, 5)
await give(stAnnes, eve, 20)

await check("a name runs its own way, and leaves the words around it alone", async width => {
  await browser.show(mabel, width, screensOf(stAnnes).stone)
  assert.deepEqual((await sentences(".diary p")).slice(0, 2), [
    "mabel gave Eve 20 stones a day.",
    "mabel gave \u05D4\u05E8\u05E9 5 stones a day.",
  ])
  assert.deepEqual(await sentences(".inspected .byline p"), ["Laid by \u05D4\u05E8\u05E9, 5 minutes ago"])
})

await joined("fay", "ann (ann@example.com)\u202E")
await joined("gus", "ann (ann@example.com)")

await check("an address on People reads forward, on a line of its own", async width => {
  await browser.show(admin, width, ["/people", ".list"])
  assert.deepEqual((await browser.call("read", ".list li > div")).slice(-2), [
    ["ann (ann@example.com)", "fay@example.com", "builder"],
    ["ann (ann@example.com)", "gus@example.com", "builder"],
  ])
})

const zed = await joined("zed", accented(33)), streaked = await found(accented(19))
await lay(zed, streaked, 1)
await zed.send("diary/write", { id: streaked, note: accented(33) })

await check("a heap of accents draws on no other line, row or control", async width => {
  for (const [name, screen] of Object.entries(screensOf(streaked))) {
    await browser.show(mabel, width, screen)
    assert.ok(await browser.call("markTyped", "Z\\p{M}+"), `${name} shows it`)
    assert.equal(await browser.call("countStrayInk", await browser.picture()), 0, `it strays on ${name}`)
  }
})

// The tower's name has the letters that reach furthest up, down and sideways.
const ordinary = ["Nguyễn Thị Ánh", "น้ำผึ้ง"], reaching = "j Ễ Ậ ĩ f", marked = await found(reaching)
for (const [i, name] of ordinary.entries()) {
  const builder = await joined(`ordinary${i}`, name)
  await lay(builder, marked, i + 1)
  await builder.send("diary/write", { id: marked, note: name })
}

await check("ordinary names show with all their marks", async width => {
  for (const [name, screen] of Object.entries(screensOf(marked))) {
    await browser.show(mabel, width, screen)
    await browser.call("markTyped", [...ordinary, reaching].join("|"))
    const shown = await browser.call("countInk", await browser.picture())
    await browser.call("unclip")
    assert.ok(shown > 0, `${name} shows it`)
    assert.equal(shown, await browser.call("countInk", await browser.picture()), `it's cut off on ${name}`)
  }
})

await browser.close()
process.exit()
