#!/usr/bin/env node
// Any name or note keeps to its own place. Here each is a letter that the page never uses, so every
// place that shows one can be found, whatever draws it, and other texts can be tried there.
import assert from "node:assert/strict"
import { joined } from "./support/server.mjs"
import { accented, admin, browser, check, found, give, label, lay, mabel, planFor, screensOf } from "./support/town.mjs"

const marker = "Ж", mason = await joined("mason", marker), builder = await joined("builder", marker)
await admin.send("people/set_role", { id: mason.id, role: "admin" })
const id = await found(marker, mason), { town, stone, crew, people } = screensOf(id)
for (const course of [1, 2]) await lay(builder, id, course)
await give(id, builder, 5, mason)
await builder.send("diary/write", { id, note: marker })

async function showPlanForm(width, typed) {
  const id = await found("Old")
  await browser.show(mabel, width, [`/towers/${id}/plan`, "form"])
  await browser.type(".card input", typed)
  return id
}

const places = {
  "the town": width => browser.show(mason, width, town),
  "a stone's card": width => browser.show(mason, width, stone),
  "a builder's screen": width => browser.show(builder, width, [`/towers/${id}`, ".diary"]),
  "the chalking screen": width => browser.show(mason, width, [`/towers/${id}/design`, "hgroup"]),
  "erasing": width => browser.show(mason, width, [`/towers/${id}`, label("Erase"), "dialog[open]"]),
  "the crew": width => browser.show(mason, width, [...crew.slice(0, 2), "td .person small"]),
  "an allowance": width => browser.show(mason, width, [...crew.slice(0, 2), label(`Change ${marker}`), "dialog[open]"]),
  "People": width => browser.show(mason, width, people),
  "a plan that was overtaken": async width => {
    const id = await showPlanForm(width, "Mine")
    await mabel.send("oversight/change_plan", { id, change: { was: planFor("Old"), now: planFor(marker) } })
    await browser.follow("form .primary", ".field-error button")
  },
  "a plan that can't be saved": async width => {
    await admin.send("oversight/take_over", { id: await showPlanForm(width, marker) })
    await browser.follow(".unsaved button")
  },
  "a renaming that was overtaken": async width => {
    const rename = (was, now) =>
      admin.send("people/rename", { id: builder.id, change: { was: { name: was }, now: { name: now } } })
    await rename(marker, "Old")
    await browser.show(mason, width, ["/people", label("Rename builder@"), "dialog[open]"])
    await browser.type("dialog input", "Mine")
    await rename("Old", marker)
    await browser.follow("dialog .primary", ".field-error button")
  },
}

// Letters and digits that run either way, a bracket, each control of direction, and paragraph ends.
const pieces = [..."\u05D0\u0627\u06611(\u200F\u202A\u202B\u202C\u202D\u202E\u2066\u2067\u2068\u2069\u2029\u0085\n"]
const scramblers = pieces.flatMap(first => pieces.map(second => `${first}x${second}`)).concat("\u05D0")

// These pile up, down and sideways.
const heaps = [accented(16) + "\u0323\u0324\u0325".repeat(16), "\u0915" + "\u093E".repeat(99)]

for (const [place, show] of Object.entries(places)) {
  await check(`any text keeps to its own place on ${place}`, async width => {
    await show(width)
    assert.ok(await browser.call("markTyped", marker), "it shows none")
    if (width === 1280) assert.equal(await browser.call("findScrambling", scramblers), undefined)
    for (const heap of heaps) {
      await browser.call("retype", heap)
      assert.equal(await browser.call("countStrayInk", await browser.picture()), 0, `${heap[0]} strays`)
      assert.ok(!(await browser.call("scrollsSideways")), `${heap[0]} widens it`)
    }
  })
}

await browser.close()
process.exit()
