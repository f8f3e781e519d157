// A town with an admin and a mason, and a browser to look at it with.
import { startBrowser } from "./chromium.mjs"
import { joined, signedIn, startServer } from "./server.mjs"

export const browser = startBrowser()
await startServer()
export const admin = await signedIn("admin"), mabel = await joined("mabel", "mabel")
await admin.send("people/set_role", { id: mabel.id, role: "mason" })

export const planFor = name => ({ name, ground: Array(20).fill(true), height: 2, bell_left: 0, bell_weight: 20, allowance: 9 })
export const found = (name, mason = mabel) => mason.send("towers/found", { plan: planFor(name) })

export const lay = (builder, id, course) => builder.send("building/lay", { id, place: { course, left: 0, width: 4 } })

export function give(id, builder, stones, mason = mabel) {
  const change = { was: { stones: null }, now: { stones } }
  return mason.send("crew/set_allowance", { id, builder_id: builder.id, change })
}

export async function check(what, steps) {
  for (const width of [360, 1280]) {
    try {
      await steps(width)
    } catch (error) {
      console.error(`failed at ${width} pixels: ${what}\n${error.message}`)
      process.exitCode = 1
    }
  }
}

export const label = text => `[aria-label^="${text}"]`

export const screensOf = id => ({
  town: ["/", ".towers"],
  stone: [`/towers/${id}`, label("Inspect stone 1"), ":has(.inspected):has(.diary)"],
  crew: [`/towers/${id}`, "[role=tab]:last-of-type", "td .person"],
  people: ["/people", ".list"],
})

export const accented = times => "Z" + "\u0301\u0308\u0302".repeat(times)
