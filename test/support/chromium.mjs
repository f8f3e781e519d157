// Chromium, showing one screen at a time, in which a script can call the functions of reading.js.
import { spawn, spawnSync } from "node:child_process"
import { readFileSync, writeFileSync } from "node:fs"
import { eventually } from "./server.mjs"

const reading = readFileSync(new URL("reading.js", import.meta.url), "utf8")

// This skips the script if there's no Chromium.
export function startBrowser() {
  const program = process.env.CHROME ?? "chromium"
  if (spawnSync(program, ["--version"]).status !== 0) {
    writeFileSync(process.env.SKIP_FILE, "Chromium doesn't start")
    process.exit(0)
  }

  const flags = ["--headless", "--remote-debugging-pipe", "--user-data-dir=profile", "--disable-lcd-text"]
  flags.push("--disable-background-networking", "--enable-features=NetworkServiceInProcess2")
  if (process.getuid() === 0) flags.push("--no-sandbox")  // It has none as root, and only loads this app.
  const browser = spawn(program, flags, { stdio: ["ignore", "ignore", "ignore", "pipe", "pipe"] })
  const ended = new Promise(resolve => browser.on("exit", resolve))
  process.on("exit", () => browser.kill())

  const waiting = new Map()
  let unread = "", lastId = 0, opensAt = Date.now(), targetId, sessionId
  browser.stdio[4].setEncoding("utf8").on("data", text => {
    const messages = (unread + text).split("\0")
    unread = messages.pop()
    for (const message of messages.map(it => JSON.parse(it))) waiting.get(message.id)?.(message)
  })

  // This goes to the tab if one is open, and otherwise to the browser.
  const send = (method, params = {}) => new Promise((resolve, reject) => {
    waiting.set(++lastId, ({ result, error }) => (error ? reject(new Error(error.message)) : resolve(result)))
    setTimeout(() => reject(new Error(`Chromium didn't answer ${method}`)), 120_000).unref()
    browser.stdio[3].write(JSON.stringify({ id: lastId, sessionId, method, params }) + "\0")
  })

  async function call(name, ...args) {
    const expression = `window.${name}?.(...${JSON.stringify(args)})`
    const { result, exceptionDetails } =
      await send("Runtime.evaluate", { expression, awaitPromise: true, returnByValue: true })
    if (exceptionDetails) throw new Error(exceptionDetails.exception.description)
    return result.value
  }

  const resize = (width, height) =>
    send("Emulation.setDeviceMetricsOverride", { width, height, deviceScaleFactor: 1, mobile: false })

  async function closeTab() {
    if (!sessionId) return
    sessionId = undefined
    await send("Target.closeTarget", { targetId })
  }

  // A screen is an address, and the selectors to wait for there in turn. Each but the last is then
  // clicked.
  async function show(person, width, [address, ...selectors]) {
    await closeTab()
    targetId = (await send("Target.createTarget", { url: "about:blank" })).targetId
    sessionId = (await send("Target.attachToTarget", { targetId, flatten: true })).sessionId
    await send("Page.enable")
    await send("Page.addScriptToEvaluateOnNewDocument", { source: `const opensAt = ${opensAt}\n${reading}` })
    await send("Emulation.setEmulatedMedia", { features: [{ name: "prefers-reduced-motion", value: "reduce" }] })
    await resize(width, 800)
    for (const [name, value] of person.cookies.map(it => it.split("="))) {
      await send("Network.setCookie", { name, value, url: process.env.URL })
    }

    await send("Page.navigate", { url: process.env.URL + address })
    await follow(...selectors)
  }

  async function follow(...selectors) {
    for (const [i, selector] of selectors.entries()) {
      await eventually(selector, () => call("has", selector))
      if (i < selectors.length - 1) await call("click", selector)
    }
    await call("settle")
  }

  async function type(selector, text) {
    await call("selectText", selector)
    await send("Input.insertText", { text })
  }

  async function picture() {
    await resize(...(await call("wholeSize")))
    return (await send("Page.captureScreenshot", { optimizeForSpeed: true })).data
  }

  async function close() {
    await closeTab()
    send("Browser.close")
    await ended
  }

  return { setClock: time => (opensAt = time), show, follow, type, call, picture, close }
}
