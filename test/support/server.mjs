// Runs the built server for a script, and calls its exports as the page would.
import { spawn } from "node:child_process"
import { randomUUID } from "node:crypto"
import { setTimeout as sleep } from "node:timers/promises"

const url = process.env.URL, password = "a-password"
let printed = ""

// Returns the first answer that `find` has.
export async function eventually(what, find) {
  for (const end = Date.now() + 60_000; Date.now() < end; await sleep(25)) {
    const found = await find()
    if (found) return found
  }
  throw new Error(`gave up waiting for ${what}`)
}

export async function startServer() {
  const env = {
    ...process.env,
    ADMIN_EMAIL: "admin@example.com",
    ADMIN_PASSWORD: password,
    SMTP: "log",
    MAIL_FROM: "app@example.com",
  }
  const server = spawn(process.env.PROGRAM, { env })
  for (const output of [server.stdout, server.stderr]) output.on("data", text => (printed += text))
  process.on("exit", () => server.kill())
  await eventually("the server", () => printed.includes("listening on"))
}

async function post(path, args, cookies = []) {
  const headers = {
    "content-type": "application/json",
    "idempotency-key": randomUUID(),
    cookie: cookies.join("; "),
  }
  const reply = await fetch(`${url}/_calls/${path}`, { method: "POST", headers, body: JSON.stringify(args) })
  if (!reply.ok) throw new Error(`${path}: ${reply.status} ${await reply.text()}`)
  return reply
}

function personFrom(reply) {
  const cookies = reply.headers.getSetCookie().map(line => line.split(";")[0])
  const send = async (path, args) => (await post(path, args, cookies)).json()
  return { id: reply.headers.get("stet-signed-in"), cookies, send }
}

export async function signedIn(who) {
  return personFrom(await post("account/sign_in", { email: `${who}@example.com`, password }))
}

export async function joined(who, name) {
  const details = { name, email: `${who}@example.com`, password }, since = printed.length
  await post("account/join", details)
  const [, code] = await eventually("a code", () => /mail: +(\w+-\w+-\w+)\n/.exec(printed.slice(since)))
  return personFrom(await post("account/join", { ...details, code }))
}
