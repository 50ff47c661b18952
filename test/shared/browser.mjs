// Starts the built server and Chromium, for the scripts in test/.
import assert from "node:assert/strict"
import { spawn } from "node:child_process"
import { once } from "node:events"
import fs from "node:fs"
import { tmpdir } from "node:os"
import { setTimeout as sleep } from "node:timers/promises"

const { PROGRAM } = process.env
const project = `${import.meta.dirname}/../..`
export const site = process.env.URL
export const folder = fs.mkdtempSync(`${tmpdir()}/approvals-`)
export const [wide, tall] = ["wide.jpg", "tall.png"].map(name => fs.readFileSync(`${project}/src/samples/${name}`))

export async function until(what, find) {
  for (let tries = 0; tries < 1200; tries++) {
    const found = await find()
    if (found) return found
    await sleep(100)
  }
  throw new Error(`gave up waiting for ${what}`)
}

// ## The server

let log = ""
const server = spawn(PROGRAM, {
  cwd: folder,
  env: { ...process.env, SMTP: "log", ADMIN_EMAIL: "admin@example.com", ADMIN_PASSWORD: "a-password" },
})
for (const output of [server.stdout, server.stderr]) output.on("data", text => (log += text))

async function post(cookie, name, body, headers = {}) {
  const reply = await fetch(`${site}/_calls/${name}`, { method: "POST", body, headers: { cookie, ...headers } })
  assert.ok(reply.ok, `${name}: ${await reply.clone().text()}`)
  return reply
}

const postJson = (cookie, name, args) => post(cookie, name, JSON.stringify(args), { "content-type": "application/json" })
export const call = async (cookie, name, args) => (await postJson(cookie, name, args)).json()

async function signIn(name) {
  const reply = await postJson("", "account/sign_in", { email: `${name}@example.com`, password: "a-password" })
  return reply.headers.getSetCookie().map(cookie => cookie.split(";")[0]).join("; ")
}

export async function upload(cookie, bytes, description = "") {
  const form = new FormData()
  form.set("arguments", `{"picture": 1}`)
  form.set("picture", new Blob([bytes]), "a.txt")
  return { id: await (await post(cookie, "pictures/upload", form)).json(), description }
}

// ## The browser

const browser = spawn(
  process.env.CHROME_PATH ?? "chromium",
  ["--headless", "--hide-scrollbars", "--no-sandbox", "--remote-debugging-pipe", `--user-data-dir=${folder}/browser`],
  { stdio: ["ignore", "ignore", "ignore", "pipe", "pipe"] },
)
const replies = new Map()
let unread = "", sent = 0, sessionId, tab

browser.stdio[4].on("data", text => {
  const messages = (unread + text).split("\0")
  unread = messages.pop()
  for (const message of messages.map(it => JSON.parse(it))) replies.get(message.id)?.(message)
})

export async function command(method, params = {}) {
  browser.stdio[3].write(`${JSON.stringify({ id: ++sent, sessionId, method, params })}\0`)
  const { result, error } = await new Promise(resolve => replies.set(sent, resolve))
  assert.equal(error, undefined, method)
  return result
}

export const inPage = async code =>
  (await command("Runtime.evaluate", { expression: `(${code})()`, returnByValue: true, userGesture: true })).result.value

// A page that's left open reloads when the account changes, which can undo the next navigation.
async function replaceTab(cookie) {
  sessionId = undefined
  const { targetId } = await command("Target.createTarget", { url: "about:blank" })
  if (tab) await command("Target.closeTarget", { targetId: tab.targetId })
  tab = { targetId, cookie }
  ;({ sessionId } = await command("Target.attachToTarget", { targetId, flatten: true }))
  await command("Network.enable")
}

// Opens a screen, and waits until it has loaded or given up on each picture outside its history.
export async function open(cookie, path, width, ready = ".verdict") {
  if (tab?.cookie !== cookie) await replaceTab(cookie)
  for (const [name, value] of cookie.split("; ").map(it => it.split("="))) {
    await command("Network.setCookie", { name, value, url: site })
  }
  await command("Emulation.setDeviceMetricsOverride", { width, height: 800, deviceScaleFactor: 1, mobile: false })
  await command("Page.navigate", { url: site + path })
  await until(path, () => inPage(`() => !!document.querySelector("${ready}")
    && [...document.querySelectorAll(".preview img")].every(image => image.naturalWidth > 0)`))
}

export async function screenshot(name) {
  const { data } = await command("Page.captureScreenshot", { captureBeyondViewport: true })
  fs.mkdirSync(`${project}/tmp/screenshots`, { recursive: true })
  fs.writeFileSync(`${project}/tmp/screenshots/${name}.png`, data, "base64")
}

// ## Running a script

// Returns the agency's and Ann's cookies, and the id of Fern Bakery, for which she reviews.
async function setUp() {
  await until("the server", () => log.includes("ready"))
  const agency = await signIn("admin")
  const client_id = await call(agency, "clients/add", { name: "Fern Bakery" })
  await call(agency, "reviewers/invite", { client_id, name: "Ann", email: "ann@example.com" })
  const [, code] = await until("the invitation", () => log.match(/\/reset#([\w.-]+)/))
  await call("", "reset/set_password", { code, password: "a-password" })
  return { agency, ann: await signIn("ann"), client_id }
}

export async function run(check) {
  try {
    if (await once(browser, "spawn").catch(() => false)) await check(await setUp())
    else fs.writeFileSync(process.env.SKIP_FILE, "Chromium isn't installed.")
  } finally {
    const running = [browser, server].filter(child => child.pid && child.exitCode === null)
    await Promise.all(running.map(child => child.kill() && once(child, "exit")))
    fs.rmSync(folder, { recursive: true, force: true, maxRetries: 10 })
  }
}
