#!/usr/bin/env node
// A scene's <img> can't reach the server, so this has Chromium load pictures from the built one.
// It also sends the largest post that's allowed. It saves what it sees in tmp/screenshots.
import assert from "node:assert/strict"
import { spawn } from "node:child_process"
import { once } from "node:events"
import fs from "node:fs"
import { tmpdir } from "node:os"
import { setTimeout as sleep } from "node:timers/promises"

const { PROGRAM, URL: site } = process.env
const project = `${import.meta.dirname}/..`
const folder = fs.mkdtempSync(`${tmpdir()}/pictures-`)
const [wide, tall] = ["wide.jpg", "tall.png"].map(name => fs.readFileSync(`${project}/src/samples/${name}`))

async function until(what, find) {
  for (let tries = 0; tries < 1200; tries++) {
    const found = await find()
    if (found) return found
    await sleep(100)
  }
  throw new Error(`gave up waiting for ${what}`)
}

// ## The server

let log = ""
const server = spawn(PROGRAM, {
  cwd: folder,
  env: { ...process.env, SMTP: "log", ADMIN_EMAIL: "admin@example.com", ADMIN_PASSWORD: "a-password" },
})
for (const output of [server.stdout, server.stderr]) output.on("data", text => (log += text))

async function post(cookie, name, body, headers = {}) {
  const reply = await fetch(`${site}/_calls/${name}`, { method: "POST", body, headers: { cookie, ...headers } })
  assert.ok(reply.ok, `${name}: ${await reply.clone().text()}`)
  return reply
}

const postJson = (cookie, name, args) => post(cookie, name, JSON.stringify(args), { "content-type": "application/json" })
const call = async (cookie, name, args) => (await postJson(cookie, name, args)).json()

async function signIn(name) {
  const reply = await postJson("", "account/sign_in", { email: `${name}@example.com`, password: "a-password" })
  return reply.headers.getSetCookie().map(cookie => cookie.split(";")[0]).join("; ")
}

async function upload(cookie, bytes, description = "") {
  const form = new FormData()
  form.set("arguments", `{"picture": 1}`)
  form.set("picture", new Blob([bytes]), "a.txt")
  return { id: await (await post(cookie, "pictures/upload", form)).json(), description }
}

// ## The browser

const browser = spawn(
  process.env.CHROME_PATH ?? "chromium",
  ["--headless", "--hide-scrollbars", "--no-sandbox", "--remote-debugging-pipe", `--user-data-dir=${folder}/browser`],
  { stdio: ["ignore", "ignore", "ignore", "pipe", "pipe"] },
)
const replies = new Map()
let unread = "", sent = 0, sessionId, tab

browser.stdio[4].on("data", text => {
  const messages = (unread + text).split("\0")
  unread = messages.pop()
  for (const message of messages.map(it => JSON.parse(it))) replies.get(message.id)?.(message)
})

async function command(method, params = {}) {
  browser.stdio[3].write(`${JSON.stringify({ id: ++sent, sessionId, method, params })}\0`)
  const { result, error } = await new Promise(resolve => replies.set(sent, resolve))
  assert.equal(error, undefined, method)
  return result
}

const inPage = async code =>
  (await command("Runtime.evaluate", { expression: `(${code})()`, returnByValue: true, userGesture: true })).result.value

// A page that's left open reloads when the account changes, which can undo the next navigation.
async function replaceTab(cookie) {
  sessionId = undefined
  const { targetId } = await command("Target.createTarget", { url: "about:blank" })
  if (tab) await command("Target.closeTarget", { targetId: tab.targetId })
  tab = { targetId, cookie }
  ;({ sessionId } = await command("Target.attachToTarget", { targetId, flatten: true }))
  await command("Network.enable")
}

// Opens a screen, and waits until it has loaded or given up on each picture outside its history.
async function open(cookie, path, width, ready = ".verdict") {
  if (tab?.cookie !== cookie) await replaceTab(cookie)
  for (const [name, value] of cookie.split("; ").map(it => it.split("="))) {
    await command("Network.setCookie", { name, value, url: site })
  }
  await command("Emulation.setDeviceMetricsOverride", { width, height: 800, deviceScaleFactor: 1, mobile: false })
  await command("Page.navigate", { url: site + path })
  await until(path, () => inPage(`() => !!document.querySelector("${ready}")
    && [...document.querySelectorAll(".preview img")].every(image => image.naturalWidth > 0)`))
}

async function screenshot(name) {
  const { data } = await command("Page.captureScreenshot", { captureBeyondViewport: true })
  fs.mkdirSync(`${project}/tmp/screenshots`, { recursive: true })
  fs.writeFileSync(`${project}/tmp/screenshots/${name}.png`, data, "base64")
}

// Each picture's text for a screen reader and its true size, or else what's said in its place.
const shown = () => inPage(() => [...document.querySelectorAll(".preview .frame")].map(frame => {
  const image = frame.querySelector("img")
  return image ? `${image.alt} ${image.naturalWidth}x${image.naturalHeight}` : frame.textContent
}))

// Whether each picture keeps its shape, fits its frame and the window, and is above what follows it.
const areWhole = () => inPage(() => {
  const parts = [...document.querySelectorAll(".preview img, .verdict .primary")]
  return parts.slice(0, -1).every((image, i) => {
    const [box, frame, next] = [image, image.parentNode, parts[i + 1]].map(it => it.getBoundingClientRect())
    return Math.abs(box.width / box.height - image.naturalWidth / image.naturalHeight) < 0.02
      && box.width > 200 && box.left >= 0 && box.right <= innerWidth
      && box.top >= frame.top && box.bottom <= frame.bottom && box.bottom <= next.top
  })
})

// Whether the deadline beside the title can be read without scrolling, with nothing over it.
const isDeadlineInView = () => inPage(() => {
  const deadline = document.querySelector(".standing strong")
  const box = deadline.getBoundingClientRect()
  return scrollY === 0 && box.top >= 0 && box.bottom <= innerHeight && box.left >= 0 && box.right <= innerWidth
    && document.elementFromPoint(box.x + box.width / 2, box.y + box.height / 2) === deadline
})

// ## The checks

async function check() {
  await until("the server", () => log.includes("ready"))
  const agency = await signIn("admin")
  const client_id = await call(agency, "clients/add", { name: "Fern Bakery" })
  await call(agency, "reviewers/invite", { client_id, name: "Ann", email: "ann@example.com" })
  const [, code] = await until("the invitation", () => log.match(/\/reset#([\w.-]+)/))
  await call("", "reset/set_password", { code, password: "a-password" })
  const ann = await signIn("ann")
  const day = new Date().toISOString().slice(0, 10)
  const send = (title, pictures) => call(agency, "writing/send", {
    client_id,
    content: { title, body: `All about ${title}.`, kind: "tip", channel: "instagram", day, pictures },
  })

  const [a, b] = [await upload(agency, wide, "A rye loaf"), await upload(agency, tall)]
  const id = await send("Rye at 2.50", [a, b])
  await open(ann, "/", 1280, ".entry")
  assert.equal(await inPage(() => performance.getEntries().some(it => it.name.includes("/pictures/"))), false)

  for (const width of [1280, 390]) {
    for (const [name, path] of [["post", `/posts/${id}`], ["sheet", `/?post=${id}`]]) {
      await open(ann, path, width)
      assert.deepEqual(await shown(), ["A rye loaf 960x320", "Picture 2 600x1200"])
      await until(`whole pictures in the ${name} at ${width}`, areWhole)
      await screenshot(`pictures-${name}-${width}`)
    }
  }

  await command("Network.setBlockedURLs", { urls: [`*/pictures/${b.id}`] })
  await open(ann, `/posts/${id}`, 390)
  assert.deepEqual(await shown(), ["A rye loaf 960x320", "Picture 2 didn't load."])
  await screenshot("pictures-failed")
  await command("Network.setBlockedURLs", { urls: [] })

  await open(agency, `/posts/${id}`, 1280)
  await command("Page.setDownloadBehavior", { behavior: "allow", downloadPath: folder })
  for (const [i, [pattern, bytes]] of [[/^Rye at 2_50 1\.jpe?g$/, wide], [/^Rye at 2_50 2\.png$/, tall]].entries()) {
    await inPage(`() => document.querySelectorAll("a[download]")[${i}].click()`)
    await until(pattern, () => fs.readdirSync(folder)
      .some(name => pattern.test(name) && fs.readFileSync(`${folder}/${name}`).equals(bytes)))
  }

  await call(ann, "policies/change", { client_id, kind: "tip", choice: { was: "needs_yes", now: { silence: 3 } } })
  const counting = await send("Sourdough ".repeat(8).trim(), [b, b, b])
  for (const [side, cookie] of [["client", ann], ["agency", agency]]) {
    for (const width of [1280, 390]) {
      for (const [name, path] of [["post", `/posts/${counting}`], ["sheet", `/?post=${counting}`]]) {
        await open(cookie, path, width)
        await until(`the ${side}'s deadline in the ${name} at ${width}`, isDeadlineInView)
        if (cookie === ann) assert.ok(await areWhole())
        await screenshot(`status-${side}-${name}-${width}`)
      }
    }
  }

  const files = Array.from({ length: 10 }, (_, i) => Buffer.concat([tall, Buffer.alloc(5_000_000 - tall.length, i)]))
  const ten = await Promise.all(files.map(file => upload(agency, file, "é".repeat(300))))
  await open(ann, `/posts/${await send("Spelt", ten)}`, 390)
  assert.deepEqual(await shown(), Array(10).fill(`${"é".repeat(300)} 600x1200`))
  assert.ok(await areWhole())
  for (const [i, picture] of ten.entries()) {
    const reply = await fetch(`${site}/pictures/${picture.id}`, { headers: { cookie: ann } })
    assert.ok(files[i].equals(Buffer.from(await reply.arrayBuffer())))
  }
}

try {
  if (await once(browser, "spawn").catch(() => false)) await check()
  else fs.writeFileSync(process.env.SKIP_FILE, "Chromium isn't installed.")
} finally {
  const running = [browser, server].filter(child => child.pid && child.exitCode === null)
  await Promise.all(running.map(child => child.kill() && once(child, "exit")))
  fs.rmSync(folder, { recursive: true, force: true, maxRetries: 10 })
}
