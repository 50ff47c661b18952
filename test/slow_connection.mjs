#!/usr/bin/env node
// A scene can only delay one request. This delays them all, and presses each of the editor's
// buttons just after a key.
import assert from "node:assert/strict"
import { setTimeout as sleep } from "node:timers/promises"
import { call, command, inPage, open, run, until, upload, wide } from "./shared/browser.mjs"

const setDelay = latency =>
  command("Network.emulateNetworkConditions", { offline: false, latency, downloadThroughput: -1, uploadThroughput: -1 })

// Returns a function that clicks the field or the button that has this label.
async function find(label) {
  const point = await inPage(`() => {
    const found = [...document.querySelectorAll("form :is(button, input, textarea)")].find(it =>
      [it.ariaLabel, it.textContent, it.labels[0]?.firstChild.textContent].some(text => text?.trim() === ${JSON.stringify(label)}))
    const box = found.getBoundingClientRect()
    return { x: box.right - 20, y: box.y + box.height / 2 }
  }`)
  return async () => {
    for (const type of ["mousePressed", "mouseReleased"]) {
      await command("Input.dispatchMouseEvent", { type, ...point, button: "left", clickCount: 1 })
    }
  }
}

async function type(label, text) {
  await (await find(label))()
  for (const key of text) {
    await command("Input.dispatchKeyEvent", { type: "keyDown", key, text: key })
    await command("Input.dispatchKeyEvent", { type: "keyUp", key })
  }
}

const errors = () => inPage(() => [...document.querySelectorAll(".form-error, .field-error, #notices > *")]
  .map(it => it.textContent).filter(Boolean))

await run(async ({ agency, ann, client_id }) => {
  await call(ann, "policies/change", { client_id, kind: "tip", choice: { was: "needs_yes", now: { silence: 3 } } })
  const day = new Date().toISOString().slice(0, 10)
  const add = (route, title, body, pictures = []) =>
    call(agency, route, { client_id, content: { title, body, kind: "tip", channel: "instagram", day, pictures } })
  await call(ann, "answers/object", { id: await add("writing/send", "Objected", "Free!"), version: 1, reason: "No" })
  const picture = await upload(agency, wide, "A loaf")

  async function openEditor(path) {
    await open(agency, path, 1280, "textarea")
    await command("Emulation.setDeviceMetricsOverride", { width: 1280, height: 1400, deviceScaleFactor: 1, mobile: false })
    await sleep(500)
    await setDelay(600)
  }

  // Types "!", presses the button, and returns the card that has this title once it's been saved.
  async function finish(title, field, button) {
    const press = await find(button)
    await type(field, "!")
    await sleep(100)
    await press()
    const cards = await until(`${title} to be saved`, async () => {
      assert.deepEqual(await errors(), [], title)
      const found = (await call(agency, "lists/in_progress", {})).filter(card => card.content.title === title)
      return found.some(({ content }) => [content.body, content.pictures[0]?.description].some(it => it?.endsWith("!"))) && found
    })

    await until(`${title}'s reply`, () => inPage(() => !document.querySelector("form[aria-busy]")))
    assert.deepEqual(await errors(), [], title)
    assert.equal(cards.length, 1, title)
    await setDelay(0)
    return cards[0]
  }

  const send = "Send to Fern Bakery"
  for (const [i, [button, version]] of [["Send new version", 2], ["Save draft", 0], [send, 1]].entries()) {
    for (const field of ["Text", "Description of picture 1"]) {
      const title = `${field} ${i}`
      const id = await add(version === 2 ? "writing/send" : "drafts/add", title, "Free", [picture])
      await openEditor(version === 2 ? `/posts/${id}/edit` : `/drafts/${id}`)
      const { content, stamp, status } = await finish(title, field, button)
      const isText = field === "Text"
      assert.deepEqual([content.body, content.pictures[0].description], isText ? ["Free!", "A loaf"] : ["Free", "A loaf!"])
      assert.deepEqual([stamp.version, status === "needs_yes"], [version, isText && version > 0])
    }
  }

  for (const [title, button, status] of [["New draft", "Save draft", "draft"], ["New post", send, "needs_yes"]]) {
    await openEditor(`/new?client=${client_id}&day=${day}`)
    await inPage(() => document.querySelector("input[value=tip]").click())
    await type("Title", title)
    await type("Text", "Free")
    const card = await finish(title, "Text", button)
    assert.deepEqual([card.content.body, card.status], ["Free!", status])
  }
})
