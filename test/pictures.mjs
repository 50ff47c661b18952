#!/usr/bin/env node
// A scene's <img> can't reach the server, so this has Chromium load pictures from the built one.
// It also sends the largest post that's allowed. It saves what it sees in tmp/screenshots.
import assert from "node:assert/strict"
import fs from "node:fs"
import { call, command, folder, inPage, open, run, screenshot, site, tall, until, upload, wide } from "./shared/browser.mjs"

// Each picture's text for a screen reader and its true size, or else what's said in its place.
const shown = () => inPage(() => [...document.querySelectorAll(".preview .frame")].map(frame => {
  const image = frame.querySelector("img")
  return image ? `${image.alt} ${image.naturalWidth}x${image.naturalHeight}` : frame.textContent
}))

// Whether each picture keeps its shape, fits its frame and the window, and is above what follows it.
const areWhole = () => inPage(() => {
  const parts = [...document.querySelectorAll(".preview img, .verdict .primary")]
  return parts.slice(0, -1).every((image, i) => {
    const [box, frame, next] = [image, image.parentNode, parts[i + 1]].map(it => it.getBoundingClientRect())
    return Math.abs(box.width / box.height - image.naturalWidth / image.naturalHeight) < 0.02
      && box.width > 200 && box.left >= 0 && box.right <= innerWidth
      && box.top >= frame.top && box.bottom <= frame.bottom && box.bottom <= next.top
  })
})

// Whether the deadline beside the title can be read without scrolling, with nothing over it.
const isDeadlineInView = () => inPage(() => {
  const deadline = document.querySelector(".standing strong")
  const box = deadline.getBoundingClientRect()
  return scrollY === 0 && box.top >= 0 && box.bottom <= innerHeight && box.left >= 0 && box.right <= innerWidth
    && document.elementFromPoint(box.x + box.width / 2, box.y + box.height / 2) === deadline
})

// ## The checks

async function check({ agency, ann, client_id }) {
  const day = new Date().toISOString().slice(0, 10)
  const send = (title, pictures) => call(agency, "writing/send", {
    client_id,
    content: { title, body: `All about ${title}.`, kind: "tip", channel: "instagram", day, pictures },
  })

  const [a, b] = [await upload(agency, wide, "A rye loaf"), await upload(agency, tall)]
  const id = await send("Rye at 2.50", [a, b])
  await open(ann, "/", 1280, ".entry")
  assert.equal(await inPage(() => performance.getEntries().some(it => it.name.includes("/pictures/"))), false)

  for (const width of [1280, 390]) {
    for (const [name, path] of [["post", `/posts/${id}`], ["sheet", `/?post=${id}`]]) {
      await open(ann, path, width)
      assert.deepEqual(await shown(), ["A rye loaf 960x320", "Picture 2 600x1200"])
      await until(`whole pictures in the ${name} at ${width}`, areWhole)
      await screenshot(`pictures-${name}-${width}`)
    }
  }

  await command("Network.setBlockedURLs", { urls: [`*/pictures/${b.id}`] })
  await open(ann, `/posts/${id}`, 390)
  assert.deepEqual(await shown(), ["A rye loaf 960x320", "Picture 2 didn't load."])
  await screenshot("pictures-failed")
  await command("Network.setBlockedURLs", { urls: [] })

  await open(agency, `/posts/${id}`, 1280)
  await command("Page.setDownloadBehavior", { behavior: "allow", downloadPath: folder })
  for (const [i, [pattern, bytes]] of [[/^Rye at 2_50 1\.jpe?g$/, wide], [/^Rye at 2_50 2\.png$/, tall]].entries()) {
    await inPage(`() => document.querySelectorAll("a[download]")[${i}].click()`)
    await until(pattern, () => fs.readdirSync(folder)
      .some(name => pattern.test(name) && fs.readFileSync(`${folder}/${name}`).equals(bytes)))
  }

  await call(ann, "policies/change", { client_id, kind: "tip", choice: { was: "needs_yes", now: { silence: 3 } } })
  const counting = await send("Sourdough ".repeat(8).trim(), [b, b, b])
  for (const [side, cookie] of [["client", ann], ["agency", agency]]) {
    for (const width of [1280, 390]) {
      for (const [name, path] of [["post", `/posts/${counting}`], ["sheet", `/?post=${counting}`]]) {
        await open(cookie, path, width)
        await until(`the ${side}'s deadline in the ${name} at ${width}`, isDeadlineInView)
        if (cookie === ann) assert.ok(await areWhole())
        await screenshot(`status-${side}-${name}-${width}`)
      }
    }
  }

  const files = Array.from({ length: 10 }, (_, i) => Buffer.concat([tall, Buffer.alloc(5_000_000 - tall.length, i)]))
  const ten = await Promise.all(files.map(file => upload(agency, file, "é".repeat(300))))
  await open(ann, `/posts/${await send("Spelt", ten)}`, 390)
  assert.deepEqual(await shown(), Array(10).fill(`${"é".repeat(300)} 600x1200`))
  assert.ok(await areWhole())
  for (const [i, picture] of ten.entries()) {
    const reply = await fetch(`${site}/pictures/${picture.id}`, { headers: { cookie: ann } })
    assert.ok(files[i].equals(Buffer.from(await reply.arrayBuffer())))
  }
}

await run(check)
