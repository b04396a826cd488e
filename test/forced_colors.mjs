#!/usr/bin/env node
// Compares pictures of the built page's buttons in forced colors, which a page test can't turn on.
import assert from "node:assert/strict"
import { box, evaluate, press, send, visit, waitForPage, win, withPage } from "./chromium.mjs"

const forceColors = scheme => send("Emulation.setEmulatedMedia", {
  features: [{ name: "forced-colors", value: "active" }, { name: "prefers-color-scheme", value: scheme }],
})

// Returns the brightness of each of the element's pixels, from 0 to 255.
async function look(selector) {
  const { x, y, width, height } = await box(selector)
  const { data } = await send("Page.captureScreenshot", { clip: { x, y, width, height, scale: 1 } })
  return evaluate(`createImageBitmap(new Blob([Uint8Array.from(atob("${data}"), it => it.charCodeAt(0))])).then(picture => {
    const pen = new OffscreenCanvas(picture.width, picture.height).getContext("2d")
    pen.drawImage(picture, 0, 0)
    const { data } = pen.getImageData(0, 0, picture.width, picture.height)
    return Array.from({ length: data.length / 4 }, (_, i) => 0.3 * data[4 * i] + 0.6 * data[4 * i + 1] + 0.1 * data[4 * i + 2])
  })`)
}

// A faint or tiny difference is no sign.
const differ = (one, other) => one.filter((brightness, i) => Math.abs(brightness - other[i]) > 60).length >= 40

const peak = number => `.peak:nth-child(${number})`

async function reloadWith(finished) {
  await evaluate(`localStorage.progress = ${JSON.stringify(JSON.stringify({ finished }))}, document.body.remove()`)
  await visit("/")
  await waitForPage()
}

// Each of the twelve may be finished or not, and open or not. No two of those may look alike.
async function expectEveryStateToShow(scheme, width) {
  await forceColors(scheme)
  await send("Emulation.setDeviceMetricsOverride", { width, height: 900, deviceScaleFactor: 1, mobile: false })
  const names = await evaluate(`[...document.querySelectorAll(".peak")].map(it => it.dataset.tip)`)
  const looks = names.map(() => [])
  for (const finished of [[], names]) {
    await reloadWith(finished)
    for (const [index, seen] of looks.entries()) {
      for (const open of [index + 1, (index + 1) % 12 + 1]) {
        await evaluate(`document.querySelector("${peak(open)}").click()`)
        const now = await look(peak(index + 1))
        assert.ok(seen.every(other => differ(now, other)), `two states of mountain ${index + 1} look alike in ${scheme} colors`)
        seen.push(now)
      }
    }
  }
}

await withPage("/", async () => {
  await forceColors("light")
  const numbers = [1, 2, 3, 5]
  const before = new Map()
  await press("5")
  for (const number of numbers) before.set(number, await look(peak(number)))
  await press("2")
  const open = await look(peak(2))

  for (const number of [1, 2]) {
    await press(number)
    await win()
  }
  assert.ok(differ(await look(peak(2)), open), "the open mountain doesn't show that it's finished")
  await press("5")
  for (const number of numbers) assert.equal(differ(await look(peak(number)), before.get(number)), number <= 2, `mountain ${number}`)

  await expectEveryStateToShow("light", 320)
  await expectEveryStateToShow("dark", 1280)
})
