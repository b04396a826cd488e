#!/usr/bin/env node
// Ends games on the built page with the browser's text enlarged, which a page test can't do.
import assert from "node:assert/strict"
import { box, evaluate, middleOf, press, read, send, waitForMorning, win, withPage } from "./chromium.mjs"

const overlap = (a, b) => a.left < b.right && b.left < a.right && a.top < b.bottom && b.top < a.bottom

async function resize(width, height, text) {
  await send("Page.setFontSizes", { fontSizes: { standard: text } })
  await send("Emulation.setDeviceMetricsOverride", { width, height, deviceScaleFactor: 1, mobile: false })
}

async function injectInColumn3() {
  await evaluate(`document.querySelector("canvas").scrollIntoView()`)
  const place = { ...middleOf(await box("canvas"), 2, 0), clickCount: 1 }
  await send("Input.dispatchMouseEvent", { type: "mouseMoved", ...place })
  for (const type of ["mousePressed", "mouseReleased"]) await send("Input.dispatchMouseEvent", { type, button: "left", ...place })
  await waitForMorning()
}

async function expectCard(label) {
  const card = await box(".result"), { top, bottom } = await box(".result button")
  for (const other of ["canvas", ".story h2"]) assert.ok(!overlap(card, await box(other)), `the card covers ${other}`)
  assert.ok(top >= 0 && bottom <= (await evaluate("innerHeight")), `${label} is off the screen`)
  assert.equal(await evaluate("document.activeElement.textContent"), label)
}

const boxes = selector => evaluate(`[...document.querySelectorAll("${selector}")].map(it => it.getBoundingClientRect().toJSON())`)

// Two columns are at their tightest at 821 pixels, or with the largest text at 1089.
async function expectNothingCoveredAtAnySize() {
  for (const text of [16, 20, 24, 32]) {
    for (const [width, height] of [[360, 640], [820, 400], [821, 700], [1089, 500], [1400, 900]]) {
      await resize(width, height, text)
      const others = await boxes("main :is(canvas, h1, h2, h3, p, li, input, button):not(.result *)")
      const isClear = (await boxes(".result, .result *")).every(part => !others.some(other => overlap(part, other)))
      const spills = await evaluate(`[...document.querySelectorAll(".result, .result *")].some(it => it.scrollWidth > it.clientWidth + 1)`)
      assert.ok(isClear && !spills, `the card covers something at ${width} by ${height}, with text of ${text} pixels`)
    }
  }
  await resize(850, 700, 24)
}

await withPage("/?wild=sheer-3", async () => {
  await resize(850, 700, 24)
  assert.equal(await evaluate("getComputedStyle(document.documentElement).fontSize"), "24px")
  await win()
  await expectCard("Next mountain")
  await expectNothingCoveredAtAnySize()

  await press("Steep")
  await injectInColumn3()
  await injectInColumn3()
  assert.equal(await read(".result h2", "textContent"), "The days have run out")
  await expectCard("Take it back")
  await expectNothingCoveredAtAnySize()
})
