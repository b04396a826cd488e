#!/usr/bin/env node
// Plays the built page with a pen that hovers. A page test has no pen, so this drives Chromium.
import assert from "node:assert/strict"
import { box, caption, middleOf, read, send, withPage } from "./chromium.mjs"

function pen(type, { x, y }, isDown) {
  const button = type == "mouseMoved" && !isDown ? "none" : "left"
  const contact = isDown ? { buttons: 1, force: 0.5 } : {}
  return send("Input.dispatchMouseEvent", { type, x, y, pointerType: "pen", button, clickCount: 1, ...contact })
}

async function glide(from, to, isDown) {
  for (const part of [0.25, 0.5, 0.75, 1]) {
    await pen("mouseMoved", { x: from.x + (to.x - from.x) * part, y: from.y + (to.y - from.y) * part }, isDown)
  }
}

async function tap(point) {
  await pen("mousePressed", point, true)
  await pen("mouseReleased", point, false)
}

await withPage("/", async () => {
  const picture = await box("canvas")
  const cell = (column, row) => middleOf(picture, column, row)

  // Wherever a stroke begins, and wherever the pen hovers afterward, the aim is where the stroke
  // ended. The hovering covers the rock, the sky and the page around the picture.
  let seed = 1
  const below = limit => (seed = (seed * 48271) % 2147483647) % limit
  for (let column = 2; column <= 21; column++) {
    const start = cell(below(24), below(16)), end = cell(column, 0)
    await pen("mousePressed", start, true)
    await glide(start, end, true)
    await pen("mouseReleased", end, false)
    for (let trip = 0; trip < 3; trip++) {
      await glide(end, cell(below(28), below(19) - 2), false)
      assert.match(await caption(), new RegExp(`^Dome in column ${column + 1},`))
    }
  }

  // The pen keeps its aim on its way to the button, which then injects there.
  await tap(cell(12, 1))
  const { x, y } = await box(".caption button")
  const button = { x: x + 10, y: y + 10 }
  await glide(cell(12, 1), button, false)
  assert.equal(await caption(), "Dome in column 13, 8 deep: tunnels join, 1 boulder rolls.")
  await tap(button)
  assert.equal(await read(".peak.finished", "textContent"), "1")
})
