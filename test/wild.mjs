#!/usr/bin/env node
// Times wild mountains and their hints on the built page, and has the browser refuse to copy a link.
// A page test has neither a real clock nor a clipboard that refuses.
//
// It takes the mountains that are slowest to make or to hint at. With --all it opens every one, and
// asks for each lens's first hint, in several minutes.
import assert from "node:assert/strict"
import { setTimeout as sleep } from "node:timers/promises"
import { evaluate, press, read, send, waitForMorning, withPage } from "./chromium.mjs"

const slowest = { Gentle: [903, 80], Steep: [770, 392], Sheer: [649, 242, 640, 414, 224, 853, 451] }
const every = Array.from({ length: 999 }, (_, index) => index + 1)

// Takes the step, and returns the milliseconds until the element had such a text.
async function within2s(step, selector, wanted) {
  const began = performance.now()
  await step()
  while (!wanted.test(await read(selector, "textContent")) && performance.now() - began < 2000) await sleep(10)
  const took = Math.round(performance.now() - began)
  assert.ok(took < 2000, `${wanted} hadn't appeared after ${took} ms`)
  return took
}

async function open(grade, number) {
  await evaluate(`document.querySelector("input").focus()`)
  await send("Input.insertText", { text: `${number}` })
  return within2s(() => press("Go"), ".story h2", new RegExp(`^${grade} ${number}$`))
}

const hint = () => within2s(() => press("Hint"), ".caption p", /in column|no good place|can't be finished/)

// Returns the longest that any lens's hint took.
async function hintEachLens() {
  let longest = 0
  for (const title of new Set(await evaluate(`[...document.querySelectorAll(".lens b")].map(it => it.textContent.trim())`))) {
    await press(title)
    longest = Math.max(longest, await hint())
  }
  return longest
}

await withPage("/?wild=steep-2", async () => {
  for (const [grade, numbers] of Object.entries(slowest)) {
    await press(grade)
    let longest = 0, longestHint = 0
    for (const number of process.argv.includes("--all") ? every : numbers) {
      longest = Math.max(longest, await open(grade, number))
      longestHint = Math.max(longestHint, await hintEachLens())
    }
    console.log(`A ${grade} mountain took up to ${longest} ms, and its first hint up to ${longestHint} ms.`)
  }

  await open("Sheer", 417)
  await hint()
  await press("Inject")
  await waitForMorning()
  console.log(`A second day's hint took ${await hint()} ms.`)

  await send("Emulation.setFocusEmulationEnabled", { enabled: true })
  await within2s(() => press("Copy link"), ".toast", /The link to Sheer 417 is copied/)
  await evaluate(`navigator.clipboard.writeText = () => Promise.reject(new DOMException("", "NotAllowedError"))`)
  await within2s(() => press("Copy link"), ".toasts", /The link couldn't be copied/)
})
