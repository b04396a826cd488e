#!/usr/bin/env node
// Opens the built page in a browser that has no WebAssembly, which a page test can't do.
import assert from "node:assert/strict"
import { setTimeout as sleep } from "node:timers/promises"
import { network, read, send, visit, withPage } from "./chromium.mjs"

const sentence = "This game needs WebAssembly, which this browser doesn't have or has turned off."
const shown = async () => (await read("body", "innerText")) ?? ""

async function expectSentence(address) {
  const began = performance.now()
  await visit(address)
  while ((await shown()) != sentence && performance.now() - began < 5000) await sleep(100)
  assert.equal(await shown(), sentence)
}

// A browser may lack it, or have it and refuse to compile.
const waysToLackIt = [
  "delete window.WebAssembly",
  "window.WebAssembly = undefined",
  `for (const name of ["Module", "Instance", "compile", "instantiate"]) {
    WebAssembly[name] = function () { throw new WebAssembly.CompileError("disallowed") }
  }`,
]

await withPage("/", async () => {
  await send("Page.enable")
  for (const source of waysToLackIt) {
    const { identifier } = await send("Page.addScriptToEvaluateOnNewDocument", { source })
    for (const delay of [0, 10_000]) {
      network.delay = delay
      for (const address of ["/", "/?wild=steep-417"]) await expectSentence(address)
    }
    await send("Page.removeScriptToEvaluateOnNewDocument", { identifier })
  }

  // With WebAssembly, every frame of a slow download is read, until the game is there.
  network.delay = 10_000
  const began = performance.now()
  await visit("/")
  for (let text = ""; !text.includes("First Stirrings"); text = await shown()) assert.doesNotMatch(text, /WebAssembly/)
  assert.doesNotMatch(await shown(), /WebAssembly/)
  assert.ok(performance.now() - began > 9000, "the download wasn't slow")
})
