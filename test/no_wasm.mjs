#!/usr/bin/env node
// Opens the built page in a browser that has no WebAssembly, which a page test can't do.
import assert from "node:assert/strict"
import { setTimeout as sleep } from "node:timers/promises"
import { read, send, visit, withPage } from "./chromium.mjs"

const sentence = "This game needs WebAssembly, which this browser doesn't have or has turned off."
const shown = async () => (await read("body", "innerText")) ?? ""

async function expectSentence(address) {
  const began = performance.now()
  await visit(address)
  while ((await shown()) != sentence && performance.now() - began < 5000) await sleep(100)
  assert.equal(await shown(), sentence)
}

await withPage("/", async () => {
  await send("Page.enable")
  await send("Page.addScriptToEvaluateOnNewDocument", { source: "delete window.WebAssembly" })
  for (const address of ["/", "/?wild=steep-417"]) await expectSentence(address)
})
