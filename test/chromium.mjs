// Serves the built page and drives Chromium, for the scripts that import this.
import { spawn } from "node:child_process"
import { once } from "node:events"
import { existsSync, readFileSync } from "node:fs"
import { createServer } from "node:http"
import { extname, join } from "node:path"
import { setTimeout as sleep } from "node:timers/promises"

const types = { ".html": "text/html", ".js": "text/javascript", ".css": "text/css" }

// How many milliseconds the game's script takes to arrive.
export const network = { delay: 0 }

const server = createServer(async (request, response) => {
  const [path] = request.url.split("?")
  if (extname(path) == ".js") await sleep(network.delay, null, { ref: false })
  const file = join(process.env.SITE, path == "/" ? "index.html" : path)
  if (!existsSync(file)) return response.writeHead(404).end()
  response.writeHead(200, { "content-type": types[extname(file)] ?? "" }).end(readFileSync(file))
}).listen(0, "127.0.0.1")
await once(server, "listening")

// Chromium reads commands from one pipe, and answers on another.
const chromium = spawn(
  process.env.CHROME_PATH ?? "chromium",
  ["--headless", "--no-sandbox", "--remote-debugging-pipe", "--window-size=1280,900"],
  { stdio: ["ignore", "ignore", "ignore", "pipe", "pipe"], timeout: process.argv.includes("--all") ? 3_600_000 : 600_000 },
)
const waiting = new Map()
let unread = "", sessionId
chromium.stdio[4].setEncoding("utf8").on("data", text => {
  const messages = (unread + text).split("\0")
  unread = messages.pop()
  for (const message of messages.map(JSON.parse)) waiting.get(message.id)?.(message.result)
})
chromium.on("exit", () => server.close())

export function send(method, params = {}) {
  const id = waiting.size + 1
  chromium.stdio[3].write(JSON.stringify({ id, sessionId, method, params }) + "\0")
  return new Promise(answer => waiting.set(id, answer))
}

// Runs the code in the page, once that has drawn what the last step did.
export async function evaluate(code) {
  const expression = `new Promise(requestAnimationFrame).then(() => ${code})`
  const reply = await send("Runtime.evaluate", { expression, awaitPromise: true, returnByValue: true, userGesture: true })
  return reply?.result.value
}

export const read = (selector, property) => evaluate(`document.querySelector("${selector}")?.${property}`)

export const box = selector => read(selector, "getBoundingClientRect().toJSON()")
const button = label => `[...document.querySelectorAll("button")].find(it => it.textContent.trim().startsWith("${label}"))`
export const press = label => evaluate(`${button(label)}.click()`)

// The middle of a cell in the window, given the picture's box. The picture is 24 cells wide, and its
// lowest row ends 16.25 cells from the top, as in site/src/grid.tests.
export function middleOf(picture, column, row) {
  const size = picture.width / 24
  return { x: picture.x + (column + 0.5) * size, y: picture.y + (15.75 - row) * size }
}

async function until(condition) {
  while (!(await condition())) await sleep(100)
}

export const caption = () => read(".caption p", "textContent")
const isOver = () => read(".result", "textContent")

export const waitForPage = () => until(caption)

// The night is over once there's a card, or another move can be made.
export const waitForMorning = () => until(async () => (await isOver()) || !(await evaluate(`${button("Hint")}.disabled`)))

// Follows the hints until the game is won.
export async function win() {
  while (!(await isOver())) {
    await press("Hint")
    await press("Inject")
    await waitForMorning()
  }
}

// Goes to another address, and returns once its document has begun.
export const visit = address => send("Page.navigate", { url: `http://127.0.0.1:${server.address().port}${address}` })

// Opens the page at that address, takes the steps and closes the browser.
export async function withPage(address, steps) {
  try {
    const { targetId } = await send("Target.createTarget", { url: `http://127.0.0.1:${server.address().port}${address}` })
    sessionId = (await send("Target.attachToTarget", { targetId, flatten: true })).sessionId
    await waitForPage()
    await steps()
  } finally {
    send("Browser.close")
    await once(chromium, "exit")
  }
}
