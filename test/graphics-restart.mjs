#!/usr/bin/env node
// Crashes Chromium's GPU process under the built site, and expects the pictures to come back.
// A page test can't take a 2D canvas away, so this drives the browser itself.
import { spawn } from "node:child_process"
import { once } from "node:events"
import fs from "node:fs"
import http from "node:http"
import os from "node:os"
import path from "node:path"
import { setTimeout as sleep } from "node:timers/promises"

const types = { ".html": "text/html", ".js": "text/javascript", ".css": "text/css" }
const server = http.createServer((request, response) => {
  const file = path.join(process.env.SITE, request.url === "/" ? "index.html" : request.url)
  fs.readFile(file, (error, body) => {
    response.writeHead(error ? 404 : 200, { "content-type": types[path.extname(file)] ?? "" })
    response.end(body)
  })
})
await once(server.listen(0, "127.0.0.1"), "listening")

// These flags give it accelerated canvases, even with no graphics card.
const profile = fs.mkdtempSync(path.join(os.tmpdir(), "graphics-restart-"))
const chromium = spawn(
  process.env.CHROME ?? process.env.CHROME_PATH ?? "chromium",
  [
    "--headless", "--remote-debugging-pipe", `--user-data-dir=${profile}`, "--window-size=800,700",
    "--use-gl=angle", "--use-angle=swiftshader", "--enable-unsafe-swiftshader",
    "--ignore-gpu-blocklist", "--enable-gpu-rasterization", "--enable-accelerated-2d-canvas",
    "--disable-gpu-process-crash-limit",
    ...(process.env.STET_NO_BROWSER_SANDBOX ? ["--no-sandbox"] : []),
  ],
  { stdio: ["ignore", "ignore", "ignore", "pipe", "pipe"] },
)
process.on("exit", () => chromium.kill())
setTimeout(() => { throw new Error("the browser took too long") }, 300_000).unref()

const waiting = new Map()
let lastId = 0, unread = ""
chromium.stdio[4].setEncoding("utf8").on("data", more => {
  const messages = (unread + more).split("\0")
  unread = messages.pop()
  for (const reply of messages.map(text => JSON.parse(text))) waiting.get(reply.id)?.(reply)
})

async function send(method, params = {}, sessionId = undefined) {
  chromium.stdio[3].write(JSON.stringify({ id: ++lastId, method, params, sessionId }) + "\0")
  const { result, error } = await new Promise(resolve => waiting.set(lastId, resolve))
  if (error || result.exceptionDetails) throw new Error(JSON.stringify(error ?? result))
  return result
}

const { targetId } = await send("Target.createTarget", { url: "about:blank" })
const { sessionId } = await send("Target.attachToTarget", { targetId, flatten: true })
const features = [{ name: "prefers-reduced-motion", value: "reduce" }]
await send("Emulation.setEmulatedMedia", { features }, sessionId)
await send("Page.navigate", { url: `http://127.0.0.1:${server.address().port}/` }, sessionId)

// Runs a function in the page.
async function ask(code, argument) {
  const expression = `(${code})(${JSON.stringify(argument)})`
  const options = { expression, awaitPromise: true, returnByValue: true }
  return (await send("Runtime.evaluate", options, sessionId)).result.value
}

async function press(label) {
  const click = label => {
    const button = [...document.querySelectorAll("button")]
      .find(button => (button.ariaLabel ?? button.textContent) === label)
    button?.click()
    return button !== undefined
  }

  while (!(await ask(click, label))) await sleep(100)
}

// A small copy of each canvas, two frames from now. Reading the canvas itself would take it off the GPU.
function pictures() {
  return ask(async () => {
    for (let frame = 0; frame < 2; frame++) await new Promise(requestAnimationFrame)
    return [...document.querySelectorAll("canvas")].map(canvas => {
      const pen = new OffscreenCanvas(48, 36).getContext("2d")
      pen.drawImage(canvas, 0, 0, 48, 36)
      const name = canvas.id || canvas.className || canvas.parentElement.textContent
      return { name, pixels: [...pen.getImageData(0, 0, 48, 36).data] }
    })
  })
}

// The dolphins' tails never stop, so two pictures are alike if they differ by 2% of their ink at most.
function areAlike(first, second) {
  const sum = numbers => numbers.reduce((total, number) => total + number)
  const difference = sum(first.pixels.map((value, at) => Math.abs(value - second.pixels[at])))
  return difference <= 0.02 * sum(first.pixels)
}

async function stillPictures() {
  for (let last = []; ; await sleep(1500)) {
    const now = await pictures()
    if (now.length === last.length && now.every((seen, at) => areAlike(seen, last[at]))) return now
    last = now
  }
}

const faults = []

async function restartGraphics(screen) {
  const before = await stillPictures()
  await ask(() => {
    window.restored = Promise.all([...document.querySelectorAll("canvas")].map(
      canvas => new Promise(resolve => canvas.addEventListener("contextrestored", resolve)),
    ))
  })

  await send("Browser.crashGpuProcess")
  await ask(() => window.restored.then(() => {}))
  for (const [at, after] of (await pictures()).entries()) {
    if (after.pixels.every(value => value === 0)) faults.push(`${screen}: ${after.name} is blank`)
    else if (!areAlike(before[at], after)) faults.push(`${screen}: ${after.name} isn't as it was`)
  }
}

async function expectChanges(count) {
  const shown = await ask(() => document.querySelector("#changes").textContent)
  if (shown !== count) faults.push(`Changes is ${shown}, and not ${count}`)
}

await press("Raise the river")
await restartGraphics("In play")
await expectChanges("1")
await press("Undo")
await expectChanges("0")

// Each canvas that's on the page is compared, and the backdrop has to outlast every restart.
await press("Forests")
await press("Copy The Dam")
await restartGraphics("In the maker")
await press("Forests")
for (const time of ["once", "twice"]) await restartGraphics(`In Forests, ${time}`)

send("Browser.close")
await once(chromium, "exit")
fs.rmSync(profile, { recursive: true, force: true, maxRetries: 5 })
for (const fault of faults) console.error(fault)
process.exit(faults.length === 0 ? 0 : 1)
