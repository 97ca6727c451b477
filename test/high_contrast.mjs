#!/usr/bin/env node
// Opens the built site in Chromium's high contrast themes, and measures its labels from the pixels.
// A page test can't turn those themes on.
import { spawn, spawnSync } from "node:child_process"
import { once } from "node:events"
import fs from "node:fs"
import http from "node:http"
import os from "node:os"
import path from "node:path"
import { setTimeout as sleep } from "node:timers/promises"

// These are WCAG's least ratios, for text and for a control's state.
const readable = 4.5
const distinct = 3

// Each screen is reached from the one before, by pressing these buttons.
const screens = [
  [],
  ["Send 3"],
  ["Learn by trials"],
  ["Fiery Eyes"],
  ["New duel"],
  ["Command Heaven", "Hard", "The Pincer", "The Monkey King once"],
  ["Watch", "The Watchtowers"],
  ["Play with a friend"],
  ["Arrange"],
  ["Erase", "Heaven"],
  ["Body of 7", "Clear"],
]

// This runs in the page.
function press(label) {
  const buttons = [...(document.querySelector("dialog") ?? document).querySelectorAll("button")]
  buttons.find(button => (button.ariaLabel ?? button.textContent).includes(label)).click()
}

// So does this. A label's paper is its commonest color, and its ink is the one least like that.
async function measure(png) {
  const bytes = Uint8Array.from(atob(png), letter => letter.charCodeAt(0))
  const picture = await createImageBitmap(new Blob([bytes]))
  const pen = new OffscreenCanvas(picture.width, picture.height).getContext("2d")
  pen.drawImage(picture, 0, 0)

  const linear = value => value <= 0.04045 ? value / 12.92 : ((value + 0.055) / 1.055) ** 2.4
  const light = rgb => [0.2126, 0.7152, 0.0722].reduce((sum, k, i) => sum + k * linear(rgb[i] / 255), 0.05)
  const labels = []
  const root = document.querySelector("dialog") ?? document.body
  const texts = document.createTreeWalker(root, NodeFilter.SHOW_TEXT)
  while (texts.nextNode()) {
    const text = texts.currentNode, holder = text.parentElement
    if (!text.data.trim() || holder.closest("svg, [aria-hidden]")) continue

    const range = new Range()
    range.selectNode(text)
    const { x, y, width, height } = range.getClientRects()[0]
    const { data } = pen.getImageData(...[x, y, width, height].map(n => n * devicePixelRatio))
    const counts = new Map()
    for (let i = 0; i < data.length; i += 4) {
      const shade = light(data.subarray(i, i + 3))
      counts.set(shade, (counts.get(shade) ?? 0) + 1)
    }

    const [paper] = [...counts].reduce((one, other) => other[1] > one[1] ? other : one)
    const state = holder.closest("button")?.ariaPressed
    labels.push({ text: text.data, state, paper, shades: [...counts.keys()] })
  }

  return labels
}

const contrast = (one, other) => Math.max(one, other) / Math.min(one, other)

function faultsOf(labels) {
  const faults = labels.length === 0 ? ["there are no labels"] : []
  const unchosen = labels.filter(label => label.state === "false")
  for (const { text, state, paper, shades } of labels) {
    const ink = Math.max(...shades.map(shade => contrast(shade, paper)))
    if (ink < readable) faults.push(`"${text}" has a contrast of ${ink.toFixed(1)}`)
    if (state === "true" && unchosen.some(other => contrast(other.paper, paper) < distinct)) {
      faults.push(`"${text}" doesn't stand out as chosen`)
    }
  }

  return faults
}

const types = { ".html": "text/html", ".js": "text/javascript", ".svg": "image/svg+xml" }
const server = http.createServer((request, response) => {
  const file = path.join(process.env.SITE, request.url === "/" ? "index.html" : request.url)
  if (!fs.existsSync(file)) return response.writeHead(404).end()
  response.writeHead(200, { "content-type": types[path.extname(file)] ?? "text/plain" })
  response.end(fs.readFileSync(file))
})
await once(server.listen(0, "127.0.0.1"), "listening")

const program = [process.env.CHROME, process.env.CHROME_PATH, "chromium", "chromium-browser", "google-chrome"]
  .find(name => name && spawnSync(name, ["--version"]).status === 0)
if (!program) throw new Error("Chromium wasn't found on PATH, or by CHROME or CHROME_PATH")

const profile = fs.mkdtempSync(path.join(os.tmpdir(), "high-contrast-"))
const chromium = spawn(
  program,
  ["--headless", "--no-sandbox", "--remote-debugging-pipe", `--user-data-dir=${profile}`],
  { stdio: ["ignore", "ignore", "pipe", "pipe", "pipe"], timeout: 300_000 },
)
const ended = once(chromium, "exit")

// Chromium's helpers can outlive it, and go on writing to the profile. They share its standard
// error, so that only closes when they've all gone.
const helpersEnded = once(chromium.stderr.resume(), "close")

// Chromium's protocol ends each message with a zero.
let lastId = 0, unread = "", sessionId
const waiting = new Map()
chromium.stdio[4].setEncoding("utf8").on("data", chunk => {
  const messages = (unread + chunk).split("\0")
  unread = messages.pop()
  for (const message of messages.map(text => JSON.parse(text))) waiting.get(message.id)?.(message)
})

async function send(method, params = {}) {
  chromium.stdio[3].write(JSON.stringify({ id: ++lastId, method, params, sessionId }) + "\0")
  const reply = new Promise(resolve => waiting.set(lastId, resolve))
  const { result, error } = await Promise.race([reply, ended.then(() => ({ error: "Chromium ended" }))])
  if (error || result.exceptionDetails) throw new Error(`${method}: ${JSON.stringify(error ?? result)}`)
  return result
}

async function inPage(action, argument) {
  const expression = `(${action})(${JSON.stringify(argument)})`
  const reply = await send("Runtime.evaluate", { expression, awaitPromise: true, returnByValue: true })
  return reply.result.value
}

// Waits for the page to be drawn, and for any fade to end.
async function settle() {
  await new Promise(resolve => requestAnimationFrame(() => requestAnimationFrame(resolve)))
  const fades = document.getAnimations().filter(it => it.effect.getComputedTiming().endTime < Infinity)
  await Promise.allSettled(fades.map(fade => fade.finished))
}

async function open(theme) {
  sessionId = undefined
  const { browserContextId } = await send("Target.createBrowserContext")
  const { targetId } = await send("Target.createTarget", { url: "about:blank", browserContextId })
  sessionId = (await send("Target.attachToTarget", { targetId, flatten: true })).sessionId
  await send("Emulation.setDeviceMetricsOverride", { width: 1280, height: 1000, deviceScaleFactor: 2, mobile: false })
  await send("Emulation.setEmulatedMedia", {
    features: [{ name: "forced-colors", value: "active" }, { name: "prefers-color-scheme", value: theme }],
  })
  await send("Page.navigate", { url: `http://127.0.0.1:${server.address().port}/` })
  while (!await inPage(() => document.querySelector(".banner") !== null)) await sleep(50)
}

try {
  for (const theme of ["light", "dark"]) {
    await open(theme)
    for (const presses of screens) {
      for (const label of presses) {
        await inPage(press, label)
        await inPage(settle)
      }

      const labels = await inPage(measure, (await send("Page.captureScreenshot")).data)
      for (const fault of faultsOf(labels)) {
        console.error(`In the ${theme} theme, after [${presses.join(", ")}], ${fault}.`)
        process.exitCode = 1
      }
    }
  }
} finally {
  chromium.kill()
  await Promise.all([ended, helpersEnded])
  server.close()
  fs.rmSync(profile, { recursive: true, force: true, maxRetries: 10 })
}
