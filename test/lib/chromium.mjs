// Opens the built site in Chromium, for what Stet's page tests can't do to a browser.
import { spawn, spawnSync } from "node:child_process"
import { once } from "node:events"
import { mkdtempSync, readFileSync, rmSync, writeFileSync } from "node:fs"
import { createServer } from "node:http"
import { tmpdir } from "node:os"
import { extname, join } from "node:path"

const types = { ".html": "text/html", ".js": "text/javascript", ".css": "text/css" }

function serveSite() {
  return createServer((request, response) => {
    const path = new URL(request.url, "http://127.0.0.1").pathname.replace(/\/$/, "/index.html")
    try {
      const body = readFileSync(join(process.env.SITE, path))
      response.writeHead(200, { "content-type": types[extname(path)] ?? "image/svg+xml" }).end(body)
    } catch {
      response.writeHead(404).end()
    }
  }).listen(0, "127.0.0.1")
}

function findChromium() {
  const { CHROME, CHROME_PATH, SKIP_FILE } = process.env
  const names = [CHROME, CHROME_PATH, "chromium", "chromium-browser", "google-chrome"]
  const found = names.find(name => name && spawnSync(name, ["--version"]).status === 0)
  if (found) return found
  writeFileSync(SKIP_FILE, "there's no Chromium")
  process.exit(0)
}

// Returns a function that sends a command of the DevTools protocol, and waits for its result.
function connect(browser) {
  const waiting = []
  let unread = ""
  browser.stdio[4].setEncoding("utf8").on("data", text => {
    const messages = (unread + text).split("\0")
    unread = messages.pop()
    for (const message of messages.map(JSON.parse)) waiting[message.id]?.(message)
  })

  return (method, params, sessionId) => new Promise((resolve, reject) => {
    const settle = ({ error, result }) => error ? reject(Error(error.message)) : resolve(result)
    const id = waiting.push(settle) - 1
    browser.stdio[3].write(JSON.stringify({ id, method, params, sessionId }) + "\0")
  })
}

// This runs in the page. As in a page test, a frame comes only when it's asked for.
function takeOverFrames() {
  const callbacks = new Map()
  let lastId = 0
  let now = 0
  window.requestAnimationFrame = callback => (callbacks.set(++lastId, callback), lastId)
  window.cancelAnimationFrame = id => callbacks.delete(id)
  window.frameAfter = async time => {
    now += time
    const due = [...callbacks.values()]
    callbacks.clear()
    for (const callback of due) callback(now)
    await new Promise(resolve => setTimeout(resolve))
  }
}

// Calls `steps` with a tab of 1280 by 880, in a browser of its own.
export async function withTab(steps) {
  const chromium = findChromium()
  const server = serveSite()
  const profile = mkdtempSync(join(tmpdir(), "boat-"))
  const flags = ["--headless", "--no-sandbox", "--remote-debugging-pipe"]
  const browser = spawn(chromium, [...flags, `--user-data-dir=${profile}`], {
    stdio: ["ignore", "ignore", "ignore", "pipe", "pipe"],
  })

  const toBrowser = connect(browser)
  try {
    const { targetId } = await toBrowser("Target.createTarget", { url: "about:blank" })
    const { sessionId } = await toBrowser("Target.attachToTarget", { targetId, flatten: true })
    const send = (method, params) => toBrowser(method, params, sessionId)

    // Runs a function in the page.
    const run = async (code, ...values) => {
      const expression = `(${code})(...${JSON.stringify(values)})`
      const reply = await send("Runtime.evaluate", { expression, awaitPromise: true, returnByValue: true })
      if (reply.exceptionDetails) throw Error(reply.result.description)
      return reply.result.value
    }

    const size = { width: 1280, height: 880, deviceScaleFactor: 1, mobile: false }
    await send("Emulation.setDeviceMetricsOverride", size)
    await send("Page.enable")
    await send("Page.addScriptToEvaluateOnNewDocument", { source: `(${takeOverFrames})()` })
    await send("Page.navigate", { url: `http://127.0.0.1:${server.address().port}/` })
    await until(() => run(() => document.querySelector("canvas") !== null), "the page has opened")
    await steps({ toBrowser, send, run })
  } finally {
    toBrowser("Browser.close")
    await once(browser, "close")
    server.close()
    rmSync(profile, { recursive: true, force: true, maxRetries: 5 })
  }
}

export async function until(condition, what) {
  for (let tries = 0; tries < 600; tries++) {
    if (await condition()) return
    await new Promise(resolve => setTimeout(resolve, 100))
  }

  throw Error(`gave up waiting until ${what}`)
}
