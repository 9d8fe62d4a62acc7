// Drives the built site in Chromium, for what a page test can't do: its tabs never lose the focus.
import { spawn } from "node:child_process"
import { once } from "node:events"
import { mkdtempSync, readFileSync, rmSync } from "node:fs"
import { createServer } from "node:http"
import { tmpdir } from "node:os"
import { extname, join } from "node:path"
import { setTimeout as sleep } from "node:timers/promises"

const types = { ".html": "text/html", ".js": "text/javascript", ".css": "text/css" }
const server = createServer((request, response) => {
  const path = request.url === "/" ? "/index.html" : request.url
  try {
    const body = readFileSync(join(process.env.SITE, path))
    response.writeHead(200, { "content-type": types[extname(path)] ?? "text/plain" }).end(body)
  } catch {
    response.writeHead(404).end()
  }
})

await once(server.listen(process.env.PORT, "127.0.0.1"), "listening")
const origin = `http://127.0.0.1:${server.address().port}`

// It opens only this site, and its sandbox won't start as root.
const profile = mkdtempSync(join(tmpdir(), "listing-"))
const chromium = spawn(
  process.env.CHROME_PATH ?? "chromium",
  ["--headless", "--no-sandbox", "--remote-debugging-pipe", "--window-size=1400,1200", `--user-data-dir=${profile}`],
  { stdio: ["ignore", "ignore", "ignore", "pipe", "pipe"] },
)

const waiting = new Map()
let lastId = 0, unread = ""
chromium.stdio[4].setEncoding("utf8").on("data", text => {
  const messages = (unread + text).split("\0")
  unread = messages.pop()
  for (const message of messages.map(it => JSON.parse(it))) waiting.get(message.id)?.(message)
})

async function send(method, params = {}, sessionId) {
  const id = ++lastId
  chromium.stdio[3].write(JSON.stringify({ id, method, params, sessionId }) + "\0")
  const { result, error } = await new Promise(resolve => waiting.set(id, resolve))
  if (error) throw new Error(`${method}: ${error.message}`)
  return result
}

export async function quit() {
  send("Browser.close")
  await once(chromium, "close")
  server.close()
  rmSync(profile, { recursive: true, force: true, maxRetries: 5 })
}

async function until(what, isTrue) {
  for (const deadline = Date.now() + 20_000; !(await isTrue()); await sleep(10)) {
    if (Date.now() > deadline) throw new Error(`waited in vain for ${what}`)
  }
}

const keyCodes = { Backspace: 8, Tab: 9, Enter: 13, Escape: 27, ArrowLeft: 37 }

export class Tab {
  // The new tab comes to the front. `draft` is stored each time before the page loads.
  static async open(draft) {
    const tab = await Tab.openBlank()
    if (draft) {
      const source = `localStorage.setItem("draft", ${JSON.stringify(draft)})`
      await tab.send("Page.enable")
      await tab.send("Page.addScriptToEvaluateOnNewDocument", { source })
    }

    await tab.load()
    return tab
  }

  static async openBlank() {
    const tab = new Tab()
    tab.targetId = (await send("Target.createTarget", { url: "about:blank" })).targetId
    tab.sessionId = (await send("Target.attachToTarget", { targetId: tab.targetId, flatten: true })).sessionId
    return tab
  }

  send(method, params) { return send(method, params, this.sessionId) }

  async load() {
    await this.send("Page.navigate", { url: origin })
    await until("the page", () => this.read(`!!document.querySelector(".step-name") && document.hasFocus()`))
  }

  async read(expression) {
    const { result, exceptionDetails } = await this.send("Runtime.evaluate", { expression, returnByValue: true, awaitPromise: true })
    if (exceptionDetails) throw new Error(`${expression}: ${result.description}`)
    return result.value
  }

  draft() { return this.read(`localStorage.getItem("draft")`) }

  drawn() { return this.read(`new Promise(done => requestAnimationFrame(() => setTimeout(done)))`) }

  // Clicks the first match that starts with `text`.
  async click(selector, text = "") {
    const found = `[...document.querySelectorAll(${JSON.stringify(selector)})].find(it => it.textContent.trim().startsWith(${JSON.stringify(text)}))`
    await until(`${selector} ${text}`, () => this.read(`!!${found}`))
    await this.read(`${found}.scrollIntoView({ block: "nearest" })`)
    await this.read(`document.getAnimations().forEach(it => it.finish())`)
    const box = await this.read(`${found}.getBoundingClientRect().toJSON()`)
    for (const type of ["mousePressed", "mouseReleased"]) {
      await this.send("Input.dispatchMouseEvent", { type, x: box.x + box.width / 2, y: box.y + box.height / 2, button: "left", clickCount: 1 })
    }

    await this.drawn()
  }

  // A key is one character, or a name from keyCodes.
  async press(...keys) {
    for (const key of keys) {
      const text = key === "Enter" ? "\r" : key in keyCodes ? undefined : key
      await this.send("Input.dispatchKeyEvent", { type: "keyDown", key, text, windowsVirtualKeyCode: keyCodes[key] })
      await this.send("Input.dispatchKeyEvent", { type: "keyUp", key, windowsVirtualKeyCode: keyCodes[key] })
      await this.drawn()
    }
  }

  async goBehind(other) {
    await other.send("Page.bringToFront")
    await until("the focus to go", () => this.read(`!document.hasFocus() && document.hidden`))
  }

  async comeBack() {
    await this.send("Page.bringToFront")
    await until("the focus to return", () => this.read(`document.hasFocus() && !document.hidden`))
    await this.drawn()
  }

  // This closes it as a person would, so the page is told.
  async close() {
    await this.send("Page.close")
    await until("the tab to close", async () => {
      return (await send("Target.getTargets")).targetInfos.every(it => it.targetId !== this.targetId)
    })
  }
}
