// Serves the built site on the loopback address, and drives Chromium's own tabs. A page test can't
// do that, since each of its tabs always has the focus.
import assert from "node:assert/strict"
import { spawn } from "node:child_process"
import { once } from "node:events"
import fs from "node:fs"
import http from "node:http"
import os from "node:os"
import path from "node:path"
import { setTimeout as sleep } from "node:timers/promises"
import { isDeepStrictEqual } from "node:util"

const types = { ".html": "text/html", ".js": "text/javascript", ".css": "text/css" }
const server = http.createServer((request, response) => {
  const name = new URL(request.url, "http://site").pathname
  const file = path.join(process.env.SITE, name == "/" ? "index.html" : name)
  if (!fs.existsSync(file)) return response.writeHead(404).end()
  response.writeHead(200, { "content-type": types[path.extname(file)] ?? "text/plain" })
  response.end(fs.readFileSync(file))
})
await once(server.listen(0, "127.0.0.1"), "listening")
const site = `http://127.0.0.1:${server.address().port}/`

// Chromium's sandbox won't start for root. It's only shown this project's own page.
const profile = fs.mkdtempSync(path.join(os.tmpdir(), "planner-"))
const chromium = spawn(
  process.env.CHROME_PATH ?? process.env.CHROME ?? "chromium",
  ["--headless", "--remote-debugging-pipe", `--user-data-dir=${profile}`]
    .concat(process.getuid() == 0 ? ["--no-sandbox"] : []),
  { stdio: ["ignore", "ignore", "ignore", "pipe", "pipe"] },
)
process.on("exit", () => chromium.kill())

const replies = new Map()
const questions = []
let unread = ""
chromium.stdio[4].setEncoding("utf8").on("data", text => {
  const messages = (unread + text).split("\0")
  unread = messages.pop()
  for (const message of messages.map(it => JSON.parse(it))) {
    replies.get(message.id)?.(message)
    if (message.method == "Page.javascriptDialogOpening") {
      questions.push(message.params.type)
      send("Page.handleJavaScriptDialog", { accept: true }, message.sessionId)
    }
  }
})

async function send(method, params = {}, sessionId) {
  const id = replies.size + 1
  const reply = new Promise(resolve => replies.set(id, resolve))
  chromium.stdio[3].write(JSON.stringify({ id, method, params, sessionId }) + "\0")
  const { result, error } = await reply
  assert.ifError(error)
  return result
}

// Waits for `read` to give what's expected, and fails if it hasn't in 20 seconds.
export async function expect(read, expected) {
  const deadline = Date.now() + 20_000
  while (Date.now() < deadline) {
    if (isDeepStrictEqual(await read().catch(error => error), expected)) return
    await sleep(20)
  }

  assert.deepEqual(await read(), expected)
}

// The fields are read from the page, so one that's added later is tested too.
export const fieldsWithoutButton = `[...document.querySelectorAll("input:not([type=range], [type=file], form:has(button) *)")]
  .map(it => it.ariaLabel)`

async function openTab(url, browserContextId) {
  const { targetId } = await send("Target.createTarget", { url, browserContextId })
  const { sessionId } = await send("Target.attachToTarget", { targetId, flatten: true })
  await send("Page.enable", {}, sessionId)
  return (method, params) => send(method, params, sessionId)
}

// Runs `steps` on the example, in a browser that has nothing stored and one other tab.
export async function test(title, steps) {
  const { browserContextId } = await send("Target.createBrowserContext")
  const otherTab = await openTab("about:blank", browserContextId)
  const call = await openTab(site, browserContextId)
  await call("Emulation.setDeviceMetricsOverride",
    { width: 1280, height: 1200, deviceScaleFactor: 1, mobile: false })

  async function run(expression) {
    const { result, exceptionDetails } =
      await call("Runtime.evaluate", { expression, returnByValue: true, awaitPromise: true })
    assert.ifError(exceptionDetails?.exception.description)
    return result.value
  }

  const control = label => `[...document.querySelectorAll("input, button")]
    .find(it => (it.ariaLabel ?? it.textContent) == ${JSON.stringify(label)})`
  const drawn = () => run(`new Promise(done => requestAnimationFrame(() => setTimeout(done)))`)
  const loaded = () => expect(() => run(`!window.isOld && !!${control("Budget")}`), true)

  async function press(key, code, text) {
    for (const type of ["keyDown", "keyUp"]) {
      await call("Input.dispatchKeyEvent", { type, key, text, windowsVirtualKeyCode: code })
    }
  }

  const tab = {
    run,
    drawn,
    read: (label, property) => run(`${control(label)}.${property}`),
    texts: selector =>
      run(`[...document.querySelectorAll(${JSON.stringify(selector)})].map(it => it.textContent)`),
    stored: async () => JSON.parse(await run(`localStorage.getItem("project")`)),
    enter: () => press("Enter", 13, "\r"),
    moveOn: () => press("Tab", 9),
    async type(text) {
      for (const key of text) await press(key, 0, key)
    },
    async click(label, whileDown) {
      const { x, y, width, height } = await tab.read(label, "getBoundingClientRect().toJSON()")
      const point = { x: x + width / 2, y: y + height / 2, button: "left", clickCount: 1 }
      await call("Input.dispatchMouseEvent", { type: "mousePressed", ...point })
      await whileDown?.()
      await call("Input.dispatchMouseEvent", { type: "mouseReleased", ...point })
      await drawn()
    },
    async retype(label, text) {
      await tab.click(label)
      await tab.read(label, "select()")
      await tab.type(text)
    },
    async lookAway() {
      await otherTab("Page.bringToFront")
      await expect(() => run("document.hasFocus()"), false)
    },
    async comeBack() {
      await call("Page.bringToFront")
      await expect(() => run("document.hasFocus()"), true)
      await drawn()
    },
    // Returns whether the browser asked first.
    async reload() {
      questions.length = 0
      await run("window.isOld = true")
      await call("Page.reload")
      await loaded()
      return questions.includes("beforeunload")
    },
  }

  await loaded()
  await tab.comeBack()
  console.log(title)
  await steps(tab)
  await send("Target.disposeBrowserContext", { browserContextId })
}

export async function finish() {
  await Promise.all([once(chromium, "exit"), send("Browser.close")])
  server.close()
  fs.rmSync(profile, { recursive: true, force: true, maxRetries: 5 })
}
