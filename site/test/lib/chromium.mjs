// Opens the built site in Chromium, for what a page test can't set up or see: the real limit on
// storage, zooming, and contrast themes.
import { spawn } from "node:child_process"
import { once } from "node:events"
import { mkdtemp, readFile, rm } from "node:fs/promises"
import { createServer } from "node:http"
import { tmpdir } from "node:os"
import { extname, join } from "node:path"
import { setTimeout as sleep } from "node:timers/promises"

const types = { ".html": "text/html", ".js": "text/javascript", ".css": "text/css", ".svg": "image/svg+xml" }

async function serve(request, response) {
  const path = new URL(request.url, "http://localhost").pathname.replace(/^\/$/, "/index.html")
  const body = await readFile(join(process.env.SITE, path)).catch(() => null)
  response.writeHead(body ? 200 : 404, { "content-type": types[extname(path)] ?? "text/plain" }).end(body)
}

function connect(browser) {
  const waiting = new Map()
  let lastId = 0, unread = ""
  browser.stdio[4].setEncoding("utf8").on("data", text => {
    const messages = (unread + text).split("\0")
    unread = messages.pop()
    for (const message of messages.map(it => JSON.parse(it))) waiting.get(message.id)?.(message)
  })

  return async (method, params = {}, sessionId) => {
    const id = ++lastId
    browser.stdio[3].write(JSON.stringify({ id, method, params, sessionId }) + "\0")
    const { result, error } = await new Promise(resolve => waiting.set(id, resolve))
    if (error) throw new Error(`${method}: ${error.message}`)
    return result
  }
}

// `check` is given a function that opens the page in a browser that has nothing saved.
export async function withChromium(check) {
  const server = createServer(serve).listen(0, "127.0.0.1")
  const profile = await mkdtemp(join(tmpdir(), "profile-"))

  // Chromium has no sandbox to give root.
  const flags = ["--headless", "--remote-debugging-pipe", `--user-data-dir=${profile}`]
  if (process.getuid() == 0) flags.push("--no-sandbox")
  const browser = spawn(process.env.CHROME_PATH ?? "chromium", flags, { stdio: ["ignore", "ignore", "ignore", "pipe", "pipe"] })
  const send = connect(browser)
  try {
    await check(device => openTab(send, `http://127.0.0.1:${server.address().port}/`, device))
  } finally {
    send("Browser.close")
    await once(browser, "exit")
    server.close()
    await rm(profile, { recursive: true, force: true, maxRetries: 10 })
  }
}

async function openTab(sendToBrowser, url, { width = 1280, height = 900, isPhone = false, media = {} } = {}) {
  const { browserContextId } = await sendToBrowser("Target.createBrowserContext")
  const { targetId } = await sendToBrowser("Target.createTarget", { url: "about:blank", browserContextId })
  const { sessionId } = await sendToBrowser("Target.attachToTarget", { targetId, flatten: true })
  const send = (method, params) => sendToBrowser(method, params, sessionId)

  async function run(code, ...values) {
    const expression = `(${code})(...${JSON.stringify(values)})`
    const { result, exceptionDetails } = await send("Runtime.evaluate", { expression, returnByValue: true, awaitPromise: true })
    if (exceptionDetails) throw new Error(result.description)
    return result.value
  }

  const setMedia = to => send("Emulation.setEmulatedMedia", { features: Object.entries(to).map(([name, value]) => ({ name, value })) })
  const drawn = () => run(() => new Promise(done => requestAnimationFrame(() => requestAnimationFrame(done))))

  async function load() {
    await run(() => { window.isOld = true })
    await send("Page.navigate", { url })
    while (!await run(() => !window.isOld && !!document.querySelector(".lane")).catch(() => false)) await sleep(20)
    await drawn()
  }

  await send("Emulation.setDeviceMetricsOverride", { width, height, deviceScaleFactor: 1, mobile: isPhone })
  await send("Emulation.setTouchEmulationEnabled", { enabled: isPhone })
  await setMedia(media)
  await load()

  return {
    send,
    run,
    drawn,
    setMedia,
    reload: load,
    close: () => sendToBrowser("Target.disposeBrowserContext", { browserContextId }),
    texts: selector => run(it => [...document.querySelectorAll(it)].map(found => found.value || found.innerText), selector),
    boxes: selector => run(it => [...document.querySelectorAll(it)].map(found => found.getBoundingClientRect().toJSON()), selector),

    async click(label) {
      await run(it => [...document.querySelectorAll("button")].find(found => (found.ariaLabel ?? found.innerText.trim()) == it).click(), label)
      await drawn()
    },

    async type(selector, text) {
      await run(it => { document.querySelector(it).focus(); document.activeElement.select() }, selector)
      await send("Input.insertText", { text })
      await drawn()
    },
  }
}
