// Serves the built site on the loopback address, and drives it in a headless Chromium.
import { spawn } from "node:child_process"
import { once } from "node:events"
import { mkdtemp, readFile, rm } from "node:fs/promises"
import { createServer } from "node:http"
import { tmpdir } from "node:os"
import { join } from "node:path"
import { setTimeout as sleep } from "node:timers/promises"

// Runs a check until it stops throwing. Sound plays in real time, so no fixed wait would suit both
// a quick machine and a busy one.
export async function eventually(seconds, check) {
  const deadline = Date.now() + 1000 * seconds
  for (;;) {
    try {
      return await check()
    } catch (error) {
      if (Date.now() > deadline) throw error
    }

    await sleep(100)
  }
}

export async function withChromium(site, work) {
  const server = await serve(site)
  const profile = await mkdtemp(join(tmpdir(), "jars-"))
  const flags = ["--headless", "--mute-audio", "--disable-background-networking"]
  flags.push("--window-size=1400,1100", "--remote-debugging-pipe", `--user-data-dir=${profile}`)

  // This follows the setting that Stet's own page tests do.
  if (process.env.STET_NO_BROWSER_SANDBOX === "1") flags.push("--no-sandbox")
  const chromium = spawn(process.env.CHROME_PATH ?? "chromium", flags, {
    stdio: ["ignore", "ignore", "ignore", "pipe", "pipe"],
    timeout: 480_000,
  })

  const exited = once(chromium, "exit")
  const send = connect(chromium, exited)
  try {
    const url = `http://127.0.0.1:${server.address().port}/`
    await work((setUp, phone) => openTab(send, url, setUp, phone))
  } finally {
    chromium.kill()
    await exited
    server.close()
    await rm(profile, { recursive: true, force: true, maxRetries: 20 })
  }
}

async function serve(site) {
  const server = createServer(async (request, response) => {
    const path = new URL(request.url, "http://127.0.0.1").pathname
    const body = await readFile(join(site, path === "/" ? "index.html" : path)).catch(() => null)
    const type = path.endsWith(".js") ? "text/javascript" : "text/html"
    response.writeHead(body ? 200 : 404, { "content-type": type }).end(body)
  })

  await once(server.listen(0, "127.0.0.1"), "listening")
  return server
}

// Returns a function that sends a DevTools command. Each message is JSON that ends in a zero byte.
function connect(chromium, exited) {
  const waiting = []
  let unread = ""
  chromium.stdio[4].setEncoding("utf8").on("data", text => {
    const messages = (unread + text).split("\0")
    unread = messages.pop()
    for (const reply of messages.map(message => JSON.parse(message))) waiting[reply.id]?.(reply)
  })

  return async (method, params, sessionId) => {
    chromium.stdio[3].write(JSON.stringify({ id: waiting.length, method, params, sessionId }) + "\0")
    const reply = await Promise.race([new Promise(resolve => waiting.push(resolve)), exited])
    if (!reply.result) throw new Error(`${method}: ${reply.error?.message ?? "Chromium has gone"}`)
    return reply.result
  }
}

// `setUp` runs in the tab before the page's own script does. `phone` is the width and height of a
// touch screen, if the tab is to have one.
async function openTab(send, url, setUp, phone) {
  const { targetId } = await send("Target.createTarget", { url: "about:blank" })
  const { sessionId } = await send("Target.attachToTarget", { targetId, flatten: true })
  await send("Page.enable", {}, sessionId)
  if (phone) {
    const screen = { ...phone, deviceScaleFactor: 1, mobile: true }
    await send("Emulation.setDeviceMetricsOverride", screen, sessionId)
    await send("Emulation.setTouchEmulationEnabled", { enabled: true, maxTouchPoints: 5 }, sessionId)
  }

  await send("Page.addScriptToEvaluateOnNewDocument", { source: `(${setUp})()` }, sessionId)
  await send("Page.navigate", { url }, sessionId)

  async function run(code, ...args) {
    const expression = `(${code})(...${JSON.stringify(args)})`
    const reply = await send("Runtime.evaluate", { expression, returnByValue: true }, sessionId)
    if (reply.exceptionDetails) throw new Error(reply.result.description)
    return reply.result.value
  }

  const mouse = event => send("Input.dispatchMouseEvent", event, sessionId)
  const touch = event => send("Input.dispatchTouchEvent", event, sessionId)

  // It has to be a real click, or the browser wouldn't let sound begin.
  async function click(label) {
    const point = await eventually(60, () => run(middleOfButton, label))
    for (const type of ["mousePressed", "mouseReleased"]) {
      await mouse({ type, ...point, button: "left", clickCount: 1 })
    }
  }

  const text = selector => run(it => document.querySelector(it)?.textContent ?? "", selector)
  return { run, click, mouse, touch, text, close: () => send("Target.closeTarget", { targetId }) }
}

function middleOfButton(label) {
  const buttons = [...document.querySelectorAll("button")]
  const button = buttons.find(it => (it.ariaLabel ?? it.textContent) === label)
  if (!button) throw new Error(`there's no button "${label}"`)
  button.scrollIntoView({ block: "center" })
  const box = button.getBoundingClientRect()
  return { x: box.x + box.width / 2, y: box.y + box.height / 2 }
}
