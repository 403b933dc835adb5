// Shows the built site in a Chromium of its own.
import { spawn } from "node:child_process"
import { once } from "node:events"
import { mkdtempSync, readFileSync, rmSync } from "node:fs"
import { createServer } from "node:http"
import { tmpdir } from "node:os"
import { extname, join } from "node:path"

// A restart wipes the canvases either way. With AS_ON_A_CARD set, they're drawn as on a graphics
// card, which takes minutes when it's made of software.
const asOnACard = [
  "--enable-gpu", "--enable-gpu-rasterization", "--ignore-gpu-blocklist", "--use-gl=angle",
  "--use-angle=swiftshader", "--enable-unsafe-swiftshader",
]

const flags = [
  "--headless", "--no-sandbox", "--remote-debugging-pipe", "--disable-background-networking",
  "--disable-gpu-process-crash-limit", ...process.env.AS_ON_A_CARD ? asOnACard : ["--disable-gpu"],
]

const types = { ".html": "text/html", ".js": "text/javascript", ".css": "text/css" }

function serve(request, response) {
  const path = new URL(request.url, "http://site").pathname.replace(/^\/$/, "/index.html")
  try {
    const body = readFileSync(join(process.env.SITE, path))
    response.writeHead(200, { "content-type": types[extname(path)] ?? "text/plain" }).end(body)
  } catch {
    response.writeHead(404).end()
  }
}

// Gives a function that sends a DevTools command, and waits for its answer.
function connect(chromium) {
  const waiting = new Map()
  let unread = "", sent = 0
  chromium.stdio[4].setEncoding("utf8").on("data", text => {
    const messages = (unread + text).split("\0")
    unread = messages.pop()
    for (const message of messages.map(it => JSON.parse(it))) waiting.get(message.id)?.(message)
  })

  return async (method, params = {}, sessionId) => {
    const id = ++sent
    chromium.stdio[3].write(JSON.stringify({ id, method, params, sessionId }) + "\0")
    const { result, error } = await new Promise(resolve => waiting.set(id, resolve))
    if (error) throw new Error(`${method}: ${error.message}`)
    return result
  }
}

// Opens a blank tab for `use`, and clears everything away afterward.
export async function withTab(use) {
  const server = createServer(serve).listen(0, "127.0.0.1")
  const profile = mkdtempSync(join(tmpdir(), "seven-gates-"))
  const chromium = spawn(
    process.env.CHROME_PATH ?? process.env.CHROME ?? "chromium",
    [...flags, `--user-data-dir=${profile}`],
    { stdio: ["ignore", "ignore", "ignore", "pipe", "pipe"] },
  )

  const browser = connect(chromium), closed = once(chromium, "close")
  try {
    const { targetId } = await browser("Target.createTarget", { url: "about:blank" })
    const { sessionId } = await browser("Target.attachToTarget", { targetId, flatten: true })
    const send = (method, params) => browser(method, params, sessionId)

    // Calls a function in the page.
    async function run(code, ...values) {
      const expression = `(${code})(...${JSON.stringify(values)})`
      const { result, exceptionDetails } = await send("Runtime.evaluate", {
        expression, awaitPromise: true, returnByValue: true, userGesture: true,
      })

      if (exceptionDetails) throw new Error(result.description)
      return result.value
    }

    await send("Page.enable")
    await use({ browser, send, run, site: `http://127.0.0.1:${server.address().port}` })
  } finally {
    browser("Browser.close")
    await closed
    server.close()
    rmSync(profile, { recursive: true, force: true, maxRetries: 5 })
  }
}
