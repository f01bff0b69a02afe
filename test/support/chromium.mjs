// Opens the built site in Chromium, and drives it through the DevTools protocol.
import { spawn } from "node:child_process"
import { once } from "node:events"
import { mkdtemp, readFile, rm } from "node:fs/promises"
import { createServer } from "node:http"
import { tmpdir } from "node:os"
import { extname, join } from "node:path"

const types = { ".html": "text/html", ".js": "text/javascript", ".svg": "image/svg+xml" }

async function serve(folder) {
  const server = createServer(async (request, response) => {
    const path = request.url === "/" ? "/index.html" : request.url
    const body = await readFile(join(folder, path)).catch(() => null)
    response.writeHead(body ? 200 : 404, { "content-type": types[extname(path)] ?? "text/plain" })
    response.end(body)
  })
  await once(server.listen(0, "127.0.0.1"), "listening")
  return server
}

function connect(browser) {
  const waiting = []
  let received = ""
  browser.stdio[4].on("data", (chunk) => {
    received += chunk
    if (!chunk.includes(0)) return
    const messages = received.split("\0")
    received = messages.pop()
    for (const { id, result } of messages.map((text) => JSON.parse(text))) waiting[id]?.(result)
  })
  return (method, params, sessionId) =>
    new Promise((resolve) => {
      const id = waiting.push(resolve) - 1
      browser.stdio[3].write(JSON.stringify({ id, method, params, sessionId }) + "\0")
    })
}

// Runs `prepare` in the page before its own script, and then `drive` here. That can `tell` the
// browser a command, and `evaluate` a function in the page.
export async function withPage(folder, prepare, drive) {
  const server = await serve(folder)
  const profile = await mkdtemp(join(tmpdir(), "toffee-"))

  // Chromium's sandbox doesn't start in most containers, and this opens nothing but our own page.
  const browser = spawn(
    process.env.CHROME_PATH ?? "chromium",
    ["--headless", "--no-sandbox", "--remote-debugging-pipe", `--user-data-dir=${profile}`],
    { stdio: ["ignore", "ignore", "ignore", "pipe", "pipe"], timeout: 540_000 },
  )
  const send = connect(browser)
  try {
    const { targetId } = await send("Target.createTarget", { url: "about:blank" })
    const { sessionId } = await send("Target.attachToTarget", { targetId, flatten: true })
    const tell = (method, params) => send(method, params, sessionId)
    await tell("Page.enable")
    await tell("Page.addScriptToEvaluateOnNewDocument", { source: `(${prepare})()` })
    const evaluate = async (code) => {
      const { result, exceptionDetails } = await tell("Runtime.evaluate", {
        expression: `(${code})()`,
        awaitPromise: true,
        returnByValue: true,
        userGesture: true,
      })
      if (exceptionDetails) throw new Error(exceptionDetails.exception.description)
      return result.value
    }
    await tell("Page.navigate", { url: `http://127.0.0.1:${server.address().port}/` })
    return await drive({ tell, evaluate })
  } finally {
    send("Browser.close")
    await once(browser, "exit")
    server.close()
    await rm(profile, { recursive: true, maxRetries: 10 })
  }
}
