// Serves the built site on the loopback address, and drives Chromium through its debugging pipe.
import { spawn } from "node:child_process"
import { once } from "node:events"
import { mkdtemp, readFile, rm } from "node:fs/promises"
import { createServer } from "node:http"
import { tmpdir } from "node:os"
import { join } from "node:path"

export async function launch(site) {
  const server = await serve(site)
  const profile = await mkdtemp(join(tmpdir(), "busker-"))
  const flags = ["--headless", "--remote-debugging-pipe", "--disable-background-networking"]

  // A script's click doesn't count as the gesture that lets a page make sound.
  flags.push("--autoplay-policy=no-user-gesture-required", "--mute-audio")
  if (process.env.STET_NO_BROWSER_SANDBOX == "1") flags.push("--no-sandbox")
  const program = process.env.CHROME_PATH ?? process.env.CHROME ?? "chromium"
  const chromium = spawn(program, [...flags, `--user-data-dir=${profile}`], {
    stdio: ["ignore", "ignore", "ignore", "pipe", "pipe"],
  })
  const send = connect(chromium.stdio[3], chromium.stdio[4])

  return {
    open: (firstScript) => openTab(send, `http://127.0.0.1:${server.address().port}/`, firstScript),
    async close() {
      send("Browser.close")
      await once(chromium, "exit")
      server.close()
      await rm(profile, { recursive: true, force: true, maxRetries: 10 })
    },
  }
}

async function serve(site) {
  const server = createServer(async (request, response) => {
    const path = new URL(request.url, "http://site").pathname.replace(/^\/$/, "/index.html")
    const body = await readFile(join(site, path)).catch(() => null)
    const type = path.endsWith(".js") ? "text/javascript" : "text/html"
    response.writeHead(body ? 200 : 404, { "content-type": type }).end(body)
  })
  await once(server.listen(0, "127.0.0.1"), "listening")
  return server
}

// Each message is JSON, and ends with a zero byte.
function connect(input, output) {
  const waiting = new Map()
  let lastId = 0
  let unfinished = ""
  output.setEncoding("utf8").on("data", (chunk) => {
    const messages = chunk.split("\0")
    messages[0] = unfinished + messages[0]
    unfinished = messages.pop()
    for (const { id, result, error } of messages.map((message) => JSON.parse(message))) {
      if (error) waiting.get(id)?.reject(Error(error.message))
      else waiting.get(id)?.resolve(result)
      waiting.delete(id)
    }
  })

  return (method, params, sessionId) =>
    new Promise((resolve, reject) => {
      waiting.set(++lastId, { resolve, reject })
      input.write(JSON.stringify({ id: lastId, method, params, sessionId }) + "\0")
    })
}

// Each tab has storage of its own.
async function openTab(send, url, firstScript) {
  const { browserContextId } = await send("Target.createBrowserContext")
  const { targetId } = await send("Target.createTarget", { url: "about:blank", browserContextId })
  const { sessionId } = await send("Target.attachToTarget", { targetId, flatten: true })
  await send("Page.enable", {}, sessionId)
  await send("Page.addScriptToEvaluateOnNewDocument", { source: firstScript }, sessionId)
  await send("Page.navigate", { url }, sessionId)

  async function run(expression) {
    const options = { expression, awaitPromise: true, returnByValue: true }
    const { result, exceptionDetails } = await send("Runtime.evaluate", options, sessionId)
    if (exceptionDetails) throw Error(exceptionDetails.exception.description)
    return result.value
  }

  async function until(expression) {
    for (const deadline = Date.now() + 30_000; !(await run(expression)); ) {
      if (Date.now() > deadline) throw Error(`this never came true: ${expression}`)
      await new Promise((resolve) => setTimeout(resolve, 20))
    }
  }

  await until(`document.querySelector("h1") != null`)
  return {
    run,
    until,
    click: (label) => until(`(${clickControl})(${JSON.stringify(label)})`),
    close: () => send("Target.disposeBrowserContext", { browserContextId }),
  }
}

// This runs in the page, and returns false if the control can't be clicked yet.
function clickControl(label) {
  const control = [...document.querySelectorAll("button:enabled, label, [role=tab]")].find(
    (element) => (element.ariaLabel ?? element.textContent.trim()) == label,
  )
  control?.click()
  return control != null
}
