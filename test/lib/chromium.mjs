// Drives the built page in Chromium, for what a page test can't do: real workers and a real GPU
// process.
import { spawn } from "node:child_process"
import { once } from "node:events"
import { mkdtemp, readFile, rm } from "node:fs/promises"
import { createServer } from "node:http"
import { tmpdir } from "node:os"
import { extname, join } from "node:path"
import { setTimeout as sleep } from "node:timers/promises"

const types = { ".html": "text/html", ".js": "text/javascript", ".svg": "image/svg+xml" }

// Serves the site. While `connection.meddle` is set, it's given each reply to send or to hold. The
// icon is left out, since the browser asks for that whenever it likes.
async function serve(connection) {
  const server = createServer(async (request, response) => {
    const path = request.url === "/" ? "/index.html" : request.url
    const body = await readFile(join(process.env.SITE, path)).catch(() => null)
    if (body === null) return response.writeHead(404).end()
    response.setHeader("content-type", types[extname(path)] ?? "text/plain")
    if (connection.meddle && path !== "/icon.svg") connection.meddle(response, body)
    else response.end(body)
  })

  await once(server.listen(0, "127.0.0.1"), "listening")
  return server
}

// Returns a function that sends one command of the DevTools protocol.
function devtools(chromium) {
  const waiting = new Map()
  let lastId = 0, unread = ""
  chromium.stdio[4].setEncoding("utf8").on("data", text => {
    const messages = (unread + text).split("\0")
    unread = messages.pop()
    for (const message of messages.map(one => JSON.parse(one))) waiting.get(message.id)?.(message)
  })

  return async (method, params = {}, sessionId) => {
    const id = ++lastId
    chromium.stdio[3].write(JSON.stringify({ id, method, params, sessionId }) + "\0")
    const { result, error } = await new Promise(resolve => waiting.set(id, resolve))
    if (error) throw new Error(`${method}: ${error.message}`)
    return result
  }
}

async function openTab(send, address) {
  const { targetId } = await send("Target.createTarget", { url: "about:blank" })
  const { sessionId } = await send("Target.attachToTarget", { targetId, flatten: true })
  const tab = {
    send: (method, params) => send(method, params, sessionId),

    // Runs a function in the page, where it sees only its arguments.
    async run(f, ...args) {
      const expression = `(${f})(...${JSON.stringify(args)})`
      const reply =
        await tab.send("Runtime.evaluate", { expression, returnByValue: true, awaitPromise: true })
      if (reply.exceptionDetails) throw new Error(reply.result.description)
      return reply.result.value
    },

    text: selector => tab.run(
      selector => [...document.querySelectorAll(selector)].map(it => it.textContent).join(" "),
      selector,
    ),

    click: label => tab.run(
      label => [...document.querySelectorAll("button")]
        .find(it => (it.ariaLabel ?? it.textContent.trim()) === label).click(),
      label,
    ),
  }

  await tab.send("Page.navigate", { url: address })
  await until("the page loads", 30, () => tab.text("h1"))
  return tab
}

export async function until(what, seconds, isTrue) {
  const start = performance.now()
  for (;;) {
    const answer = await isTrue()
    if (performance.now() - start > seconds * 1000) throw new Error(`not in ${seconds} s: ${what}`)
    if (answer) return
    await sleep(50)
  }
}

// Runs a test with the page open in a fresh browser.
export async function withPage(test) {
  const connection = { meddle: null }
  const server = await serve(connection)
  const profile = await mkdtemp(join(tmpdir(), "huddle-"))
  const chromium = spawn(
    process.env.CHROME_PATH ?? "chromium",
    ["--headless", "--no-sandbox", "--remote-debugging-pipe", `--user-data-dir=${profile}`],
    { stdio: ["ignore", "ignore", "ignore", "pipe", "pipe"] },
  )

  const send = devtools(chromium)
  try {
    const tab = await openTab(send, `http://127.0.0.1:${server.address().port}/`)
    await test({ tab, connection, send })
  } finally {
    send("Browser.close")
    await once(chromium, "exit")
    server.close().closeAllConnections()
    await rm(profile, { recursive: true, force: true, maxRetries: 10 })
  }
}
