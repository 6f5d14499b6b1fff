// Serves the built site, and drives it in Chromium. Unlike a page test's tabs, these really run at
// the same time.
import { spawn } from "node:child_process"
import { mkdtempSync, readFileSync, rmSync } from "node:fs"
import { createServer } from "node:http"
import { tmpdir } from "node:os"
import { extname, join } from "node:path"
import { setTimeout as sleep } from "node:timers/promises"

const types = { ".html": "text/html", ".js": "text/javascript", ".svg": "image/svg+xml" }

export async function serve(folder) {
  const site = { script_delay: 0 }
  const server = createServer(async (request, response) => {
    const file = request.url === "/" ? "index.html" : request.url
    if (extname(file) === ".js") await sleep(site.script_delay)
    try {
      const body = readFileSync(join(folder, file))
      response.writeHead(200, { "content-type": types[extname(file)], "cache-control": "max-age=600" })
      response.end(body)
    } catch {
      response.writeHead(404).end()
    }
  })
  await new Promise(done => server.listen(0, "127.0.0.1", done))
  server.unref()
  site.url = `http://127.0.0.1:${server.address().port}`
  return site
}

export function launch() {
  const profile = mkdtempSync(join(tmpdir(), "wall-by-mail-"))
  const program = process.env.CHROME_PATH ?? process.env.CHROME ?? "chromium"
  const flags = ["--headless", "--no-sandbox", "--remote-debugging-pipe", `--user-data-dir=${profile}`]
  const child = spawn(program, flags, { stdio: ["ignore", "ignore", "ignore", "pipe", "pipe"] })
  const waiting = new Map()
  let unread = "", last_id = 0
  child.stdio[4].setEncoding("utf8").on("data", chunk => {
    const messages = (unread + chunk).split("\0")
    unread = messages.pop()
    for (const message of messages.map(text => JSON.parse(text))) waiting.get(message.id)?.(message)
  })

  const send = (method, params = {}, sessionId) => new Promise((resolve, reject) => {
    waiting.set(++last_id, ({ result, error }) => error ? reject(Error(error.message)) : resolve(result))
    child.stdio[3].write(JSON.stringify({ id: last_id, method, params, sessionId }) + "\0")
  })

  return {
    // Gives `use` a way to open tabs in a browser that has nothing stored.
    async afresh(use) {
      const context = await send("Target.createBrowserContext")
      try {
        await use(() => new_tab(send, context))
      } finally {
        await send("Target.disposeBrowserContext", context)
      }
    },
    async quit() {
      const gone = new Promise(done => child.on("close", done))
      send("Browser.close")
      await gone
      rmSync(profile, { recursive: true, force: true, maxRetries: 10 })
    },
  }
}

async function new_tab(send, context) {
  const window = { url: "about:blank", newWindow: true, width: 1280, height: 900 }
  const { targetId } = await send("Target.createTarget", { ...context, ...window })
  const { sessionId } = await send("Target.attachToTarget", { targetId, flatten: true })
  const tab = {
    send: (method, params) => send(method, params, sessionId),
    visit: url => tab.send("Page.navigate", { url }),
    async run(code) {
      const answer = await tab.send("Runtime.evaluate", { expression: code, returnByValue: true })
      if (answer.exceptionDetails) throw Error(answer.exceptionDetails.exception.description)
      return answer.result.value
    },
    async until(code) {
      for (const deadline = Date.now() + 30_000; Date.now() < deadline; await sleep(20)) {
        if (await tab.run(`Boolean(${code})`).catch(() => false)) return
      }

      throw Error(`never true: ${code}\n${await tab.run("document.body.innerText")}`)
    },
    texts: css => tab.run(`[...document.querySelectorAll("${css}")].map(it => it.textContent)`),
    async reload() {
      await tab.run("window.is_old = true")
      await tab.send("Page.reload")
      await tab.until("!window.is_old && document.querySelector('.caption')")
    },
    async click(label) {
      const button = `[...document.querySelectorAll("button")]
        .find(it => (it.ariaLabel ?? it.textContent) === ${JSON.stringify(label)})`
      await tab.until(button)
      await tab.run(`${button}.click()`)
    },
    mouse: (type, x, y) =>
      tab.send("Input.dispatchMouseEvent", { type, x, y, button: "left", clickCount: 1 }),
  }

  return tab
}
