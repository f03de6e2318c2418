// A real Chromium to play the built site in, since a page test can't kill its browser.
import { spawn } from "node:child_process"
import { once } from "node:events"
import { mkdtempSync, readFile, rmSync } from "node:fs"
import { createServer } from "node:http"
import { tmpdir } from "node:os"
import { extname, join } from "node:path"
import { setTimeout as sleep } from "node:timers/promises"

const types = { ".html": "text/html", ".js": "text/javascript", ".svg": "image/svg+xml" }

const server = createServer((request, response) => {
  const path = request.url == "/" ? "index.html" : request.url
  readFile(join(process.env.SITE, path), (error, body) => {
    response.writeHead(error ? 404 : 200, { "content-type": types[extname(path)] ?? "text/plain" })
    response.end(body)
  })
})
await once(server.listen(0, "127.0.0.1").unref(), "listening")

const profiles = mkdtempSync(join(tmpdir(), "flytrap-"))
const running = new Set()
process.on("SIGTERM", () => process.exit(1))
process.on("exit", () => {
  for (const child of running) process.kill(-child.pid, "SIGKILL")
  rmSync(profiles, { recursive: true, force: true, maxRetries: 10 })
})

// A browser with one tab, and a profile of its own that lasts from one start to the next.
export class Browser {
  #profile = mkdtempSync(join(profiles, "profile-"))
  #child
  #session
  #replies = []

  async start() {
    const flags = ["--headless", "--no-sandbox", "--remote-debugging-pipe", "--window-size=1280,900"]
    this.#child = spawn(
      process.env.CHROME_PATH ?? process.env.CHROME ?? "chromium",
      [...flags, `--user-data-dir=${this.#profile}`, "about:blank"],
      { detached: true, stdio: ["ignore", "ignore", "ignore", "pipe", "pipe"] },
    )
    running.add(this.#child)

    let unfinished = ""
    this.#child.stdio[4].setEncoding("utf8").on("data", text => {
      const messages = (unfinished + text).split("\0")
      unfinished = messages.pop()
      for (const reply of messages.map(it => JSON.parse(it))) this.#replies[reply.id]?.(reply)
    })

    // A kill breaks the pipes.
    for (const pipe of this.#child.stdio.slice(3)) pipe.on("error", () => {})

    this.#session = undefined
    const { targetId } = await this.#send("Target.createTarget", { url: "about:blank" })
    this.#session = (await this.#send("Target.attachToTarget", { targetId, flatten: true })).sessionId
  }

  #send(method, params) {
    return new Promise((resolve, reject) => {
      const id = this.#replies.length + 1
      this.#replies[id] = ({ result, error }) => error ? reject(Error(error.message)) : resolve(result)
      this.#child.stdio[3].write(JSON.stringify({ id, method, params, sessionId: this.#session }) + "\0")
    })
  }

  async #ended() {
    await once(this.#child, "exit")
    running.delete(this.#child)
  }

  // All of its processes go at once, so that none has time to write anything.
  async kill() {
    process.kill(-this.#child.pid, "SIGKILL")
    await this.#ended()
  }

  // Lets it write everything to disk.
  async quit() {
    this.#session = undefined
    this.#send("Browser.close")
    await this.#ended()
  }

  // Calls the function in the page.
  async run(work, ...values) {
    const { result, exceptionDetails } = await this.#send("Runtime.evaluate", {
      expression: `(${work})(...${JSON.stringify(values)})`,
      awaitPromise: true,
      returnByValue: true,
    })
    if (exceptionDetails) throw Error(exceptionDetails.exception.description)
    return result.value
  }

  async open() {
    await this.#send("Page.navigate", { url: `http://127.0.0.1:${server.address().port}/` })
    while (!await this.run(() => !!document.querySelector(".calendar"))) await sleep(10)
  }

  async press(...labels) {
    for (const label of labels) {
      await this.run(label => {
        const buttons = [...document.querySelectorAll("button")]
        buttons.findLast(it => (it.ariaLabel ?? it.textContent) == label).click()
      }, label)
    }
  }

  texts(selector) {
    return this.run(
      selector => [...document.querySelectorAll(selector)].map(it => it.ariaLabel ?? it.textContent),
      selector,
    )
  }
}
