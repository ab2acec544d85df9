#!/usr/bin/env node
// Kills a real Chromium just after two cuts, and starts it again at the designer's link. A page test
// can only imitate that.
import assert from "node:assert"
import { spawn } from "node:child_process"
import { once } from "node:events"
import { mkdtempSync, readFileSync, rmSync } from "node:fs"
import { createServer } from "node:http"
import { tmpdir } from "node:os"
import { extname, join } from "node:path"
import { setTimeout as sleep } from "node:timers/promises"

const types = { ".html": "text/html", ".js": "text/javascript", ".css": "text/css" }
const profile = mkdtempSync(join(tmpdir(), "crash-"))

const server = createServer((request, response) => {
  const path = request.url.split("?")[0].replace(/^\/$/, "/index.html")
  try {
    const body = readFileSync(join(process.env.SITE, path))
    response.writeHead(200, { "content-type": types[extname(path)] ?? "text/plain" }).end(body)
  } catch {
    response.writeHead(404).end()
  }
}).listen(0, "127.0.0.1")

await once(server, "listening")
const origin = `http://127.0.0.1:${server.address().port}`

// Opens one tab for `use`, and then kills all of the browser's processes.
async function untilKilled(use) {
  const browser = spawn(
    process.env.CHROME_PATH ?? "chromium",
    ["--headless", "--no-sandbox", "--remote-debugging-pipe", `--user-data-dir=${profile}`],
    { detached: true, stdio: ["ignore", "ignore", "ignore", "pipe", "pipe"] },
  )
  const exited = once(browser, "exit")
  const replies = []
  let unread = ""
  browser.stdio[4].setEncoding("utf8").on("error", () => {}).on("data", text => {
    const messages = (unread + text).split("\0")
    unread = messages.pop()
    for (const { id, result } of messages.map(JSON.parse)) replies[id]?.(result)
  })

  const send = (method, params, sessionId) => new Promise((resolve, reject) => {
    const id = replies.push(resolve) - 1
    browser.stdio[3].write(JSON.stringify({ id, method, params, sessionId }) + "\0")
    setTimeout(() => reject(Error(`no answer to ${method}`)), 60_000).unref()
  })

  try {
    const { targetId } = await send("Target.createTarget", { url: "about:blank" })
    const { sessionId } = await send("Target.attachToTarget", { targetId, flatten: true })
    const run = async expression =>
      (await send("Runtime.evaluate", { expression }, sessionId))?.result.value
    const shown = () => run(`document.body?.innerText.replace(/\\s+/g, " ")`)
    const see = async text => {
      for (let tries = 0; tries < 200; tries++) {
        if ((await shown())?.includes(text)) return
        await sleep(100)
      }
      assert.fail(`"${text}" isn't in: ${await shown()}`)
    }

    await use({
      see,
      visit: path => send("Page.navigate", { url: origin + path }, sessionId),
      // The pause lets a branch fall, and its cut reach the disk.
      async click(label) {
        await see(label)
        await run(`[...document.querySelectorAll("a, button")]
          .find(control => control.innerText.trim() == ${JSON.stringify(label)}).click()`)
        await sleep(2000)
      },
    })
  } finally {
    process.kill(-browser.pid, "SIGKILL")
    await exited
  }
}

try {
  await untilKilled(async tab => {
    await tab.visit("/")
    for (const label of ["Try an example", "Cut", "I’ve made this cut", "I’ve made this cut"]) {
      await tab.click(label)
    }
  })

  await untilKilled(async tab => {
    await tab.visit("/?limit=10")
    await tab.see("9 branches, after 2 cuts")
    await tab.see("Your designer’s yearly limit is 10%.")
    await tab.visit("/?tree=0&stage=cuts")
    for (const text of ["Limit 10%", "Take off H.", "6.5%", "8.8%"]) await tab.see(text)
  })
} finally {
  server.close()
  rmSync(profile, { recursive: true, maxRetries: 5 })
}
