#!/usr/bin/env node
// Types in the built page's form, in a company of 1,000, and times each letter by a real clock.
// It also times the page's frames while a plan catches up.
// A page test can't, since its clock stands still while the page works.
import assert from "node:assert/strict"
import { spawn } from "node:child_process"
import { once } from "node:events"
import { mkdtempSync, readFileSync, rmSync } from "node:fs"
import { createServer } from "node:http"
import { tmpdir } from "node:os"
import { extname, join } from "node:path"
import { setTimeout as sleep } from "node:timers/promises"

const time_between_letters = 200
// Delays add up, so this catches a page that's even a little slower than the typist.
const longest_delay = 1000

function company() {
  const people = Array.from({ length: 1000 }, (_, n) => `p${n}@a.example`)
  const entries = Object.fromEntries(people.map(person => [person, { kind: "mailbox" }]))
  for (let n = 0; n < 100; n++) {
    const restriction = n % 3 ? "anyone" : { only: ["*@a.example", `partner${n}@b.example`] }
    const targets = people.slice(n * 10, n * 10 + 10)
    entries[`team${n}@a.example`] = { kind: "group", targets, restriction }
  }

  for (let n = 0; n < 200; n++) {
    entries[`old${n}@a.example`] = { kind: "alias", targets: [people[n * 5]] }
  }

  entries["all@a.example"] = { kind: "group", targets: people, restriction: { all_but: [] } }
  entries["*@a.example"] = { kind: "catch_all", targets: [people[0]] }
  return { entries }
}

const types = { ".html": "text/html", ".js": "text/javascript", ".css": "text/css" }
const server = createServer((request, response) => {
  const file = join(process.env.SITE, request.url === "/" ? "index.html" : request.url)
  try {
    const body = readFileSync(file)
    response.writeHead(200, { "content-type": types[extname(file)] ?? "" }).end(body)
  } catch {
    response.writeHead(404).end()
  }
}).listen(0, "127.0.0.1")

const profile = mkdtempSync(join(tmpdir(), "typing-"))
const chromium = spawn(
  process.env.CHROME_PATH ?? "chromium",
  ["--headless", "--no-sandbox", "--remote-debugging-pipe", `--user-data-dir=${profile}`],
  { stdio: ["ignore", "ignore", "ignore", "pipe", "pipe"], detached: true, timeout: 300_000 },
)

// Chromium's DevTools protocol: JSON messages, each ended by a zero byte.
const waiting = new Map()
let unread = "", last_id = 0, sessionId
chromium.stdio[4].setEncoding("utf8").on("data", chunk => {
  const messages = (unread + chunk).split("\0")
  unread = messages.pop()
  for (const reply of messages.map(text => JSON.parse(text))) waiting.get(reply.id)?.(reply)
})

const has_exited = once(chromium, "exit")
async function send(method, params) {
  chromium.stdio[3].write(JSON.stringify({ id: ++last_id, method, params, sessionId }) + "\0")
  const replied = new Promise(resolve => waiting.set(last_id, resolve))
  const reply = await Promise.race([replied, has_exited])
  assert(reply.result && !reply.result.exceptionDetails, `${method}: ${JSON.stringify(reply)}`)
  return reply.result
}

async function run(expression) {
  const options = { expression, awaitPromise: true, returnByValue: true }
  return (await send("Runtime.evaluate", options)).result.value
}

const find = selector => `document.querySelector(${JSON.stringify(selector)})`
const button = text => `[...document.querySelectorAll("button")].find(it => it.innerText == "${text}")`

async function until(condition) {
  const deadline = performance.now() + 60_000
  while (!await run(`Boolean(${condition})`)) {
    assert(performance.now() < deadline, `This never came true: ${condition}`)
    await sleep(50)
  }
}

async function click(element) {
  await until(element)
  await run(`${element}.click()`)
}

async function type(name, field, text) {
  await run(`${find(field)}.focus()`)
  const start = performance.now()
  let worst = 0
  for (const [n, letter] of [...text].entries()) {
    const due = start + n * time_between_letters
    await sleep(Math.max(due - performance.now(), 0))
    await send("Input.dispatchKeyEvent", { type: "keyDown", key: letter, text: letter })
    await run("new Promise(drawn => requestAnimationFrame(() => setTimeout(drawn)))")
    worst = Math.max(worst, performance.now() - due)
  }

  console.log(`${name}: the slowest letter took ${Math.round(worst)} ms`)
  assert(worst < longest_delay, `${name} can't keep up`)
}

async function plan(name, ...buttons) {
  const start = performance.now()
  const worst = await run(`(async () => {
    let worst = 0
    const frame = async () => {
      const before = performance.now()
      await new Promise(drawn => requestAnimationFrame(() => setTimeout(drawn)))
      worst = Math.max(worst, performance.now() - before)
    }

    ${buttons.map(it => `setTimeout(() => ${it}.click()); await frame()`).join("\n")}
    do await frame(); while (${find("dialog")}.textContent.includes("Catching up"))
    return worst
  })()`)

  const whole = Math.round(performance.now() - start)
  console.log(`${name}: it took ${whole} ms, and the slowest frame took ${Math.round(worst)} ms`)
  assert(worst < longest_delay, `${name} holds up the page`)
}

try {
  const { targetId } = await send("Target.createTarget", { url: "about:blank" })
  sessionId = (await send("Target.attachToTarget", { targetId, flatten: true })).sessionId
  await send("Page.enable")
  const source = `localStorage.book = ${JSON.stringify(JSON.stringify(company()))}`
  await send("Page.addScriptToEvaluateOnNewDocument", { source })
  await send("Page.navigate", { url: `http://127.0.0.1:${server.address().port}/` })
  await until(`${find(".verdict")}?.innerText == "1000 mailboxes get it."`)

  const suggestion = n => find(`.suggestion:nth-child(${n})`)
  await click(find("#deliveries .finding"))
  await until(button("Stop this mail…"))
  await plan("Opening a plan", button("Stop this mail…"))
  await plan("Putting its link back", button("Put back"))
  await plan("Choosing a suggestion", suggestion(1))
  assert.equal(await run(`${find("#losers ul")}.innerText.replace(/\\s+/g, " ")`), "p0@a.example mail sent to all@a.example")
  await click(button("Cancel"))

  const owner = ".fields > label > input"
  await click(button("Add an address"))
  await type("Address", "#entry-address", "morgan@a.example")
  await type("Owner", owner, "Morgan Le")
  await sleep(500)
  await type("Owner, while the preview is under way", owner, "ig")
  const paused = performance.now()
  await until(find("#gainers"))
  console.log(`The preview followed in ${Math.round(performance.now() - paused)} ms`)
  assert.equal(await run(`${find("#gainers strong")}.innerText`), "Morgan Leig")
  await type("Owner, after the preview", owner, "h")
  await click(button("Save"))
  assert.equal(await run(`JSON.parse(localStorage.book).entries["morgan@a.example"].note`), "Morgan Leigh")

  await click(button("Address book"))
  await click(find("[aria-label='Edit all@a.example']"))
  await until(`${find(".summary")}?.innerText.startsWith("Nobody")`)
  await type("A large group's Note", owner, "Everyone here")
  await type("Its Members", "#entry-targets", "morgan@a.example,")
  await type("Its Senders", "#entry-senders", "@spam.example,")
  await type("Its Address", "#entry-address", "staff")
  await until(find("#losers"))
  await type("Its Address, after a preview of 2,000 rows", "#entry-address", "uk")
} finally {
  // This ends its whole group, or a helper could go on writing to the profile.
  process.kill(-chromium.pid, "SIGKILL")
  await has_exited
  server.close()
  rmSync(profile, { recursive: true, force: true, maxRetries: 10 })
}
