#!/usr/bin/env node
// Closes long and tangled lines in the built page, in Chromium. Each has to be cut or refused within
// 5 seconds. That's measured in the page's own processor time, so a busy machine doesn't count.
const { spawn } = require("node:child_process")
const fs = require("node:fs")
const http = require("node:http")
const os = require("node:os")
const path = require("node:path")

const mostSeconds = 5

let seed = 1
const random = () => (seed = (seed * 48271) % 2147483647) / 2147483647
const times = (count, make) => Array.from({ length: count }, (_, i) => make(i))
const distance = (one, other) => Math.hypot(one[0] - other[0], one[1] - other[1])
const thereAndBack = line => line.concat(line.toReversed())

const subdivided = (line, step) => line.slice(1).flatMap((to, i) => {
  const from = line[i], parts = Math.ceil(distance(from, to) / step)
  return times(parts, part => from.map((n, axis) => n + (to[axis] - n) * part / parts))
})

const shaky = line => subdivided(line, 3).map(place => place.map(n => n + 3 * random() - 1.5))
const shading = passes => times(2 * passes + 1, i => [i % 2 ? 800 : 200, 300 + 300 * i / passes])
const raised = line => line.map(([x, y]) => [x, y - 100])
const furrows = rows => times(2 * rows, i => [(i + 1) & 2 ? 980 : 20, 20 + 960 * (i >> 1) / rows])
const scribble = (count, low, width) => times(count, () => times(2, () => low + width * random()))

const spiral = (laps, from, to) => times(laps * 120 + 1, i => {
  const radius = from + (to - from) * i / (laps * 120), angle = i * Math.PI / 60
  return [500 + radius * Math.cos(angle), 500 + radius * Math.sin(angle)]
})

// Two zigzags that cross each other every 12 units.
function braid(line) {
  const strand = side => subdivided(line, 12).map(([x, y], i) => [x, y + (i % 2 ? side : -side)])
  return strand(3).concat(strand(-3).toReversed())
}

// Each is a line, and what the caption has to say of it. Most are nearly as long as a line may be.
const cut = / edges · /, anyAnswer = / edges · |too small|too many corners|not clear/
const lines = {
  "a square shaded 100 times": [shading(100), anyAnswer],
  "a square shaded 330 times": [shading(330), anyAnswer],
  "shaky shading": [shaky(shading(270)), anyAnswer],
  "a comb": [[...shading(150), [100, 900], [100, 300], [200, 300]], anyAnswer],
  "a circle gone round 30 times": [spiral(30, 300, 300), cut],
  "a shaky circle gone round 170 times": [shaky(spiral(170, 300, 300)), cut],
  "a circle that's colored in": [[...spiral(1, 430, 430), ...raised(shading(300)), [930, 500]], cut],
  "a spiral": [spiral(240, 490, 10), anyAnswer],
  "a shaky spiral, there and back": [shaky(thereAndBack(spiral(100, 490, 10))), anyAnswer],
  "shaky furrows, there and back": [shaky(thereAndBack(furrows(160))), anyAnswer],
  "a braid": [braid(furrows(130)), anyAnswer],
  "a scribble": [shaky(scribble(750, 100, 800)), anyAnswer],
  "a knot": [[...scribble(24_000, 470, 30), [530, 500]], /too small/],
  "a square shaded 5,000 times": [shading(5000), /too tangled/],
}

// As the pen would have it.
function inked(line) {
  const kept = []
  for (const place of line.map(place => place.map(Math.round))) {
    if (kept.length == 0 || distance(kept.at(-1), place) >= 2.5) kept.push(place)
  }

  return kept
}

const sleep = ms => new Promise(resolve => setTimeout(resolve, ms))

// Returns the site's address.
async function serve(site) {
  const types = { ".html": "text/html", ".js": "text/javascript", ".css": "text/css" }
  const server = http.createServer((request, response) => {
    const file = path.join(site, request.url == "/" ? "index.html" : request.url)
    if (!fs.existsSync(file)) return response.writeHead(404).end()
    response.writeHead(200, { "content-type": types[path.extname(file)] ?? "text/plain" })
    response.end(fs.readFileSync(file))
  })

  await new Promise(resolve => server.listen(0, "127.0.0.1", resolve))
  return `http://127.0.0.1:${server.address().port}/`
}

// Returns a function that sends one command of the DevTools protocol to a new tab.
async function openTab() {
  const profile = fs.mkdtempSync(path.join(os.tmpdir(), "long-lines-"))
  const chromium = spawn(
    process.env.CHROME_PATH ?? "chromium",
    ["--headless", "--no-sandbox", "--remote-debugging-pipe", `--user-data-dir=${profile}`],
    { stdio: ["ignore", "ignore", "ignore", "pipe", "pipe"], detached: true },
  )

  process.on("exit", () => {
    process.kill(-chromium.pid, "SIGKILL")
    fs.rmSync(profile, { recursive: true, force: true, maxRetries: 10 })
  })

  const waiting = new Map()
  let unread = "", sent = 0
  chromium.stdio[4].setEncoding("utf8").on("data", text => {
    const messages = (unread + text).split("\0")
    unread = messages.pop()
    for (const message of messages.map(text => JSON.parse(text))) waiting.get(message.id)?.(message)
  })

  const send = (method, params, sessionId) => new Promise(resolve => {
    waiting.set(++sent, message => resolve(message.result))
    chromium.stdio[3].write(JSON.stringify({ id: sent, method, params, sessionId }) + "\0")
  })

  const { targetId } = await send("Target.createTarget", { url: "about:blank" })
  const { sessionId } = await send("Target.attachToTarget", { targetId, flatten: true })
  return (method, params = {}) => send(method, params, sessionId)
}

async function main() {
  const url = await serve(process.env.SITE)
  const send = await openTab()
  const run = async expression => (await send("Runtime.evaluate", { expression }))?.result.value
  const caption = () => run(`!window.isLeaving && document.querySelector(".caption p")?.textContent`)

  async function load() {
    await run("window.isLeaving = true")
    await send("Page.navigate", { url })
    while (!await caption()) await sleep(50)
  }

  async function secondsFor(step) {
    await send("Performance.enable", { timeDomain: "threadTicks" })
    await step()
    await caption()
    const { metrics } = await send("Performance.getMetrics")
    await send("Performance.disable")
    return metrics.find(metric => metric.name == "TaskDuration").value
  }

  async function point(type, [x, y]) {
    const box = JSON.parse(await run(`JSON.stringify(tray.getBoundingClientRect())`))
    const place = { x: box.x + x * box.width / 1000, y: box.y + y * box.width / 1000 }
    await send("Input.dispatchMouseEvent", { type, ...place, button: "left", clickCount: 1 })
  }

  const pressClose = () => run(
    `[...document.querySelectorAll("button")].find(it => it.textContent == "Close shape").click()`
  )

  await send("Emulation.setDeviceMetricsOverride", {
    width: 1280, height: 800, deviceScaleFactor: 1, mobile: false,
  })

  await send("Emulation.setEmulatedMedia", {
    features: [{ name: "prefers-reduced-motion", value: "reduce" }],
  })

  await load()
  const wholeTray = "ruby.step.2.45.AAAAAAAAAAAAmJaAAAAAAACYloAAmJaAAAAAAACYloA"
  let hasFailed = false
  for (const [i, [name, [drawn, expected]]] of Object.entries(lines).entries()) {
    // All of the line but its last stroke is put where a reload finds it. Every other one is a hole.
    const line = inked(drawn), end = line.at(-1)
    line.length = line.findLastIndex(place => distance(place, end) > 20) + 1
    const memory = JSON.stringify({ code: wholeTray, line, taps: [], is_hole: i % 2 == 1 })
    await run(`sessionStorage.setItem("tray", ${JSON.stringify(memory)})`)
    await load()
    await point("mousePressed", line.at(-1))
    await point("mouseMoved", end)

    let seconds = await secondsFor(() => point("mouseReleased", end))
    if ((await caption()).startsWith("Come back")) {
      seconds = Math.max(seconds, await secondsFor(pressClose))
    }

    const answer = await caption(), isRight = seconds <= mostSeconds && expected.test(answer)
    console.log(`${isRight ? "ok" : "FAILED"}: ${name}, in ${seconds.toFixed(1)} s: ${answer}`)
    hasFailed ||= !isRight
  }

  process.exit(hasFailed ? 1 : 0)
}

setTimeout(() => {
  console.log("FAILED: the page has stopped answering.")
  process.exit(1)
}, 240_000)

main()
