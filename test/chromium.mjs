// Opens the built site in Chromium, and reads the PDFs that it prints. A page test can't do that.
import { spawn } from "node:child_process"
import { mkdtempSync, readFileSync, rmSync } from "node:fs"
import { createServer } from "node:http"
import { tmpdir } from "node:os"
import { extname, join } from "node:path"
import { setTimeout as sleep } from "node:timers/promises"
import { inflateSync } from "node:zlib"

const types = { ".html": "text/html", ".css": "text/css", ".js": "text/javascript" }

// Gives `steps` a function that opens a saved request in a new tab.
export async function withSite(site, steps) {
  const server = createServer((request, reply) => {
    const path = join(site, request.url === "/" ? "index.html" : request.url)
    try {
      reply.setHeader("content-type", types[extname(path)] ?? "").end(readFileSync(path))
    } catch {
      reply.writeHead(404).end()
    }
  })
  await new Promise(listening => server.listen(0, "127.0.0.1", listening))
  server.unref() // So that the script fails, and doesn't hang, if the browser dies.

  const profile = mkdtempSync(join(tmpdir(), "sundown-"))
  const browser = spawn(
    process.env.CHROME_PATH || "chromium",
    ["--headless", "--no-sandbox", "--remote-debugging-pipe", `--user-data-dir=${profile}`],
    { stdio: ["ignore", "ignore", "ignore", "pipe", "pipe"], timeout: 300_000 },
  )
  const closed = new Promise(done => browser.on("close", done))
  const call = connect(browser)
  try {
    await steps(request => openPage(call, `http://127.0.0.1:${server.address().port}/`, request))
  } finally {
    call("Browser.close")
    await closed
    server.close()
    rmSync(profile, { recursive: true, force: true, maxRetries: 5 })
  }
}

// Each tab has storage of its own. It's March 1, 2027 there, as it is in the page tests.
async function openPage(call, url, request) {
  const context = await call("Target.createBrowserContext")
  const target = await call("Target.createTarget", { url: "about:blank", ...context })
  const { sessionId } = await call("Target.attachToTarget", { ...target, flatten: true })
  const page = new Page((method, params) => call(method, params, sessionId))
  const prepare = saved => {
    const now = Date.now, shift = Date.UTC(2027, 2, 1, 12) - now()
    Date.now = () => now() + shift
    localStorage.setItem("request", JSON.stringify(saved))
  }

  await page.send("Page.enable")
  await page.send("Page.addScriptToEvaluateOnNewDocument", { source: `(${prepare})(${JSON.stringify(request)})` })
  await page.send("Page.navigate", { url })
  await page.find("h1", request.proposal.retiring[0])
  return page
}

function connect(browser) {
  const waiting = new Map()
  let unread = ""
  browser.stdio[4].setEncoding("utf8").on("data", text => {
    const messages = (unread + text).split("\0")
    unread = messages.pop()
    for (const message of messages.map(JSON.parse)) waiting.get(message.id)?.(message)
  })

  return (method, params, sessionId) => new Promise((done, fail) => {
    const id = waiting.size + 1
    waiting.set(id, ({ result, error }) => error ? fail(new Error(error.message)) : done(result))
    browser.stdio[3].write(`${JSON.stringify({ id, method, params, sessionId })}\0`)
  })
}

class Page {
  constructor(send) { this.send = send }

  // Calls a function in the page.
  async run(code, ...values) {
    const expression = `(${code})(...${JSON.stringify(values)})`
    const reply = await this.send("Runtime.evaluate", { expression, returnByValue: true })
    if (reply.exceptionDetails) throw new Error(reply.exceptionDetails.exception.description)
    return reply.result.value
  }

  // Waits for an element whose text has `words`, and calls `use` on it in the page.
  async find(selector, words = "", use = () => true, ...values) {
    const code = `(selector, words, ...values) => {
      const found = [...document.querySelectorAll(selector)].find(it => it.textContent.includes(words))
      return found && [(${use})(found, ...values)]
    }`
    for (let tries = 0; tries < 1200; tries++) {
      const answer = await this.run(code, selector, words, ...values)
      if (answer) return answer[0]
      await sleep(50)
    }

    throw new Error(`The page has no ${selector} with "${words}".`)
  }

  click(selector, words) { return this.find(`:is(${selector}):enabled`, words, it => it.click()) }

  async type(selector, text) {
    await this.find(selector, "", field => field.select() ?? field.focus())
    await this.send("Input.insertText", { text })
  }

  // Returns the text on each sheet, seen or not, without its spaces.
  async print(options = {}) {
    const { data } = await this.send("Page.printToPDF", options)
    return sheetsOf(Buffer.from(data, "base64").toString("latin1"))
  }
}

// This reads no more of the format than Chromium writes.
function sheetsOf(pdf) {
  const object = id => pdf.slice(pdf.indexOf(`\n${id} 0 obj`)).split("endobj", 1)[0]
  const stream = id => {
    const [, head, body] = object(id).match(/(.*?)stream\n(.*)\nendstream/s)
    return head.includes("/FlateDecode") ? inflateSync(Buffer.from(body, "latin1")).toString("latin1") : body
  }

  const fonts = new Map()
  for (const [, name, id] of pdf.matchAll(/\/(F\d+) (\d+) 0 R/g)) {
    if (!fonts.has(name)) fonts.set(name, glyphsOf(stream(object(id).match(/\/ToUnicode (\d+)/)[1])))
  }

  const textOf = id => {
    let text = "", glyphs
    const steps = /\/(F\d+) [\d.]+ Tf|<([0-9A-F]+)> Tj|\/X(\d+) Do/g
    for (const [, font, codes, part] of stream(id).matchAll(steps)) {
      if (font) glyphs = fonts.get(font)
      if (codes) text += codes.match(/..../g).map(code => glyphs.get(parseInt(code, 16))).join("")
      if (part && object(part).includes("/Subtype /Form")) text += textOf(part)
    }

    return text
  }

  const pages = [...pdf.matchAll(/\/Type \/Page\n.*?\/Contents (\d+)/gs)]
  return pages.map(([, id]) => squeeze(textOf(id)))
}

function glyphsOf(table) {
  const glyphs = new Map(), number = hex => parseInt(hex, 16)
  for (const [, first, last, units] of table.matchAll(/^<(\w+)> (?:<(\w+)> )?<(\w+)>$/gm)) {
    for (let code = number(first); code <= number(last ?? first); code++) {
      const offset = code - number(first)
      glyphs.set(code, String.fromCharCode(...units.match(/..../g).map(it => number(it) + offset)))
    }
  }

  return glyphs
}

// A PDF has no spaces where lines end, and may join "f" and "i".
export function squeeze(text) { return text.normalize("NFKC").replace(/\s/g, "") }
