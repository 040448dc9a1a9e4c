// Shows the built site in a Chromium that draws its canvases on an emulated GPU.
import { spawn } from "node:child_process"
import { once } from "node:events"
import { mkdtemp, readFile, rm } from "node:fs/promises"
import { createServer } from "node:http"
import { tmpdir } from "node:os"
import { extname, join } from "node:path"

const content_types = { ".html": "text/html", ".js": "text/javascript", ".svg": "image/svg+xml" }

// Returns the site's address. The server doesn't keep the script from ending.
export async function serve(folder) {
  const server = createServer(async (request, response) => {
    const { pathname } = new URL(request.url, "http://127.0.0.1")
    const file = join(folder, pathname == "/" ? "index.html" : pathname)
    const body = await readFile(file).catch(() => null)
    response.writeHead(body ? 200 : 404, { "content-type": content_types[extname(file)] ?? "" })
    response.end(body)
  })

  await once(server.listen(0, "127.0.0.1").unref(), "listening")
  return `http://127.0.0.1:${server.address().port}`
}

const flags = [
  "--headless", "--remote-debugging-pipe", "--no-first-run", "--disable-background-networking",
  "--enable-gpu", "--ignore-gpu-blocklist", "--enable-gpu-rasterization",
  "--use-gl=angle", "--use-angle=swiftshader", "--enable-unsafe-swiftshader",

  // Otherwise it gives up on the GPU after three resets, and later ones would test nothing.
  "--disable-gpu-process-crash-limit",

  // Its sandbox is off just where stet's own page tests turn it off.
  ...(process.env.STET_NO_BROWSER_SANDBOX ? ["--no-sandbox"] : []),
]

// Gives `work` a function that sends a DevTools command and returns its result.
export async function with_chromium(work) {
  const profile = await mkdtemp(join(tmpdir(), "reef-"))
  const program = process.env.CHROME_PATH || "chromium"
  const stdio = ["ignore", "ignore", "ignore", "pipe", "pipe"]
  const chromium = spawn(program, [...flags, `--user-data-dir=${profile}`], { stdio })
  await once(chromium, "spawn")
  const exit = once(chromium, "exit")

  const waiting = new Map()
  let unread = "", last_id = 0
  chromium.stdio[4].setEncoding("utf8").on("data", chunk => {
    const messages = (unread + chunk).split("\0")
    unread = messages.pop()
    for (const message of messages.map(text => JSON.parse(text))) waiting.get(message.id)?.(message)
  })

  async function command(method, params = {}, sessionId = undefined) {
    const id = ++last_id
    chromium.stdio[3].write(JSON.stringify({ id, method, params, sessionId }) + "\0")
    const { result, error } = await new Promise(resolve => waiting.set(id, resolve))
    if (error) throw new Error(`${method}: ${error.message}`)
    return result
  }

  try {
    await work(command)
  } finally {
    command("Browser.close").catch(() => {})
    await exit
    await rm(profile, { recursive: true, force: true, maxRetries: 5 })
  }
}

// A tab with nothing saved. It asks for less motion, so one game always gives the same picture.
export async function open_tab(command, address) {
  const { browserContextId } = await command("Target.createBrowserContext")
  const target = { url: "about:blank", browserContextId }
  const { targetId } = await command("Target.createTarget", target)
  const { sessionId } = await command("Target.attachToTarget", { targetId, flatten: true })
  const send = (method, params) => command(method, params, sessionId)
  const tab = {
    send,
    close: () => command("Target.disposeBrowserContext", { browserContextId }),
    screenshot: async () => (await send("Page.captureScreenshot")).data,

    resize: (width, height) => send(
      "Emulation.setDeviceMetricsOverride",
      { width, height, deviceScaleFactor: 1, mobile: false },
    ),

    // Runs a function in the page.
    async run(code, ...values) {
      const expression = `(${code})(...${JSON.stringify(values)})`
      const options = { expression, awaitPromise: true, returnByValue: true }
      const { result, exceptionDetails } = await send("Runtime.evaluate", options)
      if (exceptionDetails) throw new Error(result.description)
      return result.value
    },

    async press(...keys) {
      for (const key of keys) {
        // The browser closes a dialog by the key's code, and the page goes by its name.
        const event = { key, windowsVirtualKeyCode: key == "Escape" ? 27 : 0 }
        await send("Input.dispatchKeyEvent", { type: "keyDown", ...event })
        await send("Input.dispatchKeyEvent", { type: "keyUp", ...event })
      }
    },
  }

  await tab.resize(800, 500)
  await send("Emulation.setEmulatedMedia", {
    features: [{ name: "prefers-reduced-motion", value: "reduce" }],
  })

  await send("Page.navigate", { url: address })
  await until(`${address} opens`, () => tab.run(() => !!document.querySelector(".ocean")))
  return tab
}

export async function until(what, is_so) {
  const deadline = Date.now() + 90_000
  while (!await is_so()) {
    if (Date.now() > deadline) throw new Error(`gave up waiting until ${what}`)
    await new Promise(resolve => setTimeout(resolve, 100))
  }
}
