#!/usr/bin/env node
// Ends Chromium's graphics process under the built site, as a driver's reset can. A page test can't
// do that. Each story is played with no reset and then with them, and has to look the same.
import { open_tab, serve, until, with_chromium } from "./support/chromium.mjs"

const stories = [
  {
    title: "the reef comes back with nothing pressed, and follows the game afterwards",
    reef: "4",
    async play({ tab, reset, look }) {
      await tab.press("ArrowUp", "ArrowLeft")
      await reset()
      await look()
      await tab.press("ArrowDown")
      await look()
      await tab.press("r")
      await look()
    },
  },
  {
    title: "all four kinds come back, in the reef and in an open dialog, after each reset",
    reef: "17",
    async play({ tab, reset, look }) {
      await tab.press("ArrowLeft", "ArrowRight", "h")
      await open_help(tab)
      for (let times = 0; times < 2; times++) {
        await reset()
        await look()
      }

      await tab.press("Escape")
      await look()
    },
  },
  {
    title: "what's first drawn while the graphics are away comes back too",
    reef: "4",
    async play({ tab, reset, look }) {
      await reset()
      await tab.press("ArrowUp")
      await tab.resize(700, 480)
      await open_help(tab)
      await look()
      await reset()
      await tab.press("Escape")
      await look()
    },
  },
]

// The help's icons are below the fold in so small a window.
async function open_help(tab) {
  await tab.run(() => document.querySelector(`[aria-label="How to play"]`).click())
  await until("the help opens", () => tab.run(() => !!document.querySelector("dialog .ranges")))
  await settle(tab)
  await tab.run(() => document.querySelector(".ranges").scrollIntoView({ block: "center" }))
}

// These two run in the page.
function count_losses() {
  window.losses = 0
  document.querySelector(".ocean").addEventListener("contextlost", () => window.losses++)
}

async function count_unlike_pixels(...screenshots) {
  const [one, other] = await Promise.all(screenshots.map(async png => {
    const bytes = Uint8Array.from(atob(png), letter => letter.charCodeAt())
    const image = await createImageBitmap(new Blob([bytes]))
    const canvas = new OffscreenCanvas(image.width, image.height)
    const pen = canvas.getContext("2d", { willReadFrequently: true })
    pen.drawImage(image, 0, 0)
    return pen.getImageData(0, 0, image.width, image.height).data
  }))

  // Two drawings of one shape may smooth its edge a little differently.
  let count = 0
  for (let at = 0; at < one.length; at += 4) {
    if ([0, 1, 2].some(color => Math.abs(one[at + color] - other[at + color]) > 48)) count++
  }

  return count
}

// Waits until the canvas has caught up, and the styles' transitions are over.
function settle(tab) {
  return tab.run(async () => {
    for (let frame = 0; frame < 3; frame++) await new Promise(requestAnimationFrame)
    await Promise.allSettled(document.getAnimations().map(animation => animation.finished))
  })
}

async function pictures_with_no_reset(command, address, story) {
  const tab = await open_tab(command, address), pictures = []
  async function look() {
    await settle(tab)
    pictures.push(await tab.screenshot())
  }

  await story.play({ tab, look, reset: () => settle(tab) })
  await tab.close()
  return pictures
}

async function compare_with_resets(command, address, story, pictures) {
  const tab = await open_tab(command, address)
  await tab.run(count_losses)
  let resets = 0, looks = 0
  async function reset() {
    await settle(tab)
    await command("Browser.crashGpuProcess")
    resets++
    await until("the canvas is lost", async () => await tab.run(() => window.losses) >= resets)
  }

  async function look() {
    const right = pictures[looks++]
    await until(`picture ${looks} is as it would be with no reset`, async () => {
      return await tab.run(count_unlike_pixels, right, await tab.screenshot()) == 0
    })
  }

  try {
    await story.play({ tab, look, reset })
  } finally {
    await tab.close()
  }
}

async function check(command, site, story) {
  const address = `${site}/?reef=${story.reef}`
  try {
    const pictures = await pictures_with_no_reset(command, address, story)
    await compare_with_resets(command, address, story, pictures)
  } catch (error) {
    console.log(`failed: "${story.title}": ${error.message}`)
    process.exitCode = 1
  }
}

const site = await serve(process.env.SITE)
await with_chromium(async command => {
  for (const story of stories) await check(command, site, story)
})
