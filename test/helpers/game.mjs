// Plays the game in a tab, a frame at a time, and restarts the browser's graphics under it.
import assert from "node:assert/strict"
import { setTimeout as sleep } from "node:timers/promises"

// This runs in the page, before the game does.
function watchPage() {
  const { getContext } = HTMLCanvasElement.prototype, { createObjectURL } = URL
  const pen = CanvasRenderingContext2D.prototype
  const waiting = new Map()
  let now = 0, asked = 0, isSkipping = false

  window.requestAnimationFrame = callback => (waiting.set(++asked, callback), asked)
  window.cancelAnimationFrame = id => waiting.delete(id)

  // To save time, only the last frame of a run is drawn.
  for (const name of ["drawImage", "fill", "stroke"]) {
    const draw = pen[name]
    pen[name] = function (...values) {
      if (!isSkipping || this.canvas.id !== "valley") draw.apply(this, values)
    }
  }

  window.runFrames = async (count, milliseconds) => {
    for (let left = count; left > 0; left--) {
      isSkipping = left > 1
      now += milliseconds
      const due = [...waiting.values()]
      waiting.clear()
      for (const callback of due) callback(now)
      await new Promise(resolve => setTimeout(resolve))
    }
  }

  // Each canvas is kept, since one that was collected would never say that it's back.
  window.sheets = { all: new Set(), lost: 0, restored: 0 }
  const noteLoss = () => sheets.lost++, noteReturn = () => sheets.restored++
  HTMLCanvasElement.prototype.getContext = function (...values) {
    sheets.all.add(this)
    this.addEventListener("contextlost", noteLoss)
    this.addEventListener("contextrestored", noteReturn)
    return getContext.apply(this, values)
  }

  window.saved = []
  URL.createObjectURL = blob => (saved.push(blob), createObjectURL(blob))

  // The colors of a canvas or a file, at a quarter of the size.
  window.colorsOf = async source => {
    const picture = await createImageBitmap(source)
    const [wide, high] = [picture.width / 4, picture.height / 4]
    const copy = new OffscreenCanvas(wide, high).getContext("2d", { willReadFrequently: true })
    copy.drawImage(picture, 0, 0, wide, high)
    return [...copy.getImageData(0, 0, wide, high).data]
  }
}

export async function until(what, isSo) {
  for (const deadline = Date.now() + 120_000; !await isSo(); await sleep(20)) {
    assert(Date.now() < deadline, `gave up waiting until ${what}`)
  }
}

export function assertAlike(seen, wanted, what) {
  assert(new Set(wanted).size > 100, `${what} was blank to begin with`)
  assert.equal(seen.length, wanted.length, what)
  const wrong = seen.filter((level, at) => Math.abs(level - wanted[at]) > 8).length
  assert.equal(wrong, 0, `${what} differs in ${wrong} of ${wanted.length} levels`)
}

export async function gameIn({ browser, send, run, site }) {
  await browser("Browser.setDownloadBehavior", { behavior: "deny" })
  await send("Page.addScriptToEvaluateOnNewDocument", { source: `(${watchPage})()` })
  await send("Emulation.setDeviceMetricsOverride", {
    width: 1440, height: 900, deviceScaleFactor: 1, mobile: false,
  })

  const game = {
    async open() {
      await run(() => document.body.replaceChildren())
      await send("Page.navigate", { url: `${site}/?valley=2` })
      await until("the page opens", () => run(() => !!document.querySelector("#valley")))
      await game.redraw()
    },

    // No time passes, so the picture should be just as it was.
    redraw: () => run(() => runFrames(2, 0)),
    play: seconds => run(count => runFrames(count, 250), seconds * 4),

    press: label => run(async label => {
      [...document.querySelectorAll("button")].find(it => it.innerText.trim() === label).click()
      await new Promise(resolve => setTimeout(resolve))
    }, label),

    // The point is in the picture's units. The mouse then leaves the picture.
    async click(button, across, down) {
      const box = await run(() => document.querySelector("#valley").getBoundingClientRect().toJSON())
      const [x, y] = [box.x + across * box.width / 1280, box.y + down * box.width / 1280]
      for (const type of ["mousePressed", "mouseReleased"]) {
        await send("Input.dispatchMouseEvent", { type, x, y, button, clickCount: 1 })
      }

      await send("Input.dispatchMouseEvent", { type: "mouseMoved", x: 1, y: 1 })
    },

    keyDown: key => send("Input.dispatchKeyEvent", { type: "keyDown", key }),

    texts: selector => run(
      selector => [...document.querySelectorAll(selector)].map(it => it.innerText.trim()),
      selector,
    ),

    // Every canvas in the page.
    pictures: () => run(() => Promise.all([...document.querySelectorAll("canvas")].map(colorsOf))),

    async assertShows(wanted, when) {
      const seen = await game.pictures()
      assert.equal(seen.length, wanted.length, when)
      seen.forEach((picture, at) => assertAlike(picture, wanted[at], `${when}, canvas ${at + 1}`))
    },

    async save() {
      await game.press("Save the picture")
      await until("the picture is saved", () => run(() => saved.length > 0))
      return run(() => colorsOf(saved.pop()))
    },

    // `meanwhile` is called once the graphics are lost. The page then has two frames to recover in.
    async restartGraphics(meanwhile = game.redraw) {
      await browser("Browser.crashGpuProcess")
      await until("the graphics are lost", () => run(() => sheets.lost > 0))
      await meanwhile()
      await until("the graphics are back", () => run(() => sheets.restored >= sheets.lost))
      await run(() => { sheets.lost = sheets.restored = 0 })
      await game.redraw()
    },
  }

  return game
}
