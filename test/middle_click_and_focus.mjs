#!/usr/bin/env node
// A page test has no middle button, and can't take the focus from the window.
import assert from "node:assert/strict"

import { withTab } from "./helpers/chromium.mjs"
import { gameIn } from "./helpers/game.mjs"

const mainButton = ".controls > .primary"

// Gives the pictures half a second after a click in the herd, by when a slap has scattered it.
async function picturesAfterClick(game, button) {
  await game.open()
  await game.press("Let the water go")
  await game.play(8)
  if (button) await game.click(button, 400, 320)
  await game.play(0.5)
  return game.pictures()
}

async function middleClickDoesNothing(game) {
  await game.open()
  await game.click("middle", 400, 320)
  await game.play(1)
  assert.deepEqual(await game.texts(`${mainButton}, .time b`), ["Let the water go", "4:00"])

  const unclicked = await picturesAfterClick(game)
  await picturesAfterClick(game, "middle")
  await game.assertShows(unclicked, "after a middle click")
  await picturesAfterClick(game, "left")
  await assert.rejects(game.assertShows(unclicked, "after a left click"), /differs/)
}

// This runs in the page. It finds the red stripe of a paddle that's halfway down the picture, and
// gives how many units that is from the left edge.
function findPaddle() {
  const canvas = document.querySelector("#valley")
  const { data } = canvas.getContext("2d").getImageData(0, canvas.height / 2, canvas.width, 1)
  const isStripe = x => [0xc2, 0x28, 0x1f].every((level, i) => Math.abs(data[4 * x + i] - level) < 25)
  const stripe = [...Array(canvas.width).keys()].filter(isStripe)
  return (stripe[0] + stripe.at(-1)) / 2 * 1280 / canvas.width
}

async function losingTheFocusLetsGoOfAKey(game, { run }) {
  await game.open()
  await game.keyDown("p")
  await game.keyDown("ArrowLeft")
  await game.play(0.5)
  const reached = await run(findPaddle)
  await run(() => { window.dispatchEvent(new Event("blur")) })
  await game.play(3)
  assert.deepEqual(await game.texts(`${mainButton}, .time b`), ["Pause", "3:57"])

  // It starts in the middle, and goes 11 units in each of the 16 ticks that have begun.
  assert(Math.abs(reached - (640 - 16 * 11)) < 4, `the paddle had got to ${reached}`)
  assert(Math.abs(await run(findPaddle) - reached) < 4, "the paddle went on moving")
}

await withTab(async tab => {
  const game = await gameIn(tab)
  await middleClickDoesNothing(game)
  await losingTheFocusLetsGoOfAKey(game, tab)
})
