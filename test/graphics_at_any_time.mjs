#!/usr/bin/env node
// Whenever the graphics restart, and whatever the player does while they're gone, every canvas in
// the page ends up as it would have with no restart.
import { withTab } from "./helpers/chromium.mjs"
import { gameIn } from "./helpers/game.mjs"

// The buttons that lead from each part of a day to the next.
const moves = [[], ["Let the water go"], ["Pause"], ["Harvest now", "Yes"], [], ["Start over"]]

async function make(game, buttons) {
  for (const button of buttons) await game.press(button)
  await game.redraw()
  await game.play(1)
}

async function restartAtEachMove(game) {
  const wanted = []
  await game.open()
  for (const buttons of moves) {
    await make(game, buttons)
    wanted.push(await game.pictures())
  }

  await game.open()
  for (const [index, buttons] of moves.entries()) {
    await game.restartGraphics(() => make(game, buttons))
    await game.assertShows(wanted[index], `after move ${index + 1}`)
  }
}

await withTab(async tab => restartAtEachMove(await gameIn(tab)))
