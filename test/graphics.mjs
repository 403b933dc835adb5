#!/usr/bin/env node
// Restarts the browser's graphics, which a page test can't do, and compares the pictures with those
// of a day that had no restart. The page tests say what those have in them.
import assert from "node:assert/strict"

import { withTab } from "./helpers/chromium.mjs"
import { assertAlike, gameIn } from "./helpers/game.mjs"

async function holdTheHerdForAMinute(game) {
  await game.open()
  await game.click("right", 624, 329)  // Midway between Rosa's gate and Otto's.
  await game.press("Let the water go")
  await game.play(60)
  await game.press("Pause")
  await game.redraw()
}

async function goOnAfterARestart(game) {
  await holdTheHerdForAMinute(game)
  const paused = await game.pictures()
  await game.press("Go on")
  await game.play(20)
  const later = await game.pictures()

  await holdTheHerdForAMinute(game)
  await game.restartGraphics()
  await game.assertShows(paused, "in the pause")
  assert.deepEqual(await game.texts(".controls > .primary, .time b"), ["Go on", "3:00"])
  assert.deepEqual(await game.texts(".accounts b"), ["580", "80", "40", "700"])
  await game.press("Go on")
  await game.play(20)
  await game.assertShows(later, "after going on")
  assert.deepEqual(await game.texts(".accounts b"), ["567", "80", "53", "700"])

  await game.press("Harvest now")
  await game.press("Yes")
  const [harvest, saved] = [await game.pictures(), await game.save()]
  await game.restartGraphics()
  await game.assertShows(harvest, "at the harvest")
  assertAlike(await game.save(), saved, "the saved picture")
}

await withTab(async tab => goOnAfterARestart(await gameIn(tab)))
