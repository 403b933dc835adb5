#!/usr/bin/env node
// At each moment of a restart of the graphics, Save the picture either saves the real one or says
// that it couldn't.
import { withTab } from "./helpers/chromium.mjs"
import { assertAlike, gameIn, until } from "./helpers/game.mjs"

// This runs in the page. One that's kept busy hasn't yet heard that the graphics are gone.
function saveAt(moment) {
  const save = () => document.querySelector(".controls > .primary").click()
  if (moment === "just before") return save()
  if (moment !== "unawares") {
    return document.querySelector("#harvest").addEventListener(moment, save, { once: true })
  }

  setTimeout(() => {
    for (const end = Date.now() + 1000; Date.now() < end;);
    save()
  })
}

async function saveAtEachMoment(game, { run }) {
  await game.open()
  for (const button of ["Let the water go", "Harvest now", "Yes"]) await game.press(button)
  await game.redraw()
  const real = await game.save()

  // A notice goes away by itself, so it's noted as it comes.
  await run(() => new MutationObserver(changes => {
    const added = changes.flatMap(change => [...change.addedNodes])
    if (added.some(node => node.textContent.includes("couldn't be saved"))) saved.push(null)
  }).observe(document.body, { childList: true, subtree: true }))

  for (const moment of ["just before", "unawares", "contextlost", "contextrestored"]) {
    await run(saveAt, moment)
    await game.restartGraphics(() => {})
    await until("it's saved or refused", () => run(() => saved.length > 0))
    const picture = await run(() => saved[0] && colorsOf(saved[0]))
    if (picture) assertAlike(picture, real, `the picture saved at "${moment}"`)
    await run(() => { saved.length = 0 })
  }
}

await withTab(async tab => saveAtEachMoment(await gameIn(tab), tab))
