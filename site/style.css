@import "stet/look";

@palette { color: #1f6fd6; gray: warm }

:root {
  --font-sans: "Chalkboard SE", "Comic Sans MS", "Comic Neue", ui-rounded, system-ui, sans-serif;
  --font-size: 14px;
  --paper: #fdf6e3;
  --ink: #43342b;
  --faint-ink: #6f6054;
  --hand-drawn: 14px 6px 16px 7px / 7px 15px 6px 14px;
  --side-width: 20rem;
}

html, body { background: var(--paper) }

/* The picture is as large as the window allows, with the notebook beside it. */
main {
  display: grid;
  grid-template:
    "stage header" auto
    "stage side" 1fr
    / minmax(0, calc((100dvh - 1.5rem) * 1280 / 860)) var(--side-width);
  gap: 0.5rem 1rem;
  justify-content: center;
  padding: 0.75rem;
  background: var(--paper);
  color: var(--ink);
}

main > header { grid-area: header; display: grid; gap: 0.5rem }
main > aside { grid-area: side; display: grid; gap: 0.5rem; align-content: start }
h1 { margin: 0 }
h1 canvas { display: block; width: min(100%, 20rem); aspect-ratio: 5; margin: auto }
button { border-radius: var(--hand-drawn) }

.controls { display: flex; flex-wrap: wrap; gap: 0.35rem }
.controls > button { flex: auto; padding-inline: 0.5rem }

/* Its width doesn't follow its words, so that Plank stays put under a thumb. */
.controls > .primary { flex: 9 1 60%; min-width: 9.5rem }
.controls > .plank { gap: 0.25rem; align-self: stretch; height: auto; background: #f3cf94; color: var(--ink) }
.controls > .plank[aria-pressed="true"] { background: #8a4416; color: white }

.stage { grid-area: stage; align-self: start; position: sticky; top: 0.75rem; container-type: inline-size }

.stage canvas {
  display: block;
  width: 100%;
  aspect-ratio: 1280 / 860;
  border-radius: var(--hand-drawn);
  box-shadow: 0 2px 10px rgb(67 52 43 / 0.3);
}

#valley { touch-action: none; cursor: pointer }
#valley.playing { cursor: none }

/* The banner keeps to the side of the sky that the sun isn't on. */
.banner {
  position: absolute;
  inset: 1.6% 1.5% auto auto;
  width: fit-content;
  max-width: 83%;
  margin: 0;
  padding: 0.35em 1em;
  border: 2px solid var(--ink);
  border-radius: var(--hand-drawn);
  background: var(--paper);
  font-size: clamp(1.45cqw, 9px, 2cqw);
  line-height: 1.3;
  text-align: center;
  rotate: -0.6deg;
  pointer-events: none;
}

.banner.afternoon { inset: 1.6% auto auto 1.5% }
.banner strong { display: block; color: #b3341f; font-size: 1.1em }

.accounts { display: flex; justify-content: space-between; align-items: baseline; margin: 0 }
.accounts span { color: var(--faint-ink); font-size: 0.75rem; text-align: center }
.accounts b { display: block; color: var(--primary-text); font-size: 1.35rem; line-height: 1.1 }

.time { margin: 0; color: var(--faint-ink); font-size: 0.75rem; line-height: 1.1; text-align: center }
.time b { color: #b3341f; font-size: 1.35rem; font-variant-numeric: tabular-nums }

.advice {
  display: grid;
  align-items: center;
  min-height: 3.1rem;
  margin: 0;
  padding: 0.3rem 0.6rem;
  border-radius: var(--hand-drawn);
  background: #fdeaa8;
  font-size: 0.8rem;
}

.valley-picker { display: flex; flex-flow: row wrap; gap: 0.35rem; align-items: center }
.valley-picker label { display: flex; gap: 0.4rem; align-items: center }
.valley-picker input { width: 4.8rem; min-height: 0; padding-block: 0.15rem; background: transparent }
.valley-picker > button { align-self: center; margin: 0 }
.valley-picker > button:last-of-type { flex: auto }
.valley-picker > small { width: 100% }

/* A refused plank's notice mustn't pile up over the valley, or take a press that's meant for it. */
.toasts, .toast[data-kind="info"] { pointer-events: none }
.toast, .toast button { pointer-events: auto }
.toast[data-kind="info"]:not(:first-child) { display: none }

dialog { background: var(--paper) }
.help { width: min(46rem, 94vw); max-width: none }
.help h2 { outline: none }
.help li { margin-block: 0.4rem }

.turn-phone { display: none; margin: 0; color: var(--faint-ink); font-size: 0.8rem; text-align: center }

@media (max-width: 34rem) and (orientation: portrait) {
  .turn-phone { display: block }
  .banner { position: static; max-width: 96%; margin: 0.5rem auto 0; font-size: 0.8rem }
}

@media (max-width: 60rem) {
  main {
    grid-template: "header" "stage" "side" / minmax(0, calc((100dvh - 0.5rem) * 1280 / 860));
    padding: 0.25rem;
  }

  .stage { position: relative; top: 0 }
}

/* A phone on its side has no room above the picture, so the buttons, the totals and the advice go
   beside it, in all the width that it leaves. */
@media (max-width: 60rem) and (orientation: landscape) {
  main {
    grid-template:
      "stage header" auto
      "stage accounts" auto
      "stage time" auto
      "stage advice" 1fr
      / minmax(0, calc((100dvh - 0.5rem) * 1280 / 860)) minmax(9.5rem, 1fr);
    gap: 0.3rem 0.4rem;
  }

  main > header { grid-template-columns: minmax(0, 1fr); gap: 0.3rem }
  main > aside { display: contents }
  main > aside > * { grid-column: 1 / -1 }
  h1 canvas { width: 9.5rem }
  .controls { gap: 0.25rem }
  .controls > .primary { height: 2.25rem; min-height: 0; font-size: 0.85rem }
  .controls > .small { padding-inline: 0.2rem; font-size: 0.75rem }
  .accounts { grid-area: accounts; font-size: 0.75rem }
  .accounts span { font-size: 0.7rem; line-height: 1.1 }
  .accounts b, .time b { font-size: 0.9rem }
  .time { grid-area: time }
  .advice { grid-area: advice; align-self: start; padding: 0.25rem 0.4rem; font-size: 0.75rem; line-height: 1.25 }
  .toasts { --toasts-inset: auto 0.25rem 0.25rem auto; width: max(9.5rem, 100vw - 100dvh * 1280 / 860 - 0.25rem) }
  .toast { gap: 0; padding: 0.25rem 0.4rem; font-size: 0.75rem; line-height: 1.25 }
}
