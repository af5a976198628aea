@import "stet/look";

@palette { color: #c8434f; gray: warm }

:root {
  --font-heading: "Iowan Old Style", "Palatino Linotype", Palatino, Georgia, serif;
  --font-size: 15px;
  --radius: 10px;
  --linen: #f3e8d3;
  --felt: #fffaf0;
  --thread: #d6c2a0;
  --ink: #33281f;
  --faded-ink: #6d5c4a;
  --sea: #0d4560;
  --twist: repeating-linear-gradient(120deg, #e9736d 0 5px, #c8434f 5px 7px);
}

body, .game { background: var(--linen); color: var(--ink) }
h1, h2, h3, legend { font-family: var(--font-heading) }
small { color: var(--faded-ink) }

/* A patch of felt, sewn on with running stitch. */
.patch {
  background: var(--felt);
  border-radius: 12px;
  outline: 1.5px dashed var(--thread);
  outline-offset: -5px;
  box-shadow: 0 1px 2px rgb(80 50 10 / 0.18);
}

/* The frame */

.game {
  display: grid;
  grid-template: "tank side" minmax(300px, 1fr) "workbench side" auto / minmax(0, 1fr) 370px;
  height: 100dvh;
  font-variant-numeric: tabular-nums;
}

.tank { grid-area: tank; position: relative; background: var(--sea); color: white }

.tank canvas {
  position: absolute;
  inset: 0;
  width: 100%;
  height: 100%;
  cursor: pointer;
  touch-action: pan-y;
}

.tank canvas:focus-visible { outline: 2px solid #ffdf94; outline-offset: -4px }

.tank header {
  position: absolute;
  inset: 0 0 auto;
  display: flex;
  flex-wrap: wrap;
  align-items: start;
  justify-content: space-between;
  gap: 8px 16px;
  padding: 14px 18px;
  pointer-events: none;
}

h1 { margin: 0; font-size: 1.5rem; font-style: italic; color: inherit }

.workbench { grid-area: workbench; padding: 12px 14px 14px }

/* Choosing a pattern */

.picker { display: grid; gap: 10px; max-width: none }

.picker footer {
  display: flex;
  flex-wrap: wrap;
  align-items: center;
  justify-content: space-between;
  gap: 10px;
  margin: 0;
  padding: 0;
  border: 0;
}

.picker footer > button { min-height: 42px; padding-inline: 24px; font-size: 1rem }

.patterns {
  display: grid;
  grid-template-columns: repeat(auto-fit, minmax(150px, 1fr));
  gap: 8px;
  margin: 0;
  padding: 0;
  border: 0;
}

.patterns legend { margin-bottom: 8px; padding: 0; font-size: 1.15rem; font-weight: 700 }

.patterns .pattern {
  position: relative;
  display: flex;
  flex-direction: column;
  align-items: start;
  gap: 0;
  padding: 11px 13px;
  font-size: 0.9rem;
  font-weight: 400;
  cursor: pointer;
}

.pattern .gift { color: #17626f }

.pattern svg {
  width: 112px;
  margin-block: 3px;
  fill: none;
  stroke: var(--primary);
  stroke-width: 2.2;
  stroke-linecap: round;
  stroke-linejoin: round;
}

.pattern strong { font-family: var(--font-heading); font-size: 1.05rem }

.pattern input {
  position: absolute;
  inset: 0;
  width: 100%;
  height: 100%;
  margin: 0;
  opacity: 0;
  cursor: pointer;
}

.pattern:has(:checked) { outline-color: var(--primary); box-shadow: 0 0 0 2px var(--primary) }
.pattern:has(:focus-visible) { box-shadow: 0 0 0 3px var(--ink) }

.colorways { display: flex; align-items: center; gap: 9px; color: var(--faded-ink) }

.colorways button {
  width: 30px;
  height: 30px;
  min-height: 0;
  border-radius: 50%;
  background:
    repeating-linear-gradient(60deg, transparent 0 3px, rgb(0 0 0 / 0.14) 3px 4px),
    radial-gradient(oklch(0.6 0.17 var(--heart)) 20%, oklch(0.78 0.16 var(--edge)) 75%);
}

.colorways [aria-pressed="true"] { box-shadow: 0 0 0 2px var(--linen), 0 0 0 4px var(--ink) }

/* The purse */

.purse {
  display: flex;
  gap: 22px;
  margin: 0;
  padding: 7px 16px;
  border-radius: 12px;
  background: rgb(6 34 52 / 0.55);
}

.purse dt {
  display: flex;
  align-items: center;
  gap: 5px;
  font-size: 0.78rem;
  color: #c4e4ea;
  white-space: nowrap;
}

.purse dd { margin: 0; font-size: 1.35rem; font-weight: 700; line-height: 1.2; white-space: nowrap }
.purse .toy { width: 1.3em; height: 1.3em }
.button-icon { width: 1.05em; height: 1.05em; flex: none }

/* The later rounds hang in the water, so that nothing moves as they come and go. */

#later-rounds { flex-basis: 100%; font-size: 0.8rem; line-height: 1.3 }
#later-rounds h2 { margin: 0; font: inherit; color: #c4e4ea }
#later-rounds ul { columns: 2 12em; margin: 0; padding: 0; list-style: none }
#later-rounds li { margin: 0; white-space: nowrap }
#later-rounds > div { width: fit-content; padding: 6px 12px; border-radius: 12px; background: rgb(6 34 52 / 0.7) }

/* The cards on the workbench. They keep their height, so that no button moves from under a finger.
   That height grows with the browser's font size, and gives way to anything that needs still more. */

.cards { display: grid; grid-template-columns: repeat(3, minmax(0, 1fr)); gap: 10px }

.cards section {
  --row-gap: 5px;
  --rim: 14px;
  display: flex;
  flex-direction: column;
  gap: var(--row-gap);
  min-height: max(196px, 12.25rem);
  padding: var(--rim) 16px 0;
}

/* This is the padding at the bottom, which is used up before a card grows. */
.cards section::after { content: ""; flex: 1; max-height: var(--rim); margin-top: calc(-1 * var(--row-gap)) }

.cards h2 {
  display: flex;
  align-items: baseline;
  justify-content: space-between;
  margin: 0;
  font-size: 1.2rem;
}

.cards h2 small { font: 0.9rem var(--font-sans); letter-spacing: 0 }
.cards p { margin: 0; font-size: 0.92rem; line-height: 1.3 }
.cards .note { font-size: 0.85rem; color: var(--faded-ink) }

.cards section > button {
  min-height: 44px;
  margin-top: auto;
  white-space: normal;
  line-height: 1.15;
  touch-action: manipulation;
}

.cards button:not(.primary), #plan button, .planner button:not(.primary) { background: #ecdcbd; color: var(--ink) }
.cards button:not(.primary):enabled:hover { background: #e3cda3 }
.cards button.wanted:enabled { background: #ffd36b; box-shadow: 0 0 0 2px #a8701a }
#work { font-size: 1.05rem }

progress {
  flex: none;
  width: 100%;
  height: 12px;
  margin: 5px 0 3px;
  border-radius: 6px;
  background: var(--linen);
}

progress::-webkit-progress-bar { height: 100%; background: var(--linen) }
progress::-webkit-progress-value { height: 100%; background: var(--twist); transition: none }
progress::-moz-progress-bar { background: var(--twist) }

.terms { display: flex; justify-content: space-between; gap: 8px; margin: 2px 0 0 }
.terms dt { font-size: 0.78rem; color: var(--faded-ink) }
.terms dd { margin: 0; font-weight: 700; white-space: nowrap }
.terms .short :is(dt, dd) { color: #b3261e }

.choices { display: flex; gap: 6px; margin-top: auto }
.choices button { min-height: 44px; padding-inline: 10px; white-space: normal; line-height: 1.15 }
.choices button:first-child { flex: 1 }
.cards .chosen { outline-color: var(--primary) }
.terms [data-tip] dt { text-decoration: underline dotted; cursor: help }

.announcement { padding: 10px 16px; border-radius: 12px; background: rgb(6 34 52 / 0.6) }
.announcement h2 { margin: 0; font-size: 1.2rem; color: #ffdf94 }
.announcement p { margin: 0 }

/* The plan. Its strip keeps its height, as the cards do. */

#plan {
  display: flex;
  align-items: center;
  justify-content: space-between;
  gap: 8px;
  min-height: max(60px, 3.75rem);
  margin-bottom: 10px;
  padding: 0 10px 0 16px;
}

#plan.chosen { outline-color: var(--primary) }
#plan h2 { margin: 0; font-size: 1.05rem; line-height: 1.2 }
#plan p { margin: 0; font-size: 0.85rem; line-height: 1.2; color: var(--faded-ink) }
#plan button { flex: none; min-height: 44px }

/* The form hangs from the top, so that a longer hint doesn't move the buttons above it. */
dialog:has(.planner) {
  width: min(25rem, 100vw - 16px);
  max-width: none;
  margin-top: max(8px, 50svh - 330px);
  background: var(--linen);
}

.planner { display: grid; gap: 5px }
.planner h2 { margin: 0 0 4px }
.planner button { min-height: 44px; touch-action: manipulation }
.planner footer { margin-top: 6px }
.planner > label:has(input) { min-height: 36px; margin-top: 6px; align-items: center }

.stepper { display: flex; gap: 6px }
.stepper button { width: 56px; flex: none; font-size: 1.3rem }
.stepper input { min-width: 0; flex: 1; height: 44px; font-size: 1.2rem; text-align: center }

.pieces { display: flex; gap: 6px; margin: 8px 0 0; padding: 0; border: 0 }
.pieces legend { margin-bottom: 5px; padding: 0; font-family: var(--font-sans) }

.pieces label {
  position: relative;
  display: flex;
  flex: 1;
  align-items: center;
  justify-content: center;
  gap: 0;
  height: 44px;
  border-radius: var(--radius);
  background: var(--felt);
  font-weight: 700;
}

.pieces input { position: absolute; inset: 0; width: 100%; height: 100%; margin: 0; opacity: 0 }
.pieces label:has(:checked) { background: var(--primary); color: white }
.pieces label:has(:disabled) { opacity: 0.45 }
.pieces label:has(:focus-visible) { box-shadow: 0 0 0 2px var(--linen), 0 0 0 4px var(--ink) }

#forecast { display: grid; align-items: center; min-height: 68px; margin-top: 8px; padding: 8px 14px }
#forecast p { margin: 0 }

/* The side panel */

.side {
  grid-area: side;
  display: flex;
  flex-direction: column;
  min-height: 0;
  border-left: 2px dashed var(--thread);
}

.panel { flex: 1; min-height: 0; overflow-y: auto; padding: 10px 14px 14px }
.panel h2 { margin: 6px 2px 0; font-size: 1.05rem }

.toy { width: 46px; height: 46px; flex: none; stroke-linecap: round; stroke-linejoin: round }
.toy .seam { fill: none; stroke: rgb(255 255 255 / 0.75); stroke-width: 1.8; stroke-dasharray: 3 4 }
.locked .toy { filter: brightness(0); opacity: 0.16 }

.shop { display: grid; gap: 6px }

.ware {
  display: flex;
  align-items: center;
  gap: 10px;
  width: 100%;
  min-height: 64px;
  padding: 7px 14px 7px 11px;
  text-align: start;
  white-space: normal;
  touch-action: manipulation;
}

.ware > span:first-of-type { display: grid; flex: 1; line-height: 1.25 }
.ware small { font-size: 0.8rem; font-weight: 400 }
.ware .owned { color: var(--primary-text) }
.ware:enabled { outline-color: var(--primary); cursor: pointer }
.ware:enabled:hover { background: white }
.ware:focus-visible { box-shadow: 0 0 0 3px var(--ink) }
.ware:disabled { opacity: 1; background: #f8f0df; color: var(--faded-ink); box-shadow: none }
.price { display: flex; align-items: center; gap: 4px; font-weight: 700; white-space: nowrap }

.side [role="tablist"] { flex: none; padding: 4px 14px 0 }

.side [role="tab"] {
  flex: 1;
  justify-content: center;
  font-family: var(--font-heading);
  font-size: 1.05rem;
  font-weight: 700;
}

.panel p { margin: 6px 2px }

.panel table { font-size: 0.82rem; --row-background: transparent }
.panel :is(th, td) { padding: 7px 5px; white-space: nowrap }

.reef { display: grid; gap: 6px }
.reef > * { min-width: 0 }
.gifts { margin: 0 2px; font-size: 0.85rem }
.gifts div { display: flex; justify-content: space-between; gap: 8px; padding-block: 2px }
.gifts dd { margin: 0; text-align: end }
.gifts .unearned { color: var(--faded-ink) }
.visitors { display: grid; gap: 6px; margin: 0; padding: 0 }
.visitors .price { font-size: 0.82rem }
.visitors progress { height: 7px }

.guide { font-size: 0.95rem }
.guide ol { display: grid; gap: 8px; margin: 10px 0; padding-inline-start: 22px }
.guide li::marker { color: var(--primary-text); font-weight: 700 }
.guide > button { margin-top: 14px }

.sound {
  position: absolute;
  right: 12px;
  bottom: 12px;
  display: grid;
  place-items: center;
  width: 40px;
  height: 40px;
  border-radius: 50%;
  background: rgb(6 34 52 / 0.7);
  color: white;
}

/* Smaller windows. Large text needs the same layouts sooner, so each width is in em too. */

@media (max-width: 1180px), (max-width: 73.75em) {
  .game { grid-template-columns: minmax(0, 1fr) 320px }
  .cards section { --rim: 12px; min-height: max(214px, 13.375rem); padding-inline: 12px }
  .cards section > button { padding-inline: 7px }
  .cards h2 { font-size: 1.05rem }
  .choices button { padding-inline: 7px; font-size: 0.85rem }
  .panel :is(th, td) { padding-inline: 3px }
}

@media (width > 680px) and (width > 42.5em) and ((max-width: 1180px) or (max-width: 73.75em)) {
  .terms { display: grid; justify-content: stretch; gap: 0; font-size: 0.9rem; line-height: 1.3 }
  .terms div { display: flex; align-items: baseline; justify-content: space-between }
}

/* Where the panel has no room beside the sea, it goes underneath, and the page scrolls. */

@media (max-width: 1000px), (max-width: 62.5em) {
  .game {
    grid-template: "tank" minmax(300px, 46svh) "workbench" auto "side" auto / minmax(0, 1fr);
    height: auto;
  }

  /* The plan's strip takes its room from the sea, so that the cards stay in sight. */
  .game:has(#plan) { grid-template-rows: max(230px, 14.375rem, 46svh - 70px) auto auto }

  /* A toast floats in the sea, since at the bottom it would hide the next round's quote. */
  .toasts { --toasts-inset: 112px 1rem auto auto }
  .game:has(#later-rounds) .toasts { --toasts-inset: max(136px, 8.5rem) 1rem auto auto }

  #later-rounds { font-size: 0.7rem; line-height: 1.2 }
  #later-rounds > div { padding: 4px 10px }

  .side { min-height: 60svh; border-top: 2px dashed var(--thread); border-left: 0 }
  .panel { overflow: visible }

  /* The purse stays in sight while the shop is scrolled to. */
  .purse {
    position: fixed;
    top: 8px;
    right: 8px;
    z-index: 5;
    gap: 16px;
    padding: 4px 12px;
    background: #0a3347;
  }
}

@media (max-width: 680px), (max-width: 42.5em) {
  .tank header { padding: 10px 12px }
  h1 { font-size: 1.15rem }
  .tank:has(.purse) h1 { max-width: 5.5em; font-size: 0.9rem; line-height: 1.15 }
  .purse dd { font-size: 1.05rem }
  .purse dt { font-size: 0.7rem }
  .announcement { padding: 6px 12px; font-size: 0.85rem }
  .announcement h2 { font-size: 1rem }
  .workbench { padding: 10px }
  #plan { margin-bottom: 8px; padding-inline: 14px 8px }
  #plan h2 { font-size: 0.95rem }
  #plan p { font-size: 0.78rem; text-wrap: wrap }
  #plan button { padding-inline: 9px }
  .cards { grid-template-columns: minmax(0, 1fr); gap: 8px }
  .cards section { --row-gap: 3px; min-height: max(172px, 10.75rem); padding-inline: 14px }
  .picker footer { position: sticky; bottom: 0; padding-block: 8px; background: var(--linen) }
  .picker footer > button { flex: 1 }
}

/* A phone with large text */

@media (min-width: 360px) and (max-width: 22.4em) {
  #plan { min-height: 5.75rem }

  /* In one column, these would fill the sea. */
  #later-rounds { font-size: 3.1vw }
}
