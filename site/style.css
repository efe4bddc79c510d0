@import "stet/look";

/* The rules are written for an upright phone. "Other screens", at the end, has all that differs. */

@palette { color: #b8372b; gray: warm }

:root {
  --font-heading: "Iowan Old Style", "Palatino Linotype", Palatino, Georgia, serif;
  --radius: 12px;
  --paper: #fbf1dc;
  --ink: #2a1f24;
  --faded-ink: #6a5750;
  --blueprint: #1f4a7c;
  --yellow: #ffd95e;
  --red: #b8372b;
  --tan: #ecdcba;
  --dark-tan: #e3cfa4;
  --edge: clamp(8px, 1.6vmin, 16px);
  background: var(--ink);
  overflow: hidden;
}

main { position: fixed; inset: 0; color: var(--ink) }

canvas {
  position: absolute;
  inset: 0;
  width: 100%;
  height: 100%;
  cursor: pointer;
  touch-action: none;
  user-select: none;
  -webkit-user-select: none;
  -webkit-tap-highlight-color: transparent;
}

dialog { background: var(--paper); color: var(--ink) }
h2 { font-family: var(--font-heading); font-weight: 700 }
dialog h2 { font-size: 1.7rem }
footer > button:not(.primary) { background: var(--tan) }
footer > button:not(.primary):hover { background: var(--dark-tan) }

/* Figures */

.figures { display: flex; gap: 4px 14px; margin: 0 }
.figures > div { display: block }

.figures dt {
  color: inherit;
  font-size: 0.72rem;
  letter-spacing: 0.08em;
  text-transform: uppercase;
  opacity: 0.8;
}

.figures dd {
  margin: 0;
  font-size: 1.1rem;
  font-weight: 700;
  font-variant-numeric: tabular-nums;
  line-height: 1.2;
}

/* What's over the canvas during play. Presses go through it to the canvas. */

.panel, .modes, .prompt {
  position: absolute;
  pointer-events: none;
  user-select: none;
  -webkit-user-select: none;
}

.panel {
  left: var(--edge);
  width: 150px;
  padding: 8px 10px;
  border-radius: 14px;
  background: rgb(22 16 20 / 0.9);
  color: var(--paper);
}

.gauges { top: var(--edge); display: grid; gap: 6px }
.map { bottom: var(--edge) }
.map svg { max-height: 56px }
.map p { margin: 4px 0 0; font-size: 0.85rem; text-align: center }

.water {
  height: 12px;
  margin: 6px 0;
  overflow: hidden;
  border-radius: 6px;
  background: rgb(255 255 255 / 0.2);
}

.water div { height: 100%; background: #56b4f5 }
.water.high div { background: #ff7a63 }

.prompt {
  right: var(--edge);
  bottom: calc(var(--edge) + 6px);
  display: grid;
  width: min(200px, 100% - 180px);
  margin: 0;
  padding: 10px 0;
  border-radius: 40px;
  background: var(--paper);
  box-shadow: 0 6px 0 #8d7658, 0 10px 18px rgb(0 0 0 / 0.4);
  line-height: 1.25;
  text-align: center;
}

.prompt strong { font: 700 1.3rem var(--font-heading) }
.prompt span { font-size: 0.85rem }
.prompt.held { background: var(--yellow); box-shadow: 0 1px 0 #8d7658; translate: 0 5px }

.tools { position: absolute; top: var(--edge); right: var(--edge); display: flex; gap: 6px }

.tools button {
  width: 44px;
  height: 44px;
  padding: 0;
  border: 0;
  border-radius: 50%;
  background: rgb(22 16 20 / 0.9);
  color: var(--paper);
}

.tools .my-turn { width: auto; padding: 0 18px; border-radius: 22px; background: var(--red) }
.tools button:hover { color: var(--yellow) }

.modes {
  top: calc(var(--edge) + 52px);
  right: var(--edge);
  display: grid;
  justify-items: end;
  gap: 4px;
}

.modes:empty { display: none }

.modes p {
  margin: 0;
  padding: 3px 8px;
  border-radius: 8px;
  background: var(--yellow);
  font-size: 0.85rem;
  white-space: nowrap;
}

/* Cards. On a phone, one takes the room that its words need, short of the Mute button.
   `Camera.beside_card` keeps the boat clear of them. */

.sheet {
  position: absolute;
  inset: auto var(--edge) var(--edge);
  display: grid;
  gap: 8px;
  max-height: calc(100% - 44px - 3 * var(--edge));
  padding: 12px 12px 0;
  overflow-y: auto;
  border-radius: 18px;
  background: var(--paper);
  box-shadow: 0 16px 50px rgb(0 0 0 / 0.5);
}

.sheet h1 { margin: 0; font-size: 1.6rem; line-height: 1 }
.sheet h1 small { color: var(--red); font-size: 0.6em; font-style: italic; font-weight: 400 }
.sheet header h2 { margin: 0; font-size: 1.6rem; line-height: 1.1 }

.sheet header p {
  margin: 4px 0 0;
  color: var(--faded-ink);
  font: italic 0.95rem var(--font-heading);
}

.sheet > p { margin: 0; font-size: 0.95rem; line-height: 1.35 }
.missing-house, .failed-save { color: var(--red) }
.sheet .figures { justify-content: space-between }

.sheet > footer {
  position: sticky;
  bottom: 0;
  display: flex;
  flex-wrap: wrap;
  gap: 8px;
  padding: 2px 0 12px;
  background: var(--paper);
}

.sheet > footer > button { flex: 1; min-height: 42px; padding-inline: 6px; white-space: nowrap }
.sheet > footer > .primary { flex-basis: 100%; min-height: 44px; font-size: 1.1rem }

.blueprint {
  margin: 0;
  padding: 6px 10px;
  border-radius: 10px;
  background: var(--blueprint);
  color: #dcebff;
}

.blueprint > svg { height: 70px }
.blueprint figcaption strong { flex: 1 }

.blueprint figcaption {
  display: flex;
  justify-content: space-between;
  gap: 8px;
  margin-top: 6px;
  color: inherit;
  font-size: 0.9rem;
}

.how-to {
  display: grid;
  gap: 5px;
  margin: 0;
  padding: 0;
  font-size: 0.87rem;
  line-height: 1.35;
  list-style: none;
}

.how-to li { display: grid; grid-template-columns: 22px 1fr; gap: 10px; margin: 0 }
.how-to svg { width: 20px; height: 20px; color: var(--red) }

/* Stars and houses */

.stars { display: inline-flex; align-items: center; gap: 1px }
.stars span { display: flex; opacity: 0.45 }
.stars .earned { opacity: 1 }
.earned svg { fill: var(--yellow) }

.awards {
  display: grid;
  grid-template-columns: repeat(3, 1fr);
  margin: 0;
  padding: 8px 4px;
  border-radius: 10px;
  background: var(--blueprint);
  color: #a9c1e0;
  list-style: none;
}

.awards li { display: grid; justify-items: center; gap: 6px; margin: 0; font-size: 0.9rem }
.awards svg { width: 36px; height: 36px; stroke-width: 1 }
.awards .earned { color: var(--yellow); font-weight: 700 }

.houses { display: grid; grid-template-columns: repeat(4, 1fr); gap: 8px }

.houses button {
  display: grid;
  justify-items: center;
  gap: 2px;
  padding: 8px 0;
  border-radius: 10px;
  background: var(--tan);
}

.houses button:hover { background: var(--dark-tan) }
.houses button[aria-current="true"] { background: var(--blueprint); color: white }
.houses strong { font: 700 1.4rem var(--font-heading) }
.houses small { color: inherit }
.other-house { display: grid; grid-template-columns: 1fr auto; gap: 8px }
.other-house button { align-self: end }

/* Dry runs and the pause */

.turns { display: grid; grid-template-columns: repeat(auto-fit, minmax(160px, 1fr)); gap: 6px }
.turns button { justify-content: start; background: var(--tan); white-space: nowrap }
.turns button:hover { background: var(--dark-tan) }

.turn-list, .pause { padding: 14px }
:is(.turn-list, .pause) > * { margin-block: 8px 0 }
:is(.turn-list, .pause) > h2 { margin-top: 0 }
:is(.turn-list, .pause) button { min-height: 40px; padding-inline: 9px }

.half-pace { align-content: center; min-height: 40px; white-space: nowrap }
.turn-list .half-pace { margin-right: auto }

.report .figures { justify-content: start; column-gap: 32px }
.rings { margin: 0; padding: 0; font-size: 0.95rem; line-height: 1.35; list-style: none }
.rings li { margin: 0 }

/* Other screens. An upright phone, which is up to 480 wide, gets none of the next five blocks. A
   sideways one, which is up to 440 high, gets only the first. Any screen may get the last four.
   paint/camera.stet has the 440 and the 700 too, so change them in both files. */

/* A sideways phone */

@media (orientation: landscape) and (height <= 440px) {
  .sheet {
    inset: 50% auto auto var(--edge);
    gap: 6px;
    width: min(490px, 100% - 44px - 3 * var(--edge));
    max-height: calc(100% - 2 * var(--edge));
    translate: 0 -50%;
  }

  .awards li { gap: 2px }
  .awards svg { width: 26px; height: 26px }

  /* The briefing has room for both of its red lines only if there's no gap between them. */
  .missing-house + .failed-save { margin-top: -6px }

  /* The damage is drawn beside its figures, and the report's switch goes beside those. */
  .inspection, .report { align-items: center; column-gap: 16px }
  .inspection { grid-template-columns: 150px 1fr }
  .report { grid-template-columns: 150px 1fr auto }
  :is(.inspection, .report) > :not(.blueprint, .figures) { grid-column: 1 / -1 }
  .report > .half-pace { grid-area: 2 / 3 }
  .blueprint > .damage { height: 48px }

  /* The turns go three to a row. */
  .turn-list { width: 34rem }
}

/* Any other wide screen has the card down its left. */

@media (orientation: landscape) and (height > 440px) {
  .sheet {
    inset: 50% auto auto clamp(8px, 2.5vw, 32px);
    width: min(430px, 54vw);
    max-height: calc(100% - 2 * var(--edge));
    translate: 0 -50%;
  }
}

/* A tall screen that isn't a phone has it along the bottom, with the boat above. */

@media (orientation: portrait) and (width > 480px) {
  .sheet { max-width: 520px; max-height: 68%; margin-inline: auto }
}

/* Anything larger than a phone has more spacing. `revert-layer` gives that of Stet's look. */

@media (width > 480px) and (height > 440px) {
  .sheet { gap: 10px; padding: 16px 16px 0 }
  .sheet > footer { padding: 6px 0 14px }
  .sheet > footer > button { padding-inline: revert-layer }
  .sheet > footer > .primary { min-height: 50px }
  .blueprint { padding: 8px 12px }
  .blueprint figcaption { gap: 12px }
  .awards { padding: 18px 8px }
  .awards svg { width: 54px; height: 54px }
  .turn-list, .pause { padding: revert-layer }
  :is(.turn-list, .pause) > * { margin-block: revert-layer }
  :is(.turn-list, .pause) > h2 { margin-top: revert-layer }
}

/* A large screen has more again, with larger words and gauges, and the prompt in the middle. */

@media (width > 700px) and (height > 620px) {
  .sheet { gap: 16px; padding: 26px 28px 0 }
  .sheet h1 { font-size: 2.7rem }
  .sheet h1 span { display: block }
  .sheet header h2 { font-size: 2rem }
  .sheet header p { margin-top: 8px; font-size: 1.08rem }
  .sheet > footer { padding-bottom: 24px }
  .blueprint { padding: 12px 14px }
  .blueprint > svg { height: 130px }
  .how-to { gap: 9px; font-size: 0.95rem }
  .panel { width: 200px; padding: 10px 14px }
  .figures { column-gap: 20px }
  .figures dd { font-size: 1.35rem }
  .map svg { max-height: 100px }
  .prompt { right: auto; left: 50%; width: 210px; translate: -50% 0 }
  .prompt.held { translate: -50% 5px }
}

/* What gives way when there's no room for it, on a phone or any other screen */

/* The briefing's floor plan goes. */

@media (height <= 480px), (width <= 480px) and (height <= 620px) {
  .blueprint > .floor-plan { display: none }
  .blueprint figcaption { margin: 0 }
}

/* A card's main button joins the row of the others, and the stars lose their spacing. */

@media (height <= 480px) {
  .sheet > footer > .primary { flex-basis: 0; font-size: inherit }
  .awards { padding-block: 8px }

  @media (orientation: landscape) {
    .sheet > footer > .primary { min-height: 42px }
  }
}

/* The briefing's four buttons go two by two, where three don't fit in a row. */

@media (width <= 374px) {
  .briefing > footer > .primary { flex-basis: 50% }
}

/* "My turn" goes under the other tools, where it doesn't fit between them and the gauge. */

@media (width <= 359px) {
  .tools .my-turn { position: absolute; top: 50px; right: 0; white-space: nowrap }
}
