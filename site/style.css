@import "stet/look";

@palette { color: #d9a94e }

:root {
  --font-heading: "Iowan Old Style", "Palatino Linotype", Palatino, Georgia, serif;
  --night: #0b0912;
  --gold: #d9a94e;
  --ivory: #efe6d5;
  --rose: #ff8fa0;
  --faint: #a99fb8;
  --rule: #2b2440;
}

html, body { height: 100%; margin: 0; overflow: hidden; background: var(--night); }

/* The room takes all the space that the favors, the panel and the tools leave. */
main {
  position: fixed;
  inset: 0;
  display: grid;
  grid-template: "favors panel" auto "room panel" minmax(0, 1fr) "tools panel" minmax(64px, auto) / minmax(0, 1fr) 300px;
  color: var(--ivory);
  background: var(--night);
}

canvas { grid-area: room; width: 100%; height: 100%; touch-action: none; cursor: grab; }
canvas.holding { cursor: grabbing; }

/* The keys' cursor is placed from the middle of the room. */
.cursor {
  grid-area: room;
  place-self: center;
  position: relative;
  width: 26px;
  height: 26px;
  border: 2px solid var(--ivory);
  border-radius: 50%;
  box-shadow: 0 0 0 2px var(--night), inset 0 0 0 2px var(--night);
  pointer-events: none;
}

.cursor.holding { border-color: var(--gold); border-style: dashed; }

/* The bar keeps its height as favors come and go, so that the room doesn't jump. */
.favors {
  grid-area: favors;
  display: grid;
  grid-template: "score list" minmax(54px, auto) / 11.5rem minmax(0, 1fr);
  gap: 0 8px;
  padding: 5px 0 5px 16px;
  font-size: 0.75rem;
  line-height: 1.2;
}

.favors header { grid-area: score; display: flex; flex-wrap: wrap; align-content: center; align-items: center; justify-content: space-between; gap: 2px 8px; }
.favors label { display: flex; align-items: center; gap: 6px; margin: 0; font: 1rem var(--font-heading); }
.favors p { margin: 0; color: var(--faint); }
.favors .score { order: 1; flex-basis: 100%; }
.favors .lull { grid-area: list; place-self: center; font: italic 0.9rem var(--font-heading); }
.favors ul { grid-area: list; display: grid; grid-template-columns: repeat(3, minmax(0, 16rem)); gap: 5px; margin: 0; padding: 0; list-style: none; }
.favors li { display: grid; margin: 0; }

.kind-snack { --kind: #ffc45e; }
.kind-story { --kind: #9fd4ff; }
.kind-shelter { --kind: var(--rose); }

.favor {
  display: grid;
  grid-template: "icon plea" 1fr "seconds plea" 1fr / 1.7rem minmax(0, 1fr);
  align-items: center;
  gap: 0 5px;
  padding: 3px 5px;
  border: 1px solid var(--rule);
  border-radius: 8px;
  font: inherit;
  text-align: start;
  background: #171226;
}

.favor:hover, .favor[aria-current="true"] { border-color: var(--kind); }
.favor svg { grid-area: icon; place-self: end center; width: 17px; height: 17px; color: var(--kind); }
.favor .seconds { grid-area: seconds; place-self: start center; white-space: nowrap; font-variant-numeric: tabular-nums; }
.favor.urgent .seconds { font-weight: 700; color: var(--rose); }
.favor .plea { grid-area: plea; color: var(--faint); }
.favor b { font-weight: 600; color: var(--ivory); }

/* An asker's badge is a drop, whose tip points at them. */
.pins { grid-area: room; position: relative; overflow: hidden; pointer-events: none; }
.pin { position: absolute; display: grid; place-items: center; width: 30px; height: 30px; translate: -50% -50%; }
.pin i { position: absolute; inset: 0; border: 2px solid var(--night); border-radius: 50% 0 50% 50%; background: var(--kind); transform: rotate(45deg); }
.pin svg { position: relative; width: 18px; height: 18px; color: var(--night); }

.no-gpu { grid-area: room; place-self: center; }

aside {
  grid-area: panel;
  display: flex;
  flex-direction: column;
  gap: 16px;
  padding: 16px 20px 16px 12px;
  overflow-y: auto;
}

h1 { margin: 0; font-size: 1.7rem; font-weight: 400; font-style: italic; color: var(--gold); }

footer { grid-area: tools; display: flex; align-items: center; gap: 16px; padding: 0 16px 6px; }

.tools { display: flex; gap: 6px; }
.tools button { height: 42px; border: 1px solid var(--rule); color: inherit; background: #171226; }
.tools button[aria-pressed="true"] { color: var(--night); background: var(--gold); }

.hint { flex: 1; margin: 0; font-size: 0.85rem; line-height: 1.3; color: var(--faint); }

h2 {
  display: flex;
  justify-content: space-between;
  margin: 0 0 4px;
  font: 600 0.7rem var(--font-sans);
  letter-spacing: 0.08em;
  text-transform: uppercase;
  color: var(--faint);
}

h2 small { font: inherit; font-weight: 400; }

.segmented { flex: none; display: flex; background: #171226; }
.segmented button { flex: 1; color: var(--faint); }
.segmented button[aria-pressed="true"] { color: var(--ivory); background: var(--rule); }

.gauges { display: grid; grid-template-columns: 1fr 1fr; gap: 14px; margin: 0; }
.gauges dt { font-size: 0.75rem; color: var(--faint); }
.gauges dd { margin: 0; font: 1.35rem/1.2 var(--font-heading); }
.gauges svg { display: block; width: 100%; height: 32px; border-bottom: 1px solid var(--rule); }
.gauges rect { fill: #a8823c; shape-rendering: crispEdges; }
.gauges div + div rect { fill: #a8455a; }

.stories ul { margin: 0; padding: 0; list-style: none; }

.stories li { margin: 0; }

.stories button {
  position: relative;
  display: flex;
  align-items: center;
  gap: 9px;
  width: 100%;
  padding: 5px 4px 6px 0;
  border-radius: 0;
  font-size: 0.85rem;
  text-align: start;
}

.stories button:hover { background: #171226; }
.stories button[aria-pressed="true"] { background: var(--rule); }

.stories .title { flex: 1; font-family: var(--font-heading); font-size: 0.95rem; }
.stories .number { color: var(--faint); }

.swatch { flex: none; width: 12px; height: 12px; border-radius: 1px 9px 9px; }
.swatch.reach { position: absolute; left: 0; bottom: 0; height: 2px; opacity: 0.7; }

.tally { display: grid; margin: auto 0 0; font-size: 0.78rem; color: var(--faint); }

/* A notice lies over the room, so it lets the pointer through, and leaves the edges to the badges. */
.toasts { --toasts-inset: auto 346px 120px auto; }
.toasts, .toast { pointer-events: none; }
.toast button { pointer-events: auto; }
.toast { border-color: var(--gold); font-family: var(--font-heading); color: var(--ivory); background: #171226ee; }

.about { margin: 0; font: italic 0.95rem/1.45 var(--font-heading); color: var(--faint); }

.guest { padding: 4px 12px 8px; border: 1px solid var(--rule); border-radius: 10px; font-size: 0.8rem; background: #171226; }
.guest header { display: flex; align-items: center; justify-content: space-between; }
.guest h3 { margin: 0; font: 1.2rem var(--font-heading); }
.guest p { margin: 6px 0 0; color: var(--faint); }
.guest .doing { min-height: 2.7em; margin: 0 0 4px; line-height: 1.35; color: var(--gold); }
.guest .offended { margin: 0; color: var(--rose); }
.guest .known { display: flex; align-items: center; gap: 5px; }
.guest label { display: grid; gap: 0; grid-template-columns: 7.5rem 1fr; align-items: center; font: inherit; }
.guest .cab { display: block; width: 100%; height: auto; min-height: 0; margin: 6px 0 0; padding: 2px 0; border: 1px solid transparent; font: inherit; line-height: 18px; text-align: center; white-space: normal; color: var(--gold); }
.guest button.cab { border-color: var(--gold); color: var(--ivory); background: none; }
.guest button.cab:hover { background: var(--rule); }
.guest button.cab:disabled { border-color: var(--rule); color: var(--faint); background: none; opacity: 1; }
.guest meter { grid-column: 2; width: 100%; height: 6px; }

.controls { display: flex; gap: 2px; }
.controls button { color: var(--faint); }
.controls button[aria-pressed="true"] { color: var(--night); background: var(--gold); }

.help, .book { width: min(38rem, 100vw - 2rem); max-width: none; color: var(--ivory); background: #171226; }
.help h3, .book h3 { margin: 0; font: italic 1.5rem var(--font-heading); color: var(--gold); outline: none; }
.help ul { margin: 12px 0; padding-inline-start: 1.1rem; }
.help .ways { padding: 0; }
.help .ways li { display: flex; gap: 8px; }
.help .ways svg { flex: none; margin-top: 0.2em; color: var(--kind); }
.help .shortcuts { display: block; columns: 2; column-gap: 24px; margin-bottom: 16px; }

.book p { margin: 6px 0 0; }
.book .blank { font-style: italic; color: var(--faint); }
.book ol { max-height: 50dvh; margin: 12px 0; padding: 0; overflow-y: auto; list-style: none; font-family: var(--font-heading); }
.book ol:empty { display: none; }
.book li { margin: 0; padding: 4px 0; border-top: 1px solid var(--rule); }
.was-granted { color: var(--gold); }
.was-missed { color: var(--rose); }
.was-withdrawn { color: var(--faint); }

/* The stories give way and scroll, so that a guest's card and the tally stay in sight. */
@media (min-width: 701px) and (min-height: 600px) {
  .stories { display: flex; flex-direction: column; min-height: 3.5rem; }
  .stories ul { overflow-y: auto; scrollbar-width: thin; scrollbar-color: var(--faint) transparent; }
  .stories button { outline-offset: -2px; }
}

@media (min-width: 701px) and (min-height: 600px) and (max-height: 720px) {
  aside { gap: 8px; padding-block: 10px; }
  .gauges svg { height: 20px; }
}

@media (max-height: 560px) and (min-width: 701px) {
  .hint, .about { display: none; }
}

@media (max-width: 1050px) {
  .tools button { padding-inline: 9px; }
  .hint { font-size: 0.72rem; }
}

/* Beside the panel there's no longer room for the footer in one row. */
@media (min-width: 701px) and (max-width: 1050px) {
  footer { flex-wrap: wrap; justify-content: space-between; gap: 4px 8px; padding-top: 6px; }
  .hint { flex-basis: 100%; order: 1; }
}

/* Long names can take a fourth line. */
@media (max-width: 1199px) {
  .favors { grid-template-rows: minmax(66px, auto); }
}

/* Where three favors don't fit beside the score, they go under it. */
@media (max-width: 959px) {
  .favors { grid-template: "score" 28px "list" minmax(54px, auto) / minmax(0, 1fr); padding: 2px 10px 4px; }
  .favors.off { grid-template-rows: 28px; }
  .favors.off .lull { display: none; }
  .favors header { flex-wrap: nowrap; }
  .favors .score { order: 0; flex-basis: auto; }
  .favors ul { grid-template-columns: repeat(3, minmax(0, 1fr)); }
}

@media (max-width: 520px) {
  .favors { grid-template-rows: 28px minmax(80px, auto); font-size: 0.72rem; }
  .favor { grid-template: "icon seconds" auto "plea plea" 1fr / auto 1fr; align-items: start; }
  .favor .seconds { place-self: center end; }
}

/* On a phone the panel goes under the room and the tools, and scrolls. */
@media (max-width: 700px) {
  main { grid-template: "room" minmax(0, 1fr) "favors" auto "tools" auto "panel" 24dvh / minmax(0, 1fr); }
  footer { flex-wrap: wrap; gap: 4px 8px; padding: 8px 10px 0; }
  aside { gap: 10px; padding: 4px 12px 12px; }
  h1 { font-size: 1.2rem; }
  .tools { width: 100%; }
  .tools button { flex: 1; padding-inline: 4px; font-size: 0.8rem; }
  .guest { order: -1; }
  .toasts { --toasts-inset: 46px 46px auto 46px; max-width: calc(100vw - 92px); }
}
