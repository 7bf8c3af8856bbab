@import "stet/look";

@palette { color: #d9a94e }

:root {
  --font-heading: "Iowan Old Style", "Palatino Linotype", Palatino, Georgia, serif;
  --night: #0b0912;
  --gold: #d9a94e;
  --ivory: #efe6d5;
  --faint: #a99fb8;
  --rule: #2b2440;
}

html, body { height: 100%; margin: 0; overflow: hidden; background: var(--night); }

/* The room takes all the space that the panel and the tools leave. */
main {
  position: fixed;
  inset: 0;
  display: grid;
  grid-template: "room panel" minmax(0, 1fr) "tools panel" 64px / minmax(0, 1fr) 300px;
  color: var(--ivory);
  background: var(--night);
}

canvas { grid-area: room; width: 100%; height: 100%; touch-action: none; cursor: grab; }
canvas.holding { cursor: grabbing; }

.no-gpu { grid-area: room; place-self: center; }

aside {
  grid-area: panel;
  display: flex;
  flex-direction: column;
  gap: 16px;
  padding: 16px 20px 16px 12px;
  overflow-y: auto;
}

h1 { margin: 0; font-size: 1.7rem; font-weight: 400; font-style: italic; color: var(--gold); }

footer { grid-area: tools; display: flex; align-items: center; gap: 16px; padding: 0 16px 6px; }

.tools { display: flex; gap: 6px; }
.tools button { height: 42px; border: 1px solid var(--rule); color: inherit; background: #171226; }
.tools button[aria-pressed="true"] { color: var(--night); background: var(--gold); }

.hint { flex: 1; margin: 0; font-size: 0.85rem; line-height: 1.3; color: var(--faint); }
