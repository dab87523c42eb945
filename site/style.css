@import "stet/look";

@palette { color: #a83a28; gray: warm }

:root {
  --font-sans: "Iowan Old Style", "Palatino Linotype", Palatino, Georgia, serif;
  --font-heading: var(--font-sans);
  --font-size: 16px;
  --paper: #f8efdc;
  --slip: #fffdf6;
  --ink: #2a1520;
  --pencil: #6b5850;
  --rule: #dfceb0;
  --board: #123a44;
  --red: #a83a28;
}

/* At its narrowest, the panel just has room for the slip's slider between a finger's arrows. */
main {
  display: grid;
  grid-template: minmax(0, 1fr) / minmax(0, 1fr) clamp(276px, 45%, 24rem);
  height: 100dvh;
  color: var(--ink);
}

/* The sign */

.stage { position: relative; overflow: hidden; background: var(--board); }

canvas.sign {
  position: absolute;
  inset: 0;
  width: 100%;
  height: 100%;
  outline-offset: -3px;
  cursor: grab;
  touch-action: none;
}

canvas.sign.pickable { cursor: pointer; }

.glance {
  --across: 14px;
  --down: 14px;
  position: absolute;
  display: grid;
  width: max-content;
  max-width: min(15rem, 45%);
  padding: 0.4rem 0.7rem;
  border-radius: 0.3rem;
  background: var(--slip);
  box-shadow: 0 2px 10px rgb(0 0 0 / 0.4);
  font-size: 0.95rem;
  line-height: 1.25;
  pointer-events: none;
  translate: var(--across) var(--down);
}

.glance.leftward { --across: calc(-100% - 14px); }
.glance.upward { --down: calc(-100% - 14px); }

.so-far, .whereabouts {
  position: absolute;
  bottom: 0.5rem;
  left: 0.5rem;
  margin: 0;
  padding: 0.25rem 0.7rem;
  border-radius: 0.4rem;
  background: var(--slip);
  font-variant-numeric: lining-nums tabular-nums;
  pointer-events: none;
}

.whereabouts { box-shadow: 0 1px 6px rgb(0 0 0 / 0.5); font-size: 0.9rem; font-weight: bold; }
.so-far strong { margin-right: 0.3rem; color: var(--red); font-size: 1.3rem; }

/* The panel beside it */

aside {
  padding: 1.25rem clamp(12px, 2.4vw, 1.5rem) 2rem;
  border-left: 5px solid #3a2019;
  overflow-y: auto;
  background: var(--paper);
  line-height: 1.4;
}

aside p { margin: 0; }
aside h1, aside h2 { margin: 0; color: var(--board); font-size: 1.9rem; line-height: 1.1; }
aside hgroup p, aside small { color: var(--pencil); }

aside h3, aside h4 {
  margin: 1.4rem 0 0.4rem;
  color: var(--red);
  font-size: 0.8rem;
  letter-spacing: 0.14em;
  text-transform: uppercase;
}

aside h1 span { color: var(--red); font-size: 0.72em; font-style: italic; font-weight: normal; }
aside .intro { margin-top: 0.65rem; }
aside [role="tablist"] { margin: 0.9rem 0; }
aside [role="tabpanel"] { padding: 0; }
aside [role="combobox"] { width: 100%; }
aside [role="option"][aria-disabled="true"] { color: var(--pencil); font-style: italic; opacity: 1; }

.back { margin-bottom: 0.75rem; }
.order { display: block; font-weight: bold; line-height: 1.2; }
.order::first-letter { text-transform: uppercase; }

.tray { display: flex; flex: none; }
.tray canvas { width: 2.3rem; height: 2.3rem; margin-left: -0.2rem; }

.rows { margin: 0 -0.5rem; padding: 0; list-style: none; }
.rows li { margin: 0; }

.rows button {
  display: flex;
  align-items: center;
  gap: 0.7rem;
  width: 100%;
  padding: 0.4rem 0.5rem;
  border-radius: 0.4rem;
  text-align: left;
  cursor: pointer;
}

.rows button:hover { background: #f0e2c4; }
.rows button[aria-current] { background: var(--slip); box-shadow: 0 0 0 1px var(--rule); }
.rows .words { flex: 1; }
.rows small { display: block; font-size: 0.85rem; line-height: 1.25; }

.swatch {
  flex: none;
  align-self: stretch;
  width: 0.55rem;
  border-radius: 1rem;
  box-shadow: inset 0 0 0 1px rgb(42 21 32 / 0.25);
}

aside .absence {
  margin: 0.2rem 0 0.2rem 0.7rem;
  padding: 0.4rem 0.95rem;
  border-left: 2px dotted var(--pencil);
  color: var(--pencil);
  font-style: italic;
}

aside .nothing { color: var(--pencil); font-style: italic; }

/* Two lives side by side */

.companions svg { color: var(--pencil); }
.anyone { margin-top: 0.6rem; }

.name { font-weight: bold; }

.name::before {
  content: "";
  display: inline-block;
  width: 0.7em;
  height: 0.7em;
  margin-right: 0.35em;
  border-radius: 50%;
  background: var(--spot);
  box-shadow: inset 0 0 0 1px rgb(42 21 32 / 0.25);
}

/* The chart. Everything in it is placed by its share of the thirty years. */

.chart { margin: 1rem 0 0; container-type: inline-size; font-size: 0.88rem; }
.chart p { display: flex; flex-wrap: wrap; align-items: baseline; justify-content: space-between; }
.bands { display: grid; gap: 2px; margin-top: 0.2rem; }
.band, .shared, .years { position: relative; }
.band { height: 1.6rem; background: var(--slip); box-shadow: inset 0 0 0 1px var(--rule); }
.shared { height: 0.5rem; }
.band > *, .shared > * { position: absolute; top: 0; height: 100%; }

.chart .chapter {
  display: grid;
  place-content: center;
  min-width: 3px;
  box-shadow: inset 0 0 0 0.5px rgb(42 21 32 / 0.6);
}

.chart .tray canvas { width: 4cqw; height: 4cqw; margin: 0; }
.chart .spell { min-width: 2px; background: var(--board); }

.chart .away {
  background: radial-gradient(var(--pencil) 0.9px, transparent 1.2px) left / 4px 4px repeat-x;
}

.chart .guide {
  z-index: 1;
  top: 100%;
  height: calc(2.1rem + 4px);
  border-left: 1px dashed var(--ink);
  pointer-events: none;
}

.shared + .band .guide { top: auto; bottom: 100%; }

.years { height: 1.3rem; color: var(--pencil); font-size: 0.75rem; }
.years span { position: absolute; padding-top: 4px; translate: -50%; }

.years span::before {
  content: "";
  position: absolute;
  top: 0;
  left: 50%;
  height: 4px;
  border-left: 1px solid;
}

.chart .key { font-size: 0.8rem; }
.key i { display: inline-block; width: 1rem; height: 0.5rem; margin: 0 0.3rem 0 0.7rem; }

.together li + li { border-top: 1px dashed var(--rule); }
.together button { display: grid; grid-template-columns: minmax(0, 1fr); gap: 0.15rem; }
.had { display: flex; align-items: center; gap: 0.5rem; font-size: 0.9rem; line-height: 1.2; }
.had .what { display: block; }
.had .what, .together .when { margin-left: 0.95rem; }
.had .tray canvas { width: 1.9rem; height: 1.9rem; }

.life hgroup { margin: 1.4rem 0 0.4rem; font-size: 0.9rem; }

.life h3 {
  margin: 0;
  color: var(--board);
  font-size: 1.25rem;
  letter-spacing: 0;
  text-transform: none;
}

.life h4 { margin-top: 0.7rem; }

/* The slip for one breakfast. Its height is steady, so that the slider stays under the hand. */

.slip {
  position: relative;
  margin-top: 1rem;
  padding: 0.7rem 14px 0.9rem;
  container-type: inline-size;
  border-top: 4px solid var(--red);
  background: var(--slip);
  box-shadow: 0 2px 6px rgb(70 40 20 / 0.2);
}

/* The words in these shift about, and the browser mustn't scroll to follow them. */
.steady { display: grid; grid-template-columns: minmax(0, 1fr); overflow-anchor: none; }
.steady > * { grid-area: 1 / 1; }
.spare { visibility: hidden; }

.serial {
  display: flex;
  justify-content: space-between;
  padding-bottom: 0.4rem;
  border-bottom: 1px dashed var(--rule);
  color: var(--pencil);
  font: 0.78rem ui-monospace, monospace;
  text-transform: uppercase;
  white-space: nowrap;
}

.served { display: flex; align-items: center; gap: 0.5rem; min-height: 5.6rem; font-size: 0.88rem; }
.served:has(.whose) { min-height: 6.8rem; }
.served > div { flex: 1; }
.served .tray { flex-wrap: wrap; justify-content: center; max-width: min(4.4rem, 30cqw); }
.served .tray canvas { width: min(2.3rem, 15cqw); height: auto; }
.served .order { font-size: 1.05rem; }

.stamp {
  position: absolute;
  top: -0.9rem;
  left: 32%;
  padding: 0 0.4rem;
  border: 2px solid;
  background: #e3f4fd;
  color: #27566f;
  font-size: 0.75rem;
  font-weight: bold;
  text-transform: uppercase;
  rotate: -4deg;
}

/* The last button takes a line of its own before the slider gets too short. */
.leaf { display: flex; flex-wrap: wrap; align-items: center; gap: 0.4rem 4px; }
.leaf input { flex: 999 0 100px; width: 100px; }
.leaf .icon { min-width: 0; max-width: 44px; }
.leaf .primary { flex: 1 0 6.8rem; padding-inline: 0; }

aside .company {
  display: flex;
  flex-wrap: wrap;
  align-content: start;
  align-items: baseline;
  gap: 0 0.6rem;
  margin-top: 0.6rem;
  color: var(--pencil);
  font-size: 0.88rem;
}

.company button { flex: none; font-size: inherit; }

@container (width < 13.5rem) {
  .serial { flex-direction: column; }
  .stamp { right: 0; left: auto; white-space: nowrap; }
}

/* On a phone held sideways, this brings the slider into view. */
@media (max-height: 400px) {
  aside { padding-top: 0.5rem; }
  aside h1, aside h2 { font-size: 1.5rem; }
  .back { margin-bottom: 0.25rem; }
}

@media (max-width: 900px) and (orientation: portrait), (max-width: 479px) {
  main { grid-template: min(94vw, 58dvh) minmax(0, 1fr) / minmax(0, 1fr); }
  aside { padding: 1rem; border-top: 5px solid #3a2019; border-left: 0; }
  aside h1, aside h2 { font-size: 1.5rem; }
  .back { margin-bottom: 0.25rem; }
  .slip + h3 { margin-top: 0.8rem; }
}

/* High contrast. The browser removes backgrounds and shadows, except from what's chosen and what's
   let off here. Those still use the page's colors, so these become the theme's. */

@media (forced-colors: active) {
  :root {
    --slip: Canvas;
    --ink: CanvasText;
    --pencil: CanvasText;
    --rule: CanvasText;
    --board: CanvasText;
  }

  .rows button[aria-current], aside [aria-selected="true"] {
    --ink: HighlightText;
    --pencil: HighlightText;
    outline-color: CanvasText;
    background: Highlight;
    color: HighlightText;
  }

  .bands, .key i, .swatch, .name::before { forced-color-adjust: none; }
  .chart .chapter, .swatch, .name::before { box-shadow: inset 0 0 0 1px var(--ink); }
  .slip { outline: 1px solid; }
}
