@import "stet/look";

@palette { color: #e0ac54; gray: cool }

:root {
  color-scheme: dark;
  --font-size: 14px;
  --font-heading: "Iowan Old Style", "Palatino Linotype", Palatino, Georgia, "Liberation Serif", serif;
  --night: #060814;
  --brass: #e0ac54;
  --hairline: rgb(224 172 84 / 0.22);
  --faint: #a9b1cc;
  --panel-width: 17rem;
}

html, body, .embassy { background: var(--night); }

/* These match draw/colors.stet. */
.from-luna { --people: #e7eaf9; }
.from-mars { --people: #ff6f4b; }
.from-trappist { --people: #ce81ff; }
.from-earth { --people: #61e781; }
.from-kepler { --people: #ffc83f; }

/* ## Layout. The wheel is between the panels, and on a wide window the sky runs behind them. */

.embassy {
  display: grid;
  grid-template: "reception stage workshop" 100dvh / var(--panel-width) minmax(0, 1fr) var(--panel-width);
}

.stage { grid-area: stage; position: relative; }
.stage canvas { position: absolute; inset: 0; width: 100%; height: 100%; max-width: none; touch-action: none; }
.stage canvas:focus-visible { outline-offset: -3px; }
.stage .alert { position: absolute; inset: 40% 0 auto; width: fit-content; margin-inline: auto; }
.reception { grid-area: reception; }
.workshop { grid-area: workshop; }

.panel {
  z-index: 1;
  align-self: start;
  display: grid;
  gap: 0.8rem;
  max-height: calc(100dvh - 1.5rem);
  margin: 0.75rem;
  padding: 0.8rem;
  overflow-y: auto;
  border: 1px solid var(--hairline);
  border-radius: 0.8rem;
  background: rgb(8 11 26 / 0.84);
}

@media (min-width: 1001px) {
  .stage canvas { mask-image: linear-gradient(to right, transparent, black 1rem calc(100% - 1rem), transparent); }
}

@media (min-width: 1250px) and (min-aspect-ratio: 8 / 5) {
  .stage { grid-column: 1 / -1; }
  .stage canvas { mask-image: none; }
}

@media (max-width: 1000px) {
  .embassy { grid-template: "stage stage" min(100vw, 90dvh) "reception workshop" auto / 1fr 1fr; }
  .panel { max-height: none; }
}

/* On a phone the wheel stays in sight while the panels scroll under it. */
@media (max-width: 600px) {
  html { scroll-padding-top: min(100vw, 56dvh); }
  .embassy { display: flow-root; }
  .stage { position: sticky; top: 0; z-index: 2; height: min(100vw, 56dvh); background: var(--night); }
}

.panel section { display: grid; gap: 0.5rem; margin: 0; }
.panel section + section { padding-top: 0.8rem; border-top: 1px solid var(--hairline); }
.panel p { margin: 0; }
.panel h1 { margin: 0; color: var(--brass); font-size: 1.45rem; font-weight: 400; line-height: 1.1; }
.panel h1 small { display: block; color: var(--faint); font-size: 1rem; font-style: italic; }
.panel section h2 { margin: 0; color: var(--brass); font: 600 0.7rem var(--font-sans); letter-spacing: 0.14em; text-transform: uppercase; }
.toolbar { display: flex; align-items: center; justify-content: space-between; gap: 0.25rem; }
.segmented { display: flex; flex: 1; }
.segmented button { flex: 1; }
.hint, .brief, .outcome { color: var(--faint); }
.hint { font-size: 0.8rem; }

/* ## Reception */

.delegations { display: grid; gap: 0.25rem; margin: 0; padding: 0; list-style: none; }
.delegations li { margin: 0; }

.invitation {
  position: relative;
  display: flex;
  align-items: center;
  gap: 0.6rem;
  width: 100%;
  padding: 0.4rem 0.6rem;
  overflow: hidden;
  border: 1px solid transparent;
  border-radius: 0.5rem;
}

.invitation:hover { background: rgb(255 255 255 / 0.06); }
.invitation[aria-pressed="true"] { border-color: var(--people); }
.invitation .run { position: absolute; inset: 0 auto 0 0; background: var(--people); opacity: 0.2; }
.invitation .number { margin-left: auto; color: var(--faint); }
.seal { display: grid; place-items: center; width: 1.25rem; height: 1.25rem; border: 2px solid var(--people); border-radius: 50%; }
.seal.sealed { color: var(--night); background: var(--people); box-shadow: 0 0 0.6rem var(--people); }

/* It keeps a line's room when it's empty, so that the rows don't jump as seals come and go. */
.outlook { min-height: 1.3em; padding: 0 0.3rem 0 2.5rem; color: #ffb454; font-size: 0.8rem; line-height: 1.3; }
.outlook.promising { color: #61e781; }
.outlook em { color: var(--faint); }
.outlook span { display: inline-block; }
.outlook span:not(:last-child)::after { content: ";"; }

.verdict { min-height: 3.6rem; padding: 0.45rem 0.7rem; border-left: 3px solid var(--tone, #ffb454); border-radius: 0.25rem; background: rgb(255 255 255 / 0.05); }
.is-settling { --tone: var(--faint); }
.is-going_well { --tone: #61e781; }
.is-wet { --tone: #ff5147; }
.outcome { display: grid; gap: 0.5rem; font-size: 0.8rem; }
.outcome.passed { color: var(--brass); font-size: 1rem; }

.help { background: #0d1228; width: min(50rem, 94vw); max-width: none; }
.help h2 { margin: 0; color: var(--brass); font-weight: 400; }

/* ## Workshop */

.can-grab { cursor: grab; }
.add { flex: 1; padding-inline: 0.25rem; }
.spare { min-width: 1.3rem; border-radius: 1rem; color: var(--night); background: var(--brass); font-weight: 700; }

/* A touch screen's buttons are larger, so these narrow where the panel has no room for them all. */
.actions { min-width: 0; }
.actions button { flex-shrink: 1; min-width: 0; }

.slider { grid-template-columns: auto 1fr; gap: 0.1rem; margin: 0; font-size: 0.8rem; }
.slider .reading { color: var(--faint); font-weight: 400; text-align: right; }
.slider input { grid-column: 1 / -1; width: 100%; }

/* ## Gauges */

.spin { display: flex; align-items: baseline; justify-content: space-between; color: var(--faint); font-variant-numeric: tabular-nums; }
.spin strong { color: var(--brass); font: 400 1.6rem/1 var(--font-heading); }
.in-rim { --water: #2563c9; }
.in-hub { --water: #8a7dff; }
.in-basins { --water: #2fb6a8; }
.in-flight { --water: #a5ecff; }
.in-puddles { --water: #ff5147; }
.water-bar { display: flex; height: 0.5rem; overflow: hidden; border-radius: 0.25rem; }
.water-bar span { background: var(--water); }
.ledger { display: grid; grid-template-columns: 1fr 1fr; gap: 0.1rem 0.9rem; margin: 0; font-size: 0.75rem; font-variant-numeric: tabular-nums; }
.ledger div { display: flex; justify-content: space-between; }
.ledger dt { color: var(--faint); font-size: inherit; font-weight: 400; }
.ledger dt::before { content: "● "; color: var(--water, var(--brass)); }
.ledger dd { margin: 0; }
.ledger .total dd { color: var(--brass); font-weight: 600; }
