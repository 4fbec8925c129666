/* Each part's rules are followed by its limits, from the roomiest window down. */
@import "stet/look";
@palette { color: #e6b84a; gray: warm }

:root {
  --font-sans: "Iowan Old Style", "Palatino Linotype", Palatino, Georgia, serif;
  --font-heading: var(--font-sans);
}

html, body { margin: 0; height: 100%; background: #241812; }
html { overflow: hidden auto; scrollbar-width: thin; }

/* If the picture and the board don't both fit, the board runs off the bottom and the page scrolls. */
.house {
  position: relative; height: 100dvh; display: grid;
  grid-template: "stage daybook" minmax(150px, 1fr) "board board" auto / minmax(0, 1fr) auto;
}
.no-gpu { grid-area: stage; position: absolute; inset: 40% 0 auto; text-align: center; font-size: 1.3rem; }

/* ## The picture */

.stage { grid-area: stage; container-type: size; position: relative; overflow: hidden; }
.stage canvas, .room-names { position: absolute; inset: 0; width: 100%; height: 100%; }
.stage canvas { touch-action: none; cursor: grab; outline: none; }
.aim {
  display: none; position: absolute; top: 50%; left: 50%; translate: -50% -50%; width: 2rem; height: 2rem;
  border: 3px dashed #f0cc70; border-radius: 50%; box-shadow: 0 0 0 2px #241812; pointer-events: none;
}
.stage canvas:focus-visible ~ .aim { display: block; }
.room-names { pointer-events: none; user-select: none; }
.room-names text {
  font-size: 7px; font-weight: 700; letter-spacing: 1px; text-anchor: middle; text-transform: uppercase;
  fill: #5e3a24; text-rendering: geometricPrecision;
}
.spilling canvas { cursor: crosshair; }

.toolbar { grid-area: stage; position: absolute; top: 0.5rem; right: 0.5rem; display: flex; gap: 0.25rem; }
.toolbar button { color: #f6eedc; background: #241812dd; }
.toolbar button[aria-pressed=true] { color: #241812; background: #f0cc70; }

.hint {
  position: absolute; bottom: 0.5rem; left: 50%; translate: -50%; width: max-content; max-width: 60%; margin: 0;
  padding: 0.15rem 0.9rem; font-size: 0.9rem; text-align: center; pointer-events: none;
  color: #f6eedc; background: #1c110cdd; border-radius: 1rem;
}

/* In the middle, the hint would run into the zoom buttons. */
@media (max-width: 860px) {
  .hint { left: 0.5rem; translate: none; font-size: 0.8rem; }
}

/* ## The title */

.board h1 { align-self: center; margin: 0; font-size: 1.3rem; line-height: 1.1; color: #f0cc70; white-space: nowrap; }
.board h1 span { display: block; }

/* It would leave the history no room on the board, so it moves to the picture's corner. */
@media (max-width: 1360px) {
  .board h1 {
    position: absolute; top: 0.5rem; left: 0.5rem; padding: 0.35rem 0.7rem; font-size: 1.15rem;
    background: #241812dd; border-radius: 6px;
  }
  .board h1 span { display: inline; }
}

/* Beside the daybook, the picture is too narrow for both the title and the toolbar. */
@media (max-width: 740px) {
  .house:has(.daybook) h1 { display: none; }
}

/* ## The board */

.board {
  grid-area: board; display: flex; flex-wrap: wrap; align-items: stretch; gap: 0.4rem 0.9rem; padding: 0.5rem 1rem 0.4rem;
  color: #f6eedc; background: linear-gradient(#3c2618, #281810); border-top: 3px solid #b88c34;
}

.plaques { display: grid; grid-template-columns: repeat(7, minmax(min-content, 6.6rem)); gap: 0.3rem; }
.plaque {
  display: grid; justify-items: center; align-content: center; gap: 0; padding: 0.3rem 0.1rem;
  line-height: 1.2; white-space: nowrap; background: #1c110c; border: 1px solid #6c5024; border-radius: 6px;
}
button.plaque:hover { border-color: currentColor; }
.plaque[aria-pressed=true] { border-color: currentColor; box-shadow: 0 0 10px -2px; }
.plaque .name { display: flex; align-items: center; gap: 0.25em; font-size: 0.8rem; font-weight: 600; }
.plaque strong { font-size: 1.45rem; font-variant-numeric: lining-nums tabular-nums; color: #fffaf0; }
.plaque small { font-size: 0.75rem; color: #c0b098; }
.plaque svg { width: 0.95rem; height: 0.95rem; fill: currentColor; transform-origin: 50% 10%; }
button.plaque svg { animation: swing 0.24s ease-in-out infinite alternate; }
@keyframes swing { from { rotate: calc(-1 * var(--swing)); } to { rotate: var(--swing); } }
@media (prefers-reduced-motion) { button.plaque svg { animation: none; } }

.history { flex: 1; width: 0; height: 4.6rem; background: #1c110c; border: 1px solid #6c5024; border-radius: 6px; }

.mischief { display: grid; grid-template-columns: 3fr 2fr; gap: 0.3rem; align-content: center; flex: 0 0 21.5rem; }
.mischief .vacation { grid-column: span 2; }
.mischief button { padding-inline: 0.4rem; font-size: 0.9rem; background: #5c3c1c; border-color: #a07c34; white-space: nowrap; font-variant-numeric: lining-nums tabular-nums; }
.mischief button:enabled:hover { background: #785024; }
.mischief button:disabled { opacity: 1; color: #d8c49c; background: #281810; }
.mischief button:enabled[aria-pressed=true] { color: #241812; background: #f0cc70; }

.management {
  flex: 1 0 100%; display: flex; align-items: center; gap: 1.2rem;
  font-size: 0.9rem; white-space: nowrap; font-variant-numeric: lining-nums tabular-nums;
}
.management label { display: flex; align-items: center; gap: 0.4em; margin: 0; font-size: inherit; }
.management p { margin: 0; color: #c0b098; }
.management select, .management button {
  width: auto; min-height: 0; height: 1.9rem; padding-block: 0; font-size: inherit;
  color: inherit; background-color: #5c3c1c; border-color: #a07c34;
}
.management button:hover { background-color: #785024; }
.management button[aria-expanded=true] { color: #241812; background-color: #f0cc70; }
.absent { flex: 1; display: flex; gap: 0 1.2rem; }
.mean-wait strong { font-size: 1.15em; color: #fffaf0; }

/* The history gets what's left of the first row, and that's running out. */
@media (max-width: 1360px) {
  .board { column-gap: 0.5rem; padding-inline: 0.6rem; }
}

/* The plaques and the buttons fill the first row, so the history goes and the plaques shrink. */
@media (max-width: 1150px) {
  .history { display: none; }
  .plaques { flex: 1; grid-template-columns: repeat(7, minmax(min-content, 1fr)); }
  .plaque .name { font-size: 0.72rem; }
}

/* The plaques fit beside the buttons only with each bell above its name. */
@media (max-width: 980px) {
  .plaque .name { flex-direction: column; gap: 0; }
  .plaque strong { font-size: 1.15rem; }
  .plaque small { font-size: 0.65rem; }
  .absent { flex-direction: column; font-size: 0.75rem; line-height: 1.15; }
}

/* Even then the longest figures don't fit, so the plaques and the buttons get a row each. */
@media (max-width: 860px) {
  .board { flex-flow: column; gap: 0.3rem; padding-inline: 0.3rem; }
  .plaques { gap: 2px; grid-template-columns: repeat(7, auto); }
  .plaque .name, .plaque small { font-size: 0.6rem; }
  .plaque small { white-space: normal; text-align: center; }
  .mischief { flex: none; grid-template-columns: 4fr 3fr 6fr; }
  .mischief .vacation { grid-column: auto; }
  .management { flex: none; gap: 0.7rem; }
}

/* The buttons and the controls each keep to one row only if their words are small and may wrap. */
@media (max-width: 740px) {
  .mischief button { height: 2.2rem; gap: 0.25rem; padding: 0 0.25rem; font-size: 0.75rem; line-height: 1.1; white-space: normal; }
  .management { gap: 0.5rem; font-size: 0.75rem; line-height: 1.15; }
  .management button { padding-inline: 0.4rem; }
  .management button svg { display: none; }
  .management select { padding-inline: 0.3rem 1.5rem; }
  .absent { font-size: 0.65rem; }
  .mean-wait strong { display: block; text-align: center; }
}

/* The controls no longer fit in one row. The second starts with the list of rooms. */
@media (max-width: 600px) {
  .management { display: grid; grid-template-columns: auto auto 1fr auto; gap: 0.2rem 0.5rem; }
  .management select, .management button { height: 1.5rem; }
  .muffle { grid-area: 2 / span 2; }
  .absent { grid-area: 1 / 3 / auto / span 2; text-align: right; }
  .mean-wait { justify-self: end; line-height: 1; }
}

/* On the narrowest phones, seven plaques fit only in smaller type, and the buttons without icons. */
@media (max-width: 380px) {
  .management { column-gap: 0.3rem; }
  .mischief svg { display: none; }
  .plaque .name { font-size: 0.55rem; }
  .plaque strong { font-size: 1rem; }
}

/* ## The mouse's card */

.mouse-card {
  position: absolute; top: 0.7rem; left: 0.7rem; width: 17.5rem; padding: 0.6rem 0.8rem; font-size: 0.9rem;
  color: #f6eedc; background: #241812ee; border: 2px solid #b88c34; border-radius: 8px;
}
.mouse-card header { display: flex; justify-content: space-between; align-items: start; }
.mouse-card h2 { margin: 0; font-size: 1.15rem; color: #f0cc70; }
.mouse-card p { margin: 0; line-height: 1.3; }
.mouse-card .doing { margin-top: 0.4rem; }
.mouse-card .why, .mouse-card hgroup p, .mouse-card small { color: #c0b098; }
.mouse-card p + .gauge { margin-top: 0.5rem; }
.mouse-card small { display: block; margin-top: 0.4rem; line-height: 1.25; }
.gauge { display: grid; grid-template-columns: 4.4rem 1fr; align-items: center; line-height: 1.4; }
.track { position: relative; height: 0.55rem; background: #0006; border-radius: 3px; }
.track span { position: absolute; transition: width 0.5s linear, left 0.5s linear; }
.heard { inset-block: 0; background: currentColor; border-radius: 3px; }
.notch { inset-block: -3px; width: 3px; background: #fffaf0; box-shadow: 0 0 0 1px #241812; }

/* The title is in the picture's corner, so the card goes below it. */
@media (max-width: 1360px) {
  .mouse-card { top: 3rem; left: 0.5rem; }
}

/* The full card would cover a third of the picture's width. */
@media (max-width: 860px) {
  .mouse-card { width: 14rem; font-size: 0.75rem; }
  .mouse-card small { display: none; }
}

/* The rest go by the picture's size and not the window's, since the daybook takes some of that. The
   followed mouse is in the middle, so on a small picture the card has to end before there. */
@container (max-width: 600px) or (max-height: 360px) {
  .mouse-card {
    display: grid; grid-template-columns: 1fr 1fr; column-gap: 0.6rem; overflow-y: auto;
    top: 3rem; width: min(19rem, 50% - 1.2rem); max-height: calc(100% - 3.2rem);
    padding: 0.1rem 0.5rem 0.3rem; font-size: 0.75rem;
  }
  .mouse-card > :not(.gauge) { grid-column: span 2; }
  .mouse-card header { align-items: center; }
  .mouse-card hgroup { display: flex; flex-flow: row wrap; align-items: baseline; gap: 0 0.5rem; }
  .mouse-card h2 { font-size: 0.85rem; }
  .mouse-card .doing, .mouse-card p + .gauge { margin-top: 0; }
  .mouse-card small, .mouse-card ~ .hint { display: none; }
  .gauge { grid-template-columns: 3.6rem 1fr; }
}

/* Half of this width is too little for two columns of gauges. So the card goes right across above
   the mouse if there's the height, and otherwise it has one column. */
@container (max-width: 480px) and (orientation: portrait) {
  .mouse-card { width: calc(100% - 1rem); max-height: calc(50% - 3.8rem); }
}
@container (max-width: 480px) and (orientation: landscape) {
  .mouse-card .gauge { grid-column: span 2; }
}

/* ## The daybook */

.daybook {
  grid-area: daybook; position: relative; width: min(26rem, 50vw); padding: 0.4rem 0.8rem 0.8rem; overflow-y: auto; outline-offset: -2px;
  font-size: 0.85rem; font-variant-numeric: lining-nums tabular-nums;
  color: #f6eedc; background: #241812; border-left: 3px solid #b88c34;
}
.daybook header { display: flex; justify-content: space-between; align-items: center; }
.daybook h2 { margin: 0; font-size: 1.15rem; color: #f0cc70; }
.daybook h3 { margin: 0.7rem 0 0.2rem; font-size: 1em; line-height: 1.25; color: #f0cc70; }
.daybook p { margin: 0; line-height: 1.3; }
.daybook p, .daybook small { font-weight: 400; color: #c0b098; }
.waits { margin: 0; padding: 0; }
.waits table { width: 100%; table-layout: fixed; font-size: inherit; }
.waits :is(th, td) { height: auto; padding: 0.1rem 0.2rem; font-size: inherit; white-space: nowrap; }
.waits th { font-size: 0.85em; }
.waits th:nth-child(2) { width: 17%; }
.waits th:nth-child(3) { width: 23%; }
.waits th:nth-child(4) { width: 33%; }
.waits :is(th, td):nth-child(4) { padding-left: 0.7em; }
.waits tbody tr:first-child { font-weight: 700; }
.chart { padding: 0 0.8rem 0 2.1rem; }
.daybook .chart h3 { margin: 0.6rem 0 0.5rem -2.1rem; }
.plot { position: relative; height: 4.6rem; }
.plot svg { display: block; width: 100%; height: 100%; overflow: visible; background: #1c110c; box-shadow: 0 0 0 1px #6c5024; }
.plot path { fill: none; stroke-width: 1.6px; stroke-linecap: round; stroke-linejoin: round; vector-effect: non-scaling-stroke; }
.plot .wait { stroke: #fffaf0; }
.plot .grid { stroke: #4c3820; stroke-width: 1px; }
.plot .mark { stroke: #f0cc70; stroke-width: 1px; stroke-dasharray: 1 3; }
.scale, .minutes, .flags { font-size: 0.7rem; line-height: 1rem; color: #c0b098; }
.scale { position: absolute; inset: -0.5rem calc(100% + 0.25rem) -0.5rem auto; display: grid; align-content: space-between; text-align: right; }
.minutes { position: relative; height: 1.2rem; }
.minutes span { position: absolute; top: 0.2rem; translate: -50%; }
.flags { position: relative; isolation: isolate; height: calc(var(--rows) * 1rem); margin: 0; padding: 0; list-style: none; }
/* The stems stay behind every flag's words only if no flag is a stacking context, so none is translated. */
.flags li { position: absolute; top: 0; display: flex; width: 0; margin: 0; padding-top: calc(var(--row) * 1rem); white-space: nowrap; color: #f0cc70; }
.flags li::before { content: ""; position: absolute; z-index: -1; inset: 0 auto 0 0; border-left: 1px dotted #b88c34; }
.flags li > :first-child { padding: 0 0.2rem; background: #241812; border-left: 2px solid; }
.flags .flipped { justify-content: end; }
.flags .flipped::before { inset-inline: auto 0; }
.flags .flipped > :first-child { border-left: none; border-right: 2px solid; }
.emergencies { margin: 0; padding: 0; list-style: none; }
.emergencies li { margin: 0; padding: 0.3rem 0; border-top: 1px solid #4c3820; }
.emergencies h4 { display: flex; justify-content: space-between; gap: 0.5rem; margin: 0; font-size: 1em; }
.unfinished { color: #f0cc70; }

/* Across a phone, or in half of a window this wide, the table of waits needs smaller type. */
@media (max-width: 480px), (max-width: 860px) and (orientation: landscape) {
  .daybook { padding-inline: 0.5rem; font-size: 0.72rem; }
}

/* In an upright window it shares the picture's height, and not its width. */
@media (orientation: portrait) {
  .house:has(.daybook) { grid-template: "stage" minmax(75px, 1fr) "daybook" minmax(75px, 1fr) "board" auto / minmax(0, 1fr); }
}

/* This is its look wherever it's below: in an upright window, or in a tiny one (see the end). */
@media (orientation: portrait), (max-width: 600px) and (max-height: 332px) {
  .daybook { width: auto; border-left: none; border-top: 3px solid #b88c34; }
}

/* ## The help and the dolls' news */

.help { width: 38rem; color: #f6eedc; background: #281810; border: 2px solid #b88c34; }
.help h2 { outline: none; }
.help p { color: inherit; }
.help h2, .help strong { color: #f0cc70; }
.ledger { font-variant-numeric: lining-nums tabular-nums; }

.toasts { --toasts-inset: 3.2rem 0.5rem auto auto; }
.house:has(.daybook) .toasts { --toasts-inset: 3.2rem auto auto 0.5rem; }
.toast { color: #f6eedc; background: #281810; border: 2px solid #b88c34; }

/* ## Tiny windows */

/* With its controls in two rows the board is over 180px tall, and the picture needs 150px. The page
   scrolls here anyway, so the daybook goes at its end, and no words lie over the small picture. */
@media (max-width: 600px) and (max-height: 332px) {
  .house:has(.daybook) { grid-template: "stage" 150px "board" max-content "daybook" max-content / minmax(0, 1fr); }
  .board h1, .hint { display: none; }
}
