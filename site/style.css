@import "stet/look";
@palette { color: #e6b84a; gray: warm }

:root {
  --font-sans: "Iowan Old Style", "Palatino Linotype", Palatino, Georgia, serif;
  --font-heading: var(--font-sans);
}

html, body { margin: 0; height: 100%; overflow: hidden; background: #241812; }

.house { position: fixed; inset: 0; display: grid; grid-template: minmax(0, 1fr) auto / minmax(0, 1fr); }
.no-gpu { position: absolute; inset: 40% 0 auto; text-align: center; font-size: 1.3rem; }

.stage { position: relative; overflow: hidden; }
.stage canvas, .room-names { position: absolute; inset: 0; width: 100%; height: 100%; }
.stage canvas { touch-action: none; cursor: grab; outline: none; }
.room-names { pointer-events: none; user-select: none; }
.room-names text {
  font-size: 7px; font-weight: 700; letter-spacing: 1px; text-anchor: middle; text-transform: uppercase;
  fill: #5e3a24; text-rendering: geometricPrecision;
}
