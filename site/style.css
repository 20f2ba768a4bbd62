@import "stet/look";

@palette { color: #2f6f9f; gray: cool }

:root {
  --ink: #0f1f2e;
  --amber: #ffb02e;
  --red: #f0303c;
  --picked: #0b63f6;
}

/* The frame */

.app { max-width: 110rem; margin-inline: auto; padding: 0.9rem 1.25rem 2rem; }
.masthead { display: flex; flex-wrap: wrap; gap: 0.5rem 1rem; align-items: center; justify-content: space-between; margin-bottom: 0.9rem; }
.masthead h1 { margin: 0; font-size: 1.35rem; }
.masthead p { margin: 0; }
.app main { display: grid; grid-template-columns: minmax(0, 1fr) 25rem; gap: 1.5rem; align-items: start; }
.bench { display: grid; grid-template-columns: minmax(0, 1fr); gap: 0.6rem; }

@media (max-width: 60rem) {
  .app { padding-inline: 0.75rem; }
  .app main { grid-template-columns: minmax(0, 1fr); }
}

/* The drawing. Its lengths are in millimeters, and --fine is one that shrinks as it's zoomed. */

#drawing { --fine: calc(1px * var(--scale, 1)); display: block; width: 100%; user-select: none; touch-action: none; }
#drawing path { stroke-linecap: round; stroke-linejoin: round; }
#drawing .block { fill: url(#steel); }
#drawing .grid { fill: url(#grid); }
.uncut { fill: url(#hatch); }
.sweep { fill: none; }
.track { fill: none; stroke: #fff; stroke-opacity: 0.35; stroke-width: calc(0.14 * var(--fine)); }
.walls { fill: none; stroke: var(--ink); stroke-width: calc(0.4 * var(--fine)); }
.missed { fill: url(#hatch); stroke: var(--red); stroke-width: calc(0.45 * var(--fine)); }
