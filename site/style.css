@import "stet/look";

@palette { color: #2f6f9f; gray: cool }

:root {
  --ink: #0f1f2e;
  --amber: #ffb02e;
  --red: #f0303c;
  --picked: #0b63f6;
}

/* The frame */

.app { max-width: 110rem; margin-inline: auto; padding: 0.9rem 1.25rem 2rem; }
.masthead { display: flex; flex-wrap: wrap; gap: 0.5rem 1rem; align-items: center; justify-content: space-between; margin-bottom: 0.9rem; }
.masthead h1 { margin: 0; font-size: 1.35rem; }
.masthead p { margin: 0; }
.app main { display: grid; grid-template-columns: minmax(0, 1fr) 25rem; gap: 1.5rem; align-items: start; }
.bench { display: grid; grid-template-columns: minmax(0, 1fr); gap: 0.6rem; }

@media (max-width: 60rem) {
  .app { padding-inline: 0.75rem; }
  .app main { grid-template-columns: minmax(0, 1fr); }
}

/* The drawing. Its lengths are in millimeters, and --fine is one that shrinks as it's zoomed. */

#drawing { --fine: calc(1px * var(--scale, 1)); display: block; width: 100%; user-select: none; touch-action: none; }
#drawing path { stroke-linecap: round; stroke-linejoin: round; }
#drawing .block { fill: url(#steel); }
#drawing .grid { fill: url(#grid); }
.uncut { fill: url(#hatch); }
.sweep { fill: none; }
.track { fill: none; stroke: #fff; stroke-opacity: 0.35; stroke-width: calc(0.14 * var(--fine)); }
.walls { fill: none; stroke: var(--ink); stroke-width: calc(0.4 * var(--fine)); }
.missed { fill: url(#hatch); stroke: var(--red); stroke-width: calc(0.45 * var(--fine)); }
.forced { --tone: var(--amber); }
.out-of-reach { --tone: var(--red); }
.ring { fill: none; stroke: var(--tone); stroke-width: calc(0.7 * var(--fine)); }

/* The report */

.app h2 { margin: 1.1rem 0 0.5rem; font-size: 1rem; }
.verdict { display: grid; gap: 0.5rem; }
.verdict p { margin: 0; }
.price strong { font-size: 2.4rem; line-height: 1; font-variant-numeric: tabular-nums; }
.finding { padding: 0.6rem 0.8rem; border-radius: var(--radius); background: color-mix(in srgb, var(--tone, #4fd1b5) 20%, transparent); }
.sequence, .suggestions { display: grid; gap: 0.6rem; margin: 0; padding: 0; list-style: none; }
.sequence li { display: grid; grid-template-columns: 3.5rem 1fr auto; gap: 0.15rem; align-items: baseline; margin: 0; }
.time-bar { grid-column: 1 / -1; height: 0.5rem; min-width: 0.5rem; border-radius: 0.25rem; }
.suggestions li { display: grid; grid-template-columns: 1fr auto auto; gap: 0.75rem; align-items: center; margin: 0; }
.suggestions small { display: block; }
