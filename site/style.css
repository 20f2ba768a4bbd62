@import "stet/look";

@palette { color: #2f6f9f; gray: cool }

:root {
  --ink: #0f1f2e;
  --amber: #ffb02e;
  --red: #f0303c;
  --picked: #0b63f6;
}

/* The frame */

.app { max-width: 110rem; margin-inline: auto; padding: 0.9rem 1.25rem 2rem; }
.masthead { display: flex; flex-wrap: wrap; gap: 0.5rem 1rem; align-items: center; justify-content: space-between; margin-bottom: 0.9rem; }
.masthead h1 { margin: 0; font-size: 1.35rem; }
.masthead p { margin: 0; }
.app main { display: grid; grid-template-columns: minmax(0, 1fr) 25rem; gap: 1.5rem; align-items: start; }
.bench { display: grid; grid-template-columns: minmax(0, 1fr); gap: 0.6rem; }

/* A pocket may fill the block, so the zoom buttons go below it. */
.bench .zoomable { padding-bottom: 2.5rem; }
.bench .zoomable-buttons { inset-block-end: 0; inset-inline-end: 0; }

/* views/frame.stet sizes the corners' names and a slim island's handles by the width that these
   rules leave the drawing. */
@media (max-width: 60rem) {
  .app { padding-inline: 0.75rem; }
  .app main { grid-template-columns: minmax(0, 1fr); }
}

/* The drawing. Its lengths are in millimeters, and --scale keeps a line as wide on the screen with
   any block (views/frame.stet). */

#drawing { display: block; width: 100%; user-select: none; touch-action: none; }
#drawing path { stroke-linecap: round; stroke-linejoin: round; }
#drawing .block { fill: url(#steel); }
#drawing .grid { fill: url(#grid); }
.sweep, .bare, .bare-grid { fill: none; }
.track { fill: none; stroke: #fff; stroke-opacity: 0.35; stroke-width: calc(0.14px * var(--scale)); }
.walls { fill: none; stroke: var(--ink); stroke-width: calc(0.4px * var(--scale)); }
.missed { stroke: var(--red); stroke-width: calc(0.45px * var(--scale)); }
.forced { --tone: var(--amber); --edge: var(--ink); }
.out-of-reach { --tone: var(--red); --edge: #fff; }
.ring { fill: none; stroke: var(--tone); stroke-width: calc(0.7px * var(--scale)); }
.rim { fill: none; stroke: var(--ink); stroke-width: calc(1.3px * var(--scale)); }
.halo { fill: none; stroke: #fff; stroke-width: calc(1.3px * var(--scale)); }
#drawing text { fill: var(--ink); font-weight: 600; text-anchor: middle; dominant-baseline: middle; pointer-events: none; stroke: #d6dce2; stroke-linejoin: round; paint-order: stroke; }
.grab { fill: none; stroke: transparent; stroke-width: calc(2.6px * var(--scale)); cursor: grab; outline: none; }
:where(.handles:hover) .grab.hovered, .grab.picked { stroke: color-mix(in srgb, var(--picked) 25%, transparent); }
.grab-island { fill: transparent; cursor: move; }
:where(.handles:hover) .slim .grab.hovered, .slim .grab.picked { stroke: color-mix(in srgb, var(--picked) 35%, rgb(255 255 255 / 60%)); }
:where(.handles:hover) .slim .grab-island.hovered, .slim .grab-island.picked { fill: color-mix(in srgb, var(--picked) 25%, transparent); }
.grab-corner { fill: #fff; stroke: var(--ink); stroke-width: calc(0.25px * var(--scale)); }
:where(.handles:hover) .grab-corner.hovered, .grab-corner.picked { fill: var(--picked); }
.inspector:focus-visible { outline: 2px solid var(--picked); outline-offset: 3px; border-radius: var(--radius); }
.inspector label { display: flex; gap: 0.5rem; align-items: center; white-space: nowrap; }
.inspector input { width: 5rem; }
.inspector .coordinate { width: 6.5rem; }

/* The key */

.key { display: flex; flex-wrap: wrap; gap: 0.3rem 1rem; margin: 0; padding: 0; list-style: none; font-size: 0.8rem; }
.key li { display: flex; gap: 0.4rem; align-items: center; margin: 0; }
.swatch { flex: none; width: 1rem; height: 1rem; border-radius: 2px; print-color-adjust: exact; }
.swatch-metal { background: repeating-linear-gradient(135deg, var(--red) 0 4px, #a3121c 4px 6px); }
.swatch-bare { background: linear-gradient(135deg, #dfe4e9, #b4bdc7); box-shadow: inset 0 0 0 1px #8793a0; }
.swatch-ring { border: 3px solid var(--tone); border-radius: 50%; box-shadow: 0 0 0 1px var(--edge), inset 0 0 0 1px var(--edge); }
.swatch-lines { background: repeating-linear-gradient(#2f6f9f 0 5px, #a9c3d8 5px 6px); }

/* The report */

.app h2 { margin: 1.1rem 0 0.5rem; font-size: 1rem; }
.verdict { display: grid; gap: 0.5rem; }
.verdict p { margin: 0; }
.price strong { font-size: 2.4rem; line-height: 1; font-variant-numeric: tabular-nums; }
.finding { padding: 0.6rem 0.8rem; border-radius: var(--radius); background: color-mix(in srgb, var(--tone, #4fd1b5) 20%, transparent); }
.sequence, .suggestions { display: grid; gap: 0.6rem; margin: 0; padding: 0; list-style: none; }
.sequence li { display: grid; grid-template-columns: 3.5rem 1fr auto; gap: 0.15rem; align-items: baseline; margin: 0; }
.time-bar { grid-column: 1 / -1; height: 0.5rem; min-width: 0.5rem; border-radius: 0.25rem; }
.suggestions li { display: grid; grid-template-columns: 1fr auto auto; gap: 0.75rem; align-items: center; margin: 0; }
.suggestions small { display: block; }
.offer { display: grid; justify-items: end; white-space: nowrap; }
.offer span { font-weight: 600; }

/* The settings and the cutters */

.settings { display: grid; max-width: 52rem; grid-template-columns: repeat(auto-fill, minmax(7.5rem, 1fr)); gap: 0.75rem; }
.settings input { width: 100%; }
.settings .input { padding-inline-end: 0.6rem; }
.crib { margin-bottom: 0.6rem; }
.crib input { width: 4.5rem; text-align: end; }

/* The part as text */

.part-text { --code-min-height: 12rem; --code-max-height: 45dvh; }
.part-text h2, .part-text p { margin: 0; }
.part-text code { white-space: nowrap; }
.part-text .danger { overflow-wrap: anywhere; }

@media (min-width: 60.01rem) {
  .bench { position: sticky; top: 0.75rem; }
}
