# What the Cutter Misses

A page that shows why one tight corner makes a milled pocket cost more. It's written in Stet, whose
pages are experimental. Run it with `stet run --watch`.

Drag a line, an arc, a corner's diamond or an island, or focus one and use the arrow keys. Escape
cancels a drag. List your cutters and set the depth. The floor is shaded by the cutter that clears
it, thin lines show where each cutter's center goes, and red is metal that none can reach. An amber
ring marks what forces the last cutter. Apply a suggested radius to see a tool drop out.

Times and costs come from a rough model (site/src/shop/timing.stet), and aren't a quote. A cutter
only enters a gap that's wider than itself, and metal under 0.025 mm thick counts as cut. The block
is 160 by 100 mm. Nothing is kept after a reload.

## The rules

| Rule | Proved | Only tested |
|-|-|-|
| No path crosses a wall or an island | Each pass of a plan is unbroken, and keeps its cutter's radius from every wall segment, all along each move. This is checked on every call by a proved check, and a pass that fails is withheld. | That those segments follow the drawn arcs, that the check's test of being inside the pocket is right, and that no pass is withheld |
| A tool that's too short is never selected | Every cutter in a plan is on hand and reaches the depth. | That the right cutter finishes, and that the route to it is the quickest |
| Tools appear once each, in decreasing size | Each is smaller than all those before it. | |
| Unreachable metal stays marked | | On random pockets, sampled points are either cut by a pass or reported as missed. |

Areas, times, blame, suggestions and all that the page draws are only tested.

## Stet's parts

It uses the look, extra/data_table, extra/zoomable, extra/undo, menus and toasts. The tool sequence
is a list and not a data table, since its order is fixed and its rows are bars. widgets/shortcuts
is left out, since Escape is the only key that applies to the whole page.
