# What the Cutter Misses

A page that shows why one tight corner makes a milled pocket cost more. It's written in Stet, whose
pages are experimental. Run it with `stet run --watch`.

Drag a line, an arc, a corner's diamond or an island, or focus one and use the arrow keys. Enter
goes on to its controls, and Escape cancels a drag. List your cutters and set the depth. The floor
is shaded by the cutter that clears it, thin lines show where each cutter's center goes, and red is
metal that none can reach. An amber ring marks what forces a slower cutter, and a red one where
red metal is left. Metal that you let the plan skip is bare. A key under the drawing says so. Apply
a suggested radius to see a tool drop out.

Of all the sequences that leave no more metal than you allow, or than the smallest long enough cutter
would, the plan is the quickest, in whole seconds. On a tie it has the fewest cutters, and then the
largest, compared from the first. So another cutter on hand never raises the price, unless it reaches
metal that the others can't. With no allowance, a job that some of your cutters would finish is
finished with all of them on hand. The corners and gaps that are blamed are those that keep out the
next size up that would end the job sooner, and a slower size in between is passed over.

A cutter's time comes only from the metal that it cuts. After a tool change, on each layer it clears
that metal, goes once round each patch of it, and hops to the next. What it can't get into adds
nothing, whether that stays or a later cutter clears it.

A suggestion rounds the corners that are too tight, shrinks a neighbor's arc if that's in the way,
and opens a gap if one corner's radius can. It doesn't try every mix of radii. A corner whose sides
are too short for the cutter's radius, as in a small chamfer, is called a gap. Each suggestion either
reaches more metal than the plan, or drops one of its cutters and saves time.

A button acts on what was beside it when you pressed, or changes nothing. Apply first enters anything
that you'd typed. If that withdraws its offer, it leaves the part alone and says so. A click, a tap,
Enter or Space on Apply, "Add a corner" or a button that removes something does nothing if it began
while the page was still planning, or if another tab changed the job before you let go. A key that's
pressed during planning leaves the focus where it was.

Dragging a sharp corner's point, or the middle of an arc, changes that radius and moves no corner. A
finger on a side counts as on that point from 8 pixels away. Where an outline's handles overlap, a
side gives way to the arcs at its ends, and otherwise the nearest is dragged, whichever corner the
outline begins with. Diamonds, and the whole of a small or thin island, lie over the sides and arcs.

Any island is picked and dragged whole from inside it. On a small or thin one, the diamonds stand
outside, and its sides and arcs are dragged from just beside it, or by the wall itself once you've
zoomed in far enough.

A price is marked "unfinished" whenever more metal is left than you allow, and so is a suggestion that
would leave more. A suggestion saves or adds the difference between the two prices as they're shown.
It names together the corners that get one radius, as in "Round A and C to R5; B to R20". Corner
names are at least 10 pixels high, and stay in the picture.

Typing one corner's radius never changes another's. One that doesn't fit between its neighbors' arcs,
as they're drawn, is refused, and the page gives the most that fits, rounded down to 0.01 mm.

An example sets only the block, the pocket and the depth, and is priced with your cutters, metal, rate
and allowance. Its block is 160 by 100 mm, and so is that of a job that was saved before blocks had
sizes.

## Letting metal stay

"Leave up to, mm²" is an allowance for all the metal that's left in the pocket, added together, before
any rounding. It's a whole number from 0 to 1,000, and anything else is refused as a bad rate is. It's
0 at first, and in a job that was saved before there were allowances. A change to it is one step of
Undo, and survives a reload. An example or a load keeps it.

- Within the allowance the job is finished, and the report says how much stays. If no sequence is
  within it, the plan, report and drawing are those for an allowance of 0.
- Every cutter in a plan fits the pocket. A floor that's smaller than the allowance still gets a
  cutter, and if none fits, it's all red.
- Metal that the plan skips, and that a cutter on hand could reach, is bare like the block, with no red
  ring. **Metal that no cutter can reach stays red and ringed, even within the allowance,** since
  SPEC.md says that it stays visibly marked. It counts toward the allowance, and the report gives no
  warning of it.
- Suggestions try the same radii whatever the allowance, and are priced with it. A finished job only
  gets those that drop a cutter and save time, and they may leave more metal, up to the allowance.
- Raising the allowance never raises the price. Two areas within a millionth of a mm² count as the
  same when a plan is chosen, so if the allowance falls between two such, the quicker plan is kept,
  and is marked "unfinished" if it's over. But a speck never counts as the same as no metal at all.

## Exact numbers

The block is from 10 to 500 mm each way. X runs right and Y runs up from its lower left corner.
Resizing moves nothing, and is refused if a corner would be off the block. The picture keeps its
shape, and the block is drawn as large as fits in it. Names, diamonds and rings keep their size on
the screen. "Add an island" looks all over the block for room for a 12 mm one.

A picked corner has an X and a Y, for the point where its sides meet. A picked island has them for
the middle of the box around its corners. Typing one moves it, and every radius stays as drawn. A
flaw is refused as in a drag, and so are arcs that would no longer fit on their side.

"Part as text" shows the part, to copy or replace:

    block 240 150
    depth 20
    pocket
    15.25 15 8    # X, Y and radius of corner A, in millimeters
    225 15 8
    225 135 3
    15.25 135 8
    island
    circle 120 75 40    # X, Y and diameter

- `block`, `depth` and `pocket` come once each, in that order, and then any islands. Corners may run
  either way round. A circle is a whole outline, and becomes four corners, counterclockwise from the
  lower left.
- Spaces or tabs separate the words. Capitals, blank lines and anything after `#` don't matter.
- Numbers are plain decimals with a point, in the ranges of their fields. `.5` is one, and `1,5`,
  `1e2` and `+5` aren't. A circle's diameter is up to 200 mm, and the depth is kept to 0.001 mm.
- A text loads whole or not at all, and sets only the block, depth and pocket. No radius is squeezed
  to fit.
- A refusal names the first line that can't be read, has a number out of range or puts a corner off
  the block. If there's none, it names the `pocket` or `island` line of the first outline that's
  flawed, alone or with those before it. A flaw is reported before arcs that don't fit. If the text
  ends too soon, it says what's missing, and names the line after the last.
- The text that the page writes always loads, and gives the same part, to 0.001 mm, at the same
  price. Its numbers have six decimals at most, unless that takes more. Where rounding would make
  two arcs outgrow their side, their radii are rounded down. The text has no cutters, metal, rate or
  allowance, so "the same price" is with yours.

Each load, resize and typed move is one step of Undo, unless it leaves the job as it was. One that's
refused changes nothing.

## Limits

A cutter doesn't enter a slot of exactly its own width. A gap has to be 0.012 mm wider, so a 12 mm
slot takes something smaller than a Ø12.

Where many corners crowd together, their names and handles may overlap.

The page doesn't respond while it plans. That takes some 20 seconds for a part with 182 corners, and
over 10 to clear a whole 500 mm block with a Ø0.5. The largest part with only a Ø0.5 takes about a
minute.

"Add a corner" may shrink a neighbor's radius. "Add an island" can miss room in a narrow pocket. A
click outside "Part as text" discards what was typed there. A finger's drag can jump after a block
size is typed but not entered.

Times and costs come from a rough model (site/src/shop/timing.stet), and aren't a quote. Metal
within 0.025 mm of a cutter's edge counts as cut. The browser keeps one job, which every tab shows.
Undo starts afresh after a reload, or a change in another tab.

## The rules

The proofs take three things as the page works them out. These are only tested, whichever rule
depends on them:

- **The walls.** For the proofs, each wall is a chain of short straight segments, in whole microns.
  Tests check the lines and arcs, that the segments follow them to within 3 microns, and which side
  of them is the floor.
- **Where a cutter fits, and what it leaves.** Every area below leaves out the metal within 0.025 mm
  of a cutter's edge, so a little more than the allowance may really stay.
- **Each cutter's time, and the price of that time.** "Quickest" means by the page's rough model. That
  no cutter is charged for metal that it doesn't cut is tested on random jobs, against a plain way of
  finding what it cuts, and by changing only what it can't reach.

| Rule | Proved | Only tested |
|-|-|-|
| No path crosses a wall or an island | Each pass is unbroken, and stays at least its cutter's radius from the pocket's outline and from every island. This is checked on every call, and a pass that fails is withheld. | That no pass is withheld |
| A tool that's too short is never selected | Every cutter in a plan is on hand and reaches the depth. Some cutter is selected if the smallest long enough one fits. | |
| Tools appear once each, in decreasing size | Each is smaller than all those before it. | |
| The plan is the quickest | The plan leaves no more metal than you allow, or than the smallest long enough cutter would, and no other such sequence is quicker. If some cutter leaves nothing, a sequence that leaves a speck isn't one of those, unless you allow it. Of several long enough cutters of one size, only the shortest is considered. The plan's last cutter fits. | That its earlier cutters fit, that a longer cutter of the same size is no quicker, how ties are broken, and that another cutter never raises the price. Random jobs are compared with every set of their cutters. |
| More cutters never make a job unfinished | If some of your cutters would leave no metal with no allowance, a plan with all of them leaves none but what you allow, provided that it has a cutter. | That it has one, that no pass is withheld, and that no metal is then red |
| A suggestion gains what it says | Each uses some cutter. One that drops no cutter leaves fewer patches of metal beyond the allowance than the plan does. If the plan leaves none, nor does a suggestion, and it does without one of the plan's cutters and takes fewer seconds. | That any is offered, that its figures are those of the changed part, and its wording |
| Raising the allowance never raises the price | With nothing else changed, a larger allowance never takes more seconds. | That more seconds never cost less |
| A price without "unfinished" is within the allowance | A finished plan leaves no more than the allowance, and has no pass withheld. A plan that has a cutter and no pass withheld is finished if it leaves nothing, or is within an allowance above 0. | That the price's mark follows this, and all of it for suggestions |
| An allowance of 0 changes nothing | The plan is then the quickest of those that leave as little as the smallest long enough cutter would. | That ties, blame, suggestions and the drawing are as they were before there were allowances |
| Unreachable metal stays visibly marked | The whole floor starts out marked as uncut. Whatever you allow, a point is only shaded as cut or bare if a long enough cutter on hand can safely pass over it. Every pass of the plan is shaded, at its cutter's width. The metal that's reported as left is what the last cutter leaves, or the whole floor if there's no cutter. | That all skipped metal is bare, and where the red outlines and rings go. On random jobs, sampled points are either cut or reported as missed, and with no allowance, none is reported that a cutter could get at. |
| A flawed pocket is never planned | Every job has passed the check for flaws, including a drag's preview, a suggestion, a step of Undo and a saved job. A job takes any pocket that passes. So its block is from 10 to 500 mm each way, and it has up to six islands. Each outline has 3 to 26 corners, all on the block, with radii of 0 to 100 mm. | That the check finds walls that touch or cross, stray islands, short sides and spikes, and that it passes a sound pocket |
| Typing a radius changes no other | A radius that's accepted is drawn as typed, and every other stays as it was. This is checked on every call. | That a radius which fits is accepted, the most that's said to fit, and that the field goes through this check |
| A typed move or a resize changes nothing else | A move that's accepted puts the corner where it was typed, or shifts the whole island. The other corners and the block stay as they were. So does every radius as it's drawn, which is checked on every call. A resize changes no corner or radius. | Finding an island's middle, that a move which fits is accepted, that the fields do these things, and that a refusal changes nothing |
| A load squeezes no radius, and keeps your shop | The cutters, metal, rate and allowance are as they were. The loaded part's arcs all fit on their sides, which is checked on every call. | That the part has the text's own numbers, with no radius made smaller to fit. Also that a sound text loads, which line is named, and that a refusal changes nothing. |
| The page's text loads as the same part | With the same cutters, metal and allowance, the text loads with the same depth and the same time in seconds. Its block, corners and radii are within 0.001 mm. This is checked on every call. | That the page can always write such a text, that it's still finished or unfinished when it's loaded, and how its numbers are spelled |
| An example keeps your shop | An example sets the block, pocket and depth, and keeps your cutters, metal, rate and allowance. | That the menu does this to the job on the screen |
| A reload keeps the job | The record that's saved gives back the very same job. | That each change is saved, that the record survives being written as JSON, that one with no block opens on 160 by 100, and that one with no allowance opens with 0 |

The proofs are about calls that return, so they don't rule out a panic or a plan that never ends.
They stop at a job, its plan, its shading and its suggestions' gains. Blame, the rest of a suggestion
and what's on the screen are only tested:

- **The drawing.** Tests read its paths back by SVG's rules, and compare the walls, shading, marks
  and rings with answers worked out by hand. Random sessions check the spec's rules against what
  the page shows after each step, fifteen on the usual block, six on others and five with
  allowances. Marks are measured on blocks of 10 and 500 mm each way.
- **Editing.** Each kind of drag, the arrow keys, the fields, the text's box, adding and removing
  corners and islands, refusals, zoom, touch and two tabs at once have page tests. Small, thin and
  crowded islands are picked and dragged by mouse and by finger. So is each corner of a crowded part,
  and random drags and presses are repeated with each outline beginning at another corner.
- **Buttons.** Page tests press them with a number typed but not entered, and while another tab
  changes the job. test/busy.mjs presses each from before the page was redrawn, by mouse, finger,
  Enter and Space, and presses a key twice during a slow plan.
- **Areas, times, blame and suggestions.** On random pockets, each patch that a cutter leaves has a
  ring's center on it. For one tight corner or one gap, suggestions are compared with trying a range
  of radii on every corner.
- **The report and the names.** Page tests read back the wording, the savings and "unfinished", and
  measure the corners' names in windows from 320 to 1,920 pixels wide.
- **The paint.** test/pixels.mjs reads Chromium's pictures of three examples, and of the least and
  greatest blocks. It checks that unreachable metal is red, even within an allowance, that skipped
  metal matches the block, that the red and amber rings show, even on amber, and that the sweeps have
  round corners. It runs with `stet test --scripts`.

Tests check that no control lies over the drawing. The rest of site/style.css, and dark mode, are
checked only by eye.

## Stet's parts

It uses the look, extra/data_table, extra/zoomable, extra/undo, extra/code_view's field, dialog, menus
and toasts. The tool sequence is a list and not a data table, since its order is fixed and its rows
are bars. widgets/shortcuts is left out, since Escape is the only key that applies to the whole page.
