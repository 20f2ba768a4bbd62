# What the Cutter Misses

This page shows a designer why one tight corner makes a milled pocket cost more. A round cutter can't
make a corner tighter than itself, so one small radius can bring in a small, slow cutter. You draw
the pocket and list the cutters that you have. The page prices the job, points to the corner that's
to blame, and says which radius would save how much.

## Running it

The page is written in Stet, whose pages are experimental. It runs in the browser, and needs no
server of its own. Run this in the project's folder, and open http://127.0.0.1:8080.

    stet run --watch

## Pricing a part

On a first visit, the page has five cutters, and prices steel at $120 an hour. Press "Part as text",
replace what's there with this, and press "Load".

    block 160 100
    depth 18
    pocket
    20 20 10
    140 20 10
    140 80 2
    20 80 10

That's a pocket of 120 by 60 mm, 18 mm deep. Each of the last four lines is a corner's X, Y and
radius. The corners are named A to D, and C has a radius of only 2 mm, which is written R2.

1. **Read the price.** It's $50.00 for 25.0 min, with three cutters: the Ø16, the Ø6 and the Ø3.
2. **See what's to blame.** Corner C has an amber ring, and the page says "The Ø3 cutter is forced
   by corner C. It takes 55% of the time to clear 1.0 mm²."
3. **Ask the designer.** "Round C to R3" drops the Ø3 and saves $27.40. "Round C to R5" saves
   $30.20, and "Round C to R8" saves $34.60.
4. **Press Apply beside "Round C to R8".** The Ø16 now clears the whole pocket, for $15.40. Undo
   takes the change back, and "Part as text" gives the new part to send to the designer.

For a job of your own, list your cutters under "Cutters on hand", and set the depth, the metal and
your rate under "The job". You can drag the drawing into shape, type exact numbers, or start from one
of the "Examples". An island is metal that's left standing in the pocket.

## The rules

### The part and the job

X runs right and Y runs up from the block's lower left corner. These are the ranges of the numbers.

| Number | Range |
|-|-|
| The block's width and height | 10 to 500 mm |
| The depth | 0.1 to 200 mm |
| A corner's radius | 0 to 100 mm |
| Corners in the pocket's outline, or in an island's | 3 to 26 |
| Islands | Up to 6 |
| Cutters | Up to 12 |
| A cutter's diameter | 0.5 to 50 mm |
| A cutter's reach, which is the deepest that it can cut | 1 to 200 mm |
| The rate, "$ an hour" | A whole number from 1 to 10,000 |
| The allowance, "Leave up to, mm²" | A whole number from 0 to 1,000 |

A part is *flawed* if its block, a radius, or its number of corners or islands is out of range. It's
also flawed if it has a corner off the block, walls that touch or cross, an island that isn't on the
pocket's floor, a side under 0.5 mm or a corner sharper than 10°. A flawed part is never planned,
even during a drag. A change that would make one is refused, and so is any number that's out of its
range. A change that's refused changes nothing.

An example or a loaded text sets only the block, the pocket and the depth. It's priced with your own
cutters, metal, rate and allowance. An example's block is 160 by 100 mm.

### The plan and its price

- No cutter's path crosses a wall or an island. A pass that would come too near one is withheld, and
  its metal stays red.
- Every cutter in a plan is on hand, reaches the depth and fits the pocket. Each appears once, and
  they go from the largest to the smallest. Of several long enough cutters of one size, only the
  shortest is considered.
- A sequence of cutters has to leave no more metal than you allow, or than the smallest long enough
  cutter would. The plan is the quickest of those, in whole seconds. On a tie it has the fewest
  cutters, and then the largest, compared from the first.
- Another cutter on hand never raises the price, unless it reaches metal that the others can't. With
  no allowance, a job that some of your cutters would finish is finished with all of them on hand.
- A cutter's time comes only from the metal that it cuts. After a tool change, on each layer it
  clears that metal, goes once round each patch of it, and hops to the next. What it can't get into
  adds nothing, whether that stays or a later cutter clears it.
- A price is marked "unfinished" whenever more metal is left than you allow, or a pass is withheld.

### Letting metal stay

The allowance is for all the metal that's left in the pocket, added together, before any rounding.
It's 0 at first.

- Within the allowance the job is finished, and the report says how much stays. If no sequence is
  within it, the plan, the report and the drawing are those for an allowance of 0.
- A floor that's smaller than the allowance still gets a cutter.
- Metal that no cutter can reach counts toward the allowance. While the job is within that, the
  report gives no warning of it.
- Raising the allowance never raises the price.
- Two areas within a millionth of a mm² count as the same when a plan is chosen. So if the allowance
  falls between two such, the quicker plan is kept, and is marked "unfinished" if it's over. But
  however little metal is left, that never counts as the same as none at all.

### Blame and suggestions

The page blames the corners and gaps that keep out the next size of cutter up that would end the job
sooner. A slower size in between is passed over. A corner whose sides are too short for the cutter's
radius, as in a small chamfer, is called a gap.

- A suggestion rounds the corners that are too tight, shrinks a neighbor's arc if that's in the way,
  and opens a gap if one corner's radius can. It doesn't try every mix of radii.
- Each suggestion uses some cutter, and either reaches more metal than the plan, or drops one of the
  plan's cutters and saves time. A finished job only gets the second sort, and stays finished.
- Suggestions try the same radii whatever the allowance, and are priced with it. They may leave more
  metal than the plan does, up to the allowance. One that would leave more than you allow is marked
  "unfinished".
- A suggestion saves or adds the difference between the two prices as they're shown.
- It names together the corners that get one radius, as in "Round A and C to R5; B to R20".

### The drawing

The floor is shaded by the cutter that clears it, and thin lines show where each cutter's center
goes. An amber ring marks what forces a slower cutter. A key under the drawing explains the marks.

**Metal that no cutter can reach is red and has a red ring, even within the allowance,** since
SPEC.md says that it stays visibly marked. If no cutter both reaches and fits, the whole floor is
red. Metal that the plan skips, and that a cutter on hand could reach, is bare like the block, and
has no red ring.

The picture keeps its shape, and the block is drawn as large as fits in it. Names, diamonds and rings
keep their size on the screen with any block. Corner names are at least 10 pixels high, and stay in
the picture.

### Dragging

You can drag a side, an arc, a corner's diamond or an island, and Escape cancels the drag. You can
also focus one and use the arrow keys, and Enter then goes on to its controls.

- Dragging a sharp corner's point, or the middle of an arc, changes that radius and moves no corner.
  A finger on a side counts as on that point from 8 pixels away.
- Where an outline's handles overlap, a side gives way to the arcs at its ends. Otherwise the nearest
  is dragged, whichever corner the outline begins with.
- Diamonds, and the whole of a small or thin island, lie over the sides and arcs.
- Any island is picked and dragged whole from inside it. On a small or thin one, the diamonds stand
  outside. Its sides and arcs are dragged from just beside it, or by the wall itself once you've
  zoomed in far enough.

### Typing exact numbers

- Typing one corner's radius never changes another's. A radius that doesn't fit between its
  neighbors' arcs, as they're drawn, is refused, and the page gives the most that fits, rounded down
  to 0.01 mm.
- A picked corner has an X and a Y, for the point where its sides meet. A picked island has them for
  the middle of the box around its corners. Typing one moves that corner or island alone, and every
  radius stays as it's drawn. The move is refused if arcs would no longer fit on their side.
- Resizing the block moves nothing.

### The part as text

"Part as text" shows the part, to copy or replace. This one has a round island.

    block 240 150
    depth 20
    pocket
    15.25 15 8    # X, Y and radius of corner A, in millimeters
    225 15 8
    225 135 3
    15.25 135 8
    island
    circle 120 75 40    # X, Y and diameter

- `block`, `depth` and `pocket` come once each, in that order, and then any islands. Corners may run
  either way round. A circle is a whole outline, and becomes four corners, counterclockwise from the
  lower left.
- Spaces or tabs separate the words. Capitals, blank lines and anything after `#` don't matter.
- Numbers are plain decimals with a point, in the ranges above. `.5` is one, and `1,5`, `1e2` and
  `+5` aren't. A circle's diameter is up to 200 mm, and the depth is kept to 0.001 mm.
- A text loads whole or not at all. No radius is squeezed to fit.
- A refusal names the first line that can't be read, has a number out of range or puts a corner off
  the block. If there's none, it names the `pocket` or `island` line of the first outline that's
  flawed, alone or with those before it. A flaw is reported before arcs that don't fit. If the text
  ends too soon, the refusal says what's missing, and names the line after the last.
- The text that the page writes always loads, and gives the same part, to 0.001 mm, at the same
  price. It has no cutters, metal, rate or allowance, so "the same price" is with yours. Its numbers
  have six decimals at most, unless that takes more. Where rounding would make two arcs outgrow their
  side, their radii are rounded down.

### Buttons

A button acts on what was beside it when you pressed, or changes nothing.

- Apply first enters anything that you'd typed. If that withdraws its offer, it leaves the part alone
  and says so.
- A click, a tap, Enter or Space on Apply, "Add a corner" or a button that removes something does
  nothing if it began while the page was still planning, or if another tab changed the job before you
  let go. A key that's pressed during planning leaves the focus where it was.
- "Add an island" looks all over the block for room for a 12 mm one.

### Undo and saving

Each change is one step of Undo, unless it leaves the job as it was. That includes a load, a resize,
a typed move and a change to the allowance. Undo starts afresh after a reload, or a change in another
tab.

The browser keeps one job, which every tab shows, and all of it survives a reload. A job that was
saved before blocks had sizes opens on one of 160 by 100 mm. One that was saved before there were
allowances opens with 0.

## Limits

- Only Chromium has been tried, and touch only in its emulation.
- A touch at the edge of a diamond may drag nothing.
- Times and costs come from a rough model (site/src/shop/timing.stet), and aren't a quote.
- Metal within 0.025 mm of a cutter's edge counts as cut, so a little more than the allowance may
  really stay.
- A cutter doesn't enter a slot of exactly its own width. A gap has to be 0.012 mm wider, so a 12 mm
  slot takes something smaller than a Ø12.
- The page doesn't respond while it plans. That can take some 20 seconds for a part with 182 corners,
  and over 10 to clear a whole 500 mm block with a Ø0.5. The largest part with only a Ø0.5 takes
  about a minute.
- Where many corners crowd together, their names and handles may overlap.
- "Add a corner" may shrink a neighbor's radius.
- "Add an island" can miss room in a narrow pocket.
- A click outside "Part as text" discards what was typed there.
- A finger's drag can jump after a block size is typed but not entered.

## What's proved, and what's only tested

A proof covers every input, and a test covers the inputs that it tries. The proofs are about calls
that return, so they don't rule out a panic or a plan that never ends. Where a rule is "checked on
every call", the code tests its own answer, and what's proved is that a bad one never gets out.

### What the proofs take for granted

The proofs take three things as the page works them out. These are only tested, whichever rule
depends on them.

- **The walls.** For the proofs, each wall is a chain of short straight segments, in whole microns.
  Tests check the lines and arcs, that the segments follow them to within 3 microns, and which side
  of them is the floor.
- **Where a cutter fits, and what it leaves.** Every area below is as the page measures it.
- **Each cutter's time, and the price of that time.** "Quickest" means by the page's rough model.
  Tests check that no cutter is charged for metal that it doesn't cut, by comparing random jobs with
  a plain way of finding what it cuts, and by changing only what it can't reach.

### The rules that have proofs

| Subject | This is proved | This is only tested |
|-|-|-|
| Paths | Each pass is unbroken, and stays at least its cutter's radius from the pocket's outline and from every island. This is checked on every call. | No pass is withheld. |
| The cutters in a plan | Each is on hand, reaches the depth, and is smaller than all those before it. The last one fits. Some cutter is selected if the smallest long enough one fits. | The earlier cutters fit. |
| The quickest plan | The plan leaves no more metal than you allow, or than the smallest long enough cutter would, and no other such sequence is quicker. If some cutter leaves nothing, a sequence that leaves any metal isn't one of those, unless you allow it. Only the shortest long enough cutter of each size is considered. | A longer cutter of the same size is no quicker, ties are broken by the rule, and another cutter never raises the price. Random jobs are compared with every set of their cutters. |
| Having more cutters | If some of your cutters would leave no metal with no allowance, a plan with all of them leaves none but what you allow, provided that it has a cutter. | That plan has a cutter, no pass is withheld, and no metal is red. |
| Raising the allowance | With nothing else changed, a larger allowance never takes more seconds. | More seconds never cost less. |
| An allowance of 0 | The plan is the quickest of those that leave as little as the smallest long enough cutter would. | The allowance then plays no part in ties, blame, suggestions or the drawing. |
| "Unfinished" | A finished plan leaves no more than the allowance, and has no pass withheld. A plan that has a cutter and no pass withheld is finished if it leaves nothing, or is within an allowance above 0. | The price's mark follows this, and so does a suggestion's. |
| Suggestions | Each uses some cutter. One that drops no cutter leaves fewer patches of metal beyond the allowance than the plan does. If the plan leaves none, nor does a suggestion, and it does without one of the plan's cutters and takes fewer seconds. | A suggestion is offered at all, its figures are those of the changed part, and its wording is right. |
| Red metal | The whole floor starts out marked as uncut. Whatever you allow, a point is only shaded as cut or bare if a long enough cutter on hand can safely pass over it. Every pass of the plan is shaded, at its cutter's width. The metal that's reported as left is what the last cutter leaves, or the whole floor if there's no cutter. | All skipped metal is bare, and the red outlines and rings are in the right places. On random jobs, sampled points are either cut or reported as missed, and with no allowance, none is reported that a cutter could get at. |
| Flaws | Every job has passed the check for flaws, including a drag's preview, a suggestion, a step of Undo and a saved job. A job takes any pocket that passes. Its block, radii and numbers of corners and islands are in range, and its corners are on the block. | The check finds walls that touch or cross, stray islands, short sides and too sharp corners, and it passes a sound pocket. |
| A typed radius | A radius that's accepted is drawn as typed, and every other stays as it was. This is checked on every call. | A radius that fits is accepted, the most that's said to fit is right, and the field goes through this check. |
| A typed move or a resize | A move that's accepted puts the corner where it was typed, or shifts the whole island. The other corners and the block stay as they were. So does every radius as it's drawn, which is checked on every call. A resize changes no corner or radius. | An island's middle is found correctly, a move that fits is accepted, the fields do these things, and a refusal changes nothing. |
| A load | The cutters, metal, rate and allowance are as they were. The loaded part's arcs all fit on their sides, which is checked on every call. | The part has the text's own numbers, with no radius made smaller to fit. A sound text loads, and a refusal names the right line and changes nothing. |
| The page's own text | With the same cutters, metal and allowance, the text loads with the same depth and the same time in seconds. Its block, corners and radii are within 0.001 mm. This is checked on every call. | The page can always write such a text, the job is still finished or unfinished when it's loaded, and the numbers are spelled by the rule. |
| An example | It sets the block, pocket and depth, and keeps your cutters, metal, rate and allowance. | The menu does this to the job on the screen. |
| Saving | The record that's saved gives back the very same job. | Each change is saved, the record survives being written as JSON, and one with no block or no allowance opens by the rule. |

### What has no proof

The proofs stop at a job, its plan, its shading and its suggestions' gains. Blame, the rest of a
suggestion and everything on the screen are only tested.

- **The drawing.** Tests read its paths back by SVG's rules, and compare the walls, shading, marks
  and rings with answers worked out by hand. Random sessions check the spec's rules against what
  the page shows after each step. There are fifteen on the usual block, six on others and five with
  allowances. Marks are measured on blocks of 10 and 500 mm each way.
- **Editing.** Each kind of drag, the arrow keys, the fields, the text's box, adding and removing
  corners and islands, refusals, zoom, touch and two tabs at once have page tests. Small, thin and
  crowded islands are picked and dragged by mouse and by finger. So is each corner of a crowded part,
  and random drags and presses are repeated with each outline beginning at another corner.
- **Buttons.** Page tests press them with a number typed but not entered, and while another tab
  changes the job. test/busy.mjs presses each from before the page was redrawn, by mouse, finger,
  Enter and Space, and presses a key twice during a slow plan.
- **Blame and suggestions.** On random pockets, each patch that a cutter leaves has a ring's center
  on it. For one tight corner or one gap, suggestions are compared with trying a range of radii on
  every corner.
- **The report and the names.** Page tests read back the wording, the savings and "unfinished", and
  measure the corners' names in windows from 320 to 1,920 pixels wide. One follows "Pricing a part".
- **The paint.** test/pixels.mjs reads Chromium's pictures of three examples, and of the least and
  greatest blocks. It checks that unreachable metal is red, even within an allowance, that skipped
  metal matches the block, that the red and amber rings show, even on amber, and that the sweeps have
  round corners.

Tests check that no control lies over the drawing. The rest of site/style.css, and dark mode, are
checked only by eye.

## Working on the code

`stet prove` proves the claims, and `stet test --scripts` runs the tests and the two scripts in test/.
Many of those need Chromium, and together they take some minutes. The page is `Page` in
site/src/app.stet, and the examples are in samples.stet beside it.

| Folder in site/src | What it has |
|-|-|
| geometry | It has lines, arcs and the regions that they bound. |
| part | It has the pocket and its islands, their flaws, and the ways to edit them. |
| shop | It has the cutters and their ranges, the metals, and the model of time. |
| planning | It turns a job into an estimate, paths, shading and advice. Start at estimate.stet. |
| text | It reads and writes a part as text. |
| state | It has the job that's being edited, its history, and the results that follow from it. |
| views | It has what's drawn, the handles, and the report's wording. |
| page_tests | It has the tests that open the page, in a file for each subject. Other tests are beside their code. |

Of Stet's parts, the page uses the look, extra/data_table, extra/zoomable, extra/undo,
extra/code_view's field, dialog, menus and toasts. The tool sequence is a list and not a data table,
since its order is fixed and its rows are bars. widgets/shortcuts is left out, since Escape is the
only key that applies to the whole page.
