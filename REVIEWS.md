# Reviews

The ticket "Charge only for what's cut, and do what I clicked" settled all that's below. What it didn't
have fixed is in README.md, as a rule or a limit.

## 2027-01-09, after "Let a little metal stay" (1ff8a2f)

I used the built page in Chromium: allowances on the examples, odd numbers in the fields, odd and
cut-off texts, Undo, a reload, two tabs, full and damaged storage, and parts of up to 182 corners
with twelve cutters. In tests that aren't committed, I ran 12,000 generated parts (circles, stars,
slots and bosses) through the planner, and thousands through the shading, suggestions and text. No
pass was withheld, no unreachable metal was painted over, and nothing panicked.

Each case below starts from a first visit, and was seen on the page.

### Bugs

**1. The price charges hours for a slot that no cutter enters.** Load this pocket, which has a slot
2 mm wide and 100 mm long:

    block 200 100
    depth 18
    pocket
    10 10 8
    80 10 8
    80 49 0
    180 49 1
    180 51 1
    80 51 0
    80 90 8
    10 90 8

- **Right:** the Ø3 only touches the slot's mouth. Its path in the drawing is 3.6 mm long, which at
  the model's own feed, layers and tool change is about 9 minutes. The slot's length shouldn't
  matter, since it isn't cut.
- **Seen:** the Ø3 takes 167.9 min to clear 0.4 mm², and the price is $350.37. With 140 for both
  180s, the paths are as long and clear the same areas, but it takes 104.4 min, at $222.60.
- It affects finished prices too. In the text above, make the last line `10 90 1.5`, and allow 200.
  The price is $401.93, not unfinished, with 188.1 min for the Ø3's 11.3 mm of path. So allowed metal
  is still paid for, and "Round H to R3" is said to save $358.66.
- README.md calls the times rough, but this is out by more than ten times. The ticket's $27.17 in
  case 5 seems to include the same charge, so ask the owner before changing that figure.

**2. A job that leaves no metal gets a suggestion that "Reaches more metal".** Load:

    block 160 100
    depth 3
    pocket
    10 10 2
    40 10 8
    40 22 0
    60 22 2
    60 26 2
    40 26 0
    40 40 8
    10 40 8

- **Right:** the plan is Ø10, Ø3, at $46.27, and nothing is left, so there's no more to reach.
  README.md says that a finished job only gets suggestions that drop a cutter and save time.
- **Seen:** the second suggestion is "Round A to R5. Reaches more metal. Uses Ø10 → Ø3.", at $39.63.
  It drops no cutter. Its price is right.

**3. "Add an island" says there's no room where there is.** Load `block 160 100`, `depth 18` and a
pocket of `10 13 3`, `150 13 3`, `150 31 3` and `10 31 3`, and click "Add an island".

- **Right:** it adds one. README.md says that it looks all over the block for room for a 12 mm
  island. This pocket is 140 by 18 mm, and takes such an island from a text.
- **Seen:** "There's no room for another island." The same pocket 2 mm lower gets one.

### For the owner to decide

- **Should allowed metal that no cutter reaches be red?** Allow 100 on "Straight from CAD". The report
  says that 77.2 mm² stays, within the allowance, but five corners have red rings, and it doesn't say
  why. The ticket says that allowed metal shouldn't alarm, and SPEC.md that unreachable metal stays
  marked.
- **Should the allowance count the 0.025 mm beside a cutter's edge?** It doesn't, so a finished job can
  leave a little more than you allow. In the ticket's case 4, allow 4: the job is finished, with "4.0
  mm² stays", but a Ø6 leaves 4.29 mm² in four R2 corners.
- **Should "Add a corner" shrink a radius?** Choose "A plain pocket", type 45 for A, and add a corner to
  the side from D to A. A becomes R30, and the price goes from $14.73 to $15.10, with no message.
- **Is a minute's freeze acceptable at the limits?** A part with 182 corners on a 500 mm block, with
  only a Ø0.5 on hand, froze the page for 65 s, and for 70 s on a reload. README.md gives 20 s. With
  twelve ordinary cutters, other parts with 182 corners took under 8 s.

## 2027-01-09, a second review of the same code (0624ac3)

I looked where the first review didn't: real mouse and touch input in Chromium, a field that's typed
in but not entered, double clicks, small islands, zoom, the Back button after a change in another tab,
German numbers, dark mode, and a price in the trillions. In tests that aren't committed, I turned and
mirrored 3,000 generated parts, and eight sizes of cutter left the same area to within 0.5 mm². I
applied every suggestion for 2,500 parts. Each set just the radii that it named, and with no
allowance none left more metal. Nothing panicked.

Each case below starts from a first visit, and was seen on the built page.

### Bugs

**1. A small or thin island can't be dragged, and trying to reshapes it.** Load this pocket, which has
a Ø5 pin, and drag from the pin's middle 4 mm to the right:

    block 160 100
    depth 18
    pocket
    20 20 10
    140 20 10
    140 80 10
    20 80 10
    island
    circle 80 50 5

- **Right:** the pin moves to X 84, and stays round. SPEC.md and README.md say that islands are
  dragged. With `block 161 100`, the same pin can be dragged by its middle.
- **Seen:** it stays where it is and becomes a wedge, with corner D1 at X 81.5 and radii of 1.62 and
  0.68. No point on the screen picks the island itself, even zoomed in eight times. So only the
  keyboard can move it, or get to its X, Y and "Remove island".
- A rib has the same fault. Load `block 500 500`, `depth 18`, a pocket of `20 20 20`, `480 20 20`,
  `480 480 20` and `20 480 20`, and an island of `150 244 0`, `350 244 0`, `350 256 0` and `150 256 0`.
  No point picks this 12 mm rib, and dragging its middle up 50 mm makes it 62 mm thick.

**2. "Apply" can make a different change from the one that was clicked.** Type 2 in "Leave up to,
mm²", and don't press Enter. Click Apply beside "Round C to R3", which shows $25.70.

- **Right:** C becomes R3, as the button offered. If the allowance has withdrawn that offer, the part
  stays as it is.
- **Seen:** C becomes R5, at $22.90, with no message. The user never chose that radius. Typing 30 for
  the depth, in place of the allowance, also gives R5.

**3. A job that the cutters on hand can finish is "unfinished", with "No cutter reaches".** Load:

    block 160 100
    depth 18
    pocket
    20 20 10
    50 16 0
    140 20 10
    140 80 10
    20 80 10

- **Right:** it's finished, and has no red ring. README.md says that red is metal that no cutter can
  reach, and the page's own Ø6 clears B: remove the Ø10, and it's Ø16, Ø6, at $20.00, finished. It's
  also finished with 15.5 or 16.5 for B's Y.
- **Seen:** Ø16, Ø10, at "$19.37 for 9.7 min, unfinished", with "No cutter reaches under 0.1 mm². See
  corner B." B has a red ring, and the Ø6 is "Not needed". So owning a Ø10 makes the job unfinished.
- README.md allows the mark where two areas are within a millionth of a mm², but not the false
  sentence or the ring. It's rare: 24 of 44,000 such bends, with B on the 0.5 mm steps of a drag.

**4. On a touch screen, a drag jumps sideways after a block size is typed.** Choose "An island near a
wall". Type 180 for the block's width, and don't press Enter. With a finger, drag the round island
from its middle 20 pixels straight up.

- **Right:** it goes from X 113, Y 53 to X 113, Y 57, and the price stays $51.17. It does that with a
  mouse, and with a finger if Enter was pressed first.
- **Seen:** it goes to X 127, Y 57.5, which is 14 mm to the right, and the price is $68.00.

### For the owner to decide

- **Should a stray click throw away a typed part?** Type a part into "Part as text", and click outside
  the box. It closes without asking, and has the old part when it's opened again. Undo can't bring the
  text back. Escape closes it too.
- **Should a small chamfer get a suggestion?** Load `block 160 100`, `depth 18` and a pocket of
  `20 20 10`, `140 20 10`, `140 79.5 0`, `139.5 80 0` and `20 80 10`. It's $51.60, unfinished, for "the
  gap near C", and "There's no radius change to suggest." R8 in place of the chamfer is $15.40, and
  finished. README.md says that such a corner is called a gap, but it's the very case that the page is
  meant to show a designer.
