# Reviews

## 2027-01-09, after "Let a little metal stay" (1ff8a2f)

I used the built page in Chromium: allowances on the examples, odd numbers in the fields, odd and
cut-off texts, Undo, a reload, two tabs, full and damaged storage, and parts of up to 182 corners
with twelve cutters. In tests that aren't committed, I ran 12,000 generated parts (circles, stars,
slots and bosses) through the planner, and thousands through the shading, suggestions and text. No
pass was withheld, no unreachable metal was painted over, and nothing panicked.

Each case below starts from a first visit, and was seen on the page.

### Bugs

**1. The price charges hours for a slot that no cutter enters.** Load this pocket, which has a slot
2 mm wide and 100 mm long:

    block 200 100
    depth 18
    pocket
    10 10 8
    80 10 8
    80 49 0
    180 49 1
    180 51 1
    80 51 0
    80 90 8
    10 90 8

- **Right:** the Ø3 only touches the slot's mouth. Its path in the drawing is 3.6 mm long, which at
  the model's own feed, layers and tool change is about 9 minutes. The slot's length shouldn't
  matter, since it isn't cut.
- **Seen:** the Ø3 takes 167.9 min to clear 0.4 mm², and the price is $350.37. With 140 for both
  180s, the paths are as long and clear the same areas, but it takes 104.4 min, at $222.60.
- It affects finished prices too. In the text above, make the last line `10 90 1.5`, and allow 200.
  The price is $401.93, not unfinished, with 188.1 min for the Ø3's 11.3 mm of path. So allowed metal
  is still paid for, and "Round H to R3" is said to save $358.66.
- README.md calls the times rough, but this is out by more than ten times. The ticket's $27.17 in
  case 5 seems to include the same charge, so ask the owner before changing that figure.

**2. A job that leaves no metal gets a suggestion that "Reaches more metal".** Load:

    block 160 100
    depth 3
    pocket
    10 10 2
    40 10 8
    40 22 0
    60 22 2
    60 26 2
    40 26 0
    40 40 8
    10 40 8

- **Right:** the plan is Ø10, Ø3, at $46.27, and nothing is left, so there's no more to reach.
  README.md says that a finished job only gets suggestions that drop a cutter and save time.
- **Seen:** the second suggestion is "Round A to R5. Reaches more metal. Uses Ø10 → Ø3.", at $39.63.
  It drops no cutter. Its price is right.

**3. "Add an island" says there's no room where there is.** Load `block 160 100`, `depth 18` and a
pocket of `10 13 3`, `150 13 3`, `150 31 3` and `10 31 3`, and click "Add an island".

- **Right:** it adds one. README.md says that it looks all over the block for room for a 12 mm
  island. This pocket is 140 by 18 mm, and takes such an island from a text.
- **Seen:** "There's no room for another island." The same pocket 2 mm lower gets one.

### For the owner to decide

- **Should allowed metal that no cutter reaches be red?** Allow 100 on "Straight from CAD". The report
  says that 77.2 mm² stays, within the allowance, but five corners have red rings, and it doesn't say
  why. The ticket says that allowed metal shouldn't alarm, and SPEC.md that unreachable metal stays
  marked.
- **Should the allowance count the 0.025 mm beside a cutter's edge?** It doesn't, so a finished job can
  leave a little more than you allow. In the ticket's case 4, allow 4: the job is finished, with "4.0
  mm² stays", but a Ø6 leaves 4.29 mm² in four R2 corners.
- **Should "Add a corner" shrink a radius?** Choose "A plain pocket", type 45 for A, and add a corner to
  the side from D to A. A becomes R30, and the price goes from $14.73 to $15.10, with no message.
- **Is a minute's freeze acceptable at the limits?** A part with 182 corners on a 500 mm block, with
  only a Ø0.5 on hand, froze the page for 65 s, and for 70 s on a reload. README.md gives 20 s. With
  twelve ordinary cutters, other parts with 182 corners took under 8 s.
