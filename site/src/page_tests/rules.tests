// The spec's rules, checked on what the page shows after each step of a random session.
import random
import test_tabs { BrowserTab, css, open_tab }
import ../geometry/vec { Vec }
import ../planning/fixtures { on_random_block }
import ../samples { Sample }
import ../text/writing { text_of }
import ./screen {
  Picture, allow, enter, load_text, number_in, open_example, picture_in, statuses_in, text_in,
  type_radius,
}

with test_tabs

test "whatever is edited, the page keeps the spec's rules" {
  set_time_limit(120s)

  // A session takes a few seconds in a browser, so there are three for each example.
  seed = each(0..15)
  var dice = random.new(seed)
  tab = open_example(Sample.all[seed % Sample.all.size])
  for _ in 0..6 {
    take_step(tab, edit dice)
    drawn = picture_in(tab)
    check_cutters(tab, drawn)
    check_walls(drawn)
    check_marks(tab, drawn, edit dice)
  }
}

test "on any block, the page keeps the spec's rules, and its text loads at the same price" {
  set_time_limit(5m)
  seed = each(0..6)
  var dice = random.new(seed)
  example = Sample.all[seed % Sample.all.size].job()
  tab = open_tab("/")
  load_text(tab, text_of(example.with_pocket(on_random_block(example.pocket, u32(seed)))))
  for _ in 0..2 {
    take_step(tab, edit dice)
    price = tab.texts(css(".price"))
    load_text(tab, text_in(tab))
    expect not tab.is_visible("Load") and tab.texts(css(".price")) == price
    drawn = picture_in(tab)
    check_cutters(tab, drawn)
    check_walls(drawn)
    check_marks(tab, drawn, edit dice)
  }
}

test "with an allowance, the page keeps the spec's rules, and a finished job keeps within it" {
  set_time_limit(5m)
  seed = each(0..5)
  var dice = random.new(seed)
  tab = open_example(Sample.all[seed])
  for allowance in [2, 20, 400] {
    take_step(tab, edit dice)
    allow(tab, "0")
    strict = picture_in(tab)
    allow(tab, "{allowance}")
    drawn = picture_in(tab)
    check_cutters(tab, drawn)
    check_walls(drawn)
    expect drawn.missed.area().is_near(strict.missed.area(), 0.001)
    if drawn.sweeps.is_empty() or tab.is_visible("unfinished") {
      expect drawn == strict
    } else {
      check_allowed(tab, drawn, allowance, edit dice)
    }
  }
}

test "random use never breaks the page" {
  set_time_limit(120s)
  open_tab("/").run_random_steps(60)
}

fn one_of(edit dice: random.Rng, choices: [Str]) -> Text { choices[dice.below(choices.size)] }

fn take_step(tab: BrowserTab, edit dice: random.Rng) {
  corner = one_of(edit dice, ["A", "B", "C"])
  cutter = 1 + dice.below(tab.count(css(".crib .badge")))
  match dice.below(8) {
    0 => enter(tab, "Depth, mm", one_of(edit dice, ["5", "24", "24.001", "35", "49"]))
    1 => enter(tab, "Diameter of cutter {cutter}", one_of(edit dice, ["3.175", "6", "16", "50"]))
    2 => enter(tab, "Reach of cutter {cutter}", one_of(edit dice, ["17.999", "18", "60"]))
    3 => type_radius(tab, corner, one_of(edit dice, ["0", "2.5", "100", "101"]))
    4 => tab.press_in("corner {corner}", one_of(edit dice, ["left", "right", "up", "down"]))
    5 => tab.click("Add an island")
    6 => if tab.is_visible("Apply suggestion 1") { tab.click("Apply suggestion 1") }
    else => if tab.is_enabled("Undo") { tab.click("Undo") }
  }
}

// Each cutter is on hand, is long enough, and is smaller than the one before.
fn check_cutters(tab: BrowserTab, drawn: Picture) {
  used = tab.texts(css(".sequence strong")).map(name => number_in(name, unit: "Ø"))
  expect drawn.sweeps.reversed().map(sweep => sweep.width) == used
  for i in 1..used.size { expect used[i - 1] > used[i] }

  depth = number_in(tab.value("Depth, mm"))
  var marked_used = List<F64>()
  for i, status in statuses_in(tab) {
    expect (status == "Too short") == (number_in(tab.value("Reach of cutter {i + 1}")) < depth)
    if status == "Used" {
      marked_used.push(number_in(tab.value("Diameter of cutter {i + 1}")))
    }
  }

  expect marked_used.size == used.size and used.all(diameter => marked_used.has(diameter))
}

// No sweep is painted over a wall, or anywhere but on the floor.
fn check_walls(drawn: Picture) {
  for sweep in drawn.sweeps {
    expect not drawn.walls.points().any(point => sweep.covers(point))
    for pass in sweep.line.chains {
      for i in 1..pass.size {
        // The short moves are chords of arcs, and a few of those will do.
        if i % 8 != 1 and pass[i - 1].distance(pass[i]) < 2.0 { continue }
        middle = (pass[i - 1] + pass[i]) / 2.0
        expect drawn.walls.fills(middle) and drawn.walls.distance(middle) > sweep.width / 2.0
      }
    }
  }
}

// Points within a millimeter of a wall or of red metal, but not so near a wall as to be in doubt.
fn points_to_check(drawn: Picture, edit dice: random.Rng) -> List<Vec> {
  near = drawn.walls.points() + drawn.missed.points()
  points = List.filled_by(
    60,
    _ => near[dice.below(near.size)] + Vec.toward(dice.float() * 7.0) * dice.float(),
  )
  points.filter(point => drawn.walls.distance(point) >= 0.003)
}

// Metal is marked just where no sweep comes, give or take the 0.025 mm that counts as cut.
fn check_marks(tab: BrowserTab, drawn: Picture, edit dice: random.Rng) {
  for point in points_to_check(drawn, edit dice) {
    if drawn.missed.fills(point) {
      expect drawn.walls.fills(point) and not drawn.sweeps.any(sweep => sweep.covers(point))
    } else if drawn.walls.fills(point) {
      expect drawn.sweeps.any(sweep => sweep.covers(point, slack: 0.03))
    }
  }

  warnings = tab.texts(css(".finding.out-of-reach"))
  expect warnings.size == if drawn.missed.chains.is_empty() { 0 } else { 1 }
  if warnings.is_empty() or drawn.sweeps.is_empty() { return }
  expect tab.is_visible(css(".ring.out-of-reach"))
  reported = warnings[0].replace("under ", "").words().list()[3]
  expect number_in(reported).is_near(drawn.missed.area(), 0.2)
}

// No paint hides what no cutter reaches, and the rest of the floor is either cut or bare.
fn check_allowed(tab: BrowserTab, drawn: Picture, allowance: Int, edit dice: random.Rng) {
  strokes = drawn.skips + drawn.sweeps
  for point in points_to_check(drawn, edit dice) {
    if drawn.walls.fills(point) and not drawn.missed.fills(point) {
      expect strokes.any(stroke => stroke.covers(point, slack: 0.03))
    } else {
      expect not strokes.any(stroke => stroke.covers(point))
    }
  }

  has_red = not drawn.missed.chains.is_empty()
  expect tab.is_visible(css(".ring.out-of-reach")) == has_red
  expect not tab.is_visible(css(".finding.out-of-reach"))
  remarks = tab.texts(css(".finding")).filter(text => text.ends_with("within the allowance."))
  expect remarks.size == if has_red or not drawn.skips.is_empty() { 1 } else { 0 }
  for remark in remarks {
    expect number_in(remark.replace("Under ", "").words().list()[0]) <= F64(allowance)
  }
}
