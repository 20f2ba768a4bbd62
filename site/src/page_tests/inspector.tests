// The controls under the drawing: typed radii and positions, and adding or removing things.
import random
import test_tabs { BrowserTab, css, open_tab }
import ../geometry/vec { Vec }
import ../planning/fixtures { job_for, random_job }
import ./screen {
  enter, figure_of, labels, open_example, open_part, open_with, picture_in, price_in, refusal_in,
  saved_job_in, type_radius, walls_in,
}

with test_tabs

test "the radius field shows the picked corner's radius, and sets just that one" {
  tab = open_tab("/")
  tab.focus("arc A")
  expect tab.value("Radius of A") == "12"
  tab.focus("corner C")
  expect tab.value("Radius of C") == "1.5"
  enter(tab, "Radius of C", "3")
  expect labels(tab) == "A R12, B R10, C R3, D R14, E R12, F R10"
  expect tab.texts(css(".sequence strong")) == ["Ø16", "Ø6"]
  tab.click("Undo")
  expect tab.value("Radius of C") == "1.5"
}

test "a radius that doesn't fit is refused, and the most that would fit is accepted" {
  tab = open_tab("/")
  type_radius(tab, "C", "100")
  expect labels(tab) == "A R12, B R10, C R1.5, D R14, E R12, F R10"
  expect tab.texts(css(".inspector .danger")) == ["The most that fits at C is R64.2."]
  expect tab.value("Radius of C") == "1.5" and tab.is_disabled("Undo")
  enter(tab, "Radius of C", "64.2")

  // So wide an arc leaves a gap by the round island, which is named too.
  expect labels(tab) == "A R12, B R10, C R64.2, D R14, E R12, F R10, C1 R15"
  expect not tab.has_text(css(".inspector"), "The most that fits")
}

test "a radius that fits exactly is accepted, and a hundredth more isn't" {
  tab = open_example(:plain)

  // The side from B to C is 60 mm long, and C takes 10 of them.
  type_radius(tab, "B", "50.01")
  expect tab.texts(css(".inspector .danger")) == ["The most that fits at B is R50."]
  type_radius(tab, "B", "50")
  expect labels(tab) == "A R10, B R50, C R10, D R10"
}

fn saved_radii(tab: BrowserTab) -> List<F64> {
  drawn = saved_job_in(tab).pocket
  drawn.places().map(place => drawn.radius(place))
}

// Many of these pockets have arcs that a drag has squeezed.
test "a typed radius is taken or refused, and no other corner's changes" {
  set_time_limit(120s)
  seed = u32(each(0..30))
  var dice = random.new(seed)
  drawn = random_job(seed).pocket
  tab = open_with(job_for(drawn, cutters: []))
  var expected = saved_radii(tab)
  for _ in 0..3 {
    at = dice.below(expected.size)
    typed = [0.0, 3.175, 8.0, 30.0, 100.0][dice.below(5)]
    type_radius(tab, drawn.places()[at].name(), "{typed}")
    if tab.texts(css(".inspector .danger")) == [""] { expected[at] = typed }
    expect saved_radii(tab) == expected
  }
}

test "a radius that's out of range is refused, and changes nothing" {
  tab = open_tab("/")
  before = walls_in(tab)
  tab.focus("corner C")
  tab.type("Radius of C", each("-1", "100.1"))
  tab.press("enter")
  expect refusal_in(tab) == "A radius has to be from 0 to 100 mm."
  expect walls_in(tab) == before and tab.is_disabled("Undo")
}

test "a radius that isn't a number changes nothing" {
  tab = open_tab("/")
  type_radius(tab, "C", each("", "wide", "NaN", "1e999"))
  expect tab.is_visible("C R1.5") and tab.is_disabled("Undo")
}

test "a corner goes where it's typed, unless its arc would no longer fit" {
  tab = open_example(:plain)
  tab.focus("corner B")
  enter(tab, "X of B", "150.25")
  expect price_in(tab) == "$15.87"
  tab.focus("arc C")
  expect (tab.value("X of C"), tab.value("Y of C")) == ("140", "80")
  enter(tab, "X of C", "150.25")
  expect price_in(tab) == "$16.37" and labels(tab) == "A R10, B R10, C R10, D R10"
  before = saved_job_in(tab)
  enter(tab, "Y of C", "30")
  expect refusal_in(tab) == "The arcs at B and C don't fit on their side."
  expect tab.value("Y of C") == "80" and saved_job_in(tab) == before
  tab.click("Undo")
  expect price_in(tab) == "$15.87" and tab.value("X of C") == "140"
  tab.reload()
  expect price_in(tab) == "$15.87"
}

test "an island's middle goes where it's typed, but not into a wall" {
  tab = open_example(:crowded_island)
  tab.focus("island A1")
  expect (tab.value("X of island 1"), tab.value("Y of island 1")) == ("57", "41")
  enter(tab, "Y of island 1", "30")
  expect refusal_in(tab) == "Walls can't touch or cross." and tab.value("Y of island 1") == "41"
  enter(tab, "Y of island 1", "43.1")
  expect tab.texts(css(".price strong, .sequence strong")) == ["$29.37", "Ø16", "Ø10"]
  enter(tab, "Y of island 1", "49.1")
  expect tab.texts(css(".price strong, .sequence strong")) == ["$19.83", "Ø16"]
  tab.focus("corner A1")
  expect (tab.value("X of A1"), tab.value("Y of A1")) == ("34", "28.1")
  tab.focus("island A2")
  enter(tab, "X of island 2", "115.0625")
  expect (tab.value("X of island 2"), tab.value("Y of island 2")) == ("115.0625", "53")
}

test "a position that's off the block, isn't a number or is the same changes nothing" {
  tab = open_tab("/")
  tab.focus("corner C")
  (typed, message) = each(
    ("160.001", "A corner can't leave the block."),
    ("-1", "A corner can't leave the block."),
    ("148.0", ""),
    ("", ""),
    ("NaN", ""),
  )
  enter(tab, "X of C", typed)
  expect refusal_in(tab) == message and tab.is_disabled("Undo")
  tab.focus("Y of C")
  expect tab.value("X of C").to_float() == 148.0
}

test "a corner is added in the middle of the picked side" {
  tab = open_example(:plain)
  tab.focus("side B")
  tab.click("Add a corner")
  expect labels(tab) == "A R10, B R10, C R8, D R10, E R10"
  expect figure_of(tab, `[aria-label="side C"]`).points() == [Vec(140, 50), Vec(140, 70)]
}

test "a twenty-seventh corner is refused" {
  bottom = List.filled_by(24, i => "{20 + 5 * i} 20 0").join("; ")
  tab = open_part("block 160 100; depth 18; pocket; {bottom}; 135 80 0; 20 80 0")
  before = saved_job_in(tab)
  tab.focus("side Y")
  tab.click("Add a corner")
  expect refusal_in(tab) == "An outline can have up to 26 corners." and saved_job_in(tab) == before
}

test "corners can be removed until three are left" {
  tab = open_example(:plain)
  tab.focus("corner B")
  tab.click("Remove corner")
  drawn = picture_in(tab)
  expect drawn.paint_at(Vec(120, 30)) == "block" and drawn.walls.fills(Vec(40, 70))
  tab.focus("corner A")
  tab.click("Remove corner")
  expect tab.is_visible("An outline needs at least three corners.") and picture_in(tab) == drawn
}

test "a corner stays if the wall would cut through an island without it" {
  tab = open_tab("/")
  before = walls_in(tab)
  tab.focus("corner B")
  tab.click("Remove corner")
  expect refusal_in(tab) == "Walls can't touch or cross."
  expect walls_in(tab) == before and tab.is_disabled("Undo")
}

test "the picked island is removed, and its place is milled" {
  tab = open_tab("/")
  tab.focus("island A2")
  tab.click("Remove island")
  drawn = picture_in(tab)
  expect drawn.paint_at(Vec(50, 39)) == "#2f6f9f" and drawn.paint_at(Vec(111, 49)) == "block"
}

test "an island that's added is left standing, and Undo lets go of it" {
  tab = open_example(:plain)
  tab.click("Add an island")

  // This is the first place that's 24 mm from the walls.
  expect picture_in(tab).paint_at(Vec(44, 44)) == "block"
  tab.focus("corner D1")
  expect tab.value("Radius of D1") == "4"
  tab.click("Undo")
  expect picture_in(tab).paint_at(Vec(44, 44)) == "#2f6f9f" and not tab.is_visible("Remove corner")
}

test "a seventh island is refused" {
  tab = open_example(:plain)
  for _ in 0..7 { tab.click("Add an island") }
  expect tab.count(css(".grab-island")) == 6
  expect tab.texts(css(".inspector .danger")) == ["A pocket can have up to six islands."]
}
