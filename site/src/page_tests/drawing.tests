// What the drawing shows: its shading, marks, rings and names, on any block and in any window.
import math { pi }
import test_tabs { BrowserTab, css, open_tab }
import ../geometry/vec { Vec }
import ../part/outline { Outline }
import ../part/pocket { Pocket }
import ../planning/fixtures { job_for }
import ../samples { Sample }
import ./screen {
  allow, any_block, drawing, each_of, enter, figure_of, open_example, open_on, open_with,
  picture_in, rings, type_radius,
}

with test_tabs

const blue = "#2f6f9f"
const green = "#4fd1b5"
const amber = "#ffb02e"

// A cutter of radius r gets to within 0.29 r of both walls of a square corner. For the Ø16, the Ø6
// and the Ø3, that's 2.34, 0.88 and 0.44 mm.
fn paints_toward_c(tab: BrowserTab) -> List<Text> {
  drawn = picture_in(tab)
  [2.4, 2.3, 0.9, 0.85, 0.46, 0.42].map(short => drawn.paint_at(Vec(148, 88) - short))
}

test "each part of a corner has the color of the first cutter that gets there" {
  tab = open_tab("/")
  expect paints_toward_c(tab) == [blue, green, green, amber, amber, "block"]
  expect rings(tab, "forced") == [Vec(147.6, 87.6)] and rings(tab, "out-of-reach").is_empty()
  type_radius(tab, "C", "0")
  expect paints_toward_c(tab) == [blue, green, green, amber, amber, "missed"]
  expect rings(tab, "out-of-reach") == [Vec(148, 88)]
}

test "metal that no cutter reaches is marked" {
  tab = open_tab("/")
  expect tab.count(css(".missed")) == 0
  tab.click("Examples")
  tab.click("Too deep for the small cutters")
  expect tab.texts(css(".sequence strong")) == ["Ø16", "Ø10"]
  expect tab.count(css(".missed")) == 1 and tab.count(css(".ring.out-of-reach")) == 2
}

test "metal that the plan skips is bare, with no red ring" {
  tab = open_tab("/")
  allow(tab, "2")
  expect paints_toward_c(tab) == [blue, amber, amber, "bare", "bare", "block"]
  expect rings(tab, "forced") == [Vec(147.6, 87.6)] and rings(tab, "out-of-reach").is_empty()
  allow(tab, "14")
  expect paints_toward_c(tab) == [blue, "bare", "bare", "bare", "bare", "block"]
  expect picture_in(tab).paint_at(Vec(146.5, 86.5)) == "bare"
  expect tab.count(css(".missed, .ring")) == 0 and tab.count(css(".sweep ~ .bare")) == 0
  expect tab.count(css(".track")) == 1
}

test "a gap that the plan skips is bare" {
  tab = open_example(:crowded_island)
  allow(tab, "358")
  drawn = picture_in(tab)
  expect [Vec(40, 13), Vec(57, 16), Vec(74, 19)].all(point => drawn.paint_at(point) == "bare")
  expect tab.count(css(".missed, .ring")) == 0
}

test "metal that no cutter reaches stays red and ringed, even within the allowance" {
  tab = open_tab("/")
  type_radius(tab, "C", "0")
  unreachable = picture_in(tab).missed
  allow(tab, "14")
  expect tab.texts(css(".verdict p"))
    == ["$18.50 for 9.3 min", "13.5 mm² stays, within the allowance."]
  expect paints_toward_c(tab) == [blue, "bare", "bare", "bare", "bare", "missed"]
  expect picture_in(tab).missed == unreachable and rings(tab, "out-of-reach") == [Vec(148, 88)]
}

test "the mark covers just the corner that's missed, and its area is reported" {
  tab = open_example(:plain)
  enter(tab, "Depth, mm", "40")
  type_radius(tab, "B", "0")

  // Only the Ø16 is long enough. The skin takes 0.017 mm off the 12.6 mm curve that it leaves.
  missed = picture_in(tab).missed
  expect missed.area().is_near((1.0 - pi / 4.0) * 64.0 - 0.017 * 12.6, 0.05)
  expect missed.points().all(point => 132.0 <= point.x <= 140.0 and 20.0 <= point.y <= 28.0)
  expect rings(tab, "out-of-reach") == [Vec(140, 20)]
  expect tab.texts(css(".finding")) == ["No cutter reaches 13.5 mm². See corner B."]
}

test "a gap that's too narrow for every cutter is marked, and ringed in its middle" {
  tab = open_example(:crowded_island)
  enter(tab, "Depth, mm", "30")
  expect picture_in(tab).paint_at(Vec(57, 16)) == "missed"
  expect rings(tab, "out-of-reach") == [Vec(57, 16)]
  expect tab.count(css(".missed ~ .halo + .ring.out-of-reach")) == 1
  expect tab.attribute(css(".halo"), "cx") == tab.attribute(css(".ring.out-of-reach"), "cx")
  expect tab.has_text(css(".finding.out-of-reach"), "See the gap near A1.")
}

test "an amber ring has a dark rim under it" {
  tab = open_example(:crowded_island)
  expect rings(tab, "forced") == [Vec(57, 16)] and tab.count(css(".rim + .ring.forced")) == 1
  for name in ["cx", "cy", "r"] {
    expect tab.attribute(css(".rim"), name) == tab.attribute(css(".ring.forced"), name)
  }
}

test "the key explains red and bare metal, both rings and the thin lines" {
  expect open_tab("/").texts(css(".key li")) == [
    "Red metal: no cutter reaches it",
    "Bare metal: stays, within the allowance",
    "Red ring: where metal is left",
    "Amber ring: forces a slower cutter",
    "Thin lines: where a cutter's center goes",
  ]
}

test "every corner that's missed has its own ring" {
  expect rings(open_example(:sharp_corners), "out-of-reach")
    == [Vec(12, 12), Vec(120, 12), Vec(150, 88), Vec(12, 88), Vec(56, 46)]
}

test "when no cutter is long enough, the whole floor is marked but not its islands" {
  tab = open_tab("/")
  enter(tab, "Depth, mm", "48.001")
  drawn = picture_in(tab)
  expect drawn.sweeps.is_empty() and drawn.missed == drawn.walls
  expect [Vec(80, 20), Vec(111, 49), Vec(50, 39), Vec(20, 80)].map(point => drawn.paint_at(point))
    == ["missed", "block", "block", "block"]
}

// Picture.paint_at takes this order for granted.
test "the marks are hatched in red, under the sweeps at first and then over them" {
  tab = open_example(:too_deep)
  for mark in [".uncut", ".missed"] { expect tab.attribute(css(mark), "fill") == "url(#hatch)" }

  expect tab.attribute(css("#hatch > :first-child"), "fill") == "#f0303c"
  expect tab.count(css(".uncut ~ .sweep")) == 2 and tab.count(css(".walls ~ .missed")) == 1
  expect tab.count(css(".missed ~ .sweep")) == 0
}

// This goes by where the browser itself puts things.
test "the mark and its ring are on the block, at the corner that's missed" {
  tab = open_tab("/")
  type_radius(tab, "C", "0")
  block = tab.bounding_box(css("#drawing .block"))
  scale = block.width / 160.0
  for mark in [".missed", ".ring.out-of-reach"] {
    found = tab.bounding_box(css(mark))
    middle = Vec(found.x + found.width / 2.0 - block.x, found.y + found.height / 2.0 - block.y)
    expect (middle / scale).distance(Vec(148, 100.0 - 88.0)) < 1.0
  }
}

test "on a phone, the zoom buttons don't hide a corner that's missed" {
  tab = open_example(:too_deep)
  tab.resize(390, 800)
  for ring in tab.bounding_boxes(css(".ring.out-of-reach")) {
    expect not ring.overlaps(tab.bounding_box("Show all"))
  }
}

test "at any width, no control or text lies over the drawing, and the page fits" {
  tab = open_example(:too_deep)
  tab.focus("corner C")
  for width in [320, 390, 768, 1000, 1920] {
    tab.resize(width, 900)
    frame = tab.bounding_box(drawing)
    for other in tab.bounding_boxes(css("button, input, select, label, p, h1, h2, .key")) {
      expect not other.overlaps(frame)
    }

    expect not tab.bounding_box("Show all").overlaps(tab.bounding_box(css(".inspector")))
    expect not tab.overflows_horizontally(css("html"))
  }
}

test "the walls that are drawn are the example's, and so is the floor that's marked" {
  sample = Sample.all[each(0..Sample.all.size)]
  (drawn, floor) = (picture_in(open_example(sample)), sample.job().pocket.floor())
  expect drawn.uncut == drawn.walls
  expect drawn.walls.points().all(point => floor.has_edge_within(0.003, point))
  expect drawn.walls.area().is_near(floor.area(), 0.5)
}

test "each sweep has its cutter's width, color and center line" {
  tab = open_example(:sharp_corners)
  sweeps = picture_in(tab).sweeps
  expect tab.texts(css(".sequence strong")) == ["Ø16", "Ø6", "Ø3"]
  expect sweeps.map(sweep => (sweep.width, sweep.color[..]))
    == [(3.0, amber), (6.0, green), (16.0, blue)]
  expect each_of(tab, ".track").map(track => figure_of(tab, track))
    == sweeps.map(sweep => sweep.line)
}

test "each cutter's passes are painted at its width, the smallest underneath" {
  tab = open_tab("/")
  expect tab.count(css(".sweep")) == 3
  expect tab.attribute(css(".uncut + .sweep"), "stroke-width") == "3"
  expect tab.attribute(css(".sweep + .sweep + .sweep"), "stroke-width") == "16"
}

// The picture is the same size with any block.

fn mark_sizes(tab: BrowserTab) -> List<F64> {
  [".ring.out-of-reach", ".grab-corner", "#drawing text", "#drawing"].map(
    mark => tab.bounding_boxes(css(mark))[0].height
  )
}

test "rings, diamonds, names and the picture are as large on the screen with any block" {
  usual = mark_sizes(open_example(:sharp_corners))
  for i, size in mark_sizes(open_on(any_block())) { expect size.is_near(usual[i], 0.6) }
}

test "the block keeps its shape, and fills the picture one way with its marks in sight" {
  block = any_block()
  tab = open_on(block)
  (whole, metal) = (tab.bounding_box(drawing), tab.bounding_box(css(".block")))
  expect (metal.width / metal.height / (block.x / block.y)).is_near(1, 0.01)
  expect max(metal.width / whole.width, metal.height / whole.height) > 0.89
  for box in tab.bounding_boxes(css(".block, .grab-corner, .ring")) {
    expect whole.x <= box.x and box.x + box.width <= whole.x + whole.width
    expect whole.y <= box.y and box.y + box.height <= whole.y + whole.height
  }
}

// The corners' names.

const names = css("#drawing text")

// A line of text is up to a fifth higher than its font's size.
fn check_names(tab: BrowserTab) {
  frame = tab.bounding_box(drawing)
  size = tab.attribute(css("#drawing g[font-size]"), "font-size")?.to_float() else 0.0
  expect size * frame.width / 172.0 >= 10.0
  for box in tab.bounding_boxes(names) {
    expect box.height >= 10.0
    expect frame.x <= box.x and box.x + box.width <= frame.x + frame.width
    expect frame.y <= box.y and box.y + box.height <= frame.y + frame.height
  }
}

test "at any width, names are at least 10 pixels high, and stay in the picture" {
  // The pocket fills the block, or else it's a rhombus that touches the middle of each edge.
  shape = each(
    Outline([(0, 0, 0), (160, 0, 0.25), (160, 100, 12.75), (0, 100, 1)]),
    Outline([(0, 50, 0.25), (80, 0, 0), (160, 50, 10.25), (80, 100, 1)]),
  )
  tab = open_with(job_for(Pocket { outlines: [shape] }))
  for width in [320, 390, 600, 768, 960, 961, 1100, 1280, 1920] {
    tab.resize(width, 900)
    check_names(tab)

    // A ring is painted over a name, and would hide its letter.
    for ring in tab.bounding_boxes(css(".ring.out-of-reach")) {
      expect not tab.bounding_boxes(names).any(box => box.overlaps(ring))
    }
  }
}

test "on any block, names are at least 10 pixels high, and stay in the picture" {
  block = each(Vec(10, 10), Vec(500, 500), Vec(10, 500), Vec(500, 10))
  tab = open_with(job_for(Pocket { outlines: [Outline.box(Vec(0, 0), block, 0.25)], block }))
  for width in [320, 390, 961, 1920] {
    tab.resize(width, 900)
    expect tab.count(names) == 4
    check_names(tab)
  }
}

test "on a phone, no example's names run into one another or a diamond" {
  tab = open_with(Sample.all[each(0..Sample.all.size)].job())
  tab.resize(390, 800)
  check_names(tab)
  boxes = tab.bounding_boxes(names)
  for i, box in boxes {
    expect not (boxes[..i] + tab.bounding_boxes(css(".grab-corner"))).any(
      other => other.overlaps(box)
    )
  }
}

test "missed metal never hides a name, and a name never hides a ring" {
  tab = open_with(Sample.too_deep.job())
  expect tab.count(css(".missed ~ g[font-size] ~ .ring")) == 6
}
