import test_tabs { BrowserTab, css, open_tab, wait }
import ../page_tests/screen {
  drawing, figure_of, labels, open_example, pull, type_radius, walls_in, zoom_in,
}

with test_tabs

// The plain pocket runs from (20, 20) to (140, 80). With sharp corners, its walls are easy to read.
fn open_sharp_box() -> BrowserTab {
  tab = open_example(:plain)
  for corner in ["A", "B", "C", "D"] { type_radius(tab, corner, "0") }
  tab
}

fn corners(tab: BrowserTab) -> Text {
  figure_of(tab, ".walls").chains[0][..4].map(point => "{point.x},{point.y}").join(" ")
}

test "a side is dragged square to itself, as one step for Undo" {
  tab = open_sharp_box()
  tab.point_at(drawing, 140, -50)
  tab.pointer_down()
  tab.point_at(drawing, 135, -55)
  expect corners(tab) == "20,20 135,20 135,80 20,80"
  tab.point_at(drawing, 127.5, -60)
  tab.pointer_up()
  tab.point_at(drawing, 100, -60)
  expect corners(tab) == "20,20 127.5,20 127.5,80 20,80"
  tab.click("Undo")
  expect corners(tab) == "20,20 140,20 140,80 20,80"
}

test "a corner is dragged by its diamond, but not off the block" {
  tab = open_sharp_box()

  // The diamond stands 3.2 mm back from the corner.
  pull(tab, Vec(142.3, 82.3), Vec(132.3, 87.3))
  expect corners(tab) == "20,20 140,20 130,85 20,80"
  pull(tab, Vec(17.7, 17.7), Vec(-3.3, 17.7))
  expect corners(tab) == "20,20 140,20 130,85 20,80"
}

test "a corner that's dragged to the block's edge can be dragged back" {
  tab = open_sharp_box()
  pull(tab, Vec(142.3, 82.3), Vec(162.3, 102.3))
  expect corners(tab) == "20,20 140,20 160,100 20,80"
  pull(tab, Vec(162.3, 102.3), Vec(142.3, 82.3))
  expect corners(tab) == "20,20 140,20 140,80 20,80"
}

test "wherever a pocket meets the block's edge, its diamonds, names and rings stay in sight" {
  tab = open_sharp_box()

  // The pocket fills the block, or else it's a rhombus that touches the middle of each edge.
  ends = each(
    [Vec(0, 0), Vec(160, 0), Vec(160, 100), Vec(0, 100)],
    [Vec(0, 50), Vec(80, 0), Vec(160, 50), Vec(80, 100)],
  )
  for i, end in ends {
    (metal, diamond) = (tab.bounding_box(css(".block")), tab.bounding_boxes(css(".grab-corner"))[i])
    from = Vec(
      diamond.x + diamond.width / 2.0 - metal.x,
      metal.y + metal.height - diamond.y - diamond.height / 2.0,
    ) * (160.0 / metal.width)
    pull(tab, from, from + end - figure_of(tab, ".walls").chains[0][i])
  }

  expect figure_of(tab, ".walls").chains[0][..4] == ends
  frame = tab.bounding_box(drawing)
  for box in tab.bounding_boxes(css(".grab-corner, .ring, #drawing text")) {
    expect frame.x <= box.x and box.x + box.width <= frame.x + frame.width
    expect frame.y <= box.y and box.y + box.height <= frame.y + frame.height
  }
}

test "an arc's drag goes on after the arc has shrunk to nothing" {
  tab = open_example(:plain)
  tab.point_at(drawing, 137.07, -77.07)
  tab.pointer_down()
  tab.point_at(drawing, 145, -85)
  expect labels(tab) == "A R10, B R10, C R0, D R10"
  tab.point_at(drawing, 138.54, -78.54)
  tab.pointer_up()
  expect labels(tab) == "A R10, B R10, C R5, D R10"
}

test "an arc's drag ends when it's let go off the page, after the arc has shrunk to nothing" {
  tab = open_example(:plain)
  tab.resize(1400, 1100)
  tab.point_at(drawing, 137.07, -22.93)
  tab.pointer_down()
  tab.point_at(drawing, 145, -15)
  tab.point_at(drawing, 200, 70)
  tab.pointer_up()
  tab.point_at(drawing, 130, -30)
  expect labels(tab) == "A R10, B R0, C R10, D R10"
}

// A handle that left the page would lose the pointer and the focus.
test "every line and arc keeps its handle, even when a drag leaves it no length" {
  (handle, from, to) =
    each(("arc C", Vec(147.5, 87.5), Vec(152, 92)), ("side D", Vec(74.6, 84.6), Vec(91.6, 67.6)))
  tab = open_tab("/")
  type_radius(tab, "D", "5")
  type_radius(tab, "E", "50")
  handles = tab.count(css(".grab"))
  tab.point_at(drawing, from.x, -from.y)
  tab.pointer_down()
  tab.point_at(drawing, to.x, -to.y)
  expect tab.is_focused(handle) and tab.count(css(".grab")) == handles
  ends = figure_of(tab, "[aria-label='{handle}']").points()
  expect ends.all(point => point == ends[0])
}

test "a sharp corner is rounded by dragging its point inward" {
  tab = open_sharp_box()
  pull(tab, Vec(140, 80), Vec(137.07, 77.07))
  expect labels(tab) == "A R0, B R0, C R10, D R0"
}

test "an island is dragged by as much as the pointer moves" {
  tab = open_tab("/")
  pull(tab, Vec(50, 39), Vec(54, 32.5))
  expect figure_of(tab, `[aria-label="side A2"]`).points() == [Vec(42, 26.5), Vec(66, 26.5)]
}

test "while zoomed in, an island still keeps up with the pointer, and the view stays put" {
  tab = open_tab("/")
  zoom_in(tab)
  frame = tab.bounding_box(drawing)
  pull(tab, Vec(50, 39), Vec(54, 32.5))
  expect figure_of(tab, `[aria-label="side A2"]`).points() == [Vec(42, 26.5), Vec(66, 26.5)]
  expect tab.bounding_box(drawing) == frame
}

test "while zoomed in, dragging the floor moves the view and not the pocket" {
  tab = open_tab("/")
  zoom_in(tab)
  frame = tab.bounding_box(drawing)
  pull(tab, Vec(82, 55), Vec(72, 55))
  expect tab.bounding_box(drawing).x < frame.x and tab.is_disabled("Undo")
}

test "each arrow key moves a corner half a millimeter its own way" {
  tab = open_sharp_box()
  (key, moved) =
    each(("left", "139.5,80"), ("right", "140.5,80"), ("up", "140,80.5"), ("down", "140,79.5"))
  tab.press_in("corner C", key)
  expect corners(tab) == "20,20 140,20 {moved} 20,80" and tab.is_focused("corner C")
}

test "the arrow keys move a side only across itself, and widen or tighten an arc" {
  tab = open_example(:plain)
  for key in ["left", "up", "up", "a"] { tab.press_in("side A", key) }
  expect figure_of(tab, `[aria-label="side A"]`).points() == [Vec(30, 21), Vec(130, 21)]
  tab.press_in("arc C", "left")
  tab.press_in("arc D", "left")
  expect labels(tab) == "A R10, B R10, C R11, D R9"
}

test "the arrow keys widen the arc of an acute corner" {
  tab = open_example(:plain)
  tab.focus("corner B")
  tab.click("Remove corner")

  // The corner at (140, 80) is now B, and is 27° wide.
  tab.press_in("arc B", "left")
  expect labels(tab) == "A R10, B R10.5, C R10"
}

test "while zoomed in, an arrow key moves the handle and not the view" {
  tab = open_tab("/")
  zoom_in(tab)
  tab.focus("island A2")
  wait(1s)
  frame = tab.bounding_box(drawing)
  tab.press("right")
  wait(1s)
  expect figure_of(tab, `[aria-label="side A2"]`).points() == [Vec(38.5, 33), Vec(62.5, 33)]
  expect tab.bounding_box(drawing) == frame
}

test "a second finger neither steers a drag nor ends it" {
  tab = open_tab("/")
  tab.finger_down(drawing, 50, -39)
  tab.finger_down(drawing, 82, -55, finger: 2)
  tab.finger_move(drawing, 52, -39)
  tab.finger_move(drawing, 82, -65, finger: 2)
  tab.finger_up(finger: 2)
  expect tab.is_disabled("Undo")
  tab.finger_move(drawing, 54, -39)
  tab.finger_up()
  expect figure_of(tab, `[aria-label="side A2"]`).points() == [Vec(42, 33), Vec(66, 33)]
}

test "a second finger that lands on a handle doesn't take the drag over" {
  tab = open_tab("/")
  tab.finger_down(drawing, 50, -39)
  tab.finger_move(drawing, 54, -39)

  // These are an island, a side, an arc and a corner's diamond.
  (x, y) = each((111.0, 49.0), (80.0, 12.0), (145.07, 14.93), (13.25, 13.25))
  tab.finger_down(drawing, x, -y, finger: 2)
  tab.finger_up(finger: 2)
  tab.finger_up()
  expect figure_of(tab, `[aria-label="side A2"]`).points() == [Vec(42, 33), Vec(66, 33)]
}

test "a radius that's been typed is kept when a finger picks another corner" {
  tab = open_tab("/")
  tab.focus("corner C")
  tab.type("Radius of C", "5")
  tab.tap("corner A")
  expect tab.is_visible("C R5") and tab.value("Radius of A") == "12"
}

test "whatever has been typed counts as entered once a finger drags" {
  (field, text) = each(
    ("Radius of C", "5"),
    ("X of C", "150"),
    ("Depth, mm", "30"),
    ("$ an hour", "60"),
    ("Diameter of cutter 1", "12"),
    ("Reach of cutter 4", "10"),
  )
  var pages = List<(List<Text>, Text?)>()
  for presses_enter in [true, false] {
    tab = open_tab("/", browser: "{presses_enter}")
    tab.focus("corner C")
    tab.type(field, text)
    if presses_enter { tab.press("enter") }
    tab.finger_down(drawing, 50, -39)
    tab.finger_move(drawing, 54, -39)
    tab.finger_up()
    pages.push((tab.texts(css(".report")), walls_in(tab)))
    expect figure_of(tab, `[aria-label="side A2"]`).points() == [Vec(42, 33), Vec(66, 33)]
  }

  expect pages[0] == pages[1]
}

test "a touch that's interrupted leaves the pocket as it was" {
  tab = open_tab("/")
  before = figure_of(tab, ".walls")
  tab.finger_down(drawing, 50, -39)
  tab.finger_move(drawing, 54, -39)
  expect figure_of(tab, ".walls") != before
  tab.cancel_touch()
  expect figure_of(tab, ".walls") == before and tab.is_disabled("Undo")
}

test "Escape cancels an arc's drag, even after the arc has shrunk to nothing" {
  tab = open_tab("/")
  tab.point_at(drawing, 147.5, -87.5)
  tab.pointer_down()
  tab.point_at(drawing, 152, -92)
  expect tab.is_visible("C R0")
  tab.press("escape")
  tab.pointer_up()
  expect tab.is_visible("C R1.5") and tab.is_disabled("Undo")
}
