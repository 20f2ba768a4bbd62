// Moving handles with the arrow keys, and getting to their controls without a mouse.
import test_tabs { BrowserTab, css, open_tab, wait }
import ../geometry/vec { Vec }
import ./screen {
  corners_in, drawing, figure_of, labels, open_example, open_sharp_box, picked_in, refusal_in,
  walls_in, zoom_in,
}

with test_tabs

test "each arrow key moves a corner half a millimeter its own way" {
  tab = open_sharp_box()
  (key, moved) =
    each(("left", "139.5,80"), ("right", "140.5,80"), ("up", "140,80.5"), ("down", "140,79.5"))
  tab.press_in("corner C", key)
  expect corners_in(tab) == "20,20 140,20 {moved} 20,80" and tab.is_focused("corner C")
}

test "the arrow keys move a side only across itself, and widen or tighten an arc" {
  tab = open_example(:plain)
  for key in ["left", "up", "up", "a"] { tab.press_in("side A", key) }
  expect figure_of(tab, `[aria-label="side A"]`).points() == [Vec(30, 21), Vec(130, 21)]
  tab.press_in("arc C", "left")
  tab.press_in("arc D", "left")
  expect labels(tab) == "A R10, B R10, C R11, D R9"
}

test "the arrow keys widen the arc of an acute corner" {
  tab = open_example(:plain)
  tab.focus("corner B")
  tab.click("Remove corner")

  // The corner at (140, 80) is now B, and is 27° wide.
  tab.press_in("arc B", "left")
  expect labels(tab) == "A R10, B R10.5, C R10"
}

test "while zoomed in, an arrow key moves the handle and not the view" {
  tab = open_tab("/")
  zoom_in(tab)
  tab.focus("island A2")
  wait(1s)
  frame = tab.bounding_box(drawing)
  tab.press("right")
  wait(1s)
  expect figure_of(tab, `[aria-label="side A2"]`).points() == [Vec(38.5, 33), Vec(62.5, 33)]
  expect tab.bounding_box(drawing) == frame
}

test "the arrow keys stop an island short of a wall, and the next good move clears the refusal" {
  tab = open_tab("/")
  tab.click("Examples")
  tab.click("An island near a wall")

  // The island is 8 mm from the wall.
  for _ in 0..15 { tab.press_in("island A1", "down") }
  nearest = walls_in(tab)
  expect refusal_in(tab) == ""
  tab.press("down")
  expect refusal_in(tab) == "Walls can't touch or cross." and walls_in(tab) == nearest
  tab.press("up")
  expect refusal_in(tab) == "" and walls_in(tab) != nearest
  tab.click("Undo")
  expect walls_in(tab) == nearest
}

// Presses Enter on a handle, and then Tab until a control under the drawing has the focus.
fn go_to_controls(tab: BrowserTab, handle: Str) {
  tab.press_in(handle, "enter")
  for _ in 0..80 {
    if tab.count(css(".inspector :focus")) > 0 { return }
    tab.press("tab")
  }
}

test "a corner's radius can be typed without a mouse" {
  tab = open_tab("/")
  go_to_controls(tab, "corner C")
  expect tab.texts(css(".inspector label")) == ["Radius of C", "X of C", "Y of C"]
    and tab.is_focused("Radius of C")
}

test "from every sort of handle, the keyboard gets to the controls that it picked" {
  tab = open_tab("/")
  for handle in ["side A", "arc B", "corner F", "island A1", "arc C1", "island A2", "side C2"] {
    tab.focus(handle)
    controls = tab.texts(css(".inspector"))
    go_to_controls(tab, handle)
    expect tab.count(css(".inspector :focus")) == 1 and tab.texts(css(".inspector")) == controls
    expect picked_in(tab) == handle
  }

  expect tab.is_disabled("Undo")
}
