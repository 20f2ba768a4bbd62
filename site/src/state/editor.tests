import test_tabs { BrowserTab, css, open_tab }
import ../views/screen { enter, type_radius }

with test_tabs

fn walls(tab: BrowserTab) -> Text? { tab.attribute(css(".walls"), "d") }

fn refusal_in(tab: BrowserTab) -> Text { tab.texts(css(".inspector .danger")).join("") }

test "a radius that's out of range is refused, and changes nothing" {
  tab = open_tab("/")
  before = walls(tab)
  tab.focus("corner C")
  tab.type("Radius of C", each("-1", "100.1"))
  tab.press("enter")
  expect refusal_in(tab) == "A radius has to be from 0 to 100 mm."
  expect walls(tab) == before and tab.is_disabled("Undo")
}

test "a corner stays if the wall would cut through an island without it" {
  tab = open_tab("/")
  before = walls(tab)
  tab.focus("corner B")
  tab.click("Remove corner")
  expect refusal_in(tab) == "Walls can't touch or cross."
  expect walls(tab) == before and tab.is_disabled("Undo")
}

test "the arrow keys stop an island short of a wall, and the next good move clears the refusal" {
  tab = open_tab("/")
  tab.click("Examples")
  tab.click("An island near a wall")

  // The island is 8 mm from the wall.
  for _ in 0..15 { tab.press_in("island A1", "down") }
  nearest = walls(tab)
  expect refusal_in(tab) == ""
  tab.press("down")
  expect refusal_in(tab) == "Walls can't touch or cross." and walls(tab) == nearest
  tab.press("up")
  expect refusal_in(tab) == "" and walls(tab) != nearest
  tab.click("Undo")
  expect walls(tab) == nearest
}

test "a drag that ends in a wall keeps its last sound shape" {
  tab = open_tab("/")
  before = walls(tab)
  tab.point_at(css("#drawing"), 111, -49)
  tab.pointer_down()
  tab.point_at(css("#drawing"), 120, -49)
  sound = walls(tab)
  tab.point_at(css("#drawing"), 140, -49)
  expect sound != before and walls(tab) == sound
  tab.pointer_up()
  expect walls(tab) == sound and refusal_in(tab) == ""
  tab.click("Undo")
  expect walls(tab) == before
  tab.click("Redo")
  expect walls(tab) == sound
}

test "a pocket and its cutters are still there after a reload" {
  tab = open_tab("/")
  type_radius(tab, "C", "5")
  enter(tab, "Diameter of cutter 2", "9.525")
  tab.reload()
  expect tab.is_visible("C R5") and tab.value("Diameter of cutter 2") == "9.525"
}
