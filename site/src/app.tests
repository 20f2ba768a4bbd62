import test_tabs { css, open_tab }
import ./page_tests/screen { statuses_in }

with test_tabs

test "each cutter's passes are painted at its width, the smallest underneath" {
  tab = open_tab("/")
  expect tab.count(css(".sweep")) == 3
  expect tab.attribute(css(".uncut + .sweep"), "stroke-width") == "3"
  expect tab.attribute(css(".sweep + .sweep + .sweep"), "stroke-width") == "16"
}

test "metal that no cutter reaches is marked" {
  tab = open_tab("/")
  expect tab.count(css(".missed")) == 0
  tab.click("Examples")
  tab.click("Too deep for the small cutters")
  expect tab.texts(css(".sequence strong")) == ["Ø16", "Ø10"]
  expect tab.count(css(".missed")) == 1 and tab.count(css(".ring.out-of-reach")) == 2
}

test "a cutter that's too short is left out until it's given more reach" {
  tab = open_tab("/")
  tab.type("Depth, mm", "24.1")
  tab.press("enter")
  expect statuses_in(tab) == ["Used", "Used", "Too short", "Too short", "Too short"]
  expect tab.count(css(".ring.out-of-reach")) == 1
  tab.type("Reach of cutter 4", "24.1")
  tab.press("enter")
  expect tab.texts(css(".sequence strong")) == ["Ø16", "Ø10", "Ø3"]
  expect tab.count(css(".ring.out-of-reach")) == 0
}

test "a bad diameter is refused, and with no cutters the whole floor is marked" {
  tab = open_tab("/")
  tab.type("Diameter of cutter 1", "0")
  tab.press("enter")
  expect tab.is_visible("Enter from 0.5 to 50 mm.") and tab.is_disabled("Undo")
  for _ in 0..5 { tab.click("Remove cutter 1") }
  expect tab.count(css(".missed")) == 1 and tab.count(css(".sweep")) == 0
}

test "random use never breaks the page" {
  set_time_limit(120s)
  open_tab("/").run_random_steps(60)
}
