// The cutters on hand, and what the page says of each.
import test_tabs { css, open_tab }
import ./screen { enter, open_example, open_part, price_in, statuses_in }

with test_tabs

test "a new cutter is a Ø4 with a reach of 20, and there can be twelve in all" {
  tab = open_tab("/")
  tab.click("Add a cutter")
  expect tab.value("Diameter of cutter 6") == "4" and tab.value("Reach of cutter 6") == "20"
  expect statuses_in(tab)[5] == "Not needed" and price_in(tab) == "$53.97"
  for _ in 0..6 { tab.click("Add a cutter") }
  expect statuses_in(tab).size == 12 and tab.is_disabled("Add a cutter")
  tab.click("Remove cutter 12")
  expect tab.is_enabled("Add a cutter")
}

test "a cutter that fits nowhere in the pocket is too wide" {
  tab = open_part("block 100 60; depth 9; pocket; 20 20 6; 80 20 6; 80 32 6; 20 32 6")
  expect statuses_in(tab) == ["Too wide", "Used", "Not needed", "Not needed", "Not needed"]
  expect tab.texts(css(".sequence strong, .sequence small")) == ["Ø10", "689.1 mm², 5 layers"]
  expect tab.texts(css(".price")) == ["$8.43 for 4.2 min"]
}

test "of two cutters of one size the shorter is used, or the first if they're alike" {
  tab = open_example(:plain)
  expect price_in(tab) == "$15.40"
  enter(tab, "Diameter of cutter 2", "16")
  expect statuses_in(tab)[..2] == ["Not needed", "Used"] and price_in(tab) == "$15.40"
  enter(tab, "Reach of cutter 2", "48")
  expect statuses_in(tab)[..2] == ["Used", "Not needed"] and price_in(tab) == "$15.40"
}

test "a cutter that's too short is left out until it's given more reach" {
  tab = open_tab("/")
  tab.type("Depth, mm", "24.1")
  tab.press("enter")
  expect statuses_in(tab) == ["Used", "Used", "Too short", "Too short", "Too short"]
  expect tab.count(css(".ring.out-of-reach")) == 1
  tab.type("Reach of cutter 4", "24.1")
  tab.press("enter")
  expect tab.texts(css(".sequence strong")) == ["Ø16", "Ø10", "Ø3"]
  expect tab.count(css(".ring.out-of-reach")) == 0
}

test "a bad diameter is refused, and with no cutters the whole floor is marked" {
  tab = open_tab("/")
  tab.type("Diameter of cutter 1", "0")
  tab.press("enter")
  expect tab.is_visible("Enter from 0.5 to 50 mm.") and tab.is_disabled("Undo")
  for _ in 0..5 { tab.click("Remove cutter 1") }
  expect tab.count(css(".missed")) == 1 and tab.count(css(".sweep")) == 0
}
