// The cutters on hand, and what the page says of each.
import test_tabs { css, open_tab }
import ./screen { enter, open_example, open_part, price_in, statuses_in }

with test_tabs

test "a new cutter is a Ø4 with a reach of 20, and there can be twelve in all" {
  tab = open_tab("/")
  tab.click("Add a cutter")
  expect tab.value("Diameter of cutter 6") == "4" and tab.value("Reach of cutter 6") == "20"
  expect statuses_in(tab)[5] == "Not needed" and price_in(tab) == "$53.97"
  for _ in 0..6 { tab.click("Add a cutter") }
  expect statuses_in(tab).size == 12 and tab.is_disabled("Add a cutter")
  tab.click("Remove cutter 12")
  expect tab.is_enabled("Add a cutter")
}

test "a cutter that fits nowhere in the pocket is too wide" {
  tab = open_part("block 100 60; depth 9; pocket; 20 20 6; 80 20 6; 80 32 6; 20 32 6")
  expect statuses_in(tab) == ["Too wide", "Used", "Not needed", "Not needed", "Not needed"]
  expect tab.texts(css(".sequence strong, .sequence small")) == ["Ø10", "689.1 mm², 5 layers"]
  expect tab.texts(css(".price")) == ["$8.43 for 4.2 min"]
}

test "of two cutters of one size the shorter is used, or the first if they're alike" {
  tab = open_example(:plain)
  expect price_in(tab) == "$15.40"
  enter(tab, "Diameter of cutter 2", "16")
  expect statuses_in(tab)[..2] == ["Not needed", "Used"] and price_in(tab) == "$15.40"
  enter(tab, "Reach of cutter 2", "48")
  expect statuses_in(tab)[..2] == ["Used", "Not needed"] and price_in(tab) == "$15.40"
}

test "a depth or a reach is refused just beyond its range, and accepted at either end" {
  (field, beyond, ends) = each(
    ("Depth, mm", ["0.09", "200.1"], ["0.1", "200"]),
    ("Reach of cutter 1", ["0.9", "200.1"], ["1", "200"]),
  )
  end = each(0, 1)
  tab = open_tab("/")
  before = tab.value(field)
  enter(tab, field, beyond[end])
  expect tab.is_visible("Enter from {ends[0]} to {ends[1]} mm.")
  expect tab.value(field) == before and tab.is_disabled("Undo")
  enter(tab, field, ends[end])
  expect tab.value(field) == ends[end] and tab.is_enabled("Undo")
}

test "a rate is a whole number from 1 to 10,000" {
  tab = open_tab("/")
  for rate in ["0", "10001", "60.5"] {
    enter(tab, "$ an hour", rate)
    expect price_in(tab) == "$53.97" and tab.is_disabled("Undo")
  }

  enter(tab, "$ an hour", "1")
  expect price_in(tab) == "$0.45"
  enter(tab, "$ an hour", "10000")
  expect price_in(tab) == "$4497.22"
}
