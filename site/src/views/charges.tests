// Each cutter is charged for the metal that it cuts, and for no other.
import test_tabs { BrowserTab, css }
import ../page_tests/screen { allow, number_in, open_part, price_in }

with test_tabs

// The slot is 2 mm wide, and runs from x = 80 to `end`.
fn open_slot(end: Int, last_radius: Str = "8") -> BrowserTab {
  open_part(
    "block 200 100; depth 18; pocket; 10 10 8; 80 10 8; 80 49 0; {end} 49 1; {end} 51 1; 80 51 0; "
      + "80 90 8; 10 90 {last_radius}"
  )
}

fn minutes_in(tab: BrowserTab) -> List<F64> {
  tab.texts(css(".sequence span")).map(time => number_in(time, unit: " min"))
}

test "a slot that no cutter enters costs the same, however long it is" {
  tab = open_slot(180)
  expect tab.texts(css(".sequence strong")) == ["Ø16", "Ø3"] and tab.is_visible("unfinished")
  expect tab.is_visible("No cutter reaches 199.0 mm².")
  price = price_in(tab)
  expect minutes_in(tab)[1] < 13.0 and number_in(price, unit: "$") < 40.0
  for end in [140, 90] { expect price_in(open_slot(end)) == price }
}

test "metal that's allowed to stay isn't charged for" {
  tab = open_slot(180, last_radius: "1.5")
  allow(tab, "200")
  expect tab.is_visible("199.0 mm² stays, within the allowance.")
  expect not tab.is_visible("unfinished") and number_in(price_in(tab), unit: "$") < 75.0
}

test "a slot is charged to the cutter that clears it, and not to the one before" {
  tab = open_part(
    "block 200 100; depth 18; pocket; 10 10 8; 80 10 8; 80 46 0; 180 46 4; 180 54 4; 80 54 0; "
      + "80 90 8; 10 90 8"
  )
  expect tab.texts(css(".sequence strong")) == ["Ø16", "Ø6"]
  expect minutes_in(tab)[0] < 6.8 and 28.0 <= minutes_in(tab)[1] <= 30.0
}
