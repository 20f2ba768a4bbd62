// The price and the tool sequence, and whether a job is finished.
import test_tabs { BrowserTab, css, open_tab }
import ../geometry/vec { Vec }
import ./screen {
  allow, allowance_in, enter, number_in, open_example, open_part, outcome_in, price_in, rings,
  statuses_in, type_radius,
}

with test_tabs

// The floor is 120 by 60 mm, less four corners of R10. Each of the Ø16's 4 layers is 1,112 mm of
// clearing and 343 mm of wall at 16 mm a second, and a hop of 2 s. The tool change makes it 462 s.
test "a plain pocket's figures are those worked out by hand" {
  tab = open_example(:plain)
  expect tab.texts(css(".verdict p"))
    == ["$15.40 for 7.7 min", "One cutter clears the whole pocket."]
  expect tab.texts(css(".sequence small")) == ["7114.2 mm², 4 layers"]
  enter(tab, "$ an hour", "60")
  expect tab.texts(css(".price")) == ["$7.70 for 7.7 min"]

  // In aluminum it takes 3 layers, at twice the speed.
  tab.type("Metal", "Aluminum")
  expect tab.texts(css(".price")) == ["$3.87 for 3.9 min"]
}

test "titanium takes more layers than steel, and longer over each" {
  tab = open_example(:plain)
  tab.type("Metal", "Titanium")
  expect tab.texts(css(".sequence strong, .sequence small")) == ["Ø16", "7114.2 mm², 6 layers"]
  expect tab.texts(css(".price")) == ["$47.03 for 23.5 min"]
}

test "a long, slow cutter is passed over for a smaller one, and the corner is still blamed" {
  tab = open_tab("/")
  enter(tab, "Reach of cutter 4", "60")
  enter(tab, "Reach of cutter 5", "18")
  expect tab.texts(css(".price")) == ["$93.80 for 46.9 min"]
  expect tab.texts(css(".sequence strong")) == ["Ø16", "Ø6", "Ø2"]
  expect statuses_in(tab) == ["Used", "Not needed", "Used", "Not needed", "Used"]
  expect tab.texts(css(".finding strong")) == ["The Ø2 cutter is forced by corner C."]
  expect rings(tab, "forced") == [Vec(147.6, 87.6)]
  expect tab.texts(css(".suggestions strong"))
    == ["Round C to R3", "Round C to R5", "Round C to R8"]
  expect tab.texts(css(".suggestions span")) == ["$25.70", "$22.90", "$18.50"]
  tab.click("Remove cutter 4")
  expect tab.texts(css(".price")) == ["$93.80 for 46.9 min"]
}

test "the largest cutter does a plain pocket only for as long as it's the quickest" {
  tab = open_example(:plain)
  enter(tab, "Reach of cutter 1", "100")
  expect tab.texts(css(".price strong, .sequence strong")) == ["$55.63", "Ø16"]
  enter(tab, "Reach of cutter 1", "200")
  expect tab.texts(css(".price strong, .sequence strong")) == ["$67.23", "Ø10"]
  expect tab.count(css(".ring")) == 0 and tab.count(css(".suggestions li")) == 0
}

// With B at Y 16, the Ø10 leaves under a millionth of a mm² there, and the Ø6 leaves nothing.
test "a shallow bend that a cutter on hand can clear is finished" {
  y = each("15.5", "16", "16.5")
  tab = open_part(
    "block 160 100; depth 18; pocket; 20 20 10; 50 {y} 0; 140 20 10; 140 80 10; 20 80 10"
  )
  expect not tab.is_visible("unfinished")
  expect tab.count(css(".missed, .ring.out-of-reach, .finding.out-of-reach")) == 0
  allow(tab, "1")
  expect tab.count(css(".missed, .ring.out-of-reach, .finding.out-of-reach")) == 0
}

// Each cutter is charged for the metal that it cuts, and for no other.

// The slot is 2 mm wide, and runs from x = 80 to `end`.
fn open_slot(end: Int, last_radius: Str = "8") -> BrowserTab {
  open_part(
    "block 200 100; depth 18; pocket; 10 10 8; 80 10 8; 80 49 0; {end} 49 1; {end} 51 1; 80 51 0; "
      + "80 90 8; 10 90 {last_radius}"
  )
}

fn minutes_in(tab: BrowserTab) -> List<F64> {
  tab.texts(css(".sequence span")).map(time => number_in(time, unit: " min"))
}

test "a slot that no cutter enters costs the same, however long it is" {
  tab = open_slot(180)
  expect tab.texts(css(".sequence strong")) == ["Ø16", "Ø3"] and tab.is_visible("unfinished")
  expect tab.is_visible("No cutter reaches 199.0 mm².")
  price = price_in(tab)
  expect minutes_in(tab)[1] < 13.0 and number_in(price, unit: "$") < 40.0
  for end in [140, 90] { expect price_in(open_slot(end)) == price }
}

test "metal that's allowed to stay isn't charged for" {
  tab = open_slot(180, last_radius: "1.5")
  allow(tab, "200")
  expect tab.is_visible("199.0 mm² stays, within the allowance.")
  expect not tab.is_visible("unfinished") and number_in(price_in(tab), unit: "$") < 75.0
}

test "a slot is charged to the cutter that clears it, and not to the one before" {
  tab = open_part(
    "block 200 100; depth 18; pocket; 10 10 8; 80 10 8; 80 46 0; 180 46 4; 180 54 4; 80 54 0; "
      + "80 90 8; 10 90 8"
  )
  expect tab.texts(css(".sequence strong")) == ["Ø16", "Ø6"]
  expect minutes_in(tab)[0] < 6.8 and 28.0 <= minutes_in(tab)[1] <= 30.0
}

// Letting a little metal stay.

test "an allowance drops the Ø3 once it covers what the Ø6 leaves" {
  tab = open_tab("/")
  expect allowance_in(tab) == "0"
  allow(tab, "1")
  expect outcome_in(tab) == "$53.97 Ø16 Ø6 Ø3"
  allow(tab, "2")
  expect outcome_in(tab) == "$25.70 1.4 mm² stays, within the allowance. Ø16 Ø6"
  expect tab.texts(css(".finding.forced strong")) == ["The Ø6 cutter is forced by corner C."]
  expect statuses_in(tab) == ["Used", "Not needed", "Used", "Not needed", "Too short"]
}

test "metal that's shown as 13.0 mm² is still over an allowance of 13" {
  tab = open_tab("/")
  for allowance in ["5", "13"] {
    allow(tab, allowance)
    expect outcome_in(tab) == "$22.90 4.8 mm² stays, within the allowance. Ø16 Ø10"
  }

  allow(tab, "14")
  expect outcome_in(tab) == "$18.50 13.0 mm² stays, within the allowance. Ø16"
}

test "the allowance has to cover all four corners together" {
  tab = open_example(:plain)
  for corner in ["A", "B", "C", "D"] { type_radius(tab, corner, "2") }
  allow(tab, "3")
  expect outcome_in(tab) == "$135.93 Ø16 Ø6 Ø3"
  allow(tab, "5")
  expect outcome_in(tab) == "$35.27 4.0 mm² stays, within the allowance. Ø16 Ø6"
}

test "the job is unfinished until the allowance covers what no cutter reaches" {
  tab = open_example(:plain)
  enter(tab, "Depth, mm", "40")
  type_radius(tab, "B", "0")
  (price, report) = (price_in(tab), tab.texts(css(".report")))
  allow(tab, "13")
  expect outcome_in(tab) == "{price} unfinished No cutter reaches 13.5 mm². See corner B. Ø16"
  expect tab.texts(css(".report")) == report
  allow(tab, "14")
  expect outcome_in(tab) == "{price} 13.5 mm² stays, within the allowance. Ø16"
}

test "a sliver that stays is reported too" {
  tab = open_example(:plain)
  type_radius(tab, "B", "7.92")
  allow(tab, "1")
  expect tab.texts(css(".finding")) == ["Under 0.1 mm² stays, within the allowance."]
}
