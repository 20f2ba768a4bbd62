// Letting a little metal stay, as a person sees it.
import test_tabs { css, open_tab }
import ../page_tests/screen {
  allow, allowance_in, choose_example, enter, load_text, open_example, outcome_in, price_in,
  statuses_in, text_in, type_radius,
}

with test_tabs

test "an allowance drops the Ø3 once it covers what the Ø6 leaves" {
  tab = open_tab("/")
  expect allowance_in(tab) == "0"
  allow(tab, "1")
  expect outcome_in(tab) == "$53.97 Ø16 Ø6 Ø3"
  allow(tab, "2")
  expect outcome_in(tab) == "$25.70 1.4 mm² stays, within the allowance. Ø16 Ø6"
  expect tab.texts(css(".finding.forced strong")) == ["The Ø6 cutter is forced by corner C."]
  expect statuses_in(tab) == ["Used", "Not needed", "Used", "Not needed", "Too short"]
}

test "metal that's shown as 13.0 mm² is still over an allowance of 13" {
  tab = open_tab("/")
  for allowance in ["5", "13"] {
    allow(tab, allowance)
    expect outcome_in(tab) == "$22.90 4.8 mm² stays, within the allowance. Ø16 Ø10"
  }

  allow(tab, "14")
  expect outcome_in(tab) == "$18.50 13.0 mm² stays, within the allowance. Ø16"
}

test "suggestions are priced with the allowance" {
  tab = open_tab("/")
  allow(tab, "2")
  expect tab.texts(css(".suggestions strong, .offer"))
    == ["Round C to R5", "$22.90 saves $2.80", "Round C to R8", "$18.50 saves $7.20"]
  tab.click("Apply suggestion 2")
  expect outcome_in(tab) == "$18.50 One cutter clears the whole pocket. Ø16"
}

test "a suggestion is unfinished only if it would leave more than the allowance" {
  tab = open_example(:crowded_island)
  enter(tab, "Depth, mm", "30")
  type_radius(tab, "C", "0")

  // The Ø10 leaves 304.4 mm² in the gap, and 5.2 at C.
  allow(tab, "304")
  expect tab.texts(css(".offer")) == ["$41.30 same price unfinished"]
  allow(tab, "305")
  expect tab.texts(css(".price")) == ["$41.30 for 20.6 min, unfinished"]
  expect tab.texts(css(".offer")) == ["$41.30 same price"]
  tab.click("Apply suggestion 1")
  expect outcome_in(tab) == "$41.30 304.4 mm² stays, within the allowance. Ø16 Ø10"
}

test "the allowance has to cover all four corners together" {
  tab = open_example(:plain)
  for corner in ["A", "B", "C", "D"] { type_radius(tab, corner, "2") }
  allow(tab, "3")
  expect outcome_in(tab) == "$135.93 Ø16 Ø6 Ø3"
  allow(tab, "5")
  expect outcome_in(tab) == "$35.27 4.0 mm² stays, within the allowance. Ø16 Ø6"
}

test "an example keeps the allowance, which may cover a whole gap" {
  tab = open_tab("/")
  allow(tab, "358")
  choose_example(tab, :crowded_island)
  expect allowance_in(tab) == "358"
  expect outcome_in(tab) == "$18.77 357.7 mm² stays, within the allowance. Ø16"
  allow(tab, "357")
  expect outcome_in(tab) == "$25.30 304.4 mm² stays, within the allowance. Ø16 Ø10"
  allow(tab, "304")
  expect outcome_in(tab) == "$50.57 Ø16 Ø6"
}

test "a load keeps the allowance, and a floor that's smaller than it is still cut" {
  tab = open_tab("/")
  allow(tab, "1000")
  load_text(tab, "block 10 10\ndepth 5\npocket\ncircle 5 5 8")
  expect allowance_in(tab) == "1000"
  expect outcome_in(tab) == "$4.60 One cutter clears the whole pocket. Ø6"
  expect text_in(tab) == "block 10 10\ndepth 5\npocket\n1 1 4\n9 1 4\n9 9 4\n1 9 4"
  enter(tab, "Depth, mm", "40")
  expect outcome_in(tab) == "No cutter on hand both reaches the floor and fits the pocket."
}

test "the job is unfinished until the allowance covers what no cutter reaches" {
  tab = open_example(:plain)
  enter(tab, "Depth, mm", "40")
  type_radius(tab, "B", "0")
  (price, report) = (price_in(tab), tab.texts(css(".report")))
  allow(tab, "13")
  expect outcome_in(tab) == "{price} unfinished No cutter reaches 13.5 mm². See corner B. Ø16"
  expect tab.texts(css(".report")) == report
  allow(tab, "14")
  expect outcome_in(tab) == "{price} 13.5 mm² stays, within the allowance. Ø16"
}

test "a sliver that stays is reported too" {
  tab = open_example(:plain)
  type_radius(tab, "B", "7.92")
  allow(tab, "1")
  expect tab.texts(css(".finding")) == ["Under 0.1 mm² stays, within the allowance."]
}

test "a bad allowance is refused, and changes nothing" {
  tab = open_tab("/")
  allow(tab, "2")
  for text in ["-1", "1001", "1.5", "", "two"] {
    allow(tab, text)
    tab.focus("$ an hour")
    expect price_in(tab) == "$25.70" and allowance_in(tab) == "2"
  }

  expect tab.screen().contains("Leave up to, mm²: This isn't valid.")
  tab.click("Undo")
  expect allowance_in(tab) == "0" and tab.is_disabled("Undo")
}

test "an allowance survives a reload, and a change to it is one step of Undo" {
  tab = open_tab("/")
  allow(tab, "2")
  tab.reload()
  expect allowance_in(tab) == "2" and price_in(tab) == "$25.70"
  allow(tab, "5")
  tab.click("Undo")
  expect allowance_in(tab) == "2" and price_in(tab) == "$25.70" and tab.is_disabled("Undo")
}
