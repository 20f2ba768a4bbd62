// Letting a little metal stay, as a person sees it.
import test_tabs { open_tab }
import ../page_tests/screen {
  allow, allowance_in, choose_example, enter, load_text, outcome_in, price_in, text_in,
}

with test_tabs

test "an example keeps the allowance, which may cover a whole gap" {
  tab = open_tab("/")
  allow(tab, "358")
  choose_example(tab, :crowded_island)
  expect allowance_in(tab) == "358"
  expect outcome_in(tab) == "$18.77 357.7 mm² stays, within the allowance. Ø16"
  allow(tab, "357")
  expect outcome_in(tab) == "$25.30 304.4 mm² stays, within the allowance. Ø16 Ø10"
  allow(tab, "304")
  expect outcome_in(tab) == "$50.57 Ø16 Ø6"
}

test "a load keeps the allowance, and a floor that's smaller than it is still cut" {
  tab = open_tab("/")
  allow(tab, "1000")
  load_text(tab, "block 10 10\ndepth 5\npocket\ncircle 5 5 8")
  expect allowance_in(tab) == "1000"
  expect outcome_in(tab) == "$4.60 One cutter clears the whole pocket. Ø6"
  expect text_in(tab) == "block 10 10\ndepth 5\npocket\n1 1 4\n9 1 4\n9 9 4\n1 9 4"
  enter(tab, "Depth, mm", "40")
  expect outcome_in(tab) == "No cutter on hand both reaches the floor and fits the pocket."
}

test "a bad allowance is refused, and changes nothing" {
  tab = open_tab("/")
  allow(tab, "2")
  for text in ["-1", "1001", "1.5", "", "two"] {
    allow(tab, text)
    tab.focus("$ an hour")
    expect price_in(tab) == "$25.70" and allowance_in(tab) == "2"
  }

  expect tab.screen().contains("Leave up to, mm²: This isn't valid.")
  tab.click("Undo")
  expect allowance_in(tab) == "0" and tab.is_disabled("Undo")
}

test "an allowance survives a reload, and a change to it is one step of Undo" {
  tab = open_tab("/")
  allow(tab, "2")
  tab.reload()
  expect allowance_in(tab) == "2" and price_in(tab) == "$25.70"
  allow(tab, "5")
  tab.click("Undo")
  expect allowance_in(tab) == "2" and price_in(tab) == "$25.70" and tab.is_disabled("Undo")
}
