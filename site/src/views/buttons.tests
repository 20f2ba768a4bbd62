// A button acts on what was beside it when it was pressed, or changes nothing.
import test_tabs { css, open_tab }
import ./screen { labels }

with test_tabs

const withdrawn = "“Round C to R3” is no longer suggested, so it wasn't applied."

test "Apply says so when what I'd typed has withdrawn its offer" {
  (field, text) = each(("Leave up to, mm²", "2"), ("Depth, mm", "30"))
  tab = open_tab("/")
  tab.type(field, text)
  expect tab.texts(css(".suggestions strong"))[0] == "Round C to R3"
  if each(true, false) { tab.click("Apply suggestion 1") } else { tab.tap("Apply suggestion 1") }
  expect labels(tab) == "A R12, B R10, C R1.5, D R14, E R12, F R10"
  expect tab.is_visible(withdrawn) and tab.value(field) == text
  tab.click("Undo")
  expect tab.value(field) != text and tab.is_disabled("Undo")
}

test "Apply makes its own change when what I'd typed has moved its offer up the list" {
  tab = open_tab("/")
  tab.type("Leave up to, mm²", "2")
  tab.click("Apply suggestion 2")
  expect tab.is_visible("C R5") and tab.value("Leave up to, mm²") == "2"
  tab.click("Undo")
  expect tab.is_visible("C R1.5") and tab.value("Leave up to, mm²") == "2"
}
