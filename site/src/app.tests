import test_tabs { css, open_tab }

with test_tabs

test "each cutter's passes are painted at its width, the smallest underneath" {
  tab = open_tab("/")
  expect tab.count(css(".sweep")) == 3
  expect tab.attribute(css(".uncut + .sweep"), "stroke-width") == "3"
  expect tab.attribute(css(".sweep + .sweep + .sweep"), "stroke-width") == "16"
}
