// Copying and loading a part through "Part as text".
import test_tabs { css, open_tab }
import ../geometry/vec { Vec }
import ../planning/fixtures { job_for, mill, tray }
import ../samples { Sample }
import ../text/texts { bracket, with_line }
import ./screen {
  allow, allowance_in, block_in, choose_example, enter, load_text, open_example, open_with,
  outcome_in, price_in, pull, rings, saved_job_in, text_in,
}

with test_tabs

test "a part is loaded, changed as suggested, and sent back" {
  tab = open_tab("/")
  load_text(tab, bracket)
  expect not tab.is_visible("Load") and outcome_in(tab) == "$57.87 Ø16 Ø6"
  expect tab.texts(css(".finding strong")) == ["The Ø6 cutter is forced by corner C."]
  expect tab.texts(css(".suggestions strong, .suggestions span"))
    == ["Round C to R5", "$54.73", "Round C to R8", "$50.20"]
  tab.click("Apply suggestion 2")
  tab.reload()
  corners = "100 55 20\n140 55 20\n140 95 20\n100 95 20"
  expect text_in(tab) == with_line(with_line(bracket, 6, "225 135 8"), 9, corners)
}

test "a load keeps my rate, and is one step of Undo" {
  tab = open_tab("/")
  enter(tab, "$ an hour", "60")
  before = saved_job_in(tab)
  load_text(tab, with_line(bracket.replace(" ", "\t"), 3, "POCKET # rev B") + "\n\n")
  expect tab.value("$ an hour") == "60" and price_in(tab) == "$28.93"
  expect tab.value("Depth, mm") == "20" and block_in(tab) == "240 by 150"
  tab.click("Undo")
  expect saved_job_in(tab) == before and before.pocket == Sample.tight_corner.job().pocket
  expect tab.value("Depth, mm") == "18" and block_in(tab) == "160 by 100"
}

test "a load keeps my cutters and metal, and outlasts a reload" {
  var mine = job_for(tray(1, 2, 3, 4), cutters: [mill(7)])
  mine.metal = :titanium
  tab = open_with(mine)
  load_text(tab, bracket)
  tab.reload()
  expect outcome_in(tab).ends_with(" Ø7")
    and tab.value("Metal") == "titanium"
    and block_in(tab) == "240 by 150"
}

test "a load keeps the allowance, and a floor that's smaller than it is still cut" {
  tab = open_tab("/")
  allow(tab, "1000")
  load_text(tab, "block 10 10\ndepth 5\npocket\ncircle 5 5 8")
  expect allowance_in(tab) == "1000"
  expect outcome_in(tab) == "$4.60 One cutter clears the whole pocket. Ø6"
  expect text_in(tab) == "block 10 10\ndepth 5\npocket\n1 1 4\n9 1 4\n9 9 4\n1 9 4"
  enter(tab, "Depth, mm", "40")
  expect outcome_in(tab) == "No cutter on hand both reaches the floor and fits the pocket."
}

test "a refused text stays in the box, and changes nothing" {
  (text, message) = each(
    (
      with_line(bracket, 1, "block 501 150"),
      "Line 1: A block's width and height have to be from 10 to 500 mm.",
    ),
    (with_line(bracket, 5, "225 15"), "Line 5: A corner needs three numbers: X, Y and its radius."),
    (with_line(bracket, 5, "225 15 1,5"), "Line 5: “1,5” isn't a plain number, such as 12 or 1.5."),
    (with_line(bracket, 5, "241 15 8"), "Line 5: A corner can't leave the block."),
    ("\n" + with_line(bracket, 5, "241 15 8"), "Line 6: A corner can't leave the block."),
    (with_line(bracket, 9, "circle 225 75 20"), "Line 8: Walls can't touch or cross."),
    (
      with_line(bracket, 9, "circle 233 75 10"),
      "Line 8: An island has to stand on the pocket's floor.",
    ),
    (
      with_line(with_line(bracket, 5, "225 15 60"), 6, "225 135 60.1"),
      "Line 3: The arcs at B and C don't fit on their side.",
    ),
  )
  tab = open_tab("/")
  load_text(tab, text)
  expect tab.texts(css(".part-text .danger")) == [message] and tab.value("Text of the part") == text
  tab.click("Close")
  expect price_in(tab) == "$53.97" and tab.is_disabled("Undo")
}

test "a refused text can be mended and loaded without a mouse" {
  tab = open_tab("/")
  wide = with_line(bracket, 5, "225 15 60")
  load_text(tab, with_line(wide, 6, "225 135 60.1"))
  tab.type("Text of the part", with_line(wide, 6, "225 135 60"))
  tab.press("tab")
  expect tab.is_focused("Load")
    and tab.value("Text of the part") == with_line(wide, 6, "225 135 60")
  tab.press("enter")
  expect not tab.is_visible("Load") and tab.is_visible("C R60")
}

test "the box opens afresh on the current part" {
  tab = open_tab("/")
  load_text(tab, "nonsense")
  tab.press("escape")
  choose_example(tab, :plain)
  tab.click("Part as text")
  expect tab.value("Text of the part")
    == "block 160 100\ndepth 18\npocket\n20 20 10\n140 20 10\n140 80 10\n20 80 10"
  expect tab.texts(css(".part-text .danger")).join("") == ""
}

test "a part with a slanted side that's been moved loads elsewhere at the same price" {
  tab = open_tab("/")
  tab.press_in("side D", "up")
  expect price_in(tab) == "$53.87"
  other = open_tab("/", browser: "the designer's")
  load_text(other, text_in(tab))
  expect price_in(other) == "$53.87" and text_in(other) == text_in(tab)
}

test "arcs that a drag has squeezed are written as they're drawn" {
  tab = open_example(:plain)
  pull(tab, Vec(80, 80), Vec(80, 30))
  (text, plan) = (text_in(tab), outcome_in(tab))
  expect text.lines()[3..] == ["20 20 5", "140 20 5", "140 30 5", "20 30 5"]
  load_text(tab, text)
  expect not tab.is_visible("Load") and outcome_in(tab) == plan
}

test "the largest block and the smallest are planned, marked and given islands" {
  tab = open_example(:sharp_corners)
  tab.resize(390, 800)
  ring = css(".ring.out-of-reach")
  usual = tab.bounding_boxes(ring)[0]
  load_text(tab, "block 500 500\ndepth 18\npocket\n10 10 20\n490 10 20\n490 490 0\n10 490 20")
  expect outcome_in(tab) == "$354.20 unfinished No cutter reaches 0.4 mm². See corner C. Ø16 Ø6 Ø3"
  expect rings(tab, "out-of-reach") == [Vec(490, 490)]
  expect tab.bounding_box(ring).width.is_near(usual.width, 0.01)
  expect tab.bounding_boxes(css("#drawing text")).count(box => box.height >= 10.0) == 4
  load_text(tab, "block 500 500\ndepth 18\npocket\ncircle 400 400 100")
  tab.click("Add an island")
  expect tab.count(css(".grab-island")) == 1
  load_text(tab, "block 10 10\ndepth 5\npocket\ncircle 5 5 8")
  expect outcome_in(tab) == "$4.60 One cutter clears the whole pocket. Ø6"
}
