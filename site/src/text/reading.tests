import random
import ../samples { Sample }
import ./texts { bracket, with_line }

fn load(text: Str) -> Job { loaded(Sample.plain.job(), text) }

fn refusal_of(text: Str) -> Text {
  _ = load(text) catch refusal { return refusal.message() }
  ""
}

test "a text gives its block, its depth and its corners, and a circle becomes four" {
  order = load(bracket)
  expect order.depth == 20_000 and order.pocket.block == Vec(240, 150)
  expect order.pocket.outlines == [
    Outline([(15.25, 15, 8), (225, 15, 8), (225, 135, 3), (15.25, 135, 8)]),
    Outline([(100, 55, 20), (140, 55, 20), (140, 95, 20), (100, 95, 20)]),
  ]
}

test "capitals, tabs, blank lines, comments and line endings don't matter" {
  expect load(
    each(
      bracket.upper_ascii(),
      bracket.replace(" ", " \t "),
      bracket.replace("\n", "\r\n"),
      "\n# Ø16, rev B\n" + bracket.replace("\n", "#1,5 # island\n \t\n  ") + "\n\n",
      with_line(bracket, 5, "0225.000 15. 8.0"),
    )
  ) == load(bracket)
}

test "corners keep their order, whichever way they run, and all their decimals" {
  text = "block 10 500\ndepth .1\npocket\n0 0 0\n0 500 .5\n10 500 1.23456789\n10 0 0"
  expect load(text).pocket.outlines
    == [Outline([(0, 0, 0), (0, 500, 0.5), (10, 500, 1.23456789), (10, 0, 0)])]
  expect load(text).depth == 100 and load(with_line(text, 2, "depth 200")).depth == 200_000
}

test "a circle can reach the block's edge" {
  tenths = each(100..200)
  (width, x, diameter) = (F64(tenths) / 10.0, F64(tenths - 31) / 10.0, 6.2)
  text = "block {width} 20\ndepth 5\npocket\ncircle {x} 3.1 {diameter}"
  expect load(text).pocket.outlines[0].point(1) == Vec(width, 0)
}

test "a line that can't be read, is out of range or leaves the block is named" {
  (number, line, problem) = each(
    (1, "depth 20", "The block's width and height come first, as in “block 160 100”."),
    (1, "block 240 150 20", "The block's width and height come first, as in “block 160 100”."),
    (1, "block 501 150", "A block's width and height have to be from 10 to 500 mm."),
    (1, "block 240 9.999", "A block's width and height have to be from 10 to 500 mm."),
    (2, "pocket", "The depth comes after the block, as in “depth 18”."),
    (2, "depth 0.0999", "The depth has to be from 0.1 to 200 mm."),
    (2, "depth 200.0001", "The depth has to be from 0.1 to 200 mm."),
    (3, "island", "The word “pocket” comes after the depth, on a line of its own."),
    (3, "pocket 1", "The word “pocket” comes after the depth, on a line of its own."),
    (5, "225 15", "A corner needs three numbers: X, Y and its radius."),
    (5, "225 15 8 8", "A corner needs three numbers: X, Y and its radius."),
    (5, "241 15 8", "A corner can't leave the block."),
    (5, "225 -0.001 8", "A corner can't leave the block."),
    (5, "225 15 -1", "A radius has to be from 0 to 100 mm."),
    (5, "225 15 100.001", "A radius has to be from 0 to 100 mm."),
    (5, "circle 120 75 40", "A circle has to be the only line of its outline."),
    (8, "pocket", "“block”, “depth” and “pocket” come once each."),
    (8, "depth 20", "“block”, “depth” and “pocket” come once each."),
    (8, "island 1", "The word “island” goes on a line of its own."),
    (9, "circle 120 75", "A circle needs three numbers: X, Y and its diameter."),
    (9, "circle 236 75 10", "A corner can't leave the block."),
    (9, "circle 120 75 -40", "A radius has to be from 0 to 100 mm."),
  )
  expect refusal_of(with_line(bracket, number, line)) == "Line {number}: {problem}"
  expect refusal_of("\n# rev B\n" + with_line(bracket, number, line))
    == "Line {number + 2}: {problem}"
}

test "only a plain decimal is a number" {
  word = each("1,5", "1e1", "+5", "0x8", "nan", "inf", ".", "-", "--5", "1.2.3", "8mm", "٨")
  expect refusal_of(with_line(bracket, 5, "225 15 {word}"))
    == "Line 5: “{word}” isn't a plain number, such as 12 or 1.5."
}

test "a number of any length is refused on its own line" {
  huge = "9".repeat(each(20, 300, 308, 400))
  (number, line) =
    each((1, "block {huge} 150"), (2, "depth {huge}"), (9, "circle {huge} 75 {huge}"))
  expect refusal_of(with_line(bracket, number, line)).starts_with("Line {number}: ")
}

test "a flawed outline is named by the line that it's under" {
  (number, line, message) = each(
    (9, "circle 225 75 20", "Line 8: Walls can't touch or cross."),
    (9, "circle 233 75 10", "Line 8: An island has to stand on the pocket's floor."),
    (9, "circle 120 75 0", "Line 8: Corners have to be at least 0.5 mm apart."),
    (9, "", "Line 8: An outline needs at least three corners."),
    (
      9,
      "100 55 20\n139 55 20\n140 95 20\n100 95 20",
      "Line 8: The arcs at A1 and B1 don't fit on their side.",
    ),
    (5, "225 140 0\n225 15 8", "Line 3: A corner can't be sharper than 10°."),
  )
  expect refusal_of(with_line(bracket, number, line)) == message
}

test "arcs may fill their side, but are never squeezed to fit it" {
  wide = with_line(bracket, 5, "225 15 60")
  expect refusal_of(with_line(wide, 6, "225 135 60")) == ""
  expect refusal_of(with_line(wide, 6, "225 135 {each("60.1", "60.000001")}"))
    == "Line 3: The arcs at B and C don't fit on their side."
}

test "a bad line is named before any flaw, and an earlier outline before a later one" {
  stray = with_line(bracket, 9, "circle 233 75 10")
  expect refusal_of(stray + "\n1 1 1")
    == "Line 10: A circle has to be the only line of its outline."
  expect refusal_of(stray + "\nisland\n1 1")
    == "Line 11: A corner needs three numbers: X, Y and its radius."
  expect refusal_of(stray + "\nisland") == "Line 8: An island has to stand on the pocket's floor."
  expect refusal_of(with_line(with_line(stray, 5, "225 15 60"), 6, "225 135 61"))
    .starts_with("Line 3: ")

  // The second island is sound alone, but surrounds the first.
  expect refusal_of(bracket + "\nisland\ncircle 120 75 60")
    == "Line 10: An island has to stand on the pocket's floor."
}

test "a seventh island and a twenty-seventh corner are refused" {
  islands = List.filled_by(6, i => "\nisland\ncircle {40 + 20 * i} 30 10")
  expect refusal_of(bracket + islands[..5].join("")) == ""
  expect refusal_of(bracket + islands.join("")) == "Line 20: A pocket can have up to six islands."
  corners = List.filled_by(24, i => "{200 + i} 15 0")
  expect refusal_of(with_line(bracket, 5, corners[..23].join("\n"))) == ""
  expect refusal_of(with_line(bracket, 5, corners.join("\n")))
    == "Line 3: An outline can have up to 26 corners."
}

test "a text that ends too soon says what's missing" {
  expect [0, 1, 2, 3, 5].map(count => refusal_of(bracket.lines()[..count].join("\n"))) == [
    "Line 1: The text ends too soon, with no block, depth or pocket line.",
    "Line 2: The text ends too soon, with no depth or pocket line.",
    "Line 3: The text ends too soon, with no pocket line.",
    "Line 3: An outline needs at least three corners.",
    "Line 3: An outline needs at least three corners.",
  ]
}

test "a damaged text is loaded, or refused on a line that it has" (seed: u32, junk: Text) {
  var dice = random.new(seed), text: Text = bracket
  for _ in 0..1 + dice.below(3) {
    words = ["", "island", "circle", "pocket", "0", "-0", "15", "135", "240", "#", junk]
    line = List.filled_by(dice.below(5), _ => words[dice.below(words.size)]).join(" ")
    text = with_line(text, 1 + dice.below(9), line)
  }

  _ = load(text) catch refusal { expect 1 <= refusal.line <= text.lines().size + 1 }
}
