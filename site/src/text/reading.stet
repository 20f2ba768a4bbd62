// Reads a part from its text, whose rules are in README.md.
import ../geometry/units { to_microns }
import ../geometry/vec { Vec }
import ../part/flaws { find_misfit, flaw_of_block, flaw_of_corner }
import ../part/outline { Corner, Outline, is_as_asked }
import ../part/pocket { Pocket }
import ../planning/job { Job }
import ../shop/cutter { Depth, depth_span }

pub data Refusal { line: Int, problem: Text }

pub fn Refusal.message(self) -> Text { "Line {@line}: {@problem}" }

// Someone's own job, with the text's block, depth and pocket. This fails with a Refusal.
pub fn loaded(order: Job, text: Str) -> Job {
  claim if succeeds {
    result.cutters == order.cutters
      and result.metal == order.metal
      and result.rate == order.rate
      and result.allowance == order.allowance
  }

  claim if succeeds {
    every shape in result.pocket.outlines { is_as_asked(shape) }
  }

  lines = lines_with_words(text)
  block = block_on(lines.get(0) else fail ends_without("block, depth or pocket", text))
  depth = depth_on(lines.get(1) else fail ends_without("depth or pocket", text))
  if lines.size == 2 { fail ends_without("pocket", text) }
  drawn = pocket_from(sections_in(lines[2..], block), block)
  order.with_part(drawn, depth) catch _ { panic("a pocket that fits has no flaw") }
}

fn ends_without(missing: Str, text: Str) -> Refusal {
  Refusal {
    line: text.lines().size + 1,
    problem: "The text ends too soon, with no {missing} line.",
  }
}

data Line { number: Int, words: List<Text> } where words.size > 0

fn lines_with_words(text: Str) -> List<Line> {
  var lines = List<Line>()
  for i, line in text.lines() {
    words: List<Text> = line.cut('#').0.words().list().map(word => word.lower_ascii())
    if not words.is_empty() { lines.push(Line { number: i + 1, words }) }
  }

  lines
}

fn Line.refusal(self, problem: Str) -> Refusal { Refusal { line: @number, problem } }

fn Line.number_in(self, word: Str) -> F64 {
  is_plain = (word.strip_prefix("-") else word).bytes.all(byte => byte is '0'..='9' | '.')
  if is_plain and word.to_float() is some(number) { return number }
  fail @refusal("“{word}” isn't a plain number, such as 12 or 1.5.")
}

fn block_on(line: Line) -> Vec {
  ["block", width, height] = line.words
    else fail line.refusal("The block's width and height come first, as in “block 160 100”.")

  block = Vec(line.number_in(width), line.number_in(height))
  if flaw_of_block(block) is some(flaw) { fail line.refusal(flaw.message) }
  block
}

fn depth_on(line: Line) -> Depth {
  ["depth", word] =
    line.words else fail line.refusal("The depth comes after the block, as in “depth 18”.")

  mm = line.number_in(word)
  if not depth_span.has(mm) {
    fail line.refusal("The depth has to be {depth_span.words()}.")
  }

  to_microns(mm)
}

// An outline, and the `pocket` or `island` line that it's under.
data Section { heading: Line, corners: List<Corner> = [], is_circle: Bool = false }

fn sections_in(lines: [Line], block: Vec) -> List<Section> {
  if lines[0].words != ["pocket"] {
    fail lines[0].refusal("The word “pocket” comes after the depth, on a line of its own.")
  }

  var sections: List<Section> = [Section { heading: lines[0] }]
  for line in lines[1..] {
    if line.words == ["island"] {
      sections.push(Section { heading: line })
    } else {
      sections[sections.size - 1].add(line, block)
    }
  }

  sections
}

fn Section.add(edit self, line: Line, block: Vec) {
  corners = corners_on(line)
  @is_circle = @is_circle or line.words[0] == "circle"
  if @is_circle and not @corners.is_empty() {
    fail line.refusal("A circle has to be the only line of its outline.")
  }

  for corner in corners {
    if flaw_of_corner(corner, block) is some(flaw) { fail line.refusal(flaw.message) }
    @corners.push(corner)
  }
}

fn corners_on(line: Line) -> List<Corner> {
  match line.words {
    ["block" | "depth" | "pocket", ..] => {
      fail line.refusal("“block”, “depth” and “pocket” come once each.")
    }
    ["island", ..] => fail line.refusal("The word “island” goes on a line of its own.")
    ["circle", x, y, diameter] => {
      circle(Vec(line.number_in(x), line.number_in(y)), line.number_in(diameter) / 2.0).corners
    }
    ["circle", ..] => fail line.refusal("A circle needs three numbers: X, Y and its diameter.")
    [x, y, radius] => {
      [Corner { at: Vec(line.number_in(x), line.number_in(y)), radius: line.number_in(radius) }]
    }
    else => fail line.refusal("A corner needs three numbers: X, Y and its radius.")
  }
}

// Rounding gives the sums that decimals would, so a circle that reaches the block's edge stays on
// it.
fn circle(center: Vec, radius: F64) -> Outline {
  Outline.box((center - radius).round_to(12), (center + radius).round_to(12), radius)
}

// Each outline is checked with those before it, so that the first one at fault is named.
fn pocket_from(sections: [Section], block: Vec) -> Pocket {
  claim if succeeds {
    every shape in result.outlines { is_as_asked(shape) }
  }

  var drawn = Pocket { outlines: [], block }
  for section in sections {
    drawn.outlines.push(Outline { corners: section.corners })
    if find_misfit(drawn) is some(misfit) { fail section.heading.refusal(misfit.message()) }
  }

  drawn
}
