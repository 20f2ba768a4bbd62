// Texts for the tests to share.

pub const bracket = """
  block 240 150
  depth 20
  pocket
  15.25 15 8
  225 15 8
  225 135 3
  15.25 135 8
  island
  circle 120 75 40
  """

// The text with one line replaced, counting from 1.
pub fn with_line(text: Str, number: Int, line: Str) -> Text {
  lines = text.lines()
  List.filled_by(lines.size, i => if i + 1 == number { line } else { lines[i] }).join("\n")
}
