// The first cutter is a calm blue and the last is amber, however many come between. Red is kept
// for metal that's missed.
pub fn step_color(step: Int, count: Int) -> Literal {
  if step == 0 { return "#2f6f9f" }
  if step == count - 1 { return "#ffb02e" }
  match step % 3 {
    1 => "#4fd1b5"
    2 => "#b79cff"
    else => "#b5dd6a"
  }
}
