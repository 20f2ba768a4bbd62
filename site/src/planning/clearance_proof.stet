part of clearance

proof fn separated_segments_keep_away(
  direction: Direction,
  move: Segment,
  wall: Segment,
  gap: Gap,
) {
  require separates(direction, move, wall, gap)
  claim keeps_away(move, wall, gap)

  prove every parts: Size {
    every on_move in 0..=parts {
      every on_wall in 0..=parts { are_marks_apart(move, on_move, wall, on_wall, parts, gap) }
    }
  } by {
    marks_are_apart(direction, move, on_move, wall, on_wall, parts, gap)
  }
}

// A mark's height is between those of its segment's ends, so the two marks' heights differ by the
// gap, and their distance is at least that.
proof fn marks_are_apart(
  direction: Direction,
  a: Segment,
  on_a: Int,
  b: Segment,
  on_b: Int,
  parts: Int,
  gap: Gap,
) {
  require separates(direction, a, b, gap) and 0 <= on_a <= parts and 0 <= on_b <= parts
  claim are_marks_apart(a, on_a, b, on_b, parts, gap)

  highest = max(direction.height(b.from), direction.height(b.to))
  blend_is_above(
    direction.height(a.from),
    direction.height(a.to),
    on_a,
    parts,
    highest + gap * unit,
  )

  // Likewise, the wall's mark is no higher than its ends.
  blend_is_above(-direction.height(b.from), -direction.height(b.to), on_b, parts, -highest)
  across = blend(a.from.x, a.to.x, on_a, parts) - blend(b.from.x, b.to.x, on_b, parts)
  up = blend(a.from.y, a.to.y, on_a, parts) - blend(b.from.y, b.to.y, on_b, parts)
  is_longer_than_its_shadow(across, up, direction.x, direction.y, gap * parts)
}

proof fn blend_is_above(from: Int, to: Int, mark: Int, parts: Int, least: Int) {
  require from >= least and to >= least and 0 <= mark <= parts
  claim blend(from, to, mark, parts) >= least * parts
}

// This is the Cauchy-Schwarz inequality.
proof fn is_longer_than_its_shadow(across: Int, up: Int, x: Int, y: Int, length: Int) {
  require x * x + y * y <= unit * unit and x * across + y * up >= length * unit and length >= 0
  claim across * across + up * up >= length * length

  shadow = x * across + y * up
  aside = x * up - y * across

  // The parts along and across the direction make up the whole, as in Pythagoras.
  prove shadow * shadow + aside * aside == (x * x + y * y) * (across * across + up * up)
  squares_keep_order(length * unit, shadow)
  prove aside * aside >= 0
}

proof fn squares_keep_order(low: Int, high: Int) {
  require 0 <= low <= high
  claim low * low <= high * high
}
