// The proved check that a cutter's move stays away from a wall.
//
// Two segments are a gap apart if there's a direction in which one is wholly that far beyond the
// other. Floats propose such a direction, and whole numbers decide whether it is one. So rounding
// can only ever refuse a good move, and never pass a bad one.
import ../geometry/vec { Vec }

part clearance_proof

// In microns. The range has room for any cutter to stand well outside the block.
pub type Coordinate = Int where -1_000_000 <= it <= 1_000_000
pub type Gap = Int where 1 <= it <= 1_000_000

pub data Point { x: Coordinate, y: Coordinate }
pub data Segment { from: Point, to: Point }

// Divide both segments into any number of equal parts. Every mark on the move is then at least
// `gap` from every mark on the wall.
pub spec fn keeps_away(move: Segment, wall: Segment, gap: Gap) -> Bool {
  opaque

  every parts: Size {
    every on_move in 0..=parts {
      every on_wall in 0..=parts { are_marks_apart(move, on_move, wall, on_wall, parts, gap) }
    }
  }
}

// Every length here is multiplied by `parts`, so that nothing has to be divided.
pub spec fn are_marks_apart(
  a: Segment,
  on_a: Int,
  b: Segment,
  on_b: Int,
  parts: Int,
  gap: Int,
) -> Bool {
  across = blend(a.from.x, a.to.x, on_a, parts) - blend(b.from.x, b.to.x, on_b, parts)
  up = blend(a.from.y, a.to.y, on_a, parts) - blend(b.from.y, b.to.y, on_b, parts)
  across * across + up * up >= (gap * parts) * (gap * parts)
}

pub spec fn blend(from: Int, to: Int, mark: Int, parts: Int) -> Int {
  from * (parts - mark) + to * mark
}

pub fn is_clear(move: Segment, wall: Segment, gap: Gap) -> Bool {
  claim if result { keeps_away(move, wall, gap) }

  direction = axis_between(move, wall, gap) else shortest_way(move, wall)
  if not separates(direction, move, wall, gap) { return false }
  proof separated_segments_keep_away(direction, move, wall, gap)
  true
}

// A direction is a vector that's no longer than `unit`.
const unit = 1 << 24
type Component = Int where -unit <= it <= unit
data Direction { x: Component, y: Component }

fn Direction.height(self, point: Point) -> Int { @x * point.x + @y * point.y }

fn separates(direction: Direction, move: Segment, wall: Segment, gap: Gap) -> Bool {
  lowest = min(direction.height(move.from), direction.height(move.to))
  highest = max(direction.height(wall.from), direction.height(wall.to))
  direction.x * direction.x + direction.y * direction.y <= unit * unit
    and lowest - highest >= gap * unit
}

// Most walls are far off to one side of a move, which is quick to see.
fn axis_between(move: Segment, wall: Segment, gap: Gap) -> Direction? {
  (a, b, c, d) = (move.from, move.to, wall.from, wall.to)
  if min(a.x, b.x) - max(c.x, d.x) >= gap { return Direction { x: unit, y: 0 } }
  if min(c.x, d.x) - max(a.x, b.x) >= gap { return Direction { x: -unit, y: 0 } }
  if min(a.y, b.y) - max(c.y, d.y) >= gap { return Direction { x: 0, y: unit } }
  if min(c.y, d.y) - max(a.y, b.y) >= gap { return Direction { x: 0, y: -unit } }
  none
}

// The shortest way between two segments that don't cross starts or ends at an end of one.
fn shortest_way(move: Segment, wall: Segment) -> Direction {
  var best = way_to(move.from, wall)
  for way in [way_to(move.to, wall), -way_to(wall.from, move), -way_to(wall.to, move)] {
    if way.dot(way) < best.dot(best) { best = way }
  }

  scaled = best * (F64(unit - 2) / max(best.length(), 1.0))
  Direction { x: scaled.x.to_int_clamped(-unit, unit), y: scaled.y.to_int_clamped(-unit, unit) }
}

// The vector to a point from the nearest point of a segment.
fn way_to(point: Point, segment: Segment) -> Vec {
  along = Vec(F64(segment.to.x - segment.from.x), F64(segment.to.y - segment.from.y))
  out = Vec(F64(point.x - segment.from.x), F64(point.y - segment.from.y))
  out - along * (out.dot(along) / max(along.dot(along), 1.0)).clamp(0.0, 1.0)
}
