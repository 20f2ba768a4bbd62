// The finished walls as short straight segments, and the rule that a cutter's pass stays within
// them.
import ../geometry/curve { Curve }
import ../geometry/region { Region }
import ../geometry/units { to_microns, to_mm }
import ../geometry/vec { Vec }
import ../shop/cutter { Cutter }
import ./clearance { Point, Segment, is_clear, keeps_away }

// How far a chord may stray from its arc, in millimeters.
const sag = 0.002

pub data Fence { walls: List<Segment> }

// The moves of a cutter's center between going down into the pocket and lifting out again.
pub data Pass { moves: List<Segment> }

pub fn Fence.around(floor: Region) -> Fence {
  claim every edges in floor.loops {
    every wall in ring_of(edges) { result.walls.has(wall) }
  }

  var walls = List<Segment>()
  for edges in floor.loops { walls.append(ring_of(edges)) }
  Fence { walls }
}

// The segments that stand for one loop of walls. They leave no opening, and skip no line or arc.
pub fn ring_of(edges: [Curve]) -> List<Segment> {
  claim result.size > 0 and is_unbroken(result) and result[result.size - 1].to == result[0].from
  claim every edge in edges {
    any wall in result { wall.from == to_point(edge.start) }
  }

  chords(edges, edges[0].start)
}

pub fn Pass.along(curves: [Curve]) -> Pass {
  Pass { moves: chords(curves, curves[curves.size - 1].end) }
}

// An unbroken chain of segments that follows the curves, and finishes at `end`.
fn chords(curves: [Curve], end: Vec) -> List<Segment> {
  require curves.size > 0
  claim result.size > 0 and is_unbroken(result)
  claim result[0].from == to_point(curves[0].start) and result[result.size - 1].to == to_point(end)
  claim every piece in curves {
    any chord in result { chord.from == to_point(piece.start) }
  }

  var points = List<Point>()
  for done, piece in curves {
    invariant done == 0 or (points.size > 0 and points[0] == to_point(curves[0].start))
    invariant done > 0 or points.is_empty()
    invariant every earlier in curves[..done] { points.has(to_point(earlier.start)) }

    flat = piece.flattened(sag)
    points.push(to_point(piece.start))
    for at in flat[1..flat.size - 1] { points.push(to_point(at)) }
  }

  points.push(to_point(end))
  List.filled_by(points.size - 1, i => Segment { from: points[i], to: points[i + 1] })
}

fn to_point(at: Vec) -> Point { Point { x: to_microns(at.x), y: to_microns(at.y) } }

pub fn to_vec(point: Point) -> Vec { Vec(to_mm(point.x), to_mm(point.y)) }

// A pass goes down inside the pocket, has no jumps, and keeps the cutter's radius from every wall.
pub spec fn is_safe(pass: Pass, cutter: Cutter, within: Fence) -> Bool {
  pass.moves.size > 0
    and within.encloses(pass.moves[0].from)
    and is_unbroken(pass.moves)
    and every move in pass.moves {
      every wall in within.walls { keeps_away(move, wall, (cutter.diameter + 1) / 2) }
    }
}

pub spec fn is_unbroken(chain: [Segment]) -> Bool {
  every i in 1..chain.size { chain[i - 1].to == chain[i].from }
}

pub fn Fence.allows(self, pass: Pass, cutter: Cutter) -> Bool {
  claim if result { is_safe(pass, cutter, self) }

  if pass.moves.is_empty() or not @encloses(pass.moves[0].from) { return false }
  for i, move in pass.moves {
    if i > 0 and pass.moves[i - 1].to != move.from { return false }
    if not @allows_move(move, cutter) { return false }
  }

  true
}

fn Fence.allows_move(self, move: Segment, cutter: Cutter) -> Bool {
  claim if result {
    every wall in @walls { keeps_away(move, wall, (cutter.diameter + 1) / 2) }
  }

  radius = cutter.diameter.ceil_div(2)
  for wall in @walls {
    if not is_clear(move, wall, radius) { return false }
  }

  true
}

// A point is in the pocket, and not in an island, if an odd number of walls pass to its right.
pub fn Fence.encloses(self, point: Point) -> Bool {
  @walls.count(wall => passes_right_of(wall, point)) % 2 == 1
}

fn passes_right_of(wall: Segment, point: Point) -> Bool {
  (low, high) = if wall.from.y < wall.to.y { (wall.from, wall.to) } else { (wall.to, wall.from) }
  low.y <= point.y < high.y
    and (high.x - low.x) * (point.y - low.y) > (high.y - low.y) * (point.x - low.x)
}
