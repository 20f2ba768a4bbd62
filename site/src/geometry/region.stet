// Areas of the plane that are bounded by lines and arcs. Each operation works in the same way: it
// lists the curves that might bound the answer, cuts them where they cross, keeps the pieces that
// do bound it, and joins those into loops.
import math { pi }
import ./crossings { speck, split }
import ./curve { Arc, Curve }
import ./vec { Vec }

// Each loop has the region on its left, so an outline is counterclockwise and a hole is clockwise.
pub data Region { loops: List<List<Curve>> = [] }

pub fn Region.is_empty(self) -> Bool { @loops.is_empty() }

pub fn Region.edges(self) -> List<Curve> { @loops.flat_map(edges => edges) }

// This is negative for a hole.
pub fn enclosed_area(edges: [Curve]) -> F64 { edges.sum(edge => edge.swept_area()) }

pub fn Region.area(self) -> F64 { @loops.sum(edges => enclosed_area(edges)) }

pub fn Region.perimeter(self) -> F64 { @loops.sum(edges => edges.sum(edge => edge.length())) }

// The outline of each separate piece.
pub fn Region.patches(self) -> List<List<Curve>> {
  @loops.filter(edges => enclosed_area(edges) > 0.0)
}

pub fn Region.patch_count(self) -> Int { @patches().size }

pub fn Region.contains(self, point: Vec) -> Bool {
  @loops.sum(edges => edges.sum(edge => edge.angle_seen_from(point))) > pi
}

pub fn Region.has_edge_within(self, limit: F64, point: Vec) -> Bool {
  @loops.any(edges => edges.any(edge => edge.is_within(limit, point)))
}

// The points of the region that are at least `distance` from its edges.
pub fn Region.shrunk(self, distance: F64) -> Region {
  candidates = @loops.flat_map(edges => alongside(edges, distance))
  var pieces = split(candidates, candidates)
  pieces.retain(piece => not @has_edge_within(distance - 3.0 * speck, piece.middle()))
  join(pieces)
}

// The region, and every point within `distance` of it.
pub fn Region.grown(self, distance: F64) -> Region { @inverted().shrunk(distance).inverted() }

// What's left when `other` is taken away. Their edges may cross, but mustn't run along each other.
pub fn Region.without(self, other: Region) -> Region {
  (own, theirs) = (@edges(), other.inverted().edges())
  kept = split(own, theirs).filter(piece => not other.contains(piece.middle()))
  bites = split(theirs, own).filter(piece => @contains(piece.middle()))
  join(kept + bites)
}

// What's left when a part of the region itself is taken away. Where an edge of `part` runs along
// one of the region's, both go. Any other bounds what's left. Nothing crosses, so this is quick.
pub fn Region.without_part(self, part: Region) -> Region {
  var kept = @edges(), bites = List<Curve>()
  for edge in part.edges() {
    middle = edge.middle()
    at = kept.find_where(own => own.is_within(speck, middle)) else {
      bites.push(edge.reversed())
      continue
    }

    // If `edge` is the one that runs on past an end, that stretch is kept in reverse, as a bite.
    shared = kept.swap_remove(at)
    least = speck / shared.length()
    for (from, to) in [(0.0, shared.share_at(edge.start)), (shared.share_at(edge.end), 1.0)] {
      if (to - from).abs() > least { kept.push(shared.between(from, to)) }
    }
  }

  join(kept + bites)
}

pub fn Region.inverted(self) -> Region {
  Region { loops: @loops.map(edges => edges.reversed().map(edge => edge.reversed())) }
}

// Shifts a loop to its left, with an arc to bridge the gap that opens at each sharp right turn.
fn alongside(edges: [Curve], distance: F64) -> List<Curve> {
  var shifted = List<Curve>()
  for i, edge in edges {
    if edge.shifted(distance) is some(beside) { shifted.push(beside) }
    heading = edge.heading(1.0)
    turn = heading.turn_to(edges[(i + 1) % edges.size].heading(0.0))
    if turn < 0.0 {
      from = heading.left().angle()
      shifted.push(Arc { center: edge.end, radius: distance, from, sweep: turn }.curve())
    }
  }

  shifted.filter(edge => edge.length() > speck)
}

// Rounding can leave crumbs where curves cross at a very shallow angle. They enclose less than
// this many square millimeters.
const crumb_area = 1e-7

fn join(take pieces: List<Curve>) -> Region {
  var loops = List<List<Curve>>()
  while pieces.pop() is some(first) {
    edges = follow_loop(first, edit pieces)
    if not is_crumb(edges) { loops.push(edges) }
  }

  Region { loops }
}

fn is_crumb(edges: [Curve]) -> Bool {
  edges.sum(edge => edge.length()) < 0.01 or enclosed_area(edges).abs() < crumb_area
}

// Ends never meet exactly, so this goes on to whichever piece starts nearest, until that's `first`.
fn follow_loop(first: Curve, edit pieces: List<Curve>) -> List<Curve> {
  var edges: List<Curve> = [first], end = first.end
  loop {
    var nearest: Int? = none, gap = end.distance(first.start)
    for i, piece in pieces {
      apart = end.distance(piece.start)
      if apart < gap { (nearest, gap) = (i, apart) }
    }

    at = nearest else return edges
    next = pieces.swap_remove(at)
    end = next.end
    edges.push(next)
  }
}
