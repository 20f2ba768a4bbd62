// A closed shape, drawn as a polygon whose corners are rounded off by arcs.
import json { Json }
import ../geometry/crossings { speck }
import ../geometry/curve { Arc, Curve, line }
import ../geometry/vec { Vec }

// `at` is where two sides would meet if they weren't rounded. `radius` is what was asked for, and
// the arc is smaller for as long as its sides are too short for that.
pub data Corner { at: Vec, radius: F64 }
pub Corner is Json

// Side i runs from corner i to the next.
pub data Outline { corners: List<Corner> }
pub Outline is Json

// Each corner is given as its x, its y and its radius.
pub fn Outline.new(corners: [(F64, F64, F64)]) -> Outline {
  Outline { corners: corners.map(((x, y, radius)) => Corner { at: Vec(x, y), radius }) }
}

pub fn Outline.box(low: Vec, high: Vec, radius: F64) -> Outline {
  points = [low, Vec(high.x, low.y), high, Vec(low.x, high.y)]
  Outline { corners: points.map(at => Corner { at, radius }) }
}

// The index goes round, so -1 is the last corner.
pub fn Outline.point(self, i: Int) -> Vec { @corners[i.floor_mod(@corners.size)].at }

pub fn Outline.side(self, i: Int) -> Vec { @point(i + 1) - @point(i) }

// The lower left and upper right of the box around its corners.
pub fn Outline.bounds(self) -> (Vec, Vec) {
  var low = @point(0), high = @point(0)
  for corner in @corners {
    low = Vec(min(low.x, corner.at.x), min(low.y, corner.at.y))
    high = Vec(max(high.x, corner.at.x), max(high.y, corner.at.y))
  }

  (low, high)
}

pub fn Outline.middle(self) -> Vec {
  (low, high) = @bounds()
  (low + high) / 2.0
}

// How far the outline turns to the left at a corner.
pub fn Outline.turn(self, i: Int) -> F64 { @side(i - 1).turn_to(@side(i)) }

pub fn Outline.is_counterclockwise(self) -> Bool {
  List.filled_by(@corners.size, i => @turn(i)).sum() > 0.0
}

// How much of each side a corner's arc uses up, for each millimeter of its radius.
fn Outline.setback_rate(self, i: Int) -> F64 { (@turn(i).abs() / 2.0).tan() }

fn Outline.asked_radius(self, i: Int) -> F64 { @corners[i.floor_mod(@corners.size)].radius }

// Two arcs that fit on a side exactly may seem to overlap by this much, from rounding.
const overlap = 1e-10

// What the radii at both ends of a side are multiplied by, so that their arcs don't overlap.
fn Outline.squeeze(self, i: Int) -> F64 {
  wanted = @asked_radius(i) * @setback_rate(i) + @asked_radius(i + 1) * @setback_rate(i + 1)
  length = @side(i).length()
  if wanted > length + overlap { length / wanted } else { 1.0 }
}

// The first side that's too short for the arcs at its ends.
pub fn Outline.crowded_side(self) -> Int? {
  claim if result is none and every corner in @corners { corner.radius >= 0.0 } {
    is_as_asked(self)
  }

  for i in 0..@corners.size {
    invariant every earlier in 0..i { @squeeze(earlier) == 1.0 }

    if @squeeze(i) != 1.0 { return i }
  }

  prove every i, corner in @corners {
    if corner.radius >= 0.0 { @radius(i) == corner.radius }
  } by {
    // The side before the first corner is the last one.
    if i == 0 {
      prove (-1).floor_mod(@corners.size) == @corners.size - 1
      prove (-2).floor_mod(@corners.size) == (@corners.size - 2).floor_mod(@corners.size)
      prove 1.floor_mod(@corners.size) == (@corners.size + 1).floor_mod(@corners.size)
      prove @corners.size.floor_mod(@corners.size) == 0
      prove identical(@squeeze(-1), @squeeze(@corners.size - 1))
    }

    prove @squeeze(i - 1) == 1.0 and @squeeze(i) == 1.0
    prove identical(@asked_radius(i), corner.radius)
    prove identical(min(@squeeze(i - 1), @squeeze(i)), 1.0)
  }

  none
}

// Each corner is drawn with just the radius that it asks for.
pub spec fn is_as_asked(shape: Outline) -> Bool {
  every i, corner in shape.corners { shape.radius(i) == corner.radius }
}

// The radius that a corner really has.
pub fn Outline.radius(self, i: Int) -> F64 { @asked_radius(i) * min(@squeeze(i - 1), @squeeze(i)) }

pub fn Outline.settled(self) -> Outline {
  claim result.corners.size == @corners.size
  claim every i, corner in result.corners {
    identical(corner, Corner { at: @corners[i].at, radius: @radius(i) })
  }

  Outline {
    corners: List.filled_by(@corners.size, i => Corner { ..@corners[i], radius: @radius(i) }),
  }
}

fn Outline.setback(self, i: Int) -> F64 { @radius(i) * @setback_rate(i) }

// The largest radius that a corner can have without squeezing its neighbors.
pub fn Outline.room(self, i: Int) -> F64 {
  spare = min(@side(i - 1).length() - @setback(i - 1), @side(i).length() - @setback(i + 1))
  max(spare, 0.0) / max(@setback_rate(i), speck)
}

// A sharp corner has no arc.
pub fn Outline.arc(self, i: Int) -> Curve? {
  (radius, sweep) = (@radius(i), @turn(i))
  if radius * sweep.abs() < speck { return none }
  heading = @side(i - 1).unit()
  inward = heading.left() * sweep.sign()
  center = @point(i) - heading * @setback(i) + inward * radius
  Arc { center, radius, from: (-inward).angle(), sweep }.curve()
}

// Where a side leaves its first corner's arc.
pub fn Outline.side_start(self, i: Int) -> Vec { @point(i) + @side(i).unit() * @setback(i) }

// What the arcs leave of a side, if anything.
pub fn Outline.straight(self, i: Int) -> Curve? {
  (first, last) = (@setback(i), @setback(i + 1))
  if @side(i).length() - first - last < speck { return none }
  line(@side_start(i), @point(i + 1) - @side(i).unit() * last)
}

// The middle of a corner's arc, or its point if it's sharp.
pub fn Outline.apex(self, i: Int) -> Vec { @arc(i)?.middle() else @point(i) }

// The direction that's square to the outline at a corner's apex, on its left.
pub fn Outline.normal(self, i: Int) -> Vec { (@side(i - 1).unit() + @side(i).unit()).unit().left() }

pub fn Outline.curves(self) -> List<Curve> {
  var found = List<Curve>()
  for i in 0..@corners.size {
    if @arc(i) is some(rounded) { found.push(rounded) }
    if @straight(i) is some(side) { found.push(side) }
  }

  found
}
