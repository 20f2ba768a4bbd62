// What makes a drawing something other than a pocket.
import ../geometry/crossings { crossings, grazes, speck }
import ../geometry/curve { Curve }
import ../geometry/region { Region }
import ../geometry/vec { Vec }
import ./outline { Corner, Outline, is_as_asked }
import ./pocket { Place, Pocket }

// There's a letter for each corner.
pub const most_corners = 26
pub const most_islands = 6
pub const largest_radius = 100.0
pub const smallest_block = 10.0
pub const largest_block = 500.0
const shortest_side = 0.5
const sharpest_turn_degrees = 170.0

// Walls that come this near are touching. `Region.shrunk` would step over a gap of three specks.
const touching = 10.0 * speck

pub table Flaw | message: Str {
  few_corners  | "An outline needs at least three corners."
  many_corners | "An outline can have up to 26 corners."
  many_islands | "A pocket can have up to six islands."
  bad_block    | "A block's width and height have to be from 10 to 500 mm."
  off_block    | "A corner can't leave the block."
  bad_radius   | "A radius has to be from 0 to 100 mm."
  short_side   | "Corners have to be at least 0.5 mm apart."
  spike        | "A corner can't be sharper than 10°."
  walls_meet   | "Walls can't touch or cross."
  stray_island | "An island has to stand on the pocket's floor."
}

// Nothing else may be asked of a pocket until this has found nothing wrong with it.
pub fn find_flaw(drawn: Pocket) -> Flaw? {
  claim if result is none {
    1 <= drawn.outlines.size <= 7
      and every shape in drawn.outlines { is_on_block(shape, drawn.block) }
  }

  claim if result is none {
    10.0 <= drawn.block.x <= 500.0 and 10.0 <= drawn.block.y <= 500.0
  }

  if flaw_of_block(drawn.block) is some(flaw) { return flaw }
  if drawn.outlines.is_empty() { return :few_corners }
  if drawn.outlines.size > most_islands + 1 { return :many_islands }
  for shape in drawn.outlines {
    if flaw_of_corners(shape, drawn.block) is some(flaw) { return flaw }
  }

  floor = drawn.floor()
  if floor.loops.any(walls => meets_itself(walls)) or do_loops_meet(floor) { return :walls_meet }
  for island in 1..floor.loops.size {
    var around = copy floor
    walls = around.loops.remove(island)
    if not around.contains(walls[0].start) { return :stray_island }
  }

  none
}

// A drag squeezes two arcs that outgrow their side. Numbers that are entered have to fit as they
// are.
pub type Misfit = flawed(Flaw) | crowded(from: Place, to: Place)

pub fn Misfit.message(self) -> Text {
  match self {
    :flawed(flaw) => flaw.message
    :crowded(from, to) => "The arcs at {from.name()} and {to.name()} don't fit on their side."
  }
}

pub fn find_misfit(drawn: Pocket) -> Misfit? {
  claim if result is none {
    find_flaw(drawn) is none and every shape in drawn.outlines { is_as_asked(shape) }
  }

  if find_flaw(drawn) is some(flaw) { return :flawed(flaw) }
  for outline, shape in drawn.outlines {
    place = Place { outline, index: shape.crowded_side() else continue }
    return :crowded(place, drawn.after(place))
  }

  none
}

// It has from 3 to 26 corners, and each is on the block and has a radius of up to 100 mm.
pub spec fn is_on_block(shape: Outline, block: Vec) -> Bool {
  3 <= shape.corners.size <= 26 and every corner in shape.corners {
    0.0 <= corner.at.x <= block.x
      and 0.0 <= corner.at.y <= block.y
      and 0.0 <= corner.radius <= 100.0
  }
}

pub fn flaw_of_block(block: Vec) -> Flaw? {
  if smallest_block <= block.x <= largest_block and smallest_block <= block.y <= largest_block {
    return none
  }

  :bad_block
}

pub fn flaw_of_corner(corner: Corner, block: Vec) -> Flaw? {
  if not (0.0 <= corner.at.x <= block.x and 0.0 <= corner.at.y <= block.y) { return :off_block }
  if not (0.0 <= corner.radius <= largest_radius) { return :bad_radius }
  none
}

fn flaw_of_corners(shape: Outline, block: Vec) -> Flaw? {
  claim if result is none { is_on_block(shape, block) }

  if shape.corners.size < 3 { return :few_corners }
  if shape.corners.size > most_corners { return :many_corners }
  for i, corner in shape.corners {
    if flaw_of_corner(corner, block) is some(flaw) { return flaw }
    if shape.side(i).length() < shortest_side - speck { return :short_side }
    if shape.turn(i).abs().to_degrees() > sharpest_turn_degrees { return :spike }
  }

  none
}

fn do_walls_meet(a: Curve, b: Curve) -> Bool {
  if a.start.distance(b.start) > a.length() + b.length() + touching { return false }
  a.is_within(touching, b.start)
    or b.is_within(touching, a.start)
    or grazes(a, b, touching)
    or grazes(b, a, touching)
    or not crossings(a, b).is_empty()
}

// Two walls are neighbors if there's less wall than this between them.
const sliver = 1e-4

// Neighbors share an end, and may only meet there.
fn do_neighbors_meet(wall: Curve, next: Curve) -> Bool {
  crossings(wall, next).any(point => point.distance(wall.end) > 0.001)
}

fn meets_itself(walls: [Curve]) -> Bool {
  lengths = walls.map(wall => wall.length())
  around = lengths.sum()
  for i, wall in walls {
    var between = 0.0
    for j in i + 1..walls.size {
      do_meet = if between < sliver {
        do_neighbors_meet(wall, walls[j])
      } else if around - lengths[i] - between - lengths[j] < sliver {
        do_neighbors_meet(walls[j], wall)
      } else {
        do_walls_meet(wall, walls[j])
      }

      if do_meet { return true }
      between += lengths[j]
    }
  }

  false
}

fn do_loops_meet(floor: Region) -> Bool {
  for i, walls in floor.loops {
    for others in floor.loops[..i] {
      if walls.any(wall => others.any(other => do_walls_meet(wall, other))) { return true }
    }
  }

  false
}
