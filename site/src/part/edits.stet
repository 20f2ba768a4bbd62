// The ways to change a pocket. Any of them may leave a flaw, which the caller has to look for.
import ../geometry/units { to_microns }
import ../geometry/vec { Vec }
import ./flaws { find_flaw, find_misfit, largest_radius }
import ./outline { Corner, Outline }
import ./pocket { Place, Pocket }

pub type Handle = corner | arc | side | island
pub data Grip { handle: Handle, place: Place }

// Drags go in steps of half a millimeter.
fn snap(mm: F64) -> F64 { (mm * 2.0).round() / 2.0 }

pub fn dragged(drawn: Pocket, grip: Grip, pull: Vec) -> Pocket {
  (index, step) = (grip.place.index, Vec(snap(pull.x), snap(pull.y)))
  var changed = drawn
  edit shape = changed.outlines[grip.place.outline]
  match grip.handle {
    :corner => shape.corners[index].at += step
    :arc => return with_arc_pulled(drawn, grip.place, pull)
    :island => {
      for edit corner in shape.corners { corner.at += step }
    }
    :side => {
      square = shape.side(index).unit().left()
      for end in [index, drawn.after(grip.place).index] {
        shape.corners[end].at += square * snap(pull.dot(square))
      }
    }
  }

  changed
}

// One press of an arrow key. An acute corner's arc has to go farther for a step of its radius.
pub fn nudged(drawn: Pocket, grip: Grip, direction: Vec) -> Pocket {
  stride = if grip.handle == :arc { max(arc_rate(drawn, grip.place), 1.0) } else { 1.0 }
  dragged(drawn, grip, direction * (0.5 * stride))
}

// Keeps the middle of an arc under the pointer. Less than a step leaves its radius as it was typed.
fn with_arc_pulled(drawn: Pocket, place: Place, pull: Vec) -> Pocket {
  shape = drawn.outlines[place.outline]
  inward = shape.normal(place.index) * shape.turn(place.index).sign()
  growth = pull.dot(inward) / arc_rate(drawn, place)
  (from, most) = (drawn.radius(place), min(drawn.room(place), largest_radius))
  to = snap(from + growth).clamp(0.0, most)
  if snap(growth) == 0.0 or to.is_near(from, 1e-6) { return drawn }

  var changed = drawn.settled()
  changed.set_radius(place, to)
  changed
}

// How far an arc's middle moves for each millimeter of radius. A shallow corner's hardly moves, so
// there's a limit to how fast the radius changes.
fn arc_rate(drawn: Pocket, place: Place) -> F64 {
  max(1.0 / (drawn.outlines[place.outline].turn(place.index) / 2.0).cos() - 1.0, 0.2)
}

// This is none if the radius doesn't fit between the neighbors' arcs, as they're drawn.
pub fn with_radius(drawn: Pocket, place: Place, radius: F64) -> Pocket? {
  claim if result is some(changed) {
    changed.radius(place) == radius and every other in drawn.places() {
      other == place or changed.radius(other) == drawn.radius(other)
    }
  }

  var changed = drawn.settled()
  changed.set_radius(place, radius)
  if changed.radius(place) != radius { return none }
  for other in drawn.places() {
    if other != place and changed.radius(other) != drawn.radius(other) { return none }
  }

  changed
}

// The largest radius that fits at a corner, in whole hundredths of a millimeter.
pub fn most_that_fits(drawn: Pocket, place: Place) -> F64 {
  (drawn.room(place) * 100.0).round_to(9).floor() / 100.0
}

// An island is at the middle of the box around its corners.
pub fn position_of(drawn: Pocket, grip: Grip) -> Vec {
  if grip.handle != :island { return drawn.point(grip.place) }
  drawn.outlines[grip.place.outline].middle()
}

// Moves a corner or an island, and keeps every radius as it's drawn. This fails with a Misfit.
pub fn with_position(drawn: Pocket, grip: Grip, to: Vec) -> Pocket {
  claim if succeeds {
    identical(result.block, drawn.block) and result.outlines.size == drawn.outlines.size
  }

  claim if succeeds {
    every number, shape in drawn.outlines { keeps_radii(shape, result.outlines[number]) }
  }

  claim if succeeds {
    every number, shape in drawn.outlines {
      every index, corner in shape.corners {
        at = result.outlines[number].corners[index].at
        if number == grip.place.outline and grip.handle == :island {
          identical(at, corner.at + (to - position_of(drawn, grip)))
        } else {
          identical(
            at,
            if number == grip.place.outline and index == grip.place.index { to } else { corner.at },
          )
        }
      }
    }
  }

  var changed = drawn.settled()
  edit shape = changed.outlines[grip.place.outline]
  if grip.handle == :island {
    step = to - position_of(drawn, grip)
    shape.corners = shape.corners.map(corner => Corner { ..corner, at: corner.at + step })
  } else {
    shape.corners[grip.place.index].at = to
  }

  if find_misfit(changed) is some(misfit) { fail misfit }
  changed
}

spec fn keeps_radii(before: Outline, after: Outline) -> Bool {
  after.corners.size == before.corners.size
    and every i in 0..before.corners.size { after.radius(i) == before.radius(i) }
}

pub fn with_block(drawn: Pocket, block: Vec) -> Pocket {
  claim identical(result.outlines, drawn.outlines) and identical(result.block, block)

  Pocket { ..drawn, block }
}

pub fn with_corner_after(drawn: Pocket, place: Place) -> Pocket {
  at = (drawn.point(place) + drawn.point(drawn.after(place))) / 2.0
  var changed = drawn
  changed.outlines[place.outline].corners.insert(place.index + 1, Corner { at, radius: 8 })
  changed
}

pub fn without(drawn: Pocket, grip: Grip) -> Pocket {
  var changed = drawn
  if grip.handle == :island {
    _ = changed.outlines.remove(grip.place.outline)
  } else {
    _ = changed.outlines[grip.place.outline].corners.remove(grip.place.index)
  }

  changed
}

// Puts a small island on the floor, well away from the walls if it can.
pub fn with_island(drawn: Pocket) -> Pocket? {
  floor = drawn.floor()
  spots = grid_on(drawn.block).filter(at => floor.contains(at))
  var changed = drawn
  for margin in [24.0, 17.0, 12.0, 8.0] {
    for at in spots {
      if floor.has_edge_within(margin, at) { continue }
      changed.outlines.push(Outline.box(at - 6.0, at + 6.0, 4))
      if find_flaw(changed) is none { return changed }
      _ = changed.outlines.pop()
    }
  }

  none
}

// Points 4 mm apart, a row at a time from the lower left.
fn grid_on(block: Vec) -> List<Vec> {
  (columns, rows) = (to_microns(block.x).ceil_div(4000), to_microns(block.y).ceil_div(4000))
  List.filled_by(columns * rows, cell => Vec(F64(cell % columns), F64(cell / columns)) * 4.0)
}
