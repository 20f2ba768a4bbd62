// Which corners and gaps keep a cutter from finishing a pocket.
import ../geometry/crossings { crossings }
import ../geometry/curve { Curve, line }
import ../geometry/region { Region, enclosed_area }
import ../geometry/vec { Vec }
import ../part/flaws { find_flaw }
import ../part/pocket { Place, Pocket }
import ../shop/cutter { Cutter }
import ./access { Access, skin, standoff }

// A larger radius would mend a corner, but not a gap. A gap is named for the nearest corner.
pub type Cause = corner | gap
pub data Spot { cause: Cause, place: Place, at: Vec }

pub data Rounding { place: Place, from: F64, to: F64 }

pub fn tight_spots(drawn: Pocket, found: Access) -> List<Spot> {
  changes = roundings_for(drawn, found)
  var spots = changes.map(change => Spot {
    cause: :corner,
    place: change.place,
    at: drawn.apex(change.place),
  })

  floor = rounded(drawn, changes).floor()
  for patch in Access(floor, found.cutter).leftover.loops {
    if enclosed_area(patch) < 0.0 { continue }
    at = point_in(patch, floor, found.cutter)
    place = nearest_corner(drawn, at)
    if not spots.any(spot => spot.cause == :gap and spot.place == place) {
      spots.push(Spot { cause: :gap, place, at })
    }
  }

  spots
}

// The changes that let a cutter into the corners that it misses, where there's room to make them.
pub fn roundings_for(drawn: Pocket, found: Access) -> List<Rounding> {
  var wanted = List<Rounding>()
  for place in drawn.places() {
    if not drawn.is_inside_corner(place) { continue }
    (from, to) = (drawn.radius(place), radius_for(drawn, place, found.cutter))
    if from < to and found.leftover.has_edge_within(1e-4, drawn.apex(place)) {
      wanted.push(Rounding { place, from, to })
    }
  }

  // Two corners may compete for one side, so they're tried together, and neither is favored.
  trial = rounded(drawn, wanted)
  var changes = List<Rounding>()
  for change in wanted {
    has_room = trial.radius(change.place) > change.to - 1e-6
    if has_room and find_flaw(rounded(rounded(drawn, changes), [change])) is none {
      changes.push(change)
    }
  }

  changes
}

// The least radius, in tenths of a millimeter, at which a cutter cleans a corner out. That's its
// own, except in a corner so acute that standing off both walls holds it back from the tip.
pub fn radius_for(drawn: Pocket, place: Place, tool: Cutter) -> F64 {
  held_back = standoff / (drawn.outlines[place.outline].turn(place.index) / 2.0).cos()
  least = if held_back < skin { tool.radius() } else { tool.radius() + standoff }
  (least * 10.0).round_to(6).ceil() / 10.0
}

pub fn rounded(drawn: Pocket, changes: [Rounding]) -> Pocket {
  var changed = drawn.settled()
  for change in changes {
    changed.outlines[change.place.outline].corners[change.place.index].radius = change.to
  }

  changed
}

// A point that's halfway across a patch from the middle of its longest wall.
fn point_in(patch: [Curve], floor: Region, tool: Cutter) -> Vec {
  walls = patch.filter(edge => floor.has_edge_within(1e-4, edge.middle()))
  wall = walls.max_by(edge => edge.length()) else patch[0]
  (from, inward) = (wall.middle(), wall.heading(0.5).left())
  across = line(from + inward * 0.001, from + inward * (2.0 * tool.radius()))
  far_side = patch.flat_map(edge => crossings(across, edge)).min_by(point => point.distance(from))
  (from + (far_side else across.end)) / 2.0
}

fn nearest_corner(drawn: Pocket, at: Vec) -> Place {
  drawn.places().min_by(place => drawn.apex(place).distance(at).round_to(3))
    else panic("a pocket has corners")
}
