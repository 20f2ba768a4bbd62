// Which corners and gaps keep a cutter from finishing a pocket.
import ../geometry/crossings { crossings }
import ../geometry/curve { Curve, line }
import ../geometry/region { Region }
import ../geometry/vec { Vec }
import ../part/flaws { find_flaw, largest_block }
import ../part/pocket { Place, Pocket }
import ../shop/cutter { Cutter }
import ./access { Access, skin, standoff }

// These tolerances are in millimeters, and are all well below the micron that lengths are shown to.

// A point this near an edge is on it. Metal that's left has edges that were cut out of the walls,
// and rounding keeps the two from matching exactly.
const on_edge = 1e-4

// A corner's room is worked out from its angle, so a radius that just fits may seem this much over.
const room_slack = 1e-6

// A radius that moves by less than this hasn't been changed. It has only been rounded to six
// places, or squeezed by a neighbor that took its `room_slack`.
const same_radius = 1e-5

// A corner is tighter than the cutter, and has room to be rounded. Any other place that the cutter
// misses is a gap, which is named for the nearest corner.
pub type Cause = corner | gap
pub data Spot { cause: Cause, place: Place, at: Vec }

pub data Rounding { place: Place, from: F64, to: F64 }

// Each patch of metal that the cutter leaves has a spot on it.
pub fn tight_spots(drawn: Pocket, found: Access) -> List<Spot> {
  changes = roundings_for(drawn, found)
  corners = changes
    .filter(change => change.to > change.from)
    .map(change => Spot { cause: :corner, place: change.place, at: drawn.apex(change.place) })

  // A patch that has a tight corner may run on into a gap, which rounding wouldn't clear.
  lasting =
    gaps_in(rounded(drawn, changes).floor(), found.cutter).filter(at => found.leftover.contains(at))
  var spots = corners
  for patch in found.leftover.patches() {
    metal = Region { loops: [patch] }
    at = if corners.any(corner => metal.has_edge_within(on_edge, corner.at)) {
      lasting.first_where(gap => metal.contains(gap)) else continue
    } else {
      point_in(patch, found.leftover, drawn.floor())
    }

    spots.push(Spot { cause: :gap, place: nearest_corner(drawn, at), at })
  }

  spots
}

// A point in each patch of metal that a cutter leaves.
pub fn gaps_in(floor: Region, tool: Cutter) -> List<Vec> {
  leftover = Access(floor, tool).leftover
  leftover.patches().map(patch => point_in(patch, leftover, floor))
}

// The changes that let a cutter into the corners that it misses, where there's room to make them.
pub fn roundings_for(drawn: Pocket, found: Access) -> List<Rounding> {
  var changed = drawn.settled()
  for place in drawn.places() {
    if not is_too_tight(drawn, place, found) { continue }
    if widened(changed, place, found) is some(next) and find_flaw(next) is none { changed = next }
  }

  changes_between(drawn, changed)
}

fn is_too_tight(drawn: Pocket, place: Place, found: Access) -> Bool {
  drawn.is_inside_corner(place)
    and drawn.radius(place) < radius_for(drawn, place, found.cutter)
    and found.leftover.has_edge_within(on_edge, drawn.apex(place))
}

// Rounds one corner enough for the cutter. Its neighbors' arcs give way if they can spare the room.
fn widened(drawn: Pocket, place: Place, found: Access) -> Pocket? {
  neighbors = [drawn.before(place), drawn.after(place)]
  radius = radius_for(drawn, place, found.cutter)
  var changed = drawn
  for next in neighbors { changed.set_radius(next, least_radius(drawn, next, found)) }
  if changed.room(place) < radius - room_slack { return none }

  changed.set_radius(place, radius)
  for next in neighbors { changed.set_radius(next, 0) }
  for next in neighbors {
    (had, room) = (drawn.radius(next), changed.room(next))
    changed.set_radius(next, if room > had - room_slack { had } else { tenths_below(room) })
  }

  changed
}

// What a corner keeps for itself. Two that are too tight may want one side, and neither is favored.
fn least_radius(drawn: Pocket, place: Place, found: Access) -> F64 {
  if not drawn.is_inside_corner(place) { return 0.0 }
  needed = radius_for(drawn, place, found.cutter)
  if is_too_tight(drawn, place, found) { needed } else { min(drawn.radius(place), needed) }
}

fn tenths_below(mm: F64) -> F64 { (mm * 10.0).round_to(6).floor() / 10.0 }

pub fn changes_between(drawn: Pocket, changed: Pocket) -> List<Rounding> {
  drawn.places()
    .map(place => Rounding {
      place,
      from: drawn.radius(place),
      to: changed.radius(place).round_to(6),
    })
    .filter(change => not change.to.is_near(change.from, same_radius))
}

// The least radius, in tenths of a millimeter, at which a cutter cleans a corner out. That's its
// own, except in a corner so acute that standing off both walls holds it back from the tip.
pub fn radius_for(drawn: Pocket, place: Place, tool: Cutter) -> F64 {
  held_back = standoff / (drawn.outlines[place.outline].turn(place.index) / 2.0).cos()
  least = if held_back < skin { tool.radius() } else { tool.radius() + standoff }
  (least * 10.0).round_to(6).ceil() / 10.0
}

pub fn rounded(drawn: Pocket, changes: [Rounding]) -> Pocket {
  var changed = drawn.settled()
  for change in changes { changed.set_radius(change.place, change.to) }
  changed
}

// A point that's halfway across a patch from the middle of its longest wall.
fn point_in(patch: [Curve], leftover: Region, floor: Region) -> Vec {
  walls = patch.filter(edge => floor.has_edge_within(on_edge, edge.middle()))
  wall = walls.max_by(edge => edge.length()) else patch[0]
  (from, inward) = (wall.middle(), wall.heading(0.5).left())

  // The line starts a micron in, so that it doesn't cross that wall itself.
  across = line(from + inward * 0.001, from + inward * (2.0 * largest_block))
  ends = leftover.edges().flat_map(edge => crossings(across, edge))
  middle = ends.min_by(point => point.distance(from)).map(far_side => (from + far_side) / 2.0)

  // A sliver is so thin that the line starts beyond it.
  if middle is some(at) and leftover.contains(at) { at } else { from }
}

fn nearest_corner(drawn: Pocket, at: Vec) -> Place {
  drawn.places().min_by(place => drawn.apex(place).distance(at).round_to(3))
    else panic("a pocket has corners")
}
