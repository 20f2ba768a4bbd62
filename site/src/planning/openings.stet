// Radius changes that widen a gap. An outside corner draws back from it as its radius grows, and an
// inside corner as its radius shrinks.
import ../geometry/units { to_microns }
import ../geometry/vec { Vec }
import ../part/flaws { find_flaw, largest_radius }
import ../part/pocket { Place, Pocket }
import ../shop/cutter { Cutter }
import ./access { Access }
import ./blame { gaps_in, radius_for }

// This is none unless it opens them all, since any one gap keeps a smaller cutter in the job.
pub fn with_gaps_opened(drawn: Pocket, tool: Cutter) -> Pocket? {
  var changed = drawn
  for i, gap in gaps_in(drawn.floor(), tool) {
    // A change for one gap may open another.
    if i == 0 or not is_open(changed, gap, tool) { changed = try opened(changed, gap, tool) }
  }

  changed
}

// A gap that's a hair wider than a cutter still keeps it out, since it stands off both walls.
fn widest_gap(tool: Cutter) -> F64 { 2.0 * tool.radius() + 0.1 }

fn opened(drawn: Pocket, gap: Vec, tool: Cutter) -> Pocket? {
  for place in drawn.places() {
    arc = drawn.outlines[place.outline].arc(place.index)
    distance = arc?.distance(gap) else drawn.point(place).distance(gap)
    if distance < widest_gap(tool) and opened_by(drawn, place, gap, tool) is some(changed) {
      return changed
    }
  }

  none
}

// Looks for the least change to one corner, in tenths of a millimeter, by halving.
fn opened_by(drawn: Pocket, place: Place, gap: Vec, tool: Cutter) -> Pocket? {
  farthest = if drawn.is_inside_corner(place) {
    radius_for(drawn, place, tool)
  } else {
    drawn.room(place)
  }

  var shut = tenths(drawn.radius(place)), open = tenths(farthest)
  if not is_open(with_tenths(drawn, place, open), gap, tool) { return none }
  while (open - shut).abs() > 1 {
    middle = (open + shut) / 2
    if is_open(with_tenths(drawn, place, middle), gap, tool) {
      open = middle
    } else {
      shut = middle
    }
  }

  with_tenths(drawn, place, open)
}

fn tenths(mm: F64) -> Int { to_microns(min(mm, largest_radius)) / 100 }

fn with_tenths(drawn: Pocket, place: Place, radius: Int) -> Pocket {
  var changed = copy drawn
  changed.set_radius(place, F64(radius) / 10.0)
  changed
}

// A gap that's nearly wide enough has a sliver on either wall, and those have moved apart.
fn is_open(drawn: Pocket, gap: Vec, tool: Cutter) -> Bool {
  if find_flaw(drawn) is not none { return false }
  leftover = Access(drawn.floor(), tool).leftover
  not leftover.contains(gap) and not leftover.has_edge_within(widest_gap(tool), gap)
}
