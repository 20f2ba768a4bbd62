// The cutters on hand, and which of them may be used at a given depth.
import json { Json }
import ../geometry/units { Span, mm_text, to_mm }

// These are all in microns.
const least_diameter = 500
const most_diameter = 50_000
const least_reach = 1000
const most_reach = 200_000
const least_depth = 100
const most_depth = 200_000

pub type Diameter = Int where least_diameter <= it <= most_diameter
pub type Reach = Int where least_reach <= it <= most_reach
pub type Depth = Int where least_depth <= it <= most_depth

// What's entered is checked against these before it's rounded to microns.
pub const diameter_span = Span.of_microns(least_diameter, most_diameter)
pub const reach_span = Span.of_microns(least_reach, most_reach)
pub const depth_span = Span.of_microns(least_depth, most_depth)

// A flat end mill. Its reach is the deepest that it can cut.
pub data Cutter { diameter: Diameter, reach: Reach }
pub Cutter is Json

pub fn Cutter.radius(self) -> F64 { to_mm(@diameter) / 2.0 }

// How far apart its passes are. Up to the radius, that leaves nothing standing between them.
pub fn Cutter.stepover(self) -> F64 { 0.8 * @radius() }

pub fn Cutter.name(self) -> Text { "Ø{mm_text(to_mm(@diameter))}" }

// Each cutter is smaller than all those before it, so none appears twice.
pub spec fn is_decreasing(cutters: [Cutter]) -> Bool {
  every later in 0..cutters.size {
    every earlier in 0..later { cutters[earlier].diameter > cutters[later].diameter }
  }
}

// The cutters that reach the floor, largest first. Of several with one diameter, it keeps the
// shortest, which is the stiffest.
pub fn usable(on_hand: [Cutter], depth: Depth) -> List<Cutter> {
  claim is_decreasing(result)
  claim every kept in result { kept.reach >= depth and on_hand.has(kept) }
  claim every cutter in on_hand {
    cutter.reach < depth or any kept in result { stands_in_for(kept, cutter) }
  }

  var lineup = List<Cutter>()
  for cutter in on_hand {
    if cutter.reach >= depth { line_up(edit lineup, cutter) }
  }

  lineup
}

pub spec fn stands_in_for(kept: Cutter, other: Cutter) -> Bool {
  kept.diameter == other.diameter and kept.reach <= other.reach
}

fn line_up(edit lineup: List<Cutter>, cutter: Cutter) {
  at = lineup.find_where(other => other.diameter <= cutter.diameter) else lineup.size
  if at == lineup.size or lineup[at].diameter < cutter.diameter {
    lineup.insert(at, cutter)
  } else if cutter.reach < lineup[at].reach {
    lineup[at] = cutter
  }
}
