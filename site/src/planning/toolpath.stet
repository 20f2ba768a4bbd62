// Proposes a cutter's passes. They follow the walls in rings, from the middle of the pocket
// outward.
import ../geometry/curve { Curve }
import ../geometry/region { Region }
import ./access { Access, skin, standoff }
import ./fence { Pass }

// After a larger cutter, this keeps only the parts of the rings that touch what that one left.
pub fn propose_passes(floor: Region, own: Access, earlier: read Access?) -> List<Pass> {
  (radius, stepover) = (own.cutter.radius(), own.cutter.stepover())

  // Nothing that a cutter leaves is farther from a wall than its radius.
  deepest = earlier?.cutter.radius() else F64.infinity()
  var passes = List<Pass>(), ring = own.travel, inset = radius + standoff
  while not ring.is_empty() {
    for edges in ring.loops {
      runs = if earlier is some(larger) {
        runs_near(edges, larger.leftover, radius + skin)
      } else {
        [edges]
      }

      for run in runs { passes.push(Pass.along(run)) }
    }

    inset += stepover
    if inset > deepest { break }
    ring = floor.shrunk(inset)
  }

  passes.reversed()
}

// The stretches of a ring that come within `distance` of some metal.
fn runs_near(ring: [Curve], metal: Region, distance: F64) -> List<List<Curve>> {
  var runs = List<List<Curve>>()
  for piece in ring.flat_map(edge => pieces_near(edge, metal, distance)) {
    if runs.is_empty() or not leads_to(runs[runs.size - 1], piece) { runs.push([]) }
    runs[runs.size - 1].push(piece)
  }

  // The ring may have begun partway through a stretch.
  if runs.size > 1 and leads_to(runs[runs.size - 1], runs[0][0]) {
    rest = runs.remove(0)
    runs[runs.size - 1].append(rest)
  }

  runs
}

fn leads_to(run: [Curve], next: Curve) -> Bool {
  run[run.size - 1].end.distance(next.start) < 0.001
}

fn pieces_near(edge: Curve, metal: Region, distance: F64) -> List<Curve> {
  (middle, half) = (edge.middle(), edge.length() / 2.0)
  if not metal.has_edge_within(distance + half, middle) {
    return if metal.contains(middle) { [edge] } else { [] }
  }

  if half < distance / 8.0 { return [edge] }
  pieces_near(edge.between(0.0, 0.5), metal, distance)
    + pieces_near(edge.between(0.5, 1.0), metal, distance)
}
