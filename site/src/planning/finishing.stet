// Which cutters leave little enough metal to end a job, and which of them the plan ends with.
import ../geometry/region { Region }
import ./access { Access }
import ./job { Allowance }
import ./route { Route }

// Two areas that differ by less than this many square millimeters are the same.
pub const same_area = 1e-6

// If some cutter leaves nothing, no other area is the same, since any at all is unfinished.
pub fn leaves_least(found: Access, survey: [Access]) -> Bool {
  if survey.any(other => other.clears_all()) { return found.leftover.is_empty() }
  found.leftover.area() < survey[survey.size - 1].leftover.area() + same_area
}

// An allowance of 0 plays no part, even where rounding has given a sliver no area.
pub fn is_allowed(left: Region, allowance: Allowance) -> Bool {
  allowance > 0 and left.area() <= F64(allowance)
}

// It fits the pocket, and leaves no more metal than the smallest cutter does or than is allowed. So
// a larger allowance only ever adds to the cutters that can finish.
fn can_finish(found: Access, survey: [Access], allowance: Allowance) -> Bool {
  found.fits() and (leaves_least(found, survey) or is_allowed(found.leftover, allowance))
}

// The best of the routes to a cutter that can finish.
pub fn best_to_finish(survey: [Access], routes: [Route], allowance: Allowance) -> List<Int> {
  require routes.size == survey.size

  smallest = survey.last() else return []
  if not smallest.fits() { return [] }
  var best: Int? = none
  for goal, found in survey {
    invariant if best is some(at) { 0 <= at < goal and can_finish(survey[at], survey, allowance) }

    invariant every other in 0..goal {
      not can_finish(survey[other], survey, allowance)
        or best is some(at) and routes[at].seconds <= routes[other].seconds
    }

    if not can_finish(found, survey, allowance) { continue }
    if best is some(rival) and routes[rival].beats(routes[goal]) { continue }
    best = goal
  }

  routes[best else panic("some cutter leaves the least")].stops
}
