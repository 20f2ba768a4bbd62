// The tool sequence for a job, and how long it takes. Each size of cutter is surveyed (access.stet)
// and timed (steps.stet). Of the best routes to each (route.stet), the plan is the quickest that
// can end the job (finishing.stet).
import ../geometry/region { Region }
import ../shop/cutter { Cutter, usable }
import ./access { Access, reach_plays_no_part, survey_of }
import ./finishing { best_to_finish, can_finish, is_allowed, leaves_least, same_area }
import ./job { Allowance, Job }
import ./route { Route, best_routes, is_route_to, time_of }
import ./steps { Step, choices_among, steps_along }

part estimate_leftover, estimate_proof

// `survey` has every size of cutter that's long enough, largest first, whether it's used or not.
// `routes` has the best way to end with each of those, whatever it leaves.
pub data Estimate {
  floor: Region,
  allowance: Allowance,
  survey: List<Access>,
  routes: List<Route>,
  steps: List<Step>,
}

// Every cutter is on hand and reaches the floor, and each is smaller than all those before it.
pub spec fn is_sequence_for(steps: [Step], order: Job) -> Bool {
  every later in 0..steps.size {
    order.cutters.has(steps[later].access.cutter)
      and steps[later].access.cutter.reach >= order.depth
      and every earlier in 0..later {
        steps[earlier].access.cutter.diameter > steps[later].access.cutter.diameter
      }
  }
}

// It's nothing at all if some cutter leaves nothing, and otherwise as little as the smallest
// leaves.
pub spec fn is_least_left(left: Region, survey: [Access]) -> Bool {
  if any found in survey { found.fits() and found.leftover.is_empty() } {
    left.is_empty()
  } else {
    survey.last() is some(smallest) and left.area() < smallest.leftover.area() + same_area
  }
}

pub fn Estimate.new(order: Job) -> Estimate {
  claim is_sequence_for(result.steps, order)
  claim identical(result.floor, order.pocket.floor()) and result.allowance == order.allowance
  claim every step in result.steps {
    Access(result.floor, step.access.cutter) returns _
      and identical(step.access, Access(result.floor, step.access.cutter))
  }

  // Some cutter is selected, unless the smallest that's long enough fits nowhere.
  claim if usable(order.cutters, order.depth).last() is some(smallest) {
    result.steps.is_empty() == not Access(result.floor, smallest).fits()
  }

  // No more metal stays than is allowed, or than the smallest cutter that's long enough would miss.
  claim if result.steps.last() is some(last) {
    left = last.access.leftover.area()
    last.access.fits()
      and usable(order.cutters, order.depth).last() is some(smallest)
      and (last.access.leftover.is_empty()
        or left < Access(result.floor, smallest).leftover.area() + same_area
        or (order.allowance > 0 and left <= F64(order.allowance)))
  }

  // If some cutter could clear the whole floor, the job is finished.
  claim if not result.steps.is_empty() and any found in result.survey { found.clears_all() } {
    result.unfinished().is_empty()
  }

  // No other sequence that leaves so little is quicker, and every size of cutter was considered.
  claim every goal, last in result.survey {
    left = last.leftover.area()
    is_enough = is_least_left(last.leftover, result.survey)
      or (order.allowance > 0 and left <= F64(order.allowance))
    if not result.steps.is_empty() and last.fits() and is_enough {
      every other: [Int] {
        not is_route_to(other, goal)
          or result.steps.sum(step => step.seconds)
            <= time_of(other, choices_among(order, result.floor, result.survey))
      }
    }
  }

  // The plan is one of those sequences.
  claim result.steps.is_empty() or any goal, last in result.survey {
    stops = result.routes[goal].stops
    can_finish(last, result.survey, order.allowance)
      and is_route_to(stops, goal)
      and result.steps.sum(step => step.seconds)
        == time_of(stops, choices_among(order, result.floor, result.survey))
  }

  claim result.survey.size == usable(order.cutters, order.depth).size
  claim every i, tool in usable(order.cutters, order.depth) {
    Access(result.floor, tool) returns _ and identical(result.survey[i], Access(result.floor, tool))
  }

  floor = order.pocket.floor()
  survey = survey_of(floor, usable(order.cutters, order.depth))
  choices = choices_among(order, floor, survey)
  routes = best_routes(choices)
  chosen = best_to_finish(survey, routes, order.allowance)
  steps = steps_along(order, floor, survey, chosen)
  prove every n in 0..=steps.size {
    steps[..n].sum(step => step.seconds) == time_of(chosen[..n], choices)
  }

  Estimate { floor, allowance: order.allowance, survey, routes, steps }
}

pub fn Estimate.seconds(self) -> Int { @steps.sum(step => step.seconds) }

pub fn Estimate.cutters(self) -> List<Cutter> { @steps.map(step => step.access.cutter) }
