// The tool sequence for a job, and how long it takes. Each size of cutter is surveyed (access.stet)
// and timed (steps.stet). Of the best routes to each (route.stet), the plan is the quickest that
// can end the job (finishing.stet).
import ../geometry/region { Region }
import ../shop/cutter { Cutter, usable }
import ./access { Access, reach_plays_no_part, survey_of }
import ./finishing { best_to_finish, is_allowed, leaves_least, same_area }
import ./job { Allowance, Job }
import ./route { Route, best_routes, is_route_to, time_of }
import ./steps { Step, choices_among, steps_along }

part estimate_leftover, estimate_proof, estimate_rules

// `survey` has every size of cutter that's long enough, largest first, whether it's used or not.
// `routes` has the best way to end with each of those, whatever it leaves.
pub data Estimate {
  floor: Region,
  allowance: Allowance,
  survey: List<Access>,
  routes: List<Route>,
  steps: List<Step>,
}

pub fn Estimate.new(order: Job) -> Estimate {
  // The estimate is of this job's pocket, with its allowance and every size of its cutters.
  claim identical(result.floor, order.pocket.floor()) and result.allowance == order.allowance
  claim is_survey_of(result.survey, result.floor, usable(order.cutters, order.depth))
  claim every step in result.steps { is_access_to(result.floor, step.access, step.access.cutter) }

  // A tool that's too short is never selected, and tools appear once each, in decreasing size.
  claim is_sequence_for(result.steps, order)

  // Some cutter is selected, unless the smallest that's long enough fits nowhere.
  claim if usable(order.cutters, order.depth).last() is some(smallest) {
    result.steps.is_empty() == not Access(result.floor, smallest).fits()
  }

  // The last cutter fits, and leaves little enough.
  claim if result.steps.last() is some(last) {
    may_come_last(last.access, result.survey, order.allowance)
  }

  // If some cutter could clear the whole floor, the job is finished.
  claim if not result.steps.is_empty() and any found in result.survey { found.clears_all() } {
    result.unfinished().is_empty()
  }

  // The plan is the quickest. Its time is that of a route to such a cutter, and none takes less.
  claim result.steps.is_empty() or any goal, last in result.survey {
    stops = result.routes[goal].stops
    may_come_last(last, result.survey, order.allowance)
      and is_route_to(stops, goal)
      and result.steps.sum(step => step.seconds)
        == time_of(stops, choices_among(order, result.floor, result.survey))
  }

  claim every goal, last in result.survey {
    if not result.steps.is_empty() and may_come_last(last, result.survey, order.allowance) {
      every other: [Int] {
        not is_route_to(other, goal)
          or result.steps.sum(step => step.seconds)
            <= time_of(other, choices_among(order, result.floor, result.survey))
      }
    }
  }

  floor = order.pocket.floor()
  survey = survey_of(floor, usable(order.cutters, order.depth))
  choices = choices_among(order, floor, survey)
  routes = best_routes(choices)
  chosen = best_to_finish(survey, routes, order.allowance)
  steps = steps_along(order, floor, survey, chosen)

  // The steps take as long as the chosen route, and no route to a last cutter takes less.
  prove every n in 0..=steps.size {
    steps[..n].sum(step => step.seconds) == time_of(chosen[..n], choices)
  }

  prove identical(choices, choices_among(order, floor, survey))
  prove steps.sum(step => step.seconds) == time_of(chosen, choices)
  prove every goal, last in survey {
    if not chosen.is_empty() and may_come_last(last, survey, order.allowance) {
      steps.sum(step => step.seconds) <= routes[goal].seconds
    }
  }

  Estimate { floor, allowance: order.allowance, survey, routes, steps }
}

pub fn Estimate.seconds(self) -> Int { @steps.sum(step => step.seconds) }

pub fn Estimate.cutters(self) -> List<Cutter> { @steps.map(step => step.access.cutter) }
