// The tool sequence for a job, and how long it takes.
import ../geometry/region { Region }
import ../shop/cutter { Cutter, is_decreasing, usable }
import ../shop/timing { Work, layer_count, seconds_for }
import ./access { Access, reach_plays_no_part }
import ./job { Allowance, Job }
import ./route { Choice, Route, best_routes, is_route_to, time_of }

// `area` is how much of the floor this cutter is the first to clear.
pub data Step { access: Access, area: F64, layers: Int, seconds: Int }

// `survey` has every size of cutter that's long enough, largest first, whether it's used or not.
// `routes` has the best way to end with each of those, whatever it leaves.
pub data Estimate {
  floor: Region,
  allowance: Allowance,
  survey: List<Access>,
  routes: List<Route>,
  steps: List<Step>,
}

// Every cutter is on hand and reaches the floor, and each is smaller than all those before it.
pub spec fn is_sequence_for(steps: [Step], order: Job) -> Bool {
  every later in 0..steps.size {
    order.cutters.has(steps[later].access.cutter)
      and steps[later].access.cutter.reach >= order.depth
      and every earlier in 0..later {
        steps[earlier].access.cutter.diameter > steps[later].access.cutter.diameter
      }
  }
}

// It's nothing at all if some cutter leaves nothing, and otherwise as little as the smallest
// leaves.
pub spec fn is_least_left(left: Region, survey: [Access]) -> Bool {
  if any found in survey { found.fits() and found.leftover.is_empty() } {
    left.is_empty()
  } else {
    survey.last() is some(smallest) and left.area() < smallest.leftover.area() + same_area
  }
}

pub fn Estimate.new(order: Job) -> Estimate {
  claim is_sequence_for(result.steps, order)
  claim identical(result.floor, order.pocket.floor()) and result.allowance == order.allowance
  claim every step in result.steps {
    Access(result.floor, step.access.cutter) returns _
      and identical(step.access, Access(result.floor, step.access.cutter))
  }

  // Some cutter is selected, unless the smallest that's long enough fits nowhere.
  claim if usable(order.cutters, order.depth).last() is some(smallest) {
    result.steps.is_empty() == not Access(result.floor, smallest).fits()
  }

  // No more metal stays than is allowed, or than the smallest cutter that's long enough would miss.
  claim if result.steps.last() is some(last) {
    left = last.access.leftover.area()
    last.access.fits()
      and usable(order.cutters, order.depth).last() is some(smallest)
      and (last.access.leftover.is_empty()
        or left < Access(result.floor, smallest).leftover.area() + same_area
        or (order.allowance > 0 and left <= F64(order.allowance)))
  }

  // If some cutter could clear the whole floor, the job is finished.
  claim if not result.steps.is_empty() and any found in result.survey { found.clears_all() } {
    result.unfinished().is_empty()
  }

  // No other sequence that leaves so little is quicker, and every size of cutter was considered.
  claim every goal, last in result.survey {
    left = last.leftover.area()
    is_enough = is_least_left(last.leftover, result.survey)
      or (order.allowance > 0 and left <= F64(order.allowance))
    if not result.steps.is_empty() and last.fits() and is_enough {
      every other: [Int] {
        not is_route_to(other, goal)
          or result.steps.sum(step => step.seconds)
            <= time_of(other, choices_among(order, result.floor, result.survey))
      }
    }
  }

  // The plan is one of those sequences.
  claim result.steps.is_empty() or any goal, last in result.survey {
    stops = result.routes[goal].stops
    can_finish(last, result.survey, order.allowance)
      and is_route_to(stops, goal)
      and result.steps.sum(step => step.seconds)
        == time_of(stops, choices_among(order, result.floor, result.survey))
  }

  claim result.survey.size == usable(order.cutters, order.depth).size
  claim every i, tool in usable(order.cutters, order.depth) {
    Access(result.floor, tool) returns _ and identical(result.survey[i], Access(result.floor, tool))
  }

  floor = order.pocket.floor()
  survey = survey_of(floor, usable(order.cutters, order.depth))
  choices = choices_among(order, floor, survey)
  routes = best_routes(choices)
  chosen = best_to_finish(survey, routes, order.allowance)
  steps = sequence(order, floor, survey, chosen)
  prove every n in 0..=steps.size {
    steps[..n].sum(step => step.seconds) == time_of(chosen[..n], choices)
  }

  Estimate { floor, allowance: order.allowance, survey, routes, steps }
}

// Raising the allowance never makes a job take longer.
pub proof fn allowing_more_is_no_slower(strict: Job, loose: Job) {
  require identical(loose.pocket, strict.pocket) and identical(loose.cutters, strict.cutters)
  require loose.depth == strict.depth and loose.metal == strict.metal
  require loose.allowance >= strict.allowance
  claim if Estimate(strict) returns before and Estimate(loose) returns after {
    after.steps.sum(step => step.seconds) <= before.steps.sum(step => step.seconds)
  }

  if Estimate(strict) returns before and Estimate(loose) returns after {
    prove identical(after.floor, before.floor) and identical(after.survey, before.survey)
  }
}

// With no allowance, a job that some of the cutters would finish is finished with all of them.
pub proof fn more_cutters_still_finish(few: Job, all: Job) {
  require identical(all.pocket, few.pocket) and all.depth == few.depth and few.allowance == 0
  require every tool in few.cutters { all.cutters.has(tool) }
  claim if Estimate(few) returns before and Estimate(all) returns after {
    if not before.steps.is_empty() and before.unfinished().is_empty() {
      after.steps.is_empty() or after.unfinished().is_empty()
    }
  }

  if Estimate(few) returns before and Estimate(all) returns after {
    if before.steps.last() is some(last) and before.unfinished().is_empty() {
      prove all.cutters.has(last.access.cutter) and last.access.cutter.reach >= all.depth
      prove any found in after.survey { found.cutter.diameter == last.access.cutter.diameter }
      prove every found in after.survey {
        if found.cutter.diameter == last.access.cutter.diameter {
          identical(found.travel, last.access.travel)
            and identical(found.leftover, last.access.leftover)
        }
      } by {
        reach_plays_no_part(after.floor, found, last.access)
      }
    }
  }
}

pub fn Estimate.seconds(self) -> Int { @steps.sum(step => step.seconds) }

pub fn Estimate.cutters(self) -> List<Cutter> { @steps.map(step => step.access.cutter) }

// The metal that's still there at the end.
pub fn Estimate.missed(self) -> Region {
  claim identical(
    result,
    if @steps.is_empty() { @floor } else { @steps[@steps.size - 1].access.leftover },
  )

  @steps.last()?.access.leftover else @floor
}

// What makes the job unfinished. That's all of the missed metal, unless the allowance covers it. A
// pocket that no cutter has been in is never finished, however small it is.
pub fn Estimate.unfinished(self) -> Region {
  left = @missed()
  if not @steps.is_empty() and is_allowed(left, @allowance) { Region {} } else { left }
}

// The smaller cutters that could go on to clear what the allowance lets the plan skip, largest
// first.
pub fn Estimate.spares(self) -> List<Access> {
  claim every spare in result {
    any found in @survey { identical(spare, found) }
  }

  last = @steps.last() else return []
  var spares = List<Access>()
  for found in @survey {
    if found.cutter.diameter >= last.access.cutter.diameter { continue }
    if leaves_least(spares.last() else last.access, @survey) { break }
    spares.push(found)
  }

  spares
}

// The plan's last cutter, or else the spare that reaches all that can be reached.
pub fn Estimate.finest(self) -> Access? {
  if @spares().last() is some(spare) { spare } else { @steps.last()?.access }
}

// The part of the missed metal that no cutter on hand could clear, whatever the allowance.
pub fn Estimate.unreachable(self) -> Region {
  // It's all of the missed metal if the plan leaves as little as any cutter would.
  claim if @steps.is_empty() { identical(result, @floor) }
  claim if @steps.last() is some(last) and is_least_left(last.access.leftover, @survey) {
    identical(result, last.access.leftover)
  }

  @finest()?.leftover else @floor
}

// An allowance of 0 plays no part, even where rounding has given a sliver no area.
fn is_allowed(left: Region, allowance: Allowance) -> Bool {
  allowance > 0 and left.area() <= F64(allowance)
}

fn survey_of(floor: Region, cutters: [Cutter]) -> List<Access> {
  claim result.size == cutters.size and every i, found in result { found.cutter == cutters[i] }
  claim every i, found in result { identical(found, Access(floor, cutters[i])) }
  claim every tool in cutters { Access(floor, tool) returns _ }

  var survey = List<Access>()
  for tool in cutters { survey.push(Access(floor, tool)) }
  survey
}

// Two areas that differ by less than this many square millimeters are the same.
pub const same_area = 1e-6

// A speck is never the same as nothing, since it makes a job unfinished.
fn leaves_least(found: Access, survey: [Access]) -> Bool {
  if survey.any(other => other.clears_all()) { return found.leftover.is_empty() }
  found.leftover.area() < survey[survey.size - 1].leftover.area() + same_area
}

// It fits the pocket, and leaves no more metal than the smallest cutter does or than is allowed. So
// a larger allowance only ever adds to the cutters that can finish.
fn can_finish(found: Access, survey: [Access], allowance: Allowance) -> Bool {
  found.fits() and (leaves_least(found, survey) or is_allowed(found.leftover, allowance))
}

// The best of the routes to a cutter that can finish.
fn best_to_finish(survey: [Access], routes: [Route], allowance: Allowance) -> List<Int> {
  require routes.size == survey.size

  smallest = survey.last() else return []
  if not smallest.fits() { return [] }
  var best: Int? = none
  for goal, found in survey {
    invariant if best is some(at) { 0 <= at < goal and can_finish(survey[at], survey, allowance) }

    invariant every other in 0..goal {
      not can_finish(survey[other], survey, allowance)
        or best is some(at) and routes[at].seconds <= routes[other].seconds
    }

    if not can_finish(found, survey, allowance) { continue }
    if best is some(rival) and routes[rival].beats(routes[goal]) { continue }
    best = goal
  }

  routes[best else panic("some cutter leaves the least")].stops
}

fn sequence(order: Job, floor: Region, survey: [Access], chosen: [Int]) -> List<Step> {
  var steps = List<Step>()
  for i, position in chosen {
    invariant steps.size == i and every k in 0..i { identical(steps[k].access, survey[chosen[k]]) }
    invariant every k in 0..i {
      standing = if k == 0 { floor } else { survey[chosen[k - 1]].leftover }
      steps[k].seconds == step_for(order, survey[chosen[k]], standing).seconds
    }

    before = if i == 0 { floor } else { survey[chosen[i - 1]].leftover }
    steps.push(step_for(order, survey[position], before))
  }

  steps
}

// A cutter that fits nowhere costs time and saves none, so it's never on the way to another.
fn choices_among(order: Job, floor: Region, survey: [Access]) -> List<Choice> {
  claim result.size == survey.size
  claim every i, choice in result {
    choice.first == step_for(order, survey[i], floor).seconds
      and choice.after.size == i
      and every k in 0..i {
        choice.after[k] == step_for(order, survey[i], survey[k].leftover).seconds
      }
  }

  var choices = List<Choice>()
  for i, own in survey {
    after = survey[..i].map(earlier => step_for(order, own, earlier.leftover).seconds)
    choices.push(Choice { first: step_for(order, own, floor).seconds, after })
  }

  choices
}

// What it takes one cutter to clear as much of `before` as it can. What it leaves costs it nothing.
fn step_for(order: Job, own: Access, before: Region) -> Step {
  area = before.area() - own.leftover.area()
  cut = before.without_part(own.leftover)
  work = Work { area, perimeter: cut.perimeter(), patches: cut.patch_count() }
  layers = layer_count(own.cutter, order.depth, order.metal)
  seconds = seconds_for(own.cutter, work, order.depth, order.metal).round().to_int()
    else panic("a time isn't finite")
  Step { access: own, area, layers, seconds }
}
