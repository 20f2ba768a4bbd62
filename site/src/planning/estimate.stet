// The tool sequence for a job, and how long it takes.
import ../geometry/region { Region }
import ../shop/cutter { Cutter, is_decreasing, usable }
import ../shop/timing { Work, layer_count, seconds_for }
import ./access { Access }
import ./job { Job }
import ./route { Choice, quickest_route }

// `area` is how much of the floor this cutter is the first to clear.
pub data Step { access: Access, area: F64, layers: Int, seconds: F64 }

// `survey` has every size of cutter that's long enough, largest first, whether it's used or not.
pub data Estimate { floor: Region, survey: List<Access>, steps: List<Step> }

// Every cutter is on hand and reaches the floor, and each is smaller than all those before it.
pub spec fn is_sequence_for(steps: [Step], order: Job) -> Bool {
  every later in 0..steps.size {
    order.cutters.has(steps[later].access.cutter)
      and steps[later].access.cutter.reach >= order.depth
      and every earlier in 0..later {
        steps[earlier].access.cutter.diameter > steps[later].access.cutter.diameter
      }
  }
}

pub fn Estimate.new(order: Job) -> Estimate {
  claim is_sequence_for(result.steps, order)
  claim identical(result.floor, order.pocket.floor())
  claim every step in result.steps {
    identical(step.access, Access(result.floor, step.access.cutter))
  }

  // Some cutter is selected, unless the smallest that's long enough fits nowhere.
  claim if result.steps.is_empty() and usable(order.cutters, order.depth).last() is some(smallest) {
    not Access(result.floor, smallest).fits()
  }

  // No more metal is missed than the smallest cutter that's long enough would miss.
  claim if result.steps.last() is some(last) {
    usable(order.cutters, order.depth).last() is some(smallest)
      and last.access.leftover.area() < Access(result.floor, smallest).leftover.area() + same_area
  }

  floor = order.pocket.floor()
  survey = survey_of(floor, usable(order.cutters, order.depth))
  steps = sequence(order, floor, survey[..useful_count(survey)])
  Estimate { floor, survey, steps }
}

pub fn Estimate.seconds(self) -> F64 { @steps.sum(step => step.seconds) }

pub fn Estimate.cutters(self) -> List<Cutter> { @steps.map(step => step.access.cutter) }

// The metal that's still there at the end.
pub fn Estimate.missed(self) -> Region {
  claim identical(
    result,
    if @steps.is_empty() { @floor } else { @steps[@steps.size - 1].access.leftover },
  )

  @steps.last()?.access.leftover else @floor
}

fn survey_of(floor: Region, cutters: [Cutter]) -> List<Access> {
  claim result.size == cutters.size and every i, found in result { found.cutter == cutters[i] }
  claim every i, found in result { identical(found, Access(floor, cutters[i])) }

  var survey = List<Access>()
  for tool in cutters { survey.push(Access(floor, tool)) }
  survey
}

// Two areas that differ by less than this many square millimeters are the same.
pub const same_area = 1e-6

// The job is finished by the largest cutter that leaves no more than the smallest would.
fn useful_count(survey: [Access]) -> Int {
  smallest = survey.last() else return 0
  if not smallest.fits() { return 0 }
  least = smallest.leftover.area() + same_area
  finisher = survey.find_where(found => found.fits() and found.leftover.area() < least)
    else panic("the smallest cutter leaves no more than itself")
  finisher + 1
}

fn sequence(order: Job, floor: Region, useful: [Access]) -> List<Step> {
  chosen = quickest_route(choices_among(order, floor, useful))
  var steps = List<Step>()
  for i, position in chosen {
    invariant steps.size == i and every k in 0..i { identical(steps[k].access, useful[chosen[k]]) }

    before = if i == 0 { floor } else { useful[chosen[i - 1]].leftover }
    steps.push(step_for(order, useful[position], before))
  }

  steps
}

// A cutter that fits nowhere costs time and saves none, so it's never on the quickest route.
fn choices_among(order: Job, floor: Region, useful: [Access]) -> List<Choice> {
  claim result.size == useful.size

  var choices = List<Choice>()
  for i, own in useful {
    after = useful[..i].map(earlier => step_for(order, own, earlier.leftover).seconds)
    choices.push(Choice { first: step_for(order, own, floor).seconds, after })
  }

  choices
}

// What it takes one cutter to clear as much of `before` as it can.
pub fn step_for(order: Job, own: Access, before: Region) -> Step {
  area = before.area() - own.leftover.area()
  work = Work { area, perimeter: before.perimeter(), patches: before.patch_count() }
  layers = layer_count(own.cutter, order.depth, order.metal)
  Step {
    access: own,
    area,
    layers,
    seconds: seconds_for(own.cutter, work, order.depth, order.metal).round(),
  }
}
