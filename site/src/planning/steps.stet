// What each cutter clears, and how long that takes, after one that came before it.
import ../geometry/region { Region }
import ../shop/timing { Work, layer_count, seconds_for }
import ./access { Access }
import ./job { Job }
import ./route { Choice }

// `area` is how much of the floor this cutter is the first to clear.
pub data Step { access: Access, area: F64, layers: Int, seconds: Int }

// `chosen` has the positions in `survey` of the cutters to use.
pub fn steps_along(order: Job, floor: Region, survey: [Access], chosen: [Int]) -> List<Step> {
  var steps = List<Step>()
  for i, position in chosen {
    invariant steps.size == i and every k in 0..i { identical(steps[k].access, survey[chosen[k]]) }

    // Each step is timed against what the one before it left, as it is in `choices_among`.
    invariant every k in 0..i {
      standing = if k == 0 { floor } else { survey[chosen[k - 1]].leftover }
      steps[k].seconds == step_for(order, survey[chosen[k]], standing).seconds
    }

    before = if i == 0 { floor } else { survey[chosen[i - 1]].leftover }
    steps.push(step_for(order, survey[position], before))
  }

  steps
}

// A cutter that fits nowhere costs time and saves none, so it's never on the way to another.
pub fn choices_among(order: Job, floor: Region, survey: [Access]) -> List<Choice> {
  claim result.size == survey.size
  claim every i, choice in result {
    choice.first == step_for(order, survey[i], floor).seconds
      and choice.after.size == i
      and every k in 0..i {
        choice.after[k] == step_for(order, survey[i], survey[k].leftover).seconds
      }
  }

  var choices = List<Choice>()
  for i, own in survey {
    after = survey[..i].map(earlier => step_for(order, own, earlier.leftover).seconds)
    choices.push(Choice { first: step_for(order, own, floor).seconds, after })
  }

  choices
}

// What it takes one cutter to clear as much of `before` as it can. What it leaves costs it nothing.
fn step_for(order: Job, own: Access, before: Region) -> Step {
  area = before.area() - own.leftover.area()
  cut = before.without_part(own.leftover)
  work = Work { area, perimeter: cut.perimeter(), patches: cut.patch_count() }
  layers = layer_count(own.cutter, order.depth, order.metal)
  seconds = seconds_for(own.cutter, work, order.depth, order.metal).round().to_int()
    else panic("a time isn't finite")
  Step { access: own, area, layers, seconds }
}
