// The words that an estimate's claims are written in. They come from README.md's rules, and are
// kept apart from the code that they check, such as finishing.stet, however alike the two look.
part of estimate

// It says where that cutter can go on the floor, and what it leaves.
spec fn is_access_to(floor: Region, found: Access, tool: Cutter) -> Bool {
  Access(floor, tool) returns _ and identical(found, Access(floor, tool))
}

spec fn is_survey_of(survey: [Access], floor: Region, cutters: [Cutter]) -> Bool {
  survey.size == cutters.size and every i, tool in cutters { is_access_to(floor, survey[i], tool) }
}

// Every cutter is on hand and reaches the floor, and each is smaller than all those before it.
pub spec fn is_sequence_for(steps: [Step], order: Job) -> Bool {
  every later in 0..steps.size {
    order.cutters.has(steps[later].access.cutter)
      and steps[later].access.cutter.reach >= order.depth
      and every earlier in 0..later {
        steps[earlier].access.cutter.diameter > steps[later].access.cutter.diameter
      }
  }
}

// A plan's last cutter has to fit the pocket, and leave little enough. That's the least that any
// cutter leaves, or else no more than an allowance that's above 0.
spec fn may_come_last(last: Access, survey: [Access], allowance: Allowance) -> Bool {
  last.fits()
    and (is_least_left(last.leftover, survey)
      or (allowance > 0 and last.leftover.area() <= F64(allowance)))
}

// It's nothing at all if some cutter leaves nothing, and otherwise as little as the smallest
// leaves.
pub spec fn is_least_left(left: Region, survey: [Access]) -> Bool {
  if any found in survey { found.fits() and found.leftover.is_empty() } {
    left.is_empty()
  } else {
    survey.last() is some(smallest) and left.area() < smallest.leftover.area() + same_area
  }
}
