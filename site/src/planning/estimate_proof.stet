// The rules that compare one job's estimate with another's.
part of estimate

// Raising the allowance never makes a job take longer.
pub proof fn allowing_more_is_no_slower(strict: Job, loose: Job) {
  require identical(loose.pocket, strict.pocket) and identical(loose.cutters, strict.cutters)
  require loose.depth == strict.depth and loose.metal == strict.metal
  require loose.allowance >= strict.allowance
  claim if Estimate(strict) returns before and Estimate(loose) returns after {
    after.steps.sum(step => step.seconds) <= before.steps.sum(step => step.seconds)
  }

  if Estimate(strict) returns before and Estimate(loose) returns after {
    prove identical(after.floor, before.floor) and identical(after.survey, before.survey)
  }
}

// With no allowance, a job that some of the cutters would finish is finished with all of them.
pub proof fn more_cutters_still_finish(few: Job, all: Job) {
  require identical(all.pocket, few.pocket) and all.depth == few.depth and few.allowance == 0
  require every tool in few.cutters { all.cutters.has(tool) }
  claim if Estimate(few) returns before and Estimate(all) returns after {
    if not before.steps.is_empty() and before.unfinished().is_empty() {
      after.steps.is_empty() or after.unfinished().is_empty()
    }
  }

  if Estimate(few) returns before and Estimate(all) returns after {
    if before.steps.last() is some(last) and before.unfinished().is_empty() {
      prove all.cutters.has(last.access.cutter) and last.access.cutter.reach >= all.depth
      prove any found in after.survey { found.cutter.diameter == last.access.cutter.diameter }
      prove every found in after.survey {
        if found.cutter.diameter == last.access.cutter.diameter {
          identical(found.travel, last.access.travel)
            and identical(found.leftover, last.access.leftover)
        }
      } by {
        reach_plays_no_part(after.floor, found, last.access)
      }
    }
  }
}
