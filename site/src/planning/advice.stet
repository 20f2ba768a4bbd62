// What to tell the designer. Each figure here comes from estimating the changed job afresh.
import ../part/pocket { Pocket }
import ../shop/cutter { Cutter }
import ./access { Access }
import ./blame { Rounding, Spot, changes_between, rounded, roundings_for, tight_spots }
import ./estimate { Estimate }
import ./finishing { same_area }
import ./job { Job }
import ./openings { with_gaps_opened }

// The spots that force the last cutter, since they keep out the next size up that would end the job
// sooner. A slower size in between is passed over, and with no quicker one, no spot is to blame.
pub fn forcing_spots(order: Job, now: Estimate) -> List<Spot> {
  last = now.cutters().last() else return []
  for i, found in reverse now.survey {
    is_quicker = found.fits() and now.routes[i].seconds < now.seconds()
    if found.cutter.diameter > last.diameter and is_quicker {
      return tight_spots(order.pocket, found)
    }
  }

  []
}

// The spots that no cutter on hand can clean out.
pub fn missed_spots(order: Job, now: Estimate) -> List<Spot> {
  finest = now.finest() else return []
  tight_spots(order.pocket, finest)
}

// What a job comes to. Metal that's within the allowance isn't unfinished.
pub data Outcome {
  cutters: List<Cutter>,
  seconds: Int,
  unfinished_area: F64,
  unfinished_patches: Int,
}

fn outcome_of(found: Estimate) -> Outcome {
  unfinished = found.unfinished()
  Outcome {
    cutters: found.cutters(),
    seconds: found.seconds(),
    unfinished_area: unfinished.area(),
    unfinished_patches: unfinished.patch_count(),
  }
}

// `outcome` is that of the changed job, and `dropped` has the plan's cutters that it does without.
pub data Suggestion { changes: List<Rounding>, dropped: List<Cutter>, outcome: Outcome }

// Radius changes that eliminate a cutter or bring missed metal within reach, the mildest first.
pub fn suggestions(order: Job) -> List<Suggestion> {
  // A pocket that no cutter fits would cost nothing, but it's no gain.
  claim every idea in result { not idea.outcome.cutters.is_empty() }

  // One that drops no cutter is shown as "Reaches more metal", so it has to.
  claim every idea in result {
    not idea.dropped.is_empty()
      or idea.outcome.unfinished_patches < Estimate(order).unfinished().patch_count()
  }

  // A finished job stays finished, does without one of its cutters, and takes less time.
  claim every idea in result {
    if Estimate(order).unfinished().is_empty() {
      idea.outcome.unfinished_patches == 0
        and idea.outcome.seconds < Estimate(order).seconds()
        and any tool in Estimate(order).cutters() { not idea.outcome.cutters.has(tool) }
    }
  }

  planned = Estimate(order)
  finest = planned.finest() else return []
  now = outcome_of(planned)
  var found = List<Suggestion>()
  for target in reverse planned.survey {
    invariant every idea in found {
      is_a_gain(now, idea) and idea.outcome.unfinished_patches >= 0
    }

    invariant every idea in found {
      if idea.dropped.first() is some(tool) {
        now.cutters.has(tool) and not idea.outcome.cutters.has(tool)
      }
    }

    if target.cutter.diameter < finest.cutter.diameter or not target.fits() { continue }
    changes = changes_for(order.pocket, target)
    if changes.is_empty() { continue }
    changed = order.with_pocket(rounded(order.pocket, changes)) catch _ { continue }
    then = outcome_of(Estimate(changed))
    idea = Suggestion { changes, dropped: dropped_between(now, then), outcome: then }
    if is_a_gain(now, idea) and improves_on(found.last()?.outcome else now, idea, now) {
      found.push(idea)
    }
  }

  found
}

// What lets a cutter into the corners that it misses, and through the gaps too if radii can.
fn changes_for(drawn: Pocket, target: Access) -> List<Rounding> {
  cornered = rounded(drawn, roundings_for(drawn, target))
  changes_between(drawn, with_gaps_opened(cornered, target.cutter) else cornered)
}

fn dropped_between(now: Outcome, then: Outcome) -> List<Cutter> {
  claim if result.first() is some(tool) { now.cutters.has(tool) and not then.cutters.has(tool) }

  now.cutters.filter(tool => not then.cutters.has(tool))
}

// A change has to reach more metal than the plan, or drop one of its cutters and save time. It
// never makes a finished job unfinished, even by a sliver.
fn is_a_gain(now: Outcome, idea: Suggestion) -> Bool {
  then = idea.outcome
  if then.cutters.is_empty() { return false }
  if then.unfinished_patches < now.unfinished_patches { return true }
  if now.unfinished_patches == 0 and then.unfinished_patches > 0 { return false }
  not idea.dropped.is_empty() and then.seconds < now.seconds
}

// A change has to offer more than the best so far, which is a milder one's outcome or else the
// plan's own. It may leave no more metal unfinished.
fn improves_on(best: Outcome, idea: Suggestion, now: Outcome) -> Bool {
  then = idea.outcome
  if then.unfinished_area > best.unfinished_area + same_area { return false }

  // A smaller area isn't enough, since rounding fills a corner in even if no cutter gets there.
  if then.unfinished_patches < best.unfinished_patches { return true }
  sheds_a_tool =
    then.cutters.size < best.cutters.size or idea.dropped.size > dropped_between(now, best).size
  sheds_a_tool and then.seconds < best.seconds
}
