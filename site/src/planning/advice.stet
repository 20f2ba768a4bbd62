// What to tell the designer. Each figure here comes from estimating the changed job afresh.
import ../part/pocket { Pocket }
import ../shop/cutter { Cutter }
import ./access { Access }
import ./blame { Rounding, Spot, changes_between, rounded, roundings_for, tight_spots }
import ./estimate { Estimate }
import ./finishing { same_area }
import ./job { Job }
import ./openings { with_gaps_opened }

// The spots that force the last cutter, since they keep out the next size up that would end the job
// sooner. A slower size in between is passed over, and with no quicker one, no spot is to blame.
pub fn forcing_spots(order: Job, now: Estimate) -> List<Spot> {
  last = now.cutters().last() else return []
  for i, found in reverse now.survey {
    is_quicker = found.fits() and now.routes[i].seconds < now.seconds()
    if found.cutter.diameter > last.diameter and is_quicker {
      return tight_spots(order.pocket, found)
    }
  }

  []
}

// The spots that no cutter on hand can clean out.
pub fn missed_spots(order: Job, now: Estimate) -> List<Spot> {
  finest = now.finest() else return []
  tight_spots(order.pocket, finest)
}

// The fields from `cutters` on are what the job would have after the changes. Metal that's within
// the allowance isn't counted as missed.
pub data Suggestion {
  changes: List<Rounding>,
  dropped: List<Cutter>,
  cutters: List<Cutter>,
  seconds: Int,
  missed_area: F64,
  missed_patches: Int,
}

// Radius changes that eliminate a cutter or bring missed metal within reach, the mildest first.
pub fn suggestions(order: Job) -> List<Suggestion> {
  // A pocket that no cutter fits would cost nothing, but it's no gain.
  claim every idea in result { not idea.cutters.is_empty() }

  // One that drops no cutter is shown as "Reaches more metal", so it has to.
  claim every idea in result {
    not idea.dropped.is_empty() or idea.missed_patches < Estimate(order).unfinished().patch_count()
  }

  // A finished job stays finished, does without one of its cutters, and takes less time.
  claim every idea in result {
    if Estimate(order).unfinished().is_empty() {
      idea.missed_patches == 0
        and idea.seconds < Estimate(order).seconds()
        and any tool in Estimate(order).cutters() { not idea.cutters.has(tool) }
    }
  }

  now = Estimate(order)
  finest = now.finest() else return []
  unchanged = outcome(now, now, [])
  var found = List<Suggestion>(), best = unchanged
  for target in reverse now.survey {
    invariant every idea in found { is_a_gain(unchanged, idea) and idea.missed_patches >= 0 }
    invariant every idea in found {
      if idea.dropped.first() is some(tool) {
        now.cutters().has(tool) and not idea.cutters.has(tool)
      }
    }

    if target.cutter.diameter < finest.cutter.diameter or not target.fits() { continue }
    changes = changes_for(order.pocket, target)
    if changes.is_empty() { continue }
    changed = order.with_pocket(rounded(order.pocket, changes)) catch _ { continue }
    next = outcome(now, Estimate(changed), changes)
    if is_a_gain(unchanged, next) and improves_on(best, next) {
      found.push(next)
      best = next
    }
  }

  found
}

// What lets a cutter into the corners that it misses, and through the gaps too if radii can.
fn changes_for(drawn: Pocket, target: Access) -> List<Rounding> {
  cornered = rounded(drawn, roundings_for(drawn, target))
  changes_between(drawn, with_gaps_opened(cornered, target.cutter) else cornered)
}

fn outcome(now: Estimate, then: Estimate, changes: [Rounding]) -> Suggestion {
  claim if result.dropped.first() is some(tool) {
    now.cutters().has(tool) and not result.cutters.has(tool)
  }

  cutters = then.cutters()
  dropped = now.cutters().filter(tool => not cutters.has(tool))
  Suggestion {
    changes,
    dropped,
    cutters,
    seconds: then.seconds(),
    missed_area: then.unfinished().area(),
    missed_patches: then.unfinished().patch_count(),
  }
}

// A change has to reach more metal than the plan, or drop one of its cutters and save time. It
// never makes a finished job unfinished, even by a sliver.
fn is_a_gain(unchanged: Suggestion, idea: Suggestion) -> Bool {
  if idea.cutters.is_empty() { return false }
  if idea.missed_patches < unchanged.missed_patches { return true }
  if unchanged.missed_patches == 0 and idea.missed_patches > 0 { return false }
  not idea.dropped.is_empty() and idea.seconds < unchanged.seconds
}

// A bolder change has to offer more than a milder one did, and may leave no more missed metal.
fn improves_on(milder: Suggestion, bolder: Suggestion) -> Bool {
  if bolder.missed_area > milder.missed_area + same_area { return false }

  // A smaller area isn't enough, since rounding fills a corner in even if no cutter gets there.
  if bolder.missed_patches < milder.missed_patches { return true }
  sheds_a_tool =
    bolder.cutters.size < milder.cutters.size or bolder.dropped.size > milder.dropped.size
  sheds_a_tool and bolder.seconds < milder.seconds
}
