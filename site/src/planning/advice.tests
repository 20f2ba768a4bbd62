import random
import ../geometry/vec { Vec }
import ../part/flaws { find_flaw }
import ../part/outline { Outline }
import ./fixtures {
  allowing, job_for, job_with_slow_cutters, mill, random_job, random_pocket, tray, tray_with_gap,
  tray_with_point, with_random_allowance,
}

fn summary(idea: Suggestion) -> Text {
  changes = idea.changes.map(change => "{change.place.name()}={change.to.to_fixed(1)}").join(" ")
  "{changes} drops {idea.dropped.map(tool => tool.name()).join(" ")}"
}

test "the tightest corner forces the last cutter, and a middling one doesn't" {
  order = job_for(tray(6, 1.5, 4, 6))
  expect forcing_spots(order, Estimate(order)).map(spot => spot.place.name()) == ["B"]
  expect missed_spots(order, Estimate(order)).is_empty()
  expect suggestions(order).map(summary) == ["B=3.0 drops Ø3", "B=6.0 C=6.0 drops Ø6 Ø3"]
}

test "a corner is blamed even when its slower cutter does the whole job" {
  // In so shallow a pocket, roughing with the Ø12 wouldn't pay for its tool change.
  order = job_for(tray(6, 5, 6, 6), depth: 2000, cutters: [mill(12), mill(10)])
  expect Estimate(order).cutters() == [mill(10)]
  expect forcing_spots(order, Estimate(order)).map(spot => spot.place.name()) == ["B"]
  expect suggestions(order).map(summary) == ["B=6.0 drops Ø10"]
}

test "no corner is blamed for keeping out a cutter that would be slower" {
  // The Ø12 is so long that it has to take thin layers.
  order = job_for(tray(5, 6, 6, 6), cutters: [mill(12, reach: 100), mill(10, reach: 25)])
  expect Estimate(order).cutters() == [mill(10, reach: 25)]
  expect forcing_spots(order, Estimate(order)).is_empty()
}

test "a corner that only a slow cutter in between could finish is blamed too" {
  // Rounding B for the Ø6 would save nothing, so C forces the Ø3 as much as B does.
  cutters = [mill(12), mill(6, reach: 200), mill(3, reach: 20)]
  order = job_for(tray(6, 1.5, 4, 6), cutters: cutters)
  expect forcing_spots(order, Estimate(order)).map(spot => spot.place.name()) == ["B", "C"]
  expect suggestions(order).map(summary) == ["B=6.0 C=6.0 drops Ø3"]
}

test "a gap is blamed and opened when a slow cutter that fits it was passed over" {
  order = job_for(tray_with_point(9), cutters: [mill(12), mill(8, reach: 200), mill(6)])
  expect Estimate(order).cutters() == [mill(12), mill(6)]

  // The Ø12 leaves a patch on each of the gap's walls.
  expect forcing_spots(order, Estimate(order)).map(spot => (spot.cause, spot.place.name()))
    == [(:gap, "A1"), (:gap, "A1")]
  expect suggestions(order).map(summary) == ["A1=7.3 drops Ø6"]
}

test "no corner is blamed for a cutter that's too wide for the whole pocket" {
  order = job_for(tray_with_gap(7), cutters: [mill(50), mill(6)])
  expect forcing_spots(order, Estimate(order)).is_empty()
}

test "a corner is blamed and rounded even when its neighbor's arc takes up their side" {
  // The side from B to C is 60 mm long.
  order = job_for(tray(6, 58.5, 1.5, 6))
  expect forcing_spots(order, Estimate(order)).map(spot => (spot.cause, spot.place.index))
    == [(:corner, 2)]
  expect suggestions(order).map(summary) == ["B=57.0 C=3.0 drops Ø3", "B=54.0 C=6.0 drops Ø6 Ø3"]
}

test "an island's corner is rounded when that opens a gap" {
  // Each millimeter of radius takes the corner 0.414 mm farther from the wall.
  order = job_for(tray_with_point(9), cutters: [mill(12), mill(6)])
  expect suggestions(order).map(summary) == ["A1=7.3 drops Ø6"]
}

test "a gap is opened even when its only sliver is on the far wall" {
  // The gap is 10.005 mm, which is just too narrow for the Ø10 to stand off both walls.
  boss = Outline.box(Vec(28, 28), Vec(48, 48), 10)
  drawn = Pocket { outlines: tray(47.3026, 6, 6, 6).outlines + [boss] }
  expect suggestions(job_for(drawn, cutters: [mill(10), mill(8)])).map(summary)
    == ["A=47.2 drops Ø8"]
}

test "a sharp corner is first brought within reach" {
  first = suggestions(job_for(tray(0, 6, 6, 6)))[0]
  expect summary(first) == "A=1.5 drops " and first.outcome.unfinished_area == 0.0
}

test "no radius is suggested when it wouldn't help" {
  expect suggestions(job_for(tray(6, 6, 6, 6))).is_empty()
  expect suggestions(job_for(tray_with_gap(4))).is_empty()
  expect suggestions(job_for(tray(0, 0, 0, 0), cutters: [])).is_empty()
}

test "no radius is suggested for a corner that the cutter still couldn't get to" {
  // The neck is 4 mm wide, and the chamber beyond it is 11.
  chambered = Outline([
    (10, 10, 8), (90, 10, 8), (90, 38, 0), (100, 38, 0), (100, 20, 6), (111, 20, 0), (111, 42, 0),
    (90, 42, 0), (90, 70, 8), (10, 70, 8),
  ])
  expect suggestions(job_for(Pocket { outlines: [chambered] }, cutters: [mill(12)])).map(summary)
    == []
}

test "no radius is suggested that would leave the only cutter no room at all" {
  order = job_for(random_job(839206242).pocket, cutters: [mill(30)])
  expect Estimate(order).cutters() == [mill(30)] and suggestions(order).is_empty()
}

test "taking a suggestion does what it said, and no harm" (seed: u32) {
  set_time_limit(120s)
  order = job_for(random_pocket(seed))
  now = Estimate(order)
  for idea in suggestions(order) {
    changed = rounded(order.pocket, idea.changes)
    expect find_flaw(changed) is none
    expect idea.changes.all(
      change => change.to != change.from and changed.radius(change.place).is_near(change.to, 1e-5)
    )
    then = Estimate(order.with_pocket(changed))
    expect not then.cutters().any(tool => idea.dropped.has(tool))
    gained = now.missed().area() - then.missed().area()
    expect gained > -1e-5
    expect gained > 0.0 or (not idea.dropped.is_empty() and then.seconds() < now.seconds())
  }
}

test "no radius is suggested just to reach metal that's allowed to stay" {
  expect suggestions(allowing(job_for(tray(0, 6, 6, 6)), 1000)).is_empty()
}

test "a suggestion may leave more metal than now, if that's within the allowance" {
  // The Ø12 leaves 7.1 mm² at B and 4.1 at C, and the Ø6 leaves 1.4 at B.
  order = allowing(job_for(tray(6, 1.5, 4, 6), cutters: [mill(12), mill(6), mill(3)]), 10)
  first = suggestions(order)[0]
  expect summary(first) == "B=3.0 drops Ø6" and first.outcome.unfinished_patches == 0
  then = Estimate(order.with_pocket(rounded(order.pocket, first.changes)))
  expect Estimate(order).missed().area() < then.missed().area() <= 10.0
}

test "an allowance doesn't hide the radius for a cutter that it has dropped" {
  // The Ø12 leaves 7.6 mm² in a sharp corner, and 5.6 at R3.
  order = allowing(job_for(tray(0, 6, 6, 6), cutters: [mill(12), mill(8), mill(6)]), 6)
  expect Estimate(order).cutters() == [mill(12), mill(8)]
  expect suggestions(order).map(summary) == ["A=3.0 drops Ø8"]
}

test "a suggestion is priced with the allowance, and is unfinished only beyond it" (seed: u32) {
  set_time_limit(120s)
  order = with_random_allowance(job_for(random_pocket(seed)), seed)
  now = Estimate(order)
  for idea in suggestions(order) {
    then = Estimate(order.with_pocket(rounded(order.pocket, idea.changes)))
    expect idea.outcome.seconds == then.seconds() and idea.outcome.cutters == then.cutters()
    expect (idea.outcome.unfinished_patches > 0) == (then.missed().area() > F64(order.allowance))
    if now.missed().area() <= F64(order.allowance) {
      expect idea.outcome.unfinished_patches == 0 and not idea.dropped.is_empty()
      expect idea.outcome.seconds < now.seconds()
    }
  }
}

test "with one cutter, a suggestion gets it into a corner that it names" (seed: u32) {
  set_time_limit(120s)
  order = job_for(random_job(seed).pocket, cutters: [mill(each(12, 20, 30))])
  for idea in suggestions(order) {
    changed = rounded(order.pocket, idea.changes)
    missed = Estimate(order.with_pocket(changed)).missed()
    expect idea.changes.any(change => not missed.has_edge_within(0.001, changed.apex(change.place)))
  }
}

// Tries the radii on each corner in turn, and says whether one gives a quicker job that leaves no
// more metal and does without the last cutter.
fn can_shed_last_cutter(order: Job, radii: [F64]) -> Bool {
  now = Estimate(order)
  last = now.cutters().last() else return false
  for place in order.pocket.places() {
    for radius in radii {
      var drawn = order.pocket.settled()
      drawn.outlines[place.outline].corners[place.index].radius = radius
      then = Estimate(order.with_pocket(drawn) catch _ { continue })
      is_quicker = not then.cutters().has(last) and then.seconds() < now.seconds()
      if is_quicker and then.missed().area() < now.missed().area() + same_area { return true }
    }
  }

  false
}

fn suggests_shedding_last_cutter(order: Job) -> Bool {
  last = Estimate(order).cutters().last() else return false
  suggestions(order).any(idea => idea.dropped.has(last))
}

// A job of any depth, with the Ø3 and some larger cutters.
fn random_job_for(drawn: Pocket, edit dice: random.Rng) -> Job {
  sizes = [3] + [4, 6, 8, 10, 12].filter(_ => dice.below(2) == 0)
  depth = [300, 2000, 18_000][dice.below(3)]
  job_for(drawn, depth: depth, cutters: sizes.map(size => mill(size)))
}

test "a corner that costs a cutter is blamed, and a radius is suggested" (seed: u32) {
  set_time_limit(120s)
  var dice = random.new(seed)
  tight = 1.5 + 4.5 * dice.float()

  // The next corner's arc takes up a little of their side, most of it, or all that's left.
  next = [6.0, 54.0, 60.0 - tight][dice.below(3)]
  order = random_job_for(tray(6, tight, next, 6), edit dice)
  if not can_shed_last_cutter(order, [2, 3, 4, 5, 6, 8]) { return }
  expect forcing_spots(order, Estimate(order)).map(spot => (spot.cause, spot.place.index))
    == [(:corner, 1)]
  expect suggests_shedding_last_cutter(order)
}

test "a corner is only blamed if some larger cutter would be quicker" (seed: u32) {
  var dice = random.new(seed)
  cutters = [12, 10, 8, 6].map(size => mill(size, reach: 20 + dice.below(100)))
  order = job_for(tray(6, 3.0 + 3.0 * dice.float(), 6, 6), cutters: cutters)
  now = Estimate(order)
  if forcing_spots(order, now).is_empty() { return }

  // These are the times for each cutter alone, with every corner roomy.
  last = now.steps[now.steps.size - 1].access.cutter
  times = cutters
    .filter(tool => tool.diameter >= last.diameter)
    .map(tool => Estimate(job_for(tray(6, 6, 6, 6), cutters: [tool])).seconds())

  // The tight corner's own metal is worth under a hundredth of the time.
  expect times[..times.size - 1].any(time => 100 * time < 101 * times[times.size - 1])
}

test "a cutter that's passed over as too slow hides no blame and no suggestion" (seed: u32) {
  set_time_limit(120s)
  var order = job_with_slow_cutters(seed)
  order.depth = 18_000
  order.cutters = [mill(16, reach: 48), mill(2, reach: 18)] + order.cutters.filter(
    tool => tool.reach < 30_000 and tool.diameter != 3000 and tool.diameter != 4000
  )

  // With so long a reach, either of these takes over ten times the Ø2's layers.
  var with_slow = copy order
  with_slow.cutters.push(mill(each(3, 4), reach: 200))
  expect forcing_spots(with_slow, Estimate(with_slow)) == forcing_spots(order, Estimate(order))
  expect suggestions(with_slow) == suggestions(order)
}

test "a radius is suggested for a gap that one would open" (seed: u32) {
  set_time_limit(120s)
  var dice = random.new(seed)

  // Either an island's corner crowds a wall, or the pocket's own wide arc crowds a round island.
  boss = Outline.box(Vec(28, 28), Vec(48, 48), 10)
  drawn = if dice.below(2) == 0 {
    tray_with_point(3.5 + 9.0 * dice.float())
  } else {
    Pocket { outlines: tray(44.0 + 10.0 * dice.float(), 6, 6, 6).outlines + [boss] }
  }

  order = random_job_for(drawn, edit dice)
  if can_shed_last_cutter(order, [6, 10, 20]) { expect suggests_shedding_last_cutter(order) }
}
