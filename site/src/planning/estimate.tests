import random
import ../geometry/vec { Vec }
import ../part/outline { Outline }
import ../part/pocket { Pocket }
import ../shop/timing { Work, seconds_for }
import ./access { skin }
import ./fixtures {
  allowing, job_for, job_on_random_block, job_with_a_near_miss, job_with_slow_cutters, mill,
  points_near_walls, random_job, random_pocket, tray, tray_with_gap, with_random_allowance,
}

fn tools(order: Job) -> Text { Estimate(order).cutters().map(tool => tool.name()).join(" ") }

test "the tightest corner or gap decides the last cutter" {
  expect tools(job_for(tray(6, 6, 6, 6))) == "Ø12"
  expect tools(job_for(tray(3, 6, 6, 6))) == "Ø12 Ø6"
  expect tools(job_for(tray_with_gap(7))) == "Ø12 Ø6"
}

test "a middle size is used only when it pays for its tool change" {
  drawn = tray(1.5, 6, 6, 6)
  expect tools(job_for(drawn)) == "Ø12 Ø6 Ø3"
  expect tools(job_for(drawn, depth: 500)) == "Ø12 Ø3"
}

test "of two cutters that take the same time, the larger is used" {
  cutters = [Cutter { diameter: 11_999, reach: 30_000 }, mill(12)]
  alone = cutters.map(tool => Estimate(job_for(tray(6, 6, 6, 6), depth: 100, cutters: [tool])))
  expect alone[0].seconds() == alone[1].seconds()
  expect tools(job_for(tray(6, 6, 6, 6), depth: 100, cutters: cutters)) == "Ø12"
}

test "a cutter that's too short is passed over, and its corner is missed" {
  order = job_for(tray(1.5, 6, 6, 6), depth: 20_001)
  expect tools(order) == "Ø12 Ø6"
  expect Estimate(order).missed().patch_count() == 1
}

test "with no cutter that reaches and fits, the whole floor is missed" {
  drawn = tray_with_gap(7)
  for cutters in [List<Cutter>(), [mill(6, reach: 10)], [mill(50)]] {
    found = Estimate(job_for(drawn, cutters: cutters))
    expect found.steps.is_empty() and found.missed() == found.floor
  }

  expect tools(job_for(drawn, cutters: [mill(50), mill(6)])) == "Ø6"
}

// In each R2 corner, the Ø6 leaves 0.99 mm² and the Ø12 leaves 6.7.
test "the allowance is for all the corners together, and is rounded nowhere" {
  order = job_for(tray(2, 2, 2, 2))
  expect [0, 3, 4, 26, 27, 1000].map(allowance => tools(allowing(order, allowance)))
    == ["Ø12 Ø6 Ø3", "Ø12 Ø6 Ø3", "Ø12 Ø6", "Ø12 Ø6", "Ø12", "Ø12"]
  found = Estimate(allowing(order, 4))
  expect found.missed().patch_count() == 4 and found.unfinished().is_empty()
}

test "when no sequence is within the allowance, the plan is as it is with none" {
  // The Ø3 leaves 1.8 mm² in these corners.
  order = job_for(tray(0, 0, 0, 0))
  found = Estimate(allowing(order, 1))
  expect found.steps == Estimate(order).steps and found.unfinished() == found.missed()
  expect Estimate(allowing(order, 2)).unfinished().is_empty()
}

test "a floor that's smaller than the allowance still takes a cutter that fits" {
  drawn = Pocket { outlines: [Outline.box(Vec(10, 10), Vec(18, 18), 0)] }
  expect tools(allowing(job_for(drawn), 1000)) == "Ø6"
  found = Estimate(allowing(job_for(drawn, cutters: [mill(12)]), 1000))
  expect found.steps.is_empty() and found.unfinished() == found.floor
}

// This tries the cutter at places all round the point, and shrinks no region.
fn can_stand_over(floor: Region, tool: Cutter, point: Vec) -> Bool {
  List
    .filled_by(24, i => point + Vec.toward(F64(i)) * tool.radius())
    .any(
      center => not floor.has_edge_within(tool.radius() + 0.01, center) and floor.contains(center)
    )
}

test "metal isn't called missed if a cutter on hand could get at it" (seed: u32) {
  set_time_limit(120s)
  order = random_job(seed)
  (floor, missed) = (order.pocket.floor(), Estimate(order).missed())
  for point in points_near_walls(floor, seed) {
    if not missed.contains(point) { continue }
    for tool in order.cutters {
      expect tool.reach < order.depth or not can_stand_over(floor, tool, point)
    }
  }
}

// The part of the standing metal that the cutter passes over. Round a sharp tip, two cutters'
// sweeps have the very same edge, which `without` can't take. So this one is a hair narrower.
fn cut_by(own: Access, standing: Region) -> Region {
  sheet = Pocket { outlines: [Outline.box(Vec(-9, -9), Vec(509, 509), 0)] }.floor()
  standing.without(sheet.without(own.travel.grown(own.cutter.radius() + skin - 1e-6)))
}

test "each cutter's time is that of the metal which it's the first to pass over" (seed: u32) {
  set_time_limit(120s)
  order = each(random_job(seed), job_on_random_block(seed), job_for(random_pocket(seed)))
  var standing = order.pocket.floor()
  for step in Estimate(order).steps {
    cut = cut_by(step.access, standing)

    // The two ways of finding it may differ by a few hundredths of a millimeter at such a tip.
    bounds = [-0.1, 0.1].map(slack => {
      work = Work {
        area: cut.area(),
        perimeter: cut.perimeter() + slack,
        patches: cut.patch_count(),
      }

      seconds_for(step.access.cutter, work, order.depth, order.metal).round()
    })

    expect bounds[0] <= F64(step.seconds) <= bounds[1]
    standing = step.access.leftover
  }
}

// A tray with a slot in its right wall, which opens into a chamber that's 1 mm wider.
fn slotted(width: F64, neck: F64, chamber: F64) -> Pocket {
  (low, high, x, end) = (40.0 - width / 2.0, 40.0 + width / 2.0, 60.0 + neck, 60.0 + neck + chamber)
  outline = Outline([
    (10, 10, 8), (60, 10, 8), (60, low, 0), (x, low, 0), (x, low - 1.0, 0), (end, low - 1.0, 0),
    (end, high, 0), (60, high, 0), (60, 70, 8), (10, 70, 2),
  ])
  Pocket { outlines: [outline] }
}

test "a cutter's time is the same whatever lies beyond its reach" (seed: u32) {
  var dice = random.new(seed)
  (width, allowance) = (0.5 + 10.0 * dice.float(), [0, 1000][dice.below(2)])
  cutters = [mill(16), mill(12), mill(6), mill(3)].filter(tool => tool.radius() * 2.0 > width + 1.0)
  times = List.filled_by(3, _ => {
    drawn = slotted(width, 8.0 + 30.0 * dice.float(), 1.0 + 40.0 * dice.float())
    Estimate(allowing(job_for(drawn, cutters: cutters), allowance)).steps.map(step => step.seconds)
  })

  expect times[1] == times[0] and times[2] == times[0]
}

// Tries every set of the cutters on hand, and gives the time and the diameters of the best.
fn best_of_all_sequences(order: Job) -> (F64, List<Int>) {
  floor = order.pocket.floor()
  lineup = order.cutters
    .filter(tool => tool.reach >= order.depth)
    .sorted_by(tool => -tool.diameter)
    .map(tool => Access(floor, tool))
    .filter(found => found.fits())
  least = lineup.last()?.leftover.area() else return (0.0, [])
  can_clear = lineup.any(found => found.leftover.is_empty())
  var allowed = List<(F64, List<Int>)>(), finished = List<(F64, List<Int>)>()
  for set in 1..(1 << lineup.size) {
    var standing = floor, seconds = 0.0, sizes = List<Int>()
    for i, own in lineup {
      if ((set >> i) & 1) == 0 or sizes.has(own.cutter.diameter) { continue }
      (area, cut) = (standing.area() - own.leftover.area(), standing.without_part(own.leftover))
      work = Work { area, perimeter: cut.perimeter(), patches: cut.patch_count() }
      seconds += seconds_for(own.cutter, work, order.depth, order.metal).round()
      sizes.push(own.cutter.diameter)
      standing = own.leftover
    }

    is_least = if can_clear { standing.is_empty() } else { standing.area() < least + 1e-6 }
    if is_least { finished.push((seconds, sizes)) }
    if standing.area() <= F64(order.allowance) { allowed.push((seconds, sizes)) }
  }

  rivals = if order.allowance == 0 or allowed.is_empty() { finished } else { allowed }
  rivals.min_by(((seconds, sizes)) => (seconds, sizes.size, sizes.map(size => -size)))
    else panic("the smallest cutter can finish alone")
}

test "the plan is the quickest sequence that finishes, then the shortest and largest" (seed: u32) {
  set_time_limit(120s)
  order = each(job_with_slow_cutters(seed), job_with_a_near_miss(seed))
  found = Estimate(order)
  expect (F64(found.seconds()), found.cutters().map(tool => tool.diameter))
    == best_of_all_sequences(order)
}

test "with an allowance, the plan is the quickest sequence that leaves no more" (seed: u32) {
  set_time_limit(120s)
  order = with_random_allowance(job_with_slow_cutters(seed), seed)
  found = Estimate(order)
  expect (F64(found.seconds()), found.cutters().map(tool => tool.diameter))
    == best_of_all_sequences(order)
}

test "a larger allowance never costs more, and a finished job keeps within it" (seed: u32) {
  set_time_limit(120s)
  order = each(random_job(seed), job_with_slow_cutters(seed))
  var before = Estimate(order)
  for allowance in [1, 3, 10, 40, 1000] {
    found = Estimate(allowing(order, allowance))
    expect order.cost(found.seconds()) <= order.cost(before.seconds())
    expect found.steps.is_empty() == before.steps.is_empty()
    expect found.steps.all(step => step.access.fits())
    if found.unfinished().is_empty() {
      expect found.missed().area() <= F64(allowance)
    } else {
      expect found.steps == before.steps and not before.unfinished().is_empty()
    }

    before = found
  }
}

test "another cutter never raises the price, unless it reaches more metal" (seed: u32) {
  set_time_limit(120s)
  strict = job_with_slow_cutters(seed)
  order = each(strict, with_random_allowance(strict, seed))
  with_all = Estimate(order)
  for spare in 0..order.cutters.size {
    var fewer = copy order
    _ = fewer.cutters.remove(spare)
    without_it = Estimate(fewer)
    reaches_more = with_all.missed().area() < without_it.missed().area() - 1e-9
    expect reaches_more or with_all.seconds() <= without_it.seconds()
  }
}

test "a job that one cutter would finish is finished with them all, and has no red" (seed: u32) {
  set_time_limit(120s)
  order = each(job_with_a_near_miss(seed), job_with_slow_cutters(seed))
  for tool in order.cutters {
    if not Estimate(job_for(order.pocket, depth: order.depth, cutters: [tool]))
        .missed()
        .is_empty() {
      continue
    }

    expect Estimate(order).missed().is_empty()
    expect Estimate(allowing(order, 1)).unreachable().is_empty()
  }
}
