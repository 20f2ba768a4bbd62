import ../geometry/vec { Vec }
import ./fixtures {
  job_for, job_with_slow_cutters, mill, points_near_walls, random_job, tray, tray_with_gap,
}

fn tools(order: Job) -> Text { Estimate(order).cutters().map(tool => tool.name()).join(" ") }

test "the tightest corner or gap decides the last cutter" {
  expect tools(job_for(tray(6, 6, 6, 6))) == "Ø12"
  expect tools(job_for(tray(3, 6, 6, 6))) == "Ø12 Ø6"
  expect tools(job_for(tray_with_gap(7))) == "Ø12 Ø6"
}

test "a middle size is used only when it pays for its tool change" {
  drawn = tray(1.5, 6, 6, 6)
  expect tools(job_for(drawn)) == "Ø12 Ø6 Ø3"
  expect tools(job_for(drawn, depth: 500)) == "Ø12 Ø3"
}

test "of two cutters that take the same time, the larger is used" {
  cutters = [Cutter { diameter: 11_999, reach: 30_000 }, mill(12)]
  alone = cutters.map(tool => Estimate(job_for(tray(6, 6, 6, 6), depth: 100, cutters: [tool])))
  expect alone[0].seconds() == alone[1].seconds()
  expect tools(job_for(tray(6, 6, 6, 6), depth: 100, cutters: cutters)) == "Ø12"
}

test "a cutter that's too short is passed over, and its corner is missed" {
  order = job_for(tray(1.5, 6, 6, 6), depth: 20_001)
  expect tools(order) == "Ø12 Ø6"
  expect Estimate(order).missed().patch_count() == 1
}

test "with no cutter that reaches and fits, the whole floor is missed" {
  drawn = tray_with_gap(7)
  for cutters in [List<Cutter>(), [mill(6, reach: 10)], [mill(50)]] {
    found = Estimate(job_for(drawn, cutters: cutters))
    expect found.steps.is_empty() and found.missed() == found.floor
  }

  expect tools(job_for(drawn, cutters: [mill(50), mill(6)])) == "Ø6"
}

// This tries the cutter at places all round the point, and shrinks no region.
fn can_stand_over(floor: Region, tool: Cutter, point: Vec) -> Bool {
  List
    .filled_by(24, i => point + Vec.toward(F64(i)) * tool.radius())
    .any(
      center => not floor.has_edge_within(tool.radius() + 0.01, center) and floor.contains(center)
    )
}

test "metal isn't called missed if a cutter on hand could get at it" (seed: u32) {
  set_time_limit(120s)
  order = random_job(seed)
  (floor, missed) = (order.pocket.floor(), Estimate(order).missed())
  for point in points_near_walls(floor, seed) {
    if not missed.contains(point) { continue }
    for tool in order.cutters {
      expect tool.reach < order.depth or not can_stand_over(floor, tool, point)
    }
  }
}

// Tries every set of the cutters on hand, and gives the time and the diameters of the best.
fn best_of_all_sequences(order: Job) -> (F64, List<Int>) {
  floor = order.pocket.floor()
  lineup = order.cutters
    .filter(tool => tool.reach >= order.depth)
    .sorted_by(tool => -tool.diameter)
    .map(tool => Access(floor, tool))
    .filter(found => found.fits())
  least = lineup.last()?.leftover.area() else return (0.0, [])
  var finished = List<(F64, List<Int>)>()
  for set in 1..(1 << lineup.size) {
    var standing = floor, seconds = 0.0, sizes = List<Int>()
    for i, own in lineup {
      if ((set >> i) & 1) == 0 or sizes.has(own.cutter.diameter) { continue }
      area = standing.area() - own.leftover.area()
      work = Work { area, perimeter: standing.perimeter(), patches: standing.patch_count() }
      seconds += seconds_for(own.cutter, work, order.depth, order.metal).round()
      sizes.push(own.cutter.diameter)
      standing = own.leftover
    }

    if standing.area() < least + 1e-6 { finished.push((seconds, sizes)) }
  }

  finished.min_by(((seconds, sizes)) => (seconds, sizes.size, sizes.map(size => -size)))
    else panic("the smallest cutter can finish alone")
}

test "the plan is the quickest sequence that finishes, then the shortest and largest" (seed: u32) {
  set_time_limit(120s)
  order = job_with_slow_cutters(seed)
  found = Estimate(order)
  expect (F64(found.seconds()), found.cutters().map(tool => tool.diameter))
    == best_of_all_sequences(order)
}

test "another cutter never raises the price, unless it reaches more metal" (seed: u32) {
  set_time_limit(120s)
  order = job_with_slow_cutters(seed)
  with_all = Estimate(order)
  for spare in 0..order.cutters.size {
    var fewer = copy order
    _ = fewer.cutters.remove(spare)
    without_it = Estimate(fewer)
    reaches_more = with_all.missed().area() < without_it.missed().area() - 1e-9
    expect reaches_more or with_all.seconds() <= without_it.seconds()
  }
}
