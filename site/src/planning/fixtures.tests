// Pockets and cutters for the tests to share.
import random
import ../geometry/region { Region }
import ../geometry/vec { Vec }
import ../part/edits { Grip, Handle, dragged, with_corner_after, with_island, without }
import ../part/flaws { find_flaw }
import ../part/outline { Corner, Outline }
import ../part/pocket { Pocket }
import ../samples { Sample }
import ../shop/cutter { Cutter, Depth }
import ./access { Access }
import ./blame { Rounding, rounded }
import ./job { Allowance, Job }

pub fn mill(diameter: Int, reach: Int = 30) -> Cutter {
  Cutter { diameter: diameter * 1000, reach: reach * 1000 }
}

// A pocket of 100 by 60, whose corners A to D have these radii.
pub fn tray(a: F64, b: F64, c: F64, d: F64) -> Pocket {
  Pocket { outlines: [Outline([(10, 10, a), (110, 10, b), (110, 70, c), (10, 70, d)])] }
}

// A tray with roomy corners, and an island that's `gap` from its bottom wall.
pub fn tray_with_gap(gap: F64) -> Pocket {
  island = Outline.box(Vec(40, 10.0 + gap), Vec(80, 45), 0)
  Pocket { outlines: tray(8, 8, 8, 8).outlines + [island] }
}

// An island whose square corner A1 points at the bottom wall, from `gap` away.
pub fn tray_with_point(gap: F64) -> Pocket {
  y = 10.0 + gap
  island = Outline([(60, y, 0), (75, y + 15.0, 0), (60, y + 30.0, 0), (45, y + 15.0, 0)])
  Pocket { outlines: tray(6, 6, 6, 6).outlines + [island] }
}

// Half of these are on a coarse grid, where walls line up and gaps match cutters exactly.
pub fn random_pocket(seed: u32) -> Pocket {
  var dice = random.new(seed), drawn = tray(6, 3, 0, 2)
  grid = if seed % 2 == 0 { 6.0 } else { 0.1 }
  for _ in 0..40 {
    at = Vec((dice.float() * 160.0 / grid).floor(), (dice.float() * 100.0 / grid).floor()) * grid
      + 4.0
    radius = [0.0, 0.0, 1.5, 3.0, 6.0, 40.0][dice.below(6)]
    var changed = drawn
    edit corners = changed.outlines[dice.below(drawn.outlines.size)].corners
    index = dice.below(corners.size)
    match dice.below(4) {
      0 => corners[index] = Corner { at, radius }
      1 | 2 => corners.insert(index, Corner { at, radius })
      else => changed.outlines.push(Outline.box(at, at + 12.0, radius))
    }

    if find_flaw(changed) is none { drawn = changed }
  }

  drawn
}

const three_mills: List<Cutter> = [mill(3, reach: 20), mill(12, reach: 36), mill(6, reach: 24)]

pub fn job_for(drawn: Pocket, depth: Depth = 18_000, cutters: [Cutter] = three_mills) -> Job {
  Job(drawn, depth, :steel, cutters, rate: 120, allowance: 0)
}

pub fn allowing(order: Job, allowance: Allowance) -> Job {
  var changed = copy order
  changed.allowance = allowance
  changed
}

// Most of these are about as much as a cutter leaves in a few corners.
pub fn with_random_allowance(order: Job, seed: u32) -> Job {
  var dice = random.new(Int(seed) + 4)
  most = [5, 20, 100, 1000][dice.below(4)]
  allowing(order, 1 + dice.below(most))
}

// An example, after some of the edits that the page offers.
pub fn edited_pocket(seed: u32) -> Pocket {
  var dice = random.new(seed), drawn = Sample.all[dice.below(Sample.all.size)].job().pocket
  for _ in 0..dice.below(30) {
    place = drawn.places()[dice.below(drawn.places().size)]
    grip = Grip { handle: Handle.all[dice.below(Handle.all.size)], place }
    pull = Vec(dice.float() - 0.5, dice.float() - 0.5) * [2.0, 20.0, 80.0][dice.below(3)]
    radius = [0.0, 0.001, 0.3, 1.5, 3.175, 8.0, 100.0][dice.below(7)]
    changed = match dice.below(10) {
      0 => without(drawn, grip)
      1 => with_island(drawn) else drawn
      2 | 3 => with_corner_after(drawn, place)
      4 | 5 => rounded(drawn, [Rounding { place, from: drawn.radius(place), to: radius }])
      else => dragged(drawn, grip, pull)
    }

    if find_flaw(changed) is none { drawn = changed }
  }

  drawn
}

// The pocket, stretched with its block to some size from the least to the greatest.
pub fn on_random_block(drawn: Pocket, seed: u32) -> Pocket {
  var dice = random.new(Int(seed) + 3)
  sizes = [10.0, 25.4, 148.0, 333.333, 500.0, 500.0]
  for _ in 0..10 {
    block = Vec(sizes[dice.below(sizes.size)], sizes[dice.below(sizes.size)])
    var stretched = Pocket { ..drawn, block }
    for edit shape in stretched.outlines {
      for edit corner in shape.corners {
        corner.at =
          Vec(corner.at.x / drawn.block.x * block.x, corner.at.y / drawn.block.y * block.y)
      }
    }

    if find_flaw(stretched) is none { return stretched }
  }

  Pocket { ..drawn, block: Vec(500, 500) }
}

pub fn job_on_random_block(seed: u32) -> Job {
  order = random_job(seed)
  job_for(on_random_block(order.pocket, seed), cutters: order.cutters)
}

// The same part, with each outline beginning this many corners later.
pub fn begun_later(drawn: Pocket, steps: Int) -> Pocket {
  outlines = drawn.outlines.map(shape => {
    size = shape.corners.size
    Outline { corners: List.filled_by(size, i => shape.corners[(i + steps).floor_mod(size)]) }
  })

  Pocket { ..drawn, outlines }
}

// Each radius is a hair smaller, which leaves a sliver of straight wall wherever two arcs met.
pub fn with_slivers(drawn: Pocket, seed: u32) -> Pocket {
  hair = [1e-7, 3e-7, 1e-6, 1e-5][Int(seed) / 2 % 4]
  var changed = drawn
  for place in drawn.places() {
    changed.set_radius(place, max(drawn.radius(place) - hair, 0.0))
  }

  changed
}

// The cutters are in no order. Some are too short or too wide, and some share a diameter.
pub fn random_job(seed: u32) -> Job {
  var dice = random.new(Int(seed) + 1), cutters = List<Cutter>()
  sizes = [500, 1001, 2000, 3000, 3175, 6000, 6350, 10_000, 12_000, 16_000, 25_400, 50_000]
  for _ in 0..dice.below(7) {
    reach = [17_999, 18_000, 30_000, 60_000][dice.below(4)]
    cutters.push(Cutter { diameter: sizes[dice.below(sizes.size)], reach })
  }

  drawn = if dice.below(2) == 0 { random_pocket(seed) } else { edited_pocket(seed) }
  job_for(drawn, cutters: cutters)
}

// The cutters' reaches vary so much that a large one is often slower than a small one. The pocket
// is a tray with up to two tight corners, or else any at all.
pub fn job_with_slow_cutters(seed: u32) -> Job {
  var dice = random.new(Int(seed) + 2), cutters = List<Cutter>()
  for _ in 0..2 + dice.below(5) {
    reach = [17, 18, 24, 35, 60, 100, 200][dice.below(7)]
    cutters.push(mill([2, 3, 4, 6, 8, 10, 12, 16][dice.below(8)], reach: reach))
  }

  (a, b) = (1.0 + 8.0 * dice.float(), 1.0 + 8.0 * dice.float())
  drawn = if dice.below(4) == 0 { edited_pocket(seed) } else { tray(a, b, 8, 8) }
  job_for(drawn, depth: [100, 2000, 18_000][dice.below(3)], cutters: cutters)
}

// A job in which one cutter leaves about the least metal that counts as any, in a corner or a bend.
pub fn job_with_a_near_miss(seed: u32) -> Job {
  var dice = random.new(Int(seed) + 5)
  cutters = [16, 12, 10, 6, 3].map(size => mill(size, reach: 20 + dice.below(30)))
  (tool, bend) = (cutters[dice.below(4)], [0.0, 20.0 + 80.0 * dice.float()][dice.below(2)])
  var clean = 0.0, missed = 8.0
  for _ in 0..40 {
    middle = (clean + missed) / 2.0
    if Access(tightened(middle, bend).floor(), tool).leftover.is_empty() {
      clean = middle
    } else {
      missed = middle
    }
  }

  job_for(tightened(missed, bend), depth: [500, 18_000][dice.below(2)], cutters: cutters)
}

// A roomy tray whose bottom wall is pushed out at x = `bend`, or else whose corner A is tighter.
fn tightened(mm: F64, bend: F64) -> Pocket {
  if bend == 0.0 { return tray(8.0 - mm, 9, 9, 9) }
  var drawn = tray(9, 9, 9, 9)
  drawn.outlines[0].corners.insert(1, Corner { at: Vec(bend, 10.0 - mm), radius: 0 })
  drawn
}

// Mistakes gather where walls meet, so most of these are close to there, on either side.
pub fn points_near_walls(floor: Region, seed: u32) -> List<Vec> {
  var dice = random.new(seed), points = List<Vec>()
  for wall in floor.edges() {
    for spread in [0.5, 3.0, 30.0] {
      points.push(wall.start + Vec.toward(dice.float() * 7.0) * (dice.float() * spread))
    }
  }

  points
}
