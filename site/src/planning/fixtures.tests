// Pockets and cutters for the tests to share.
import random
import ../geometry/vec { Vec }
import ../part/flaws { find_flaw }
import ../part/outline { Corner, Outline }
import ../part/pocket { Pocket }
import ../shop/cutter { Cutter }
import ./job { Job }

pub fn mill(diameter: Int, reach: Int = 30) -> Cutter {
  Cutter { diameter: diameter * 1000, reach: reach * 1000 }
}

// A pocket of 100 by 60, whose corners A to D have these radii.
pub fn tray(a: F64, b: F64, c: F64, d: F64) -> Pocket {
  Pocket { outlines: [Outline([(10, 10, a), (110, 10, b), (110, 70, c), (10, 70, d)])] }
}

// A tray with roomy corners, and an island that's `gap` from its bottom wall.
pub fn tray_with_gap(gap: F64) -> Pocket {
  island = Outline.box(Vec(40, 10.0 + gap), Vec(80, 45), 0)
  Pocket { outlines: tray(8, 8, 8, 8).outlines + [island] }
}

// Half of these are on a coarse grid, where walls line up and gaps match cutters exactly.
pub fn random_pocket(seed: u32) -> Pocket {
  var dice = random.new(seed), drawn = tray(6, 3, 0, 2)
  grid = if seed % 2 == 0 { 6.0 } else { 0.1 }
  for _ in 0..40 {
    at = Vec((dice.float() * 160.0 / grid).floor(), (dice.float() * 100.0 / grid).floor()) * grid
      + 4.0
    radius = [0.0, 0.0, 1.5, 3.0, 6.0, 40.0][dice.below(6)]
    var changed = drawn
    edit corners = changed.outlines[dice.below(drawn.outlines.size)].corners
    index = dice.below(corners.size)
    match dice.below(4) {
      0 => corners[index] = Corner { at, radius }
      1 | 2 => corners.insert(index, Corner { at, radius })
      else => changed.outlines.push(Outline.box(at, at + 12.0, radius))
    }

    if find_flaw(changed) is none { drawn = changed }
  }

  drawn
}

pub fn job_for(drawn: Pocket) -> Job {
  cutters = [mill(3, reach: 20), mill(12, reach: 36), mill(6, reach: 24)]
  Job { pocket: drawn, depth: 18_000, metal: :steel, cutters, rate: 120 }
}
