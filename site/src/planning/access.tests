import math { pi }
import random
import ../geometry/vec { Vec }
import ./fixtures { mill, random_pocket, tray, tray_with_gap }

test "a cutter leaves a crescent in each corner that's tighter than it is" {
  found = Access(tray(2, 6, 8, 0).floor(), mill(12))
  expect found.travel.area().is_near(88.0 * 48.0 - (4.0 - pi), 2.0)
  expect found.leftover.patch_count() == 2

  // The skin, less the standoff, takes 0.017 mm off the 9.4 mm curve of each.
  expect found.leftover.area().is_near((1.0 - pi / 4.0) * (32.0 + 36.0) - 2.0 * 0.017 * 9.4, 0.05)
}

test "a corner of exactly the cutter's radius is cut clean, and a slightly tighter one isn't" {
  expect Access(tray(6, 6, 6, 6).floor(), mill(12)).leftover.is_empty()
  expect Access(tray(5.9, 6, 6, 6).floor(), mill(12)).leftover.patch_count() == 1
}

test "a cutter only enters a gap that's wider than it is" {
  expect Access(tray_with_gap(12).floor(), mill(12)).leftover.contains(Vec(60, 16))
  expect Access(tray_with_gap(12.1).floor(), mill(12)).leftover.is_empty()
}

test "a cutter that fits nowhere leaves the whole floor" {
  floor = tray(0, 0, 0, 0).floor().shrunk(10)
  found = Access(floor, mill(50))
  expect not found.fits() and found.leftover.area().is_near(3200, 1e-6)
}

test "the regions agree with their definitions, point by point" (seed: u32) {
  set_time_limit(120s)
  var dice = random.new(seed)
  (floor, cutter) = (random_pocket(seed).floor(), mill([1, 3, 6, 12, 18][dice.below(5)]))
  found = Access(floor, cutter)
  for wall in floor.edges() {
    // Leftover metal is near the walls, so that's where to look.
    point = wall.at(dice.float())
      + Vec.toward(dice.float() * 7.0) * (dice.float() * 2.0 * cutter.radius())
    is_free = floor.contains(point) and not floor.has_edge_within(cutter.radius() + standoff, point)
    expect found.travel.contains(point) == is_free
    is_cut = is_free or found.travel.has_edge_within(cutter.radius() + skin, point)
    expect found.leftover.contains(point) == (floor.contains(point) and not is_cut)
  }

  for edges in found.travel.loops + found.leftover.loops {
    for i, edge in edges {
      expect edge.end.distance(edges[(i + 1) % edges.size].start) < 0.01
    }
  }
}
