import ../part/outline { Outline }
import ./fixtures { job_on_random_block, mill, random_job, tray, tray_with_gap }

fn spots_in(drawn: Pocket) -> List<Spot> { tight_spots(drawn, Access(drawn.floor(), mill(12))) }

fn named(drawn: Pocket) -> List<Text> {
  spots_in(drawn).map(spot => "{spot.cause.name} {spot.place.name()}")
}

test "only corners that are tighter than the cutter are blamed" {
  expect named(tray(6, 5.9, 20, 0)) == ["corner B", "corner D"]
  expect named(tray_with_gap(13)).is_empty()
}

test "a gap is marked in its middle" {
  spots = spots_in(tray_with_gap(7))
  expect spots.size == 1 and spots[0].cause == :gap and spots[0].at.distance(Vec(60, 13.5)) < 1e-6
}

test "a gap that leaves only a sliver is marked on the sliver" {
  // The round island is 16 mm from the bottom wall, at x = 56.
  drawn = Pocket {
    outlines: tray(8, 8, 8, 8).outlines + [Outline.box(Vec(50, 26), Vec(62, 38), 6)],
  }

  spots = tight_spots(drawn, Access(drawn.floor(), mill(16)))
  expect spots.map(spot => (spot.at.x.round_to(2), spot.at.y.round_to(2))) == [(56.0, 10.0)]
}

test "a narrow slot isn't blamed on the corners at its end" {
  keyed = Outline([
    (10, 10, 8), (90, 10, 8), (90, 36, 0), (110, 36, 1), (110, 44, 1), (90, 44, 0), (90, 70, 8),
    (10, 70, 8),
  ])
  expect named(Pocket { outlines: [keyed] }) == ["gap C"]
}

test "a very acute corner needs a little more than the cutter's radius" {
  wedge = Pocket { outlines: [Outline([(0, 30, 8), (150, 50, 1), (0, 70, 8)])] }
  changes = roundings_for(wedge, Access(wedge.floor(), mill(12)))
  expect changes.map(change => change.to) == [6.1]
  expect named(rounded(wedge, changes)).is_empty()
}

test "rounding one corner leaves a squeezed neighbor as it was" {
  (a, d) = (Place { outline: 0, index: 0 }, Place { outline: 0, index: 3 })
  changed = rounded(tray(40, 6, 6, 40), [Rounding { place: a, from: 30, to: 6 }])
  expect changed.radius(d).is_near(30, 1e-9)
}

fn is_on(metal: Region, spot: Spot) -> Bool {
  metal.contains(spot.at) or metal.has_edge_within(0.001, spot.at)
}

test "each spot is on metal that the cutter leaves, and each patch has a spot" (seed: u32) {
  set_time_limit(120s)
  drawn = each(random_job(seed), job_on_random_block(seed)).pocket
  for diameter in [3, 12, 16, 30] {
    found = Access(drawn.floor(), mill(diameter))
    spots = tight_spots(drawn, found)
    expect spots.all(spot => is_on(found.leftover, spot))
    for patch in found.leftover.patches() {
      expect spots.any(spot => is_on(Region { loops: [patch] }, spot))
    }
  }
}
