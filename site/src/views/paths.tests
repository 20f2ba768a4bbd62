import math
import ../geometry/curve { Arc, line }
import ../planning/estimate { Estimate }
import ../planning/fixtures { points_near_walls, random_job }
import ../page_tests/svg { read_path }

test "an arc is drawn in two halves, upside down, and bending its own way" {
  dome = Arc { center: Vec(10, 20), radius: 5, from: 0, sweep: math.pi }.curve()
  expect curves_path([dome]) == "M15 -20A5 5 0 0 0 10 -25A5 5 0 0 0 5 -20"
  expect curves_path([dome.reversed(), line(Vec(15, 20), Vec(16.5, 0.125))])
    == "M5 -20A5 5 0 0 1 10 -25A5 5 0 0 1 15 -20L16.5 -0.125"
}

test "the cutter lifts between passes, so nothing is drawn from one to the next" {
  bend = Pass.along([line(Vec(1, 2), Vec(3, 2)), line(Vec(3, 2), Vec(3, 4.001))])
  expect passes_path([bend, Pass.along([line(Vec(7, 8), Vec(9, 8))])])
    == "M1 -2L3 -2L3 -4.001M7 -8L9 -8"
  expect passes_path([]) == ""
}

// Path data is rounded to a micron, and the reader's chords stray by another.
const stray = 0.003

test "the floor and the missed metal read back as the regions that they are" (seed: u32) {
  set_time_limit(120s)
  found = Estimate(random_job(seed))
  for shape in [found.floor, found.missed()] {
    drawn = read_path(region_path(shape))
    expect drawn.points().all(point => shape.has_edge_within(stray, point))
    expect shape.edges().all(edge => drawn.distance(edge.at(0.3)) < stray)
    for point in points_near_walls(shape, seed) {
      expect drawn.fills(point) == shape.contains(point) or shape.has_edge_within(stray, point)
    }
  }
}
