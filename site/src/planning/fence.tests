import ../geometry/curve { line }
import ./fixtures { mill, points_near_walls, random_job, tray_with_gap }

fn stroke(x: F64, y: F64, to_x: F64, to_y: F64) -> Pass {
  Pass.along([line(Vec(x, y), Vec(to_x, to_y))])
}

test "a pass has to stay on the floor, and off the walls" {
  walls = Fence.around(tray_with_gap(10).floor())
  expect walls.allows(stroke(30, 15, 90, 15), mill(10))
  expect not walls.allows(stroke(30, 15, 90, 15), mill(11))
  expect not walls.allows(stroke(30, 30, 90, 30), mill(3))
}

test "a pass that's buried in an island or outside the pocket is refused" {
  walls = Fence.around(tray_with_gap(10).floor())
  expect not walls.allows(stroke(55, 30, 65, 30), mill(3))
  expect not walls.allows(stroke(130, 30, 140, 30), mill(3))
}

test "a pass can't jump an island" {
  walls = Fence.around(tray_with_gap(10).floor())
  (near, far) = (stroke(20, 30, 30, 30), stroke(90, 30, 100, 30))
  expect walls.allows(near, mill(3)) and walls.allows(far, mill(3))
  expect not walls.allows(Pass { moves: near.moves + far.moves }, mill(3))
}

// A chord sags by up to 2 microns, and rounding moves its ends by up to 0.71.
const stray = 0.00271

test "the fence follows every wall, and nothing else" (seed: u32) {
  set_time_limit(120s)
  drawn = random_job(seed).pocket
  walls = drawn.outlines.flat_map(shape => shape.curves())
  rails = Fence.around(drawn.floor()).walls.map(wall => line(to_vec(wall.from), to_vec(wall.to)))
  for wall in walls {
    for share in [0.0, 0.37, 1.0] {
      point = wall.at(share)
      expect rails.any(rail => rail.is_within(stray, point))
    }
  }

  for rail in rails {
    expect walls.any(wall => wall.is_within(stray, rail.middle()))
  }
}

test "the fence encloses the floor, and not an island or the block around it" (seed: u32) {
  set_time_limit(120s)
  floor = random_job(seed).pocket.floor()
  walls = Fence.around(floor)

  // A point that's level with the end of a wall mustn't count that end twice, or not at all.
  level = floor.edges().flat_map(wall => [wall.start - Vec(1, 0), wall.start + Vec(1, 0)])
  for point in points_near_walls(floor, seed) + level {
    if floor.has_edge_within(2.0 * stray, point) { continue }
    expect walls.encloses(to_point(point)) == floor.contains(point)
  }
}
