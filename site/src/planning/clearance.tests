fn segment(x: Int, y: Int, to_x: Int, to_y: Int) -> Segment {
  Segment { from: Point { x, y }, to: Point { x: to_x, y: to_y } }
}

test "a move may graze a wall, but not by a micron more" {
  wall = segment(0, 0, 50_000, 0)
  expect is_clear(segment(0, 3000, 9000, 3000), wall, 3000)
  expect not is_clear(segment(0, 3000, 9000, 2999), wall, 3000)
}

test "a slanted wall is measured square to itself" {
  (wall, move) = (segment(0, 0, 40_000, 30_000), segment(-3000, 4000, 37_000, 34_000))
  expect is_clear(move, wall, 4999) and not is_clear(move, wall, 5001)
}

test "a move through a wall is refused, though both its ends are far away" {
  expect not is_clear(segment(0, -9000, 0, 9000), segment(-9000, 0, 9000, 0), 500)
}

test "a plunge is a move that goes nowhere" {
  (plunge, wall) = (segment(3000, 4000, 3000, 4000), segment(0, 0, 0, 0))
  expect is_clear(plunge, wall, 4999) and not is_clear(plunge, wall, 5001)
  expect not is_clear(wall, wall, 1)
}
