// The top half of a circle of radius 2 about (1, 1), counterclockwise.
fn dome() -> Curve {
  Arc { center: Vec(1, 1), radius: 2, from: 0, sweep: pi }.curve()
}

test "distance is to the nearest point, which may be an end" {
  expect line(Vec(0, 0), Vec(4, 0)).distance(Vec(1, 3)) == 3.0
  expect line(Vec(0, 0), Vec(4, 0)).distance(Vec(7, 4)) == 5.0
  expect dome().distance(Vec(1, 6)).is_near(3, 1e-9)
  expect dome().distance(Vec(3, -4)).is_near(5, 1e-9)
  expect dome().reversed().distance(Vec(3, -4)).is_near(5, 1e-9)
}

test "shifting left shrinks a left turn, and widens a right turn" {
  expect dome().shifted(0.5)?.arc?.radius == 1.5
  expect dome().reversed().shifted(0.5)?.arc?.radius == 2.5
  expect dome().shifted(2) is none
  expect line(Vec(0, 0), Vec(4, 0)).shifted(1) == line(Vec(0, 1), Vec(4, 1))
}

test "chords stay within the sag" {
  points = dome().flattened(0.002)
  for i in 1..points.size {
    expect dome().distance((points[i - 1] + points[i]) / 2.0) <= 0.002
  }
}

test "an arc goes more than halfway round a point that's under it" {
  expect dome().angle_seen_from(Vec(1, 2)) > pi
  expect dome().angle_seen_from(Vec(1, 4)) < 0.0
}
