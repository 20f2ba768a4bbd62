import ./curve { line }

fn polygon(points: [(F64, F64)]) -> Region {
  corners = points.map(((x, y)) => Vec(x, y))
  Region {
    loops: [List.filled_by(corners.size, i => line(corners[i], corners[(i + 1) % corners.size]))],
  }
}

fn box(x: F64, y: F64, width: F64, height: F64) -> Region {
  polygon([(x, y), (x + width, y), (x + width, y + height), (x, y + height)])
}

test "a box shrinks to a box, and then to nothing" {
  expect box(0, 0, 40, 20).shrunk(3).area().is_near(34.0 * 14.0, 1e-6)
  expect box(0, 0, 40, 20).shrunk(10.001).is_empty()
}

test "a box grows round corners" {
  expect box(0, 0, 40, 20).grown(3).area().is_near(800.0 + 120.0 * 3.0 + pi * 9.0, 1e-6)
}

test "taking a box away leaves a notch or a hole" {
  expect box(0, 0, 40, 20).without(box(35, 16, 10, 10)).area().is_near(780, 1e-6)
  frame = box(0, 0, 40, 20).without(box(10, 8, 4, 4))
  expect frame.area().is_near(784, 1e-6) and frame.patch_count() == 1
  expect frame.contains(Vec(5, 10))
    and not frame.contains(Vec(12, 10))
    and not frame.contains(Vec(-1, 10))
  expect frame.shrunk(1).area().is_near(38.0 * 18.0 - (16.0 + 16.0 + pi), 1e-6)
}

test "taking away a part that shares its edges leaves just the rest" {
  whole = box(0, 0, 40, 20)
  (part, patches, perimeter) = each(
    (Region {}, 1, 120.0),
    (box(30, 0, 10, 20), 1, 100.0),
    (box(10, 0, 10, 20), 2, 140.0),
    (box(10, 0, 10, 5), 1, 130.0),
    (box(10, 8, 4, 4), 1, 136.0),
    (box(0, 0, 40, 20), 0, 0.0),
  )
  rest = whole.without_part(part)
  expect rest.patch_count() == patches and rest.perimeter().is_near(perimeter, 1e-6)
  expect rest.area().is_near(800.0 - part.area(), 1e-6)
}

test "a narrow waist parts a region in two" {
  hourglass = polygon([(0, 0), (20, 8), (40, 0), (40, 20), (20, 12), (0, 20)])
  expect hourglass.shrunk(1.9).patch_count() == 1
  expect hourglass.shrunk(2.1).patch_count() == 2
}
