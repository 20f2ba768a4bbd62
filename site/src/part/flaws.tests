import ../geometry/vec { Vec }

fn flaw_of(corners: [(F64, F64, F64)]) -> Flaw? {
  find_flaw(Pocket { outlines: [Outline(corners)] })
}

fn square(x: F64, y: F64, size: F64) -> Outline {
  Outline.box(Vec(x, y), Vec(x + size, y + size), 2)
}

fn flaw_with(islands: List<Outline>) -> Flaw? {
  find_flaw(Pocket { outlines: [square(20, 20, 70)] + islands })
}

test "an outline has to be a simple shape on the block" {
  expect flaw_of([(0, 0, 3), (50, 0, 0), (0, 50, 3)]) is none
  expect flaw_of([(0, 0, 3), (50, 0, 0)]) == :few_corners
  expect flaw_of([(0, 0, 3), (161, 0, 0), (0, 50, 3)]) == :off_block
  expect flaw_of([(0, 0, 3), (F64.nan(), 0, 0), (0, 50, 3)]) == :off_block
  expect flaw_of([(0, 0, -1), (50, 0, 0), (0, 50, 3)]) == :bad_radius
  expect flaw_of([(0, 0, 3), (50, 0, 0), (50, 0, 0), (0, 50, 3)]) == :short_side
  expect flaw_of([(0, 0, 0), (90, 0, 0), (0, 5, 0)]) == :spike
  expect flaw_of([(0, 0, 1), (50, 50, 1), (50, 0, 1), (0, 50, 1)]) == :walls_meet
}

test "an island has to stand alone on the floor" {
  expect flaw_with([square(30, 30, 10), square(41, 30, 10)]) is none
  expect flaw_with([square(15, 30, 10)]) == :walls_meet
  expect flaw_with([square(20, 30, 10)]) == :walls_meet
  expect flaw_with([square(30, 30, 10), square(30, 30, 10)]) == :walls_meet
  expect flaw_with([square(100, 30, 10)]) == :stray_island
  expect flaw_with([square(10, 10, 89)]) == :stray_island
  expect flaw_with([square(30, 30, 40), square(40, 40, 10)]) == :stray_island
}
