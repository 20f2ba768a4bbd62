import ../geometry/vec { Vec }
import ../planning/fixtures { job_on_random_block, random_job, with_slivers }

fn flaw_of(corners: [(F64, F64, F64)]) -> Flaw? {
  find_flaw(Pocket { outlines: [Outline(corners)] })
}

fn square(x: F64, y: F64, size: F64) -> Outline {
  Outline.box(Vec(x, y), Vec(x + size, y + size), 2)
}

fn flaw_with(islands: List<Outline>) -> Flaw? {
  find_flaw(Pocket { outlines: [square(20, 20, 70)] + islands })
}

test "an outline has to be a simple shape on the block" {
  expect flaw_of([(0, 0, 3), (50, 0, 0), (0, 50, 3)]) is none
  expect flaw_of([(0, 0, 3), (50, 0, 0)]) == :few_corners
  expect flaw_of([(0, 0, 3), (161, 0, 0), (0, 50, 3)]) == :off_block
  expect flaw_of([(0, 0, 3), (F64.nan(), 0, 0), (0, 50, 3)]) == :off_block
  expect flaw_of([(0, 0, -1), (50, 0, 0), (0, 50, 3)]) == :bad_radius
  expect flaw_of([(0, 0, 3), (50, 0, 0), (50, 0, 0), (0, 50, 3)]) == :short_side
  expect flaw_of([(0, 0, 0), (90, 0, 0), (0, 5, 0)]) == :spike
  expect flaw_of([(0, 0, 1), (50, 50, 1), (50, 0, 1), (0, 50, 1)]) == :walls_meet
}

test "an island has to stand alone on the floor" {
  expect flaw_with([square(30, 30, 10), square(41, 30, 10)]) is none
  expect flaw_with([square(15, 30, 10)]) == :walls_meet
  expect flaw_with([square(20, 30, 10)]) == :walls_meet
  expect flaw_with([square(30, 30, 10), square(30, 30, 10)]) == :walls_meet
  expect flaw_with([square(100, 30, 10)]) == :stray_island
  expect flaw_with([square(10, 10, 89)]) == :stray_island
  expect flaw_with([square(30, 30, 40), square(40, 40, 10)]) == :stray_island
}

// Each of these touches in the middle of an arc, where rounding may leave no crossing to find.
test "a round island can't touch a slanted wall" {
  slanted = Outline([(10, 10, 0), (100, 22, 0), (136, 70, 0), (10, 90, 0)])
  for along in 0..10 {
    low = Vec(118, 58) - Vec(1.5, 2) * F64(along)
    for (left, expected) in [(0.0, some(Flaw.walls_meet)), (0.001, none)] {
      boss = Outline.box(low - Vec(left, 0), low + Vec(12.0 - left, 12), 6)
      expect find_flaw(Pocket { outlines: [slanted, boss] }) == expected
    }
  }
}

test "two round islands can't touch" {
  for step in 0..20 {
    low = Vec(30, 30) + Vec(0.1, 0.7) * F64(step)
    for (right, expected) in [(0.0, some(Flaw.walls_meet)), (0.001, none)] {
      other = low + Vec(6.0 + right, 8)
      expect flaw_with([low, other].map(at => Outline.box(at, at + 10.0, 5))) == expected
    }
  }
}

// Where walls cross, or an island strays, some stretch of wall has the same thing on both sides.
test "each wall of a pocket that passes has floor on one side and metal on the other" (seed: u32) {
  set_time_limit(120s)
  floor = random_job(seed).pocket.floor()
  for wall in floor.edges() {
    for share in [0.1, 0.5, 0.9] {
      (point, left) = (wall.at(share), wall.heading(share).left() * speck)
      expect floor.contains(point + left) and not floor.contains(point - left)
    }
  }
}

test "a block is from 10 to 500 mm each way, and its corners' limits follow it" {
  outlines: List<Outline> = [Outline.box(Vec(1, 1), Vec(9, 9), 2)]
  for block in [Vec(10, 10), Vec(500, 10), Vec(10, 500)] {
    expect find_flaw(Pocket { outlines, block }) is none
  }

  for block in [
    Vec(9.999, 10), Vec(10, 9.999), Vec(500.001, 10), Vec(10, 500.001), Vec(F64.nan(), 10),
  ] {
    expect find_flaw(Pocket { outlines, block }) == :bad_block
  }

  tall: List<Outline> = [Outline.box(Vec(0, 0), Vec(200, 300), 2)]
  expect find_flaw(Pocket { outlines: tall, block: Vec(200, 300) }) is none
  expect find_flaw(Pocket { outlines: tall, block: Vec(199.999, 300) }) == :off_block
  expect find_flaw(Pocket { outlines: tall, block: Vec(200, 299.999) }) == :off_block
}

// Numbers that were rounded to six decimals leave such slivers of wall.
test "two walls don't touch just because the one between them is very short" {
  sliver = each(2e-7, 5e-7, 1e-6, 2e-6)
  expect flaw_of([(10, 10, 5), (90, 10, 5), (90, 20, 5), (10, 20, 5.0 - sliver)]) is none
  expect flaw_of([(10, 10, 5), (50, 10.0 + sliver, 8), (90, 10, 5), (90, 50, 5)]) is none
}

test "corners that are typed 0.5 mm apart are far enough" {
  left = F64(each(0..100)) / 10.0
  (near, far) = ((left + 0.499).round_to(3), (left + 0.5).round_to(1))
  expect flaw_of([(left, 0, 0), (far, 0, 0), (50, 50, 0), (0, 50, 0)]) is none
  expect flaw_of([(left, 0, 0), (near, 0, 0), (50, 50, 0), (0, 50, 0)]) == :short_side
}

test "slivers of wall make no flaw in any pocket" (seed: u32) {
  expect find_flaw(with_slivers(job_on_random_block(seed).pocket, seed)) is none
}
