import random
import ../planning/fixtures { job_on_random_block, random_job, tray, tray_with_gap }

fn grip_on(handle: Handle, index: Int, outline: Int = 0) -> Grip {
  Grip { handle, place: Place { outline, index } }
}

fn pocket_of(corners: [(F64, F64, F64)]) -> Pocket { Pocket { outlines: [Outline(corners)] } }

test "a corner moves alone, in half millimeters" {
  expect dragged(tray(1, 2, 3, 4), grip_on(:corner, 1), Vec(3.2, -1.3))
    == pocket_of([(10, 10, 1), (113, 8.5, 2), (110, 70, 3), (10, 70, 4)])
}

test "a side moves square to itself, and takes both its corners" {
  expect dragged(tray(1, 2, 3, 4), grip_on(:side, 3), Vec(4.1, 30))
    == pocket_of([(14, 10, 1), (110, 10, 2), (110, 70, 3), (14, 70, 4)])
  wedge = pocket_of([(10, 10, 0), (50, 10, 0), (10, 40, 0)])
  moved = dragged(wedge, grip_on(:side, 1), Vec(3, 4) + Vec(-8, 6)).outlines[0]
  for i, expected in [Vec(10, 10), Vec(53, 14), Vec(13, 44)] {
    expect moved.point(i).distance(expected) < 1e-9
  }
}

test "an arc's middle follows the pointer, whichever way its outline turns" {
  ell = Outline([(20, 20, 2), (90, 20, 2), (90, 50, 2), (50, 50, 2), (50, 90, 2), (20, 90, 2)])
  shape = each(ell, Outline { corners: ell.corners.reversed() })
  grip = grip_on(:arc, each(0..6))

  // A square corner's arc is 0.414 radii from its point, so this is where a radius of 10 puts it.
  (point, apex) = (shape.point(grip.place.index), shape.apex(grip.place.index))
  changed = dragged(Pocket { outlines: [shape] }, grip, (apex - point) * 4.0)
  expect changed.radius(grip.place) == 10.0 and changed.point(grip.place) == point
}

test "an arc stops at a sharp corner, and where it meets its neighbor" {
  expect dragged(tray(6, 6, 6, 20), grip_on(:arc, 0), Vec(-9, -9)) == tray(0, 6, 6, 20)
  widest = dragged(tray(6, 6, 6, 20), grip_on(:arc, 0), Vec(90, 90)).outlines[0]
  expect widest.radius(0).is_near(40, 1e-9) and widest.radius(3).is_near(20, 1e-9)
}

test "pulling a squeezed arc wider doesn't make it tighter" {
  // The side from B to C is 60 mm long, so these radii are really 54 and 6.
  pulled = dragged(tray(10, 90, 10, 10), grip_on(:arc, 2), Vec(-0.5, 0)).outlines[0]
  expect (pulled.radius(1).round_to(6), pulled.radius(2).round_to(6)) == (54.0, 6.0)
}

test "an arc that's dragged back to where it began keeps its radius" {
  expect dragged(tray(6, 6, 3.175, 6), grip_on(:arc, 2), Vec(0, 0)) == tray(6, 6, 3.175, 6)
}

test "an arc only ever goes the way that it's pulled, and no other arc changes" (seed: u32) {
  var dice = random.new(seed)
  drawn = random_job(seed).pocket
  for place in drawn.places() {
    pull = Vec.toward(dice.float() * 7.0) * [0.0, 0.1, 1.0, 30.0][dice.below(4)]
    changed = dragged(drawn, Grip { handle: :arc, place }, pull)
    moved = changed.apex(place) - drawn.apex(place)
    expect moved.length() < 1e-6 or moved.dot(pull) > 0.0
    for other in drawn.places() {
      expect other == place or changed.radius(other).is_near(drawn.radius(other), 1e-6)
    }
  }
}

test "every handle that can be dragged can be moved by some arrow key" (seed: u32) {
  drawn = random_job(seed).pocket
  ways = [Vec(1, 0), Vec(-1, 0), Vec(0, 1), Vec(0, -1)]
  for place in drawn.places() {
    for handle in Handle.all {
      grip = Grip { handle, place }
      if ways.all(way => dragged(drawn, grip, way * 30.0) == drawn) { continue }
      expect ways.any(way => nudged(drawn, grip, way) != drawn)
    }
  }
}

test "a radius has to fit beside a squeezed neighbor as that's drawn" {
  // The side from B to C is 60 mm long, so these radii are really 54 and 6.
  (drawn, c) = (tray(10, 90, 10, 10), Place { outline: 0, index: 2 })
  expect most_that_fits(drawn, c) == 6.0 and with_radius(drawn, c, 6.01) is none
  expect with_radius(drawn, c, 1)?.outlines[0].radius(1).is_near(54, 1e-9) == true
}

test "an exact fit leaves its neighbor's radius just as it was typed" {
  neighbor = F64(each(3170..3180)) / 1000.0
  rest = (60.0 - neighbor).round_to(3)
  expect with_radius(tray(6, neighbor, 6, 6), Place { outline: 0, index: 2 }, rest)
    == tray(6, neighbor, rest, 6)
}

test "a corner that doesn't turn takes any radius, even when its side is used up" {
  drawn = pocket_of([(10, 10, 0), (110, 10, 30), (110, 40, 8), (110, 70, 0), (10, 70, 0)])
  expect with_radius(drawn, Place { outline: 0, index: 2 }, 100) is not none
}

test "the most that fits is accepted, and a hundredth more is refused" (seed: u32) {
  drawn = random_job(seed).pocket
  for place in drawn.places() {
    most = most_that_fits(drawn, place)
    expect with_radius(drawn, place, drawn.radius(place)) == drawn.settled()
    expect with_radius(drawn, place, min(most, largest_radius)) is not none
    if most < largest_radius and drawn.outlines[place.outline].turn(place.index).abs() > 1e-6 {
      expect with_radius(drawn, place, most + 0.01) is none
    }
  }
}

test "a typed move keeps a squeezed arc as it's drawn, though its side grows" {
  // The side from B to C is 60 mm long, so these radii are really 54 and 6.
  moved = with_position(tray(10, 90, 10, 10), grip_on(:corner, 2), Vec(110, 90)).outlines[0]
  expect (moved.radius(1).round_to(9), moved.radius(2).round_to(9)) == (54.0, 6.0)
}

fn refusal_of(drawn: Pocket, grip: Grip, to: Vec) -> Text {
  _ = with_position(drawn, grip, to) catch misfit { return misfit.message() }
  ""
}

test "a typed move names the side that its arcs outgrow, which may not be one of its own" {
  expect refusal_of(tray(30, 6, 6, 30), grip_on(:corner, 0), Vec(10, 10.001))
    == "The arcs at D and A don't fit on their side."

  // Raising B makes A sharper, so A's arc takes more of the side from D.
  expect refusal_of(tray(30, 6, 6, 30), grip_on(:corner, 1), Vec(110, 11))
    == "The arcs at D and A don't fit on their side."
  boss = Pocket {
    outlines: tray(6, 6, 6, 6).outlines + [Outline.box(Vec(40, 30), Vec(60, 50), 10)],
  }

  expect refusal_of(boss, grip_on(:corner, 1, outline: 1), Vec(59, 30))
    == "The arcs at A1 and B1 don't fit on their side."
}

test "a typed move is refused just when a drag there would be, or would squeeze an arc" (
  seed: u32,
) {
  var dice = random.new(seed)
  drawn = job_on_random_block(seed).pocket
  for _ in 0..6 {
    place = drawn.places()[dice.below(drawn.places().size)]
    grip = Grip {
      handle: if place.outline > 0 and dice.below(2) == 0 { :island } else { :corner },
      place,
    }

    pull = Vec(F64(dice.below(9) - 4), F64(dice.below(9) - 4))
    (to, pulled) = (position_of(drawn, grip) + pull, dragged(drawn.settled(), grip, pull))
    fits = find_flaw(pulled) is none
      and drawn.places().all(other => pulled.radius(other) == drawn.radius(other))
    expect (refusal_of(drawn, grip, to) == "") == fits
    if fits {
      expect position_of(with_position(drawn, grip, to), grip).distance(to) < 1e-9
    }
  }
}

test "an island moves whole, and the pocket stays" {
  moved = dragged(tray_with_gap(10), grip_on(:island, 0, outline: 1), Vec(-5.1, 2.4))
  expect moved.outlines
    == tray(8, 8, 8, 8).outlines + [Outline.box(Vec(35, 22.5), Vec(75, 47.5), 0)]
}

test "a corner is added in the middle of a side, and can be taken out again" {
  added = with_corner_after(tray(1, 2, 3, 4), Place { outline: 0, index: 3 })
  expect added == pocket_of([(10, 10, 1), (110, 10, 2), (110, 70, 3), (10, 70, 4), (10, 40, 8)])
  expect without(added, grip_on(each(Handle.corner, Handle.arc), 4)) == tray(1, 2, 3, 4)
}

test "removing an island's corner leaves the rest of it" {
  expect without(tray_with_gap(10), grip_on(:corner, 1, outline: 1)).outlines[1]
    == Outline([(40, 20, 0), (80, 45, 0), (40, 45, 0)])
  expect without(tray_with_gap(10), grip_on(:island, 0, outline: 1)) == tray(8, 8, 8, 8)
}

test "islands are added on the floor, until there are six or there's no room" {
  var drawn = tray(6, 6, 6, 6)
  for _ in 0..6 {
    next = with_island(drawn) else panic("there's room")
    expect next.outlines[..drawn.outlines.size] == drawn.outlines and find_flaw(next) is none
    expect (drawn.floor().area() - next.floor().area()).is_near(130.27, 0.01)
    drawn = next
  }

  expect with_island(drawn) is none
  expect with_island(Pocket { outlines: [Outline.box(Vec(10, 10), Vec(150, 25), 0)] }) is none
}

test "there's room for an island in any corner of the largest block" {
  low = Vec(each(0.0, 479.0), each(0.0, 479.0))
  drawn = Pocket { outlines: [Outline.box(low, low + 21.0, 0)], block: Vec(500, 500) }
  next = with_island(drawn) else panic("there's room")
  expect next.outlines.size == 2 and next.block == drawn.block and find_flaw(next) is none
}
