// A corner is rounded by dragging its point or its arc, wherever its outline begins.
import math { tau }
import random
import test_tabs { BrowserTab, css, wait }
import ../geometry/vec { Vec }
import ../page_tests/screen {
  drawing, labels, open_example, open_part, open_with, picked_in, pull, saved_job_in, text_in,
  zoom_in,
}
import ../part/outline { Outline }
import ../part/pocket { Place, Pocket }
import ../planning/fixtures { begun_later, job_for }
import ../samples { Sample }

with test_tabs

test "the first corner of a pocket or an island is rounded by dragging its point" {
  (outline, from) = each((0, Vec(12, 12)), (1, Vec(40, 32)))
  tab = open_example(:sharp_corners)
  pull(tab, from, from + 2.0, by_finger: each(false, true))
  var rounded = Sample.sharp_corners.job().pocket
  rounded.set_radius(Place { outline, index: 0 }, 7)
  expect saved_job_in(tab).pocket == rounded
}

test "a small arc at the first corner is dragged as one at the third is" {
  tab = open_part("block 160 100; depth 18; pocket; 20 20 1.5; 140 20 10; 140 80 1.5; 20 80 10")
  by_finger = each(false, true)
  pull(tab, Vec(20.44, 20.44), Vec(22.44, 22.44), by_finger: by_finger)
  pull(tab, Vec(139.56, 79.56), Vec(137.56, 77.56), by_finger: by_finger)
  expect text_in(tab).ends_with("pocket\n20 20 8.5\n140 20 10\n140 80 8.5\n20 80 10")
}

test "the last side is still dragged by its middle" {
  tab = open_example(:sharp_corners)
  pull(tab, Vec(12, 50), Vec(14, 50), by_finger: each(false, true))
  expect text_in(tab).contains("pocket\n14 12 0\n120 12 0\n150 88 0\n14 88 0\n")
}

test "the first corner's arc lights up under the mouse, and takes the keys once it's pressed" {
  tab = open_example(:sharp_corners)
  tab.point_at(drawing, 12, -12)
  expect tab.attribute(css(".hovered"), "aria-label") == "arc A"
  tab.pointer_down()
  tab.pointer_up()
  expect picked_in(tab) == "arc A" and tab.is_focused("arc A")
  tab.press("right")
  expect labels(tab).starts_with("A R1, B R0, C R0, D R0")
  tab.press("tab")
  expect tab.is_focused("side B")
}

test "what's been typed is entered when the first corner's point is dragged" {
  tab = open_example(:sharp_corners)
  tab.focus("corner C")
  tab.type("Radius of C", "5")
  pull(tab, Vec(12, 12), Vec(14, 14), by_finger: each(false, true))
  expect labels(tab).starts_with("A R7, B R0, C R5, D R0")
}

test "while zoomed in, the view stays put when the end of the first corner's arc is dragged" {
  tab = open_part("block 160 100; depth 18; pocket; 50 2 60; 158 2 0; 158 98 0; 50 98 0")
  zoom_in(tab)
  frame = tab.bounding_box(drawing)
  pull(tab, Vec(50, 62), Vec(52, 64), by_finger: each(false, true))
  wait(1s)
  expect labels(tab).starts_with("A R67, B R0") and tab.bounding_box(drawing) == frame
}

// This has sharp corners, small and large arcs, a chamfer, and a slot whose handles overlap. Its
// first island is plain, and its second is slim, with diamonds that would cover each other.
const crowded = Pocket {
  outlines: [
    Outline([
      (20, 20, 0), (140, 20, 1.5), (140, 79.5, 0), (139.5, 80, 0), (81.5, 80, 0), (81.5, 92, 0),
      (80, 92, 0), (80, 80, 0), (20, 80, 20),
    ]),
    Outline([(40, 32, 0), (40, 56, 0.5), (70, 56, 8), (70, 32, 0)]),
    Outline([
      (106, 48.5, 0), (114, 48.5, 0), (114, 49, 0), (107, 49, 0), (107, 51, 0), (114, 51, 0),
      (114, 51.5, 0), (106, 51.5, 0),
    ]),
  ],
}

type Hand = mouse | finger | finger_on_a_phone

// With no cutter, there's nothing to plan at each move.
fn Hand.open(self, drawn: Pocket) -> BrowserTab {
  tab = open_with(job_for(drawn, cutters: []))
  if self == :finger_on_a_phone { tab.resize(390, 800) }
  tab
}

// The part after a drag, which is then undone.
fn Hand.try_drag(self, tab: BrowserTab, from: Vec, to: Vec) -> Pocket {
  pull(tab, from, to, by_finger: self != :mouse)
  changed = saved_job_in(tab).pocket
  if tab.is_enabled("Undo") { tab.click("Undo") }
  changed
}

test "dragging any corner's point, or the middle of its arc, changes its radius and nothing else" {
  set_time_limit(5m)
  (hand, drawn) = (each(Hand.all), begun_later(crowded, each(0, 3)))
  tab = hand.open(drawn)

  // A slim island is dragged whole from its corners.
  for place in drawn.places().filter(place => place.outline < 2) {
    shape = drawn.outlines[place.outline]
    inward = shape.normal(place.index) * shape.turn(place.index).sign()
    changed = hand.try_drag(tab, drawn.apex(place), drawn.apex(place) + inward * 3.0)
    var rounded = copy drawn
    rounded.set_radius(place, changed.radius(place))
    expect changed.radius(place) > drawn.radius(place)
    expect changed == rounded
  }
}

test "a drag from anywhere near a corner does the same, whichever corner its outline begins with" {
  set_time_limit(5m)
  hand = each(Hand.all)
  var dice = random.new(Int(hand))
  drags = List.filled_by(30, _ => {
    place = crowded.places()[dice.below(crowded.places().size)]
    from = crowded.apex(place) + Vec.toward(dice.float() * tau) * (dice.float() * 4.0)
    (from, from + Vec.toward(dice.float() * tau) * 4.0)
  })

  var outcomes = List<List<Pocket>>()
  for steps in [0, 3, 6] {
    tab = hand.open(begun_later(crowded, steps))
    outcomes.push(drags.map(((from, to)) => begun_later(hand.try_drag(tab, from, to), -steps)))
    tab.close()
  }

  expect outcomes[0].count(changed => changed != crowded) >= 10
  expect outcomes[1] == outcomes[0] and outcomes[2] == outcomes[0]
}
