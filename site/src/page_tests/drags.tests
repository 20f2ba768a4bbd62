// Picking and dragging by mouse and by finger. The tests go from sides and corners to arcs,
// islands, zooming, fingers, and drags that are refused or canceled.
import math { tau }
import random
import test_tabs { BrowserTab, css, open_tab, wait }
import ../geometry/vec { Vec }
import ../part/outline { Corner, Outline }
import ../part/pocket { Place, Pocket }
import ../planning/fixtures { begun_later, job_for, mill }
import ../samples { Sample }
import ../views/layout { diamonds_of }
import ./screen {
  any_block, corners_in, drawing, figure_of, labels, open_example, open_on, open_part,
  open_sharp_box, open_with, picked_in, pull, refusal_in, saved_job_in, text_in, type_radius,
  walls_in, zoom_in,
}

with test_tabs

// Sides and corners.

test "a side is dragged square to itself, as one step for Undo" {
  tab = open_sharp_box()
  tab.point_at(drawing, 140, -50)
  tab.pointer_down()
  tab.point_at(drawing, 135, -55)
  expect corners_in(tab) == "20,20 135,20 135,80 20,80"
  tab.point_at(drawing, 127.5, -60)
  tab.pointer_up()
  tab.point_at(drawing, 100, -60)
  expect corners_in(tab) == "20,20 127.5,20 127.5,80 20,80"
  tab.click("Undo")
  expect corners_in(tab) == "20,20 140,20 140,80 20,80"
}

test "the last side is still dragged by its middle" {
  tab = open_example(:sharp_corners)
  pull(tab, Vec(12, 50), Vec(14, 50), by_finger: each(false, true))
  expect text_in(tab).contains("pocket\n14 12 0\n120 12 0\n150 88 0\n14 88 0\n")
}

test "a corner is dragged by its diamond, but not off the block" {
  tab = open_sharp_box()

  // The diamond stands 3.2 mm back from the corner.
  pull(tab, Vec(142.3, 82.3), Vec(132.3, 87.3))
  expect corners_in(tab) == "20,20 140,20 130,85 20,80"
  pull(tab, Vec(17.7, 17.7), Vec(-3.3, 17.7))
  expect corners_in(tab) == "20,20 140,20 130,85 20,80"
}

test "a corner that's dragged to the block's edge can be dragged back" {
  tab = open_sharp_box()
  pull(tab, Vec(142.3, 82.3), Vec(162.3, 102.3))
  expect corners_in(tab) == "20,20 140,20 160,100 20,80"
  pull(tab, Vec(162.3, 102.3), Vec(142.3, 82.3))
  expect corners_in(tab) == "20,20 140,20 140,80 20,80"
}

test "wherever a pocket meets the block's edge, its diamonds, names and rings stay in sight" {
  tab = open_sharp_box()

  // The pocket fills the block, or else it's a rhombus that touches the middle of each edge.
  ends = each(
    [Vec(0, 0), Vec(160, 0), Vec(160, 100), Vec(0, 100)],
    [Vec(0, 50), Vec(80, 0), Vec(160, 50), Vec(80, 100)],
  )
  for i, end in ends {
    (metal, diamond) = (tab.bounding_box(css(".block")), tab.bounding_boxes(css(".grab-corner"))[i])
    from = Vec(
      diamond.x + diamond.width / 2.0 - metal.x,
      metal.y + metal.height - diamond.y - diamond.height / 2.0,
    ) * (160.0 / metal.width)
    pull(tab, from, from + end - figure_of(tab, ".walls").chains[0][i])
  }

  expect figure_of(tab, ".walls").chains[0][..4] == ends
  frame = tab.bounding_box(drawing)
  for box in tab.bounding_boxes(css(".grab-corner, .ring, #drawing text")) {
    expect frame.x <= box.x and box.x + box.width <= frame.x + frame.width
    expect frame.y <= box.y and box.y + box.height <= frame.y + frame.height
  }
}

test "on any block, a corner keeps up with the pointer" {
  block = any_block()
  tab = open_on(block)
  from = diamonds_of(saved_job_in(tab).pocket)[2].at
  pull(tab, from, from + block * 0.1)
  expect saved_job_in(tab).pocket.outlines[0].point(2) == block
}

// Arcs. A corner is rounded by dragging its point or its arc, wherever its outline begins.

test "a sharp corner is rounded by dragging its point inward" {
  tab = open_sharp_box()
  pull(tab, Vec(140, 80), Vec(137.07, 77.07))
  expect labels(tab) == "A R0, B R0, C R10, D R0"
}

test "the first corner of a pocket or an island is rounded by dragging its point" {
  (outline, from) = each((0, Vec(12, 12)), (1, Vec(40, 32)))
  tab = open_example(:sharp_corners)
  pull(tab, from, from + 2.0, by_finger: each(false, true))
  var rounded = Sample.sharp_corners.job().pocket
  rounded.set_radius(Place { outline, index: 0 }, 7)
  expect saved_job_in(tab).pocket == rounded
}

test "a small arc at the first corner is dragged as one at the third is" {
  tab = open_part("block 160 100; depth 18; pocket; 20 20 1.5; 140 20 10; 140 80 1.5; 20 80 10")
  by_finger = each(false, true)
  pull(tab, Vec(20.44, 20.44), Vec(22.44, 22.44), by_finger: by_finger)
  pull(tab, Vec(139.56, 79.56), Vec(137.56, 77.56), by_finger: by_finger)
  expect text_in(tab).ends_with("pocket\n20 20 8.5\n140 20 10\n140 80 8.5\n20 80 10")
}

test "the first corner's arc lights up under the mouse, and takes the keys once it's pressed" {
  tab = open_example(:sharp_corners)
  tab.point_at(drawing, 12, -12)
  expect tab.attribute(css(".hovered"), "aria-label") == "arc A"
  tab.pointer_down()
  tab.pointer_up()
  expect picked_in(tab) == "arc A" and tab.is_focused("arc A")
  tab.press("right")
  expect labels(tab).starts_with("A R1, B R0, C R0, D R0")
  tab.press("tab")
  expect tab.is_focused("side B")
}

test "an arc's drag goes on after the arc has shrunk to nothing" {
  tab = open_example(:plain)
  tab.point_at(drawing, 137.07, -77.07)
  tab.pointer_down()
  tab.point_at(drawing, 145, -85)
  expect labels(tab) == "A R10, B R10, C R0, D R10"
  tab.point_at(drawing, 138.54, -78.54)
  tab.pointer_up()
  expect labels(tab) == "A R10, B R10, C R5, D R10"
}

test "an arc's drag ends when it's let go off the page, after the arc has shrunk to nothing" {
  tab = open_example(:plain)
  tab.resize(1400, 1100)
  tab.point_at(drawing, 137.07, -22.93)
  tab.pointer_down()
  tab.point_at(drawing, 145, -15)
  tab.point_at(drawing, 200, 70)
  tab.pointer_up()
  tab.point_at(drawing, 130, -30)
  expect labels(tab) == "A R10, B R0, C R10, D R10"
}

// A handle that left the page would lose the pointer and the focus.
test "every line and arc keeps its handle, even when a drag leaves it no length" {
  (handle, from, to) =
    each(("arc C", Vec(147.5, 87.5), Vec(152, 92)), ("side D", Vec(74.6, 84.6), Vec(91.6, 67.6)))
  tab = open_tab("/")
  type_radius(tab, "D", "5")
  type_radius(tab, "E", "50")
  handles = tab.count(css(".grab"))
  tab.point_at(drawing, from.x, -from.y)
  tab.pointer_down()
  tab.point_at(drawing, to.x, -to.y)
  expect tab.is_focused(handle) and tab.count(css(".grab")) == handles
  ends = figure_of(tab, "[aria-label='{handle}']").points()
  expect ends.all(point => point == ends[0])
}

// This has sharp corners, small and large arcs, a chamfer, and a slot whose handles overlap. Its
// first island is plain, and its second is slim, with diamonds that would cover each other.
const crowded = Pocket {
  outlines: [
    Outline([
      (20, 20, 0), (140, 20, 1.5), (140, 79.5, 0), (139.5, 80, 0), (81.5, 80, 0), (81.5, 92, 0),
      (80, 92, 0), (80, 80, 0), (20, 80, 20),
    ]),
    Outline([(40, 32, 0), (40, 56, 0.5), (70, 56, 8), (70, 32, 0)]),
    Outline([
      (106, 48.5, 0), (114, 48.5, 0), (114, 49, 0), (107, 49, 0), (107, 51, 0), (114, 51, 0),
      (114, 51.5, 0), (106, 51.5, 0),
    ]),
  ],
}

type Hand = mouse | finger | finger_on_a_phone

// With no cutter, there's nothing to plan at each move.
fn Hand.open(self, drawn: Pocket) -> BrowserTab {
  tab = open_with(job_for(drawn, cutters: []))
  if self == :finger_on_a_phone { tab.resize(390, 800) }
  tab
}

// The part after a drag, which is then undone.
fn Hand.try_drag(self, tab: BrowserTab, from: Vec, to: Vec) -> Pocket {
  pull(tab, from, to, by_finger: self != :mouse)
  changed = saved_job_in(tab).pocket
  if tab.is_enabled("Undo") { tab.click("Undo") }
  changed
}

test "dragging any corner's point, or the middle of its arc, changes its radius and nothing else" {
  set_time_limit(5m)
  (hand, drawn) = (each(Hand.all), begun_later(crowded, each(0, 3)))
  tab = hand.open(drawn)

  // A slim island is dragged whole from its corners.
  for place in drawn.places().filter(place => place.outline < 2) {
    shape = drawn.outlines[place.outline]
    inward = shape.normal(place.index) * shape.turn(place.index).sign()
    changed = hand.try_drag(tab, drawn.apex(place), drawn.apex(place) + inward * 3.0)
    var rounded = copy drawn
    rounded.set_radius(place, changed.radius(place))
    expect changed.radius(place) > drawn.radius(place)
    expect changed == rounded
  }
}

test "a drag from anywhere near a corner does the same, whichever corner its outline begins with" {
  set_time_limit(5m)
  hand = each(Hand.all)
  var dice = random.new(Int(hand))
  drags = List.filled_by(30, _ => {
    place = crowded.places()[dice.below(crowded.places().size)]
    from = crowded.apex(place) + Vec.toward(dice.float() * tau) * (dice.float() * 4.0)
    (from, from + Vec.toward(dice.float() * tau) * 4.0)
  })

  var outcomes = List<List<Pocket>>()
  for steps in [0, 3, 6] {
    tab = hand.open(begun_later(crowded, steps))
    outcomes.push(drags.map(((from, to)) => begun_later(hand.try_drag(tab, from, to), -steps)))
    tab.close()
  }

  expect outcomes[0].count(changed => changed != crowded) >= 10
  expect outcomes[1] == outcomes[0] and outcomes[2] == outcomes[0]
}

// Islands. Any can be picked and dragged whole, however small or thin it is.

test "an island is dragged by as much as the pointer moves" {
  tab = open_tab("/")
  pull(tab, Vec(50, 39), Vec(54, 32.5))
  expect figure_of(tab, `[aria-label="side A2"]`).points() == [Vec(42, 26.5), Vec(66, 26.5)]
}

test "an island that's tiny on the screen is picked at its middle, and each corner by its diamond" {
  tab = open_on(Vec(500, 500))
  tab.click("Add an island")
  drawn = saved_job_in(tab).pocket
  (low, high) = drawn.outlines[1].bounds()
  targets = [
    ("island A1", (low + high) / 2.0),
    ("corner A1", low - 10.0),
    ("corner C1", high + 10.0),
  ]
  for (handle, at) in targets {
    pull(tab, at, at)
    expect picked_in(tab) == handle
  }
}

test "a pin is picked at its middle, and stays round when it's dragged" {
  tab = open_part(
    "block 160 100; depth 18; pocket; 20 20 10; 140 20 10; 140 80 10; 20 80 10; island; "
      + "circle 80 50 5"
  )
  pull(tab, Vec(80, 50), Vec(80, 50))
  expect tab.is_visible("Remove island")
  expect tab.value("X of island 1") == "80" and tab.value("Y of island 1") == "50"
  pull(tab, Vec(80, 50), Vec(84, 50), by_finger: each(false, true))
  expect text_in(tab)
    .ends_with("island\n81.5 47.5 2.5\n86.5 47.5 2.5\n86.5 52.5 2.5\n81.5 52.5 2.5")
}

fn open_rib() -> BrowserTab {
  open_part(
    "block 500 500; depth 18; pocket; 20 20 20; 480 20 20; 480 480 20; 20 480 20; island; "
      + "150 244 0; 350 244 0; 350 256 0; 150 256 0"
  )
}

test "a rib on a large block keeps its thickness when it's dragged by its middle" {
  tab = open_rib()
  pull(tab, Vec(250, 250), Vec(250, 300), by_finger: each(false, true))
  expect text_in(tab).ends_with("island\n150 294 0\n350 294 0\n350 306 0\n150 306 0")
}

test "a rib's corner is dragged by its diamond, and after zooming in, its side by its wall" {
  (tab, by_finger) = (open_rib(), each(false, true))
  pull(tab, Vec(361.3, 267.3), Vec(371.3, 267.3), by_finger: by_finger)
  zoom_in(tab, presses: 3)
  pull(tab, Vec(250, 244), Vec(250, 240), by_finger: by_finger)
  expect text_in(tab).ends_with("island\n150 240 0\n350 240 0\n360 256 0\n150 256 0")
}

// `inside` is a point that's well within the island.
data Island { shape: Outline, inside: Vec }

fn pin(at: Vec, diameter: F64) -> Island {
  half = diameter / 2.0
  Island { shape: Outline.box(at - half, at + half, half), inside: at }
}

fn rib(y: F64, length: F64, thickness: F64) -> Island {
  (at, half) = (Vec(0, y), Vec(length, thickness) / 2.0)
  Island { shape: Outline.box(at - half, at + half, 0), inside: at }
}

type Arrangement = dot | hairline | wedge | elbow | hairpin | cluster | fins | pins_by_a_boss

// These are around the origin, and are laid out for the usual block.
fn Arrangement.islands(self) -> List<Island> {
  match self {
    :dot => [pin(Vec(0, 0), 0.5)]
    :hairline => [rib(0, 10, 0.5)]
    :wedge => [Island { shape: Outline([(-4, -1, 0), (4, 0, 0), (-4, 1, 0)]), inside: Vec(-2, 0) }]
    :elbow => {
      shape = Outline([(-3, -3, 0), (3, -3, 0), (3, -2, 0), (-2, -2, 0), (-2, 3, 0), (-3, 3, 0)])
      [Island { shape, inside: Vec(-2.5, -2.5) }]
    }
    :hairpin => {
      shape = Outline([
        (-4, -1.5, 0), (4, -1.5, 0), (4, -1, 0), (-3, -1, 0), (-3, 1, 0), (4, 1, 0), (4, 1.5, 0),
        (-4, 1.5, 0),
      ])
      [Island { shape, inside: Vec(0, 1.25) }]
    }

    // Each pin is just where another's diamond would be.
    :cluster => List.filled_by(6, i => pin(Vec(F64(i % 3) - 1.0, F64(i / 3) - 0.5) * 2.6, 1))
    :fins => [rib(-1, 8, 0.5), rib(0, 8, 0.5), rib(1, 8, 0.5)]
    :pins_by_a_boss => [pin(Vec(0, 0), 1), pin(Vec(8, 0), 14), pin(Vec(15.8, 0), 0.5)]
  }
}

// The islands go in the middle of a block. On the greatest, they're 3 times the size, and are
// drawn at a fifth of the scale.
fn open_around(arrangement: Arrangement, is_large: Bool = false) -> (BrowserTab, List<Vec>) {
  (block, size) = if is_large { (Vec(500, 500), 3.0) } else { (Vec(160, 100), 1.0) }
  var outlines: List<Outline> = [Outline.box(block * 0.1, block * 0.9, 10)]
  for island in arrangement.islands() {
    corners = island.shape.corners.map(corner => Corner {
      at: corner.at * size + block / 2.0,
      radius: corner.radius * size,
    })

    outlines.push(Outline { corners })
  }

  tab = open_with(job_for(Pocket { outlines, block }, cutters: [mill(16)]))
  (tab, arrangement.islands().map(island => island.inside * size + block / 2.0))
}

test "every island is picked and dragged whole, by a mouse, or by a finger on a phone" {
  set_time_limit(5m)
  (arrangement, on_phone) = (each(Arrangement.all), each(false, true))
  (tab, insides) = open_around(arrangement, is_large: not on_phone)
  if on_phone { tab.resize(390, 800) }
  for i, at in insides {
    pull(tab, at, at, by_finger: on_phone)
    expect picked_in(tab) == "island A{i + 1}"
  }

  var moved = saved_job_in(tab).pocket
  for edit corner in moved.outlines[1].corners { corner.at += Vec(0, -20) }
  pull(tab, insides[0], insides[0] + Vec(0, -20), by_finger: on_phone)
  expect saved_job_in(tab).pocket == moved
}

// The middle of a side's or an arc's handle, or of a diamond.
fn middle_of(tab: BrowserTab, handle: Str) -> Vec {
  points = figure_of(tab, "[aria-label='{handle}']").points()
  if handle.starts_with("corner") { return (points[0] + points[2]) / 2.0 }
  (points[(points.size - 1) / 2] + points[points.size / 2]) / 2.0
}

test "after zooming in, each side, arc and corner of any island can be picked, and so can it" {
  set_time_limit(5m)
  (tab, insides) = open_around(each(Arrangement.all), is_large: each(false, true))
  zoom_in(tab, presses: 3)
  drawn = saved_job_in(tab).pocket
  for place in drawn.places().filter(place => place.outline == 1) {
    has_side = drawn.outlines[1].straight(place.index) is not none
    for kind in ["corner", "arc", "side"] {
      if kind == "side" and not has_side { continue }
      handle = "{kind} {place.name()}"
      pull(tab, middle_of(tab, handle), middle_of(tab, handle))
      expect picked_in(tab) == handle
    }
  }

  pull(tab, insides[0], insides[0])
  expect picked_in(tab) == "island A1"
}

// Zooming.

test "while zoomed in, an island still keeps up with the pointer, and the view stays put" {
  tab = open_tab("/")
  zoom_in(tab)
  frame = tab.bounding_box(drawing)
  pull(tab, Vec(50, 39), Vec(54, 32.5))
  expect figure_of(tab, `[aria-label="side A2"]`).points() == [Vec(42, 26.5), Vec(66, 26.5)]
  expect tab.bounding_box(drawing) == frame
}

test "while zoomed in, dragging the floor moves the view and not the pocket" {
  tab = open_tab("/")
  zoom_in(tab)
  frame = tab.bounding_box(drawing)
  pull(tab, Vec(82, 55), Vec(72, 55))
  expect tab.bounding_box(drawing).x < frame.x and tab.is_disabled("Undo")
}

test "while zoomed in, the view stays put when the end of the first corner's arc is dragged" {
  tab = open_part("block 160 100; depth 18; pocket; 50 2 60; 158 2 0; 158 98 0; 50 98 0")
  zoom_in(tab)
  frame = tab.bounding_box(drawing)
  pull(tab, Vec(50, 62), Vec(52, 64), by_finger: each(false, true))
  wait(1s)
  expect labels(tab).starts_with("A R67, B R0") and tab.bounding_box(drawing) == frame
}

// A second finger, and fields that are typed in when a drag begins.

test "a second finger neither steers a drag nor ends it" {
  tab = open_tab("/")
  tab.finger_down(drawing, 50, -39)
  tab.finger_down(drawing, 82, -55, finger: 2)
  tab.finger_move(drawing, 52, -39)
  tab.finger_move(drawing, 82, -65, finger: 2)
  tab.finger_up(finger: 2)
  expect tab.is_disabled("Undo")
  tab.finger_move(drawing, 54, -39)
  tab.finger_up()
  expect figure_of(tab, `[aria-label="side A2"]`).points() == [Vec(42, 33), Vec(66, 33)]
}

test "a second finger that lands on a handle doesn't take the drag over" {
  tab = open_tab("/")
  tab.finger_down(drawing, 50, -39)
  tab.finger_move(drawing, 54, -39)

  // These are an island, a side, an arc and a corner's diamond.
  (x, y) = each((111.0, 49.0), (80.0, 12.0), (145.07, 14.93), (13.25, 13.25))
  tab.finger_down(drawing, x, -y, finger: 2)
  tab.finger_up(finger: 2)
  tab.finger_up()
  expect figure_of(tab, `[aria-label="side A2"]`).points() == [Vec(42, 33), Vec(66, 33)]
}

test "a radius that's been typed is kept when a finger picks another corner" {
  tab = open_tab("/")
  tab.focus("corner C")
  tab.type("Radius of C", "5")
  tab.tap("corner A")
  expect tab.is_visible("C R5") and tab.value("Radius of A") == "12"
}

test "whatever has been typed counts as entered once a finger drags" {
  (field, text) = each(
    ("Radius of C", "5"),
    ("X of C", "150"),
    ("Depth, mm", "30"),
    ("$ an hour", "60"),
    ("Diameter of cutter 1", "12"),
    ("Reach of cutter 4", "10"),
  )
  var pages = List<(List<Text>, Text?)>()
  for presses_enter in [true, false] {
    tab = open_tab("/", browser: "{presses_enter}")
    tab.focus("corner C")
    tab.type(field, text)
    if presses_enter { tab.press("enter") }
    tab.finger_down(drawing, 50, -39)
    tab.finger_move(drawing, 54, -39)
    tab.finger_up()
    pages.push((tab.texts(css(".report")), walls_in(tab)))
    expect figure_of(tab, `[aria-label="side A2"]`).points() == [Vec(42, 33), Vec(66, 33)]
  }

  expect pages[0] == pages[1]
}

test "what's been typed is entered when the first corner's point is dragged" {
  tab = open_example(:sharp_corners)
  tab.focus("corner C")
  tab.type("Radius of C", "5")
  pull(tab, Vec(12, 12), Vec(14, 14), by_finger: each(false, true))
  expect labels(tab).starts_with("A R7, B R0, C R5, D R0")
}

// Drags that are refused or canceled.

test "an island can't be dragged through a wall" {
  tab = open_tab("/")
  tab.point_at(drawing, 111, -49)
  tab.pointer_down()
  tab.point_at(drawing, 120, -49)
  tab.point_at(drawing, 140, -49)
  expect tab.is_visible("Walls can't touch or cross.")
  tab.pointer_up()
  tab.click("Undo")
  expect tab.is_disabled("Undo")
}

test "a drag that ends in a wall keeps its last sound shape" {
  tab = open_tab("/")
  before = walls_in(tab)
  tab.point_at(drawing, 111, -49)
  tab.pointer_down()
  tab.point_at(drawing, 120, -49)
  sound = walls_in(tab)
  tab.point_at(drawing, 140, -49)
  expect sound != before and walls_in(tab) == sound
  tab.pointer_up()
  expect walls_in(tab) == sound and refusal_in(tab) == ""
  tab.click("Undo")
  expect walls_in(tab) == before
  tab.click("Redo")
  expect walls_in(tab) == sound
}

test "dragging an arc replans at once, and Escape takes it back" {
  tab = open_tab("/")
  tab.point_at(drawing, 147.5, -87.5)
  tab.pointer_down()
  tab.point_at(drawing, 145, -85)
  expect tab.is_visible("C R10") and tab.texts(css(".sequence strong")) == ["Ø16"]
  tab.press("escape")
  tab.pointer_up()
  expect tab.is_visible("C R1.5") and tab.is_disabled("Undo")
}

test "Escape cancels an arc's drag, even after the arc has shrunk to nothing" {
  tab = open_tab("/")
  tab.point_at(drawing, 147.5, -87.5)
  tab.pointer_down()
  tab.point_at(drawing, 152, -92)
  expect tab.is_visible("C R0")
  tab.press("escape")
  tab.pointer_up()
  expect tab.is_visible("C R1.5") and tab.is_disabled("Undo")
}

test "a touch that's interrupted leaves the pocket as it was" {
  tab = open_tab("/")
  before = figure_of(tab, ".walls")
  tab.finger_down(drawing, 50, -39)
  tab.finger_move(drawing, 54, -39)
  expect figure_of(tab, ".walls") != before
  tab.cancel_touch()
  expect figure_of(tab, ".walls") == before and tab.is_disabled("Undo")
}
