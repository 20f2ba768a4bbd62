// Any island can be picked and dragged whole, however small or thin it is.
import test_tabs { BrowserTab }
import ../geometry/vec { Vec }
import ../page_tests/screen {
  figure_of, open_part, open_with, picked_in, pull, saved_job_in, text_in, zoom_in,
}
import ../part/outline { Corner, Outline }
import ../part/pocket { Pocket }
import ../planning/fixtures { job_for, mill }

with test_tabs

test "a pin is picked at its middle, and stays round when it's dragged" {
  tab = open_part(
    "block 160 100; depth 18; pocket; 20 20 10; 140 20 10; 140 80 10; 20 80 10; island; "
      + "circle 80 50 5"
  )
  pull(tab, Vec(80, 50), Vec(80, 50))
  expect tab.is_visible("Remove island")
  expect tab.value("X of island 1") == "80" and tab.value("Y of island 1") == "50"
  pull(tab, Vec(80, 50), Vec(84, 50), by_finger: each(false, true))
  expect text_in(tab)
    .ends_with("island\n81.5 47.5 2.5\n86.5 47.5 2.5\n86.5 52.5 2.5\n81.5 52.5 2.5")
}

fn open_rib() -> BrowserTab {
  open_part(
    "block 500 500; depth 18; pocket; 20 20 20; 480 20 20; 480 480 20; 20 480 20; island; "
      + "150 244 0; 350 244 0; 350 256 0; 150 256 0"
  )
}

test "a rib on a large block keeps its thickness when it's dragged by its middle" {
  tab = open_rib()
  pull(tab, Vec(250, 250), Vec(250, 300), by_finger: each(false, true))
  expect text_in(tab).ends_with("island\n150 294 0\n350 294 0\n350 306 0\n150 306 0")
}

test "a rib's corner is dragged by its diamond, and after zooming in, its side by its wall" {
  (tab, by_finger) = (open_rib(), each(false, true))
  pull(tab, Vec(361.3, 267.3), Vec(371.3, 267.3), by_finger: by_finger)
  zoom_in(tab, presses: 3)
  pull(tab, Vec(250, 244), Vec(250, 240), by_finger: by_finger)
  expect text_in(tab).ends_with("island\n150 240 0\n350 240 0\n360 256 0\n150 256 0")
}

// `inside` is a point that's well within the island.
data Island { shape: Outline, inside: Vec }

fn pin(at: Vec, diameter: F64) -> Island {
  half = diameter / 2.0
  Island { shape: Outline.box(at - half, at + half, half), inside: at }
}

fn rib(y: F64, length: F64, thickness: F64) -> Island {
  (at, half) = (Vec(0, y), Vec(length, thickness) / 2.0)
  Island { shape: Outline.box(at - half, at + half, 0), inside: at }
}

type Arrangement = dot | hairline | wedge | elbow | hairpin | cluster | fins | pins_by_a_boss

// These are around the origin, and are laid out for the usual block.
fn Arrangement.islands(self) -> List<Island> {
  match self {
    :dot => [pin(Vec(0, 0), 0.5)]
    :hairline => [rib(0, 10, 0.5)]
    :wedge => [Island { shape: Outline([(-4, -1, 0), (4, 0, 0), (-4, 1, 0)]), inside: Vec(-2, 0) }]
    :elbow => {
      shape = Outline([(-3, -3, 0), (3, -3, 0), (3, -2, 0), (-2, -2, 0), (-2, 3, 0), (-3, 3, 0)])
      [Island { shape, inside: Vec(-2.5, -2.5) }]
    }
    :hairpin => {
      shape = Outline([
        (-4, -1.5, 0), (4, -1.5, 0), (4, -1, 0), (-3, -1, 0), (-3, 1, 0), (4, 1, 0), (4, 1.5, 0),
        (-4, 1.5, 0),
      ])
      [Island { shape, inside: Vec(0, 1.25) }]
    }

    // Each pin is just where another's diamond would be.
    :cluster => List.filled_by(6, i => pin(Vec(F64(i % 3) - 1.0, F64(i / 3) - 0.5) * 2.6, 1))
    :fins => [rib(-1, 8, 0.5), rib(0, 8, 0.5), rib(1, 8, 0.5)]
    :pins_by_a_boss => [pin(Vec(0, 0), 1), pin(Vec(8, 0), 14), pin(Vec(15.8, 0), 0.5)]
  }
}

// The islands go in the middle of a block. On the greatest, they're 3 times the size, and are
// drawn at a fifth of the scale.
fn open_around(arrangement: Arrangement, is_large: Bool = false) -> (BrowserTab, List<Vec>) {
  (block, size) = if is_large { (Vec(500, 500), 3.0) } else { (Vec(160, 100), 1.0) }
  var outlines: List<Outline> = [Outline.box(block * 0.1, block * 0.9, 10)]
  for island in arrangement.islands() {
    corners = island.shape.corners.map(corner => Corner {
      at: corner.at * size + block / 2.0,
      radius: corner.radius * size,
    })

    outlines.push(Outline { corners })
  }

  tab = open_with(job_for(Pocket { outlines, block }, cutters: [mill(16)]))
  (tab, arrangement.islands().map(island => island.inside * size + block / 2.0))
}

test "every island is picked and dragged whole, by a mouse, or by a finger on a phone" {
  set_time_limit(5m)
  (arrangement, on_phone) = (each(Arrangement.all), each(false, true))
  (tab, insides) = open_around(arrangement, is_large: not on_phone)
  if on_phone { tab.resize(390, 800) }
  for i, at in insides {
    pull(tab, at, at, by_finger: on_phone)
    expect picked_in(tab) == "island A{i + 1}"
  }

  var moved = saved_job_in(tab).pocket
  for edit corner in moved.outlines[1].corners { corner.at += Vec(0, -20) }
  pull(tab, insides[0], insides[0] + Vec(0, -20), by_finger: on_phone)
  expect saved_job_in(tab).pocket == moved
}

// The middle of a side's or an arc's handle, or of a diamond.
fn middle_of(tab: BrowserTab, handle: Str) -> Vec {
  points = figure_of(tab, "[aria-label='{handle}']").points()
  if handle.starts_with("corner") { return (points[0] + points[2]) / 2.0 }
  (points[(points.size - 1) / 2] + points[points.size / 2]) / 2.0
}

test "after zooming in, each side, arc and corner of any island can be picked, and so can it" {
  set_time_limit(5m)
  (tab, insides) = open_around(each(Arrangement.all), is_large: each(false, true))
  zoom_in(tab, presses: 3)
  drawn = saved_job_in(tab).pocket
  for place in drawn.places().filter(place => place.outline == 1) {
    has_side = drawn.outlines[1].straight(place.index) is not none
    for kind in ["corner", "arc", "side"] {
      if kind == "side" and not has_side { continue }
      handle = "{kind} {place.name()}"
      pull(tab, middle_of(tab, handle), middle_of(tab, handle))
      expect picked_in(tab) == handle
    }
  }

  pull(tab, insides[0], insides[0])
  expect picked_in(tab) == "island A1"
}
