// Any island can be picked and dragged whole, however small or thin it is.
import test_tabs { BrowserTab, css }
import ../geometry/vec { Vec }
import ./screen { open_part, text_in }

with test_tabs

const drawing = css("#drawing")

fn pull(tab: BrowserTab, from: Vec, to: Vec, by_finger: Bool = false) {
  if by_finger {
    tab.finger_down(drawing, from.x, -from.y)
    tab.finger_move(drawing, to.x, -to.y)
    tab.finger_up()
  } else {
    tab.point_at(drawing, from.x, -from.y)
    tab.pointer_down()
    tab.point_at(drawing, to.x, -to.y)
    tab.pointer_up()
  }
}

test "a pin is picked at its middle, and stays round when it's dragged" {
  tab = open_part(
    "block 160 100; depth 18; pocket; 20 20 10; 140 20 10; 140 80 10; 20 80 10; island; "
      + "circle 80 50 5"
  )
  pull(tab, Vec(80, 50), Vec(80, 50))
  expect tab.is_visible("Remove island")
  expect tab.value("X of island 1") == "80" and tab.value("Y of island 1") == "50"
  pull(tab, Vec(80, 50), Vec(84, 50), by_finger: each(false, true))
  expect text_in(tab)
    .ends_with("island\n81.5 47.5 2.5\n86.5 47.5 2.5\n86.5 52.5 2.5\n81.5 52.5 2.5")
}

test "a rib on a large block keeps its thickness when it's dragged by its middle" {
  tab = open_part(
    "block 500 500; depth 18; pocket; 20 20 20; 480 20 20; 480 480 20; 20 480 20; island; "
      + "150 244 0; 350 244 0; 350 256 0; 150 256 0"
  )
  pull(tab, Vec(250, 250), Vec(250, 300), by_finger: each(false, true))
  expect text_in(tab).ends_with("island\n150 294 0\n350 294 0\n350 306 0\n150 306 0")
}
