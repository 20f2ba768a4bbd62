// A corner is rounded by dragging its point or its arc, wherever its outline begins.
import test_tabs
import ../geometry/vec { Vec }
import ../part/pocket { Place }
import ../samples { Sample }
import ./screen { open_example, open_part, pull, saved_job_in, text_in }

with test_tabs

test "the first corner of a pocket or an island is rounded by dragging its point" {
  (outline, from) = each((0, Vec(12, 12)), (1, Vec(40, 32)))
  tab = open_example(:sharp_corners)
  pull(tab, from, from + 2.0, by_finger: each(false, true))
  var rounded = Sample.sharp_corners.job().pocket
  rounded.set_radius(Place { outline, index: 0 }, 7)
  expect saved_job_in(tab).pocket == rounded
}

test "a small arc at the first corner is dragged as one at the third is" {
  tab = open_part("block 160 100; depth 18; pocket; 20 20 1.5; 140 20 10; 140 80 1.5; 20 80 10")
  by_finger = each(false, true)
  pull(tab, Vec(20.44, 20.44), Vec(22.44, 22.44), by_finger: by_finger)
  pull(tab, Vec(139.56, 79.56), Vec(137.56, 77.56), by_finger: by_finger)
  expect text_in(tab).ends_with("pocket\n20 20 8.5\n140 20 10\n140 80 8.5\n20 80 10")
}

test "the last side is still dragged by its middle" {
  tab = open_example(:sharp_corners)
  pull(tab, Vec(12, 50), Vec(14, 50), by_finger: each(false, true))
  expect text_in(tab).contains("pocket\n14 12 0\n120 12 0\n150 88 0\n14 88 0\n")
}
