import math { pi }

test "the floor is the outline less its islands, whichever way they're drawn" {
  around = Outline.box(Vec(10, 10), Vec(110, 70), 5)
  boss = Outline.box(Vec(40, 30), Vec(60, 50), 10)
  area = 6000.0 - (4.0 - pi) * 25.0 - pi * 100.0
  expect Pocket { outlines: [around, boss] }.floor().area().is_near(area, 1e-6)
  backward = [around, boss].map(shape => Outline { corners: shape.corners.reversed() })
  expect Pocket { outlines: backward }.floor().area().is_near(area, 1e-6)
}

test "radii that don't fit on a side are squeezed alike" {
  slot = Outline([(0, 0, 15), (50, 0, 2), (50, 10, 3), (0, 10, 5)])
  expect [0, 1, 2, 3].map(i => slot.radius(i).round_to(6)) == [7.5, 2.0, 3.0, 2.5]
  expect slot.room(1).is_near(7, 1e-9)
}

test "a pocket's corner is an island's the other way about" {
  ell = Outline([(20, 20, 0), (60, 20, 0), (60, 40, 0), (40, 40, 0), (40, 60, 0), (20, 60, 0)])
  sunk = Pocket { outlines: [ell] }
  raised = Pocket { outlines: [Outline.box(Vec(0, 0), Vec(90, 90), 0), ell] }
  expect inside_corners(sunk) == "A B C E F"
  expect inside_corners(raised) == "A B C D D1"
}

fn inside_corners(drawn: Pocket) -> Text {
  drawn.places().filter(place => drawn.is_inside_corner(place)).map(place => place.name()).join(" ")
}
