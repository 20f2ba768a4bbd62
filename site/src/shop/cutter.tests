fn mill(diameter: Int, reach: Int) -> Cutter {
  Cutter { diameter: diameter * 1000, reach: reach * 1000 }
}

test "cutters are lined up from the largest" {
  expect usable([mill(3, 20), mill(12, 40), mill(6, 30)], 10_000)
    == [mill(12, 40), mill(6, 30), mill(3, 20)]
  expect usable([], 10_000).is_empty()
}

test "a cutter that just reaches is usable, and one that's a micron short isn't" {
  expect usable([mill(6, 20)], 20_000) == [mill(6, 20)]
  expect usable([mill(6, 20)], 20_001).is_empty()
}

test "of one diameter, the shortest that reaches is kept" {
  expect usable([mill(6, 50), mill(6, 10), mill(6, 25), mill(6, 25)], 20_000) == [mill(6, 25)]
}

expect Cutter { diameter: 6350, reach: 20_000 }.name() == "Ø6.35"
