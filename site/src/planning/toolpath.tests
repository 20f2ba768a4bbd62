import ../geometry/vec { Vec }
import ./fence { to_vec }
import ./fixtures { mill, tray }

test "the first cutter goes round in rings, and finishes along the walls" {
  floor = tray(2, 8, 8, 8).floor()
  passes = propose_passes(floor, Access(floor, mill(10)), none)
  lowest = passes.map(pass => pass.moves.map(move => move.to.y).min() else 0)
  expect lowest == [39_006, 35_006, 31_006, 27_006, 23_006, 19_006, 15_006]
}

test "a later cutter only visits the corner that was left" {
  floor = tray(2, 8, 8, 8).floor()
  passes = propose_passes(floor, Access(floor, mill(4)), Access(floor, mill(10)))

  // The second ring comes no nearer than 3 mm to the crescent, so it is left out.
  expect passes.size == 1
  expect passes.all(pass => pass.moves.all(move => to_vec(move.to).distance(Vec(10, 10)) < 7.0))
}
