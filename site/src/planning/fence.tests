import ../geometry/curve { line }
import ./fixtures { mill, tray_with_gap }

fn stroke(x: F64, y: F64, to_x: F64, to_y: F64) -> Pass {
  Pass.along([line(Vec(x, y), Vec(to_x, to_y))])
}

test "a pass has to stay on the floor, and off the walls" {
  walls = Fence.around(tray_with_gap(10).floor())
  expect walls.allows(stroke(30, 15, 90, 15), mill(10))
  expect not walls.allows(stroke(30, 15, 90, 15), mill(11))
  expect not walls.allows(stroke(30, 30, 90, 30), mill(3))
}

test "a pass that's buried in an island or outside the pocket is refused" {
  walls = Fence.around(tray_with_gap(10).floor())
  expect not walls.allows(stroke(55, 30, 65, 30), mill(3))
  expect not walls.allows(stroke(130, 30, 140, 30), mill(3))
}

test "a pass can't jump an island" {
  walls = Fence.around(tray_with_gap(10).floor())
  (near, far) = (stroke(20, 30, 30, 30), stroke(90, 30, 100, 30))
  expect walls.allows(near, mill(3)) and walls.allows(far, mill(3))
  expect not walls.allows(Pass { moves: near.moves + far.moves }, mill(3))
}
