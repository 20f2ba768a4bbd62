import math { pi }
import ./curve { line }

fn dome(x: F64) -> Curve {
  Arc { center: Vec(x, 0), radius: 5, from: 0, sweep: pi }.curve()
}

fn meet_only_at(a: Curve, b: Curve, point: Vec) -> Bool {
  found = crossings(a, b)
  found.size == 1 and found[0].distance(point) < 1e-9
}

test "lines and arcs cross only within their ends" {
  upright = line(Vec(3, -9), Vec(3, 9))
  expect meet_only_at(upright, line(Vec(0, 0), Vec(6, 2)), Vec(3, 1))
  expect meet_only_at(upright, dome(0), Vec(3, 4))
  expect meet_only_at(dome(0), dome(8), Vec(4, 3))
  expect crossings(upright, line(Vec(0, 0), Vec(2, 2))).is_empty()
  expect crossings(dome(0), dome(11)).is_empty()
}

test "a curve is split in order, and not by itself" {
  level = line(Vec(10, 3), Vec(-5, 3))
  expect split([level], [level, dome(0)]).map(piece => piece.length().round_to(6))
    == [6.0, 8.0, 1.0]
}
