// SVG path data. SVG's y points down, so every y is negated.
import ../geometry/curve { Curve }
import ../geometry/region { Region }
import ../geometry/vec { Vec }
import ../planning/fence { Pass, to_vec }

pub fn region_path(shape: Region) -> Text {
  shape.loops.map(edges => "{curves_path(edges)}Z").join("")
}

pub fn curves_path(curves: [Curve]) -> Text {
  var path = "M{pair(curves[0].start)}"
  for piece in curves {
    if piece.arc is some(arc) {
      // An arc that's nearly a full circle is ill defined by its ends, so each is drawn in halves.
      radius = arc.radius.round_to(3)
      command = "A{radius} {radius} 0 0 {if arc.sweep > 0.0 { 0 } else { 1 }} "
      path.add("{command}{pair(piece.middle())}{command}{pair(piece.end)}")
    } else {
      path.add("L{pair(piece.end)}")
    }
  }

  path
}

pub fn passes_path(passes: [Pass]) -> Text {
  var path = ""
  for pass in passes {
    path.add("M{pair(to_vec(pass.moves[0].from))}")
    for move in pass.moves { path.add("L{pair(to_vec(move.to))}") }
  }

  path
}

pub fn diamond_path(middle: Vec, radius: F64) -> Text {
  tips = [Vec(-1, 0), Vec(0, -1), Vec(1, 0), Vec(0, 1)].map(way => pair(middle + way * radius))
  "M{tips.join("L")}Z"
}

fn pair(point: Vec) -> Text { "{point.x.round_to(3)} {(-point.y).round_to(3)}" }
