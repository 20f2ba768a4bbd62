import ../geometry/vec { Vec }
import ../part/outline { Outline }
import ../part/pocket { Pocket }
import ./fixtures { mill, tray }

test "an allowance between two areas that count as the same keeps the quicker cutter" {
  survey = [5.0 + 2e-7, 5.0 - 2e-7].map(area => Access {
    cutter: mill(6),
    travel: tray(6, 6, 6, 6).floor(),
    leftover: Pocket { outlines: [Outline.box(Vec(0, 0), Vec(1, area), 0)] }.floor(),
  })

  routes = [Route { stops: [0], seconds: 100 }, Route { stops: [1], seconds: 200 }]
  expect best_to_finish(survey, routes, each(0, 4, 5, 6)) == [0]
}
