import ../geometry/curve { Curve, line }
import ../geometry/vec { Vec }
import ./access { skin }
import ./fence { to_vec }
import ./fixtures {
  job_for, job_on_random_block, mill, points_near_walls, random_job, random_pocket, tray,
  with_random_allowance, with_slivers,
}
import ./shading { Shading }

fn moves_of(path: Toolpath) -> List<Curve> {
  path.passes.flat_map(pass => pass.moves.map(move => line(to_vec(move.from), to_vec(move.to))))
}

test "a pass through a wall is withheld" {
  good = Pass.along([line(Vec(30, 30), Vec(50, 30))])
  bad = Pass.along([line(Vec(30, 30), Vec(0, 30))])
  walls = Fence.around(tray(6, 6, 6, 6).floor())
  expect screened([bad, good], mill(6), walls) == Toolpath { passes: [good], withheld: 1 }
}

fn random_plans(seed: u32) -> List<Plan> {
  stretched = job_on_random_block(seed)
  slivered = stretched.with_pocket(with_slivers(stretched.pocket, seed))
  [job_for(random_pocket(seed)), random_job(seed), stretched, slivered].map(order => Plan(order))
}

// The claims are about chords, and would hold of a plan that had no passes at all.
test "no pass is withheld, and none gouges the true arcs" (seed: u32) {
  set_time_limit(120s)
  for made in random_plans(seed) {
    floor = made.job.pocket.floor()
    for i, path in made.toolpaths {
      radius = made.estimate.steps[i].access.cutter.radius()
      expect path.withheld == 0 and not path.passes.is_empty()
      expect path.passes.all(pass => floor.contains(to_vec(pass.moves[0].from)))
      for move in moves_of(path) {
        expect not floor.has_edge_within(radius, move.start)
        expect not floor.has_edge_within(radius, move.middle())
      }
    }
  }
}

test "every point of the floor is either cut by a pass or reported as missed" (seed: u32) {
  set_time_limit(120s)
  for made in random_plans(seed) {
    (floor, missed) = (made.job.pocket.floor(), made.estimate.missed())
    sweeps = List.filled_by(
      made.toolpaths.size,
      i => (made.estimate.cutters()[i].radius(), moves_of(made.toolpaths[i])),
    )
    for point in points_near_walls(floor, seed) {
      if missed.contains(point) {
        expect floor.contains(point) and not is_swept(sweeps, point, 0)
      } else if floor.contains(point) {
        expect is_swept(sweeps, point, skin + 0.003)
      }
    }
  }
}

test "with an allowance, just the metal that would be missed without one stays marked" (seed: u32) {
  set_time_limit(120s)
  strict = each(random_job(seed), job_on_random_block(seed))
  made = Plan(with_random_allowance(strict, seed))
  (floor, missed, marked) =
    (made.estimate.floor, Estimate(strict).missed(), made.estimate.unreachable())
  expect marked.area().is_near(missed.area(), 1e-6) and not made.has_withheld()
  shaded = Shading(made)
  paths = shaded.sweeps.map(sweep => (sweep.width, sweep.passes))
    + shaded.skips.map(skip => (skip.width, skip.passes))
  painted = paths.map(
    ((width, passes)) => (F64(width) / 2000.0, moves_of(Toolpath { passes, withheld: 0 }))
  )
  for point in points_near_walls(floor, seed) {
    if missed.contains(point) {
      expect marked.contains(point) and not is_swept(painted, point, 0)
    } else if floor.contains(point) {
      expect not marked.contains(point) and is_swept(painted, point, skin + 0.003)
    }
  }
}

fn is_swept(sweeps: [(F64, List<Curve>)], point: Vec, slack: F64) -> Bool {
  sweeps.any(((radius, moves)) => moves.any(move => move.is_within(radius + slack, point)))
}
