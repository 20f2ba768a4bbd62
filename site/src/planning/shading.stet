// What the floor is painted with. All of it is first marked as uncut, and each checked pass is
// painted over that at its cutter's full width. So the mark goes only where a cutter has been, or
// where a smaller one could go to clear metal that the plan skips.
import ../geometry/region { Region }
import ../shop/cutter { Diameter }
import ./clearance { Point, Segment, keeps_away }
import ./fence { Fence, Pass, is_safe }
import ./job { Job }
import ./plan { Plan, screened }
import ./toolpath { propose_passes }

// The passes of one step of the tool sequence.
pub data Sweep { step: Int, width: Diameter, passes: List<Pass> }

// The passes that a skipped cutter would make. They're never made, so they're painted as bare.
pub data Skip { width: Diameter, passes: List<Pass> }

// The smallest cutter's sweep comes first and goes underneath, so that it shows only where the
// larger ones didn't reach. The skips go under them all.
pub data Shading { uncut: Region, skips: List<Skip>, sweeps: List<Sweep> }

pub fn Shading.new(made: Plan) -> Shading {
  // Unreachable metal stays marked: the mark is on the whole floor, and isn't painted over there.
  claim identical(result.uncut, made.job.pocket.floor())
  claim every point: Point {
    is_reachable(made.job, point) or every sweep in result.sweeps {
      every pass in sweep.passes { not covers(pass, sweep.width, point) }
    }
  }

  // That holds whatever is allowed, since only metal that could be reached is painted as bare.
  claim every point: Point {
    is_reachable(made.job, point) or every skip in result.skips {
      every pass in skip.passes { not covers(pass, skip.width, point) }
    }
  }

  // Painting nothing would keep that rule too.
  claim result.sweeps.size == made.toolpaths.size
  claim every below, sweep in result.sweeps {
    sweep.step == made.toolpaths.size - 1 - below
      and sweep.width == made.estimate.steps[sweep.step].access.cutter.diameter
      and sweep.passes == made.toolpaths[sweep.step].passes
  }

  var sweeps = List<Sweep>()
  for step, path in reverse made.toolpaths {
    width = made.estimate.steps[step].access.cutter.diameter
    sweeps.push(Sweep { step, width, passes: path.passes })
  }

  Shading { uncut: made.estimate.floor, skips: skips_of(made), sweeps }
}

fn skips_of(made: Plan) -> List<Skip> {
  claim every skip in result {
    any tool in made.job.cutters {
      tool.reach >= made.job.depth
        and tool.diameter == skip.width
        and every pass in skip.passes { is_safe(pass, tool, made.fence) }
    }
  }

  last = made.estimate.steps.last() else return []
  skipped = made.estimate.skipped_cutters()
  var skips = List<Skip>()
  for i, own in skipped {
    earlier = if i == 0 { last.access } else { skipped[i - 1] }
    path = screened(propose_passes(made.estimate.floor, own, earlier), own.cutter, made.fence)
    skips.push(Skip { width: own.cutter.diameter, passes: path.passes })
  }

  skips
}

// Some cutter on hand is long enough, and could pass over the point without cutting into a wall.
pub spec fn is_reachable(order: Job, point: Point) -> Bool {
  any tool in order.cutters {
    tool.reach >= order.depth and any pass: Pass {
      is_safe(pass, tool, Fence.around(order.pocket.floor())) and covers(pass, tool.diameter, point)
    }
  }
}

// The point is less than half of `width` from the pass.
pub spec fn covers(pass: Pass, width: Diameter, point: Point) -> Bool {
  any move in pass.moves {
    not keeps_away(move, Segment { from: point, to: point }, (width + 1) / 2)
  }
}
