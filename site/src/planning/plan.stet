// An estimate with its toolpaths. The page draws only what's in a Plan, and a Plan can't be made
// without keeping the claims below.
import ../part/pocket { Pocket }
import ../shop/cutter { Cutter }
import ./clearance { keeps_away }
import ./estimate { Estimate, is_sequence_for }
import ./fence { Fence, Pass, is_safe, ring_of }
import ./job { Job }
import ./toolpath { propose_passes }

// A pass that the fence refuses is withheld, and the metal that it would have cut stays marked.
pub data Toolpath { passes: List<Pass>, withheld: Int }

// There's a toolpath for each step of the estimate.
pub type Plan {
  pub readonly job: Job,
  pub readonly estimate: Estimate,
  pub readonly fence: Fence,
  pub readonly toolpaths: List<Toolpath>,
}
  claim is_sequence_for(@estimate.steps, @job)
  claim identical(@estimate, Estimate(@job))
  claim identical(@estimate.floor, @job.pocket.floor())
  claim @estimate.allowance == @job.allowance
  claim every found in @estimate.survey {
    @job.cutters.has(found.cutter) and found.cutter.reach >= @job.depth
  }
  claim identical(@fence, Fence.around(@job.pocket.floor()))
  claim @toolpaths.size == @estimate.steps.size
  claim every i, path in @toolpaths {
    every pass in path.passes { is_safe(pass, @estimate.steps[i].access.cutter, @fence) }
  }
  // This is the harm, stated without the fence or the floor.
  claim every i, path in @toolpaths {
    every pass in path.passes { spares(@job.pocket, pass, @estimate.steps[i].access.cutter) }
  }

// The cutter never bites into the pocket's own outline, or into any of its islands.
pub spec fn spares(drawn: Pocket, pass: Pass, tool: Cutter) -> Bool {
  every number in 0..drawn.outlines.size {
    every wall in ring_of(drawn.walls(number)) {
      every move in pass.moves { keeps_away(move, wall, (tool.diameter + 1) / 2) }
    }
  }
}

pub fn Plan.new(order: Job) -> Plan {
  claim identical(result.job, order)

  found = Estimate(order)
  walls = Fence.around(found.floor)
  var toolpaths = List<Toolpath>()
  for i, step in found.steps {
    earlier = if i == 0 { none } else { some(found.steps[i - 1].access) }
    toolpaths.push(
      screened(propose_passes(found.floor, step.access, earlier), step.access.cutter, walls)
    )
  }

  prove every number in 0..order.pocket.outlines.size {
    every wall in ring_of(order.pocket.walls(number)) { walls.walls.has(wall) }
  }

  Plan { job: order, estimate: found, fence: walls, toolpaths }
}

pub fn Plan.has_withheld(self) -> Bool { @toolpaths.any(path => path.withheld > 0) }

// A price is marked "unfinished" unless this is true.
pub fn Plan.is_finished(self) -> Bool {
  spec left = @estimate.missed()
  claim if result { left.area() <= F64(@job.allowance) and not @has_withheld() }

  // Calling every job unfinished would keep that rule too.
  claim if not @has_withheld() and not @estimate.steps.is_empty() {
    result == (left.is_empty() or (@job.allowance > 0 and left.area() <= F64(@job.allowance)))
  }

  not @has_withheld() and @estimate.unfinished().is_empty()
}

pub fn screened(proposed: [Pass], tool: Cutter, walls: Fence) -> Toolpath {
  claim every pass in result.passes { is_safe(pass, tool, walls) }

  var passes = List<Pass>()
  for pass in proposed {
    if walls.allows(pass, tool) { passes.push(pass) }
  }

  Toolpath { withheld: proposed.size - passes.size, passes }
}
