// Jobs to start from, each with one lesson in it.
import ./geometry/vec { Vec }
import ./part/outline { Outline }
import ./part/pocket { Pocket }
import ./planning/job { Job }
import ./shop/cutter { Cutter }

pub table Sample | title: Str {
  tight_corner   | "One tight corner"
  crowded_island | "An island near a wall"
  sharp_corners  | "Straight from CAD"
  too_deep       | "Too deep for the small cutters"
  plain          | "A plain pocket"
}

// The example with the usual cutters, metal and rate, and no allowance, as on a first visit.
pub fn Sample.job(self) -> Job {
  depth = if self == :too_deep { 30_000 } else { 18_000 }
  drawn = Pocket { outlines: @outlines() }
  Job(drawn, depth, :steel, usual_cutters(), rate: 120, allowance: 0) catch _ {
    panic("an example has a flaw")
  }
}

// Someone's own job, with the example's block, pocket and depth.
pub fn Sample.applied_to(self, order: Job) -> Job {
  claim identical(result.pocket, @job().pocket) and result.depth == @job().depth
  claim result.cutters == order.cutters
    and result.metal == order.metal
    and result.rate == order.rate
    and result.allowance == order.allowance

  example = @job()
  order.with_part(example.pocket, example.depth) catch _ { panic("a job's pocket has no flaw") }
}

fn usual_cutters() -> List<Cutter> {
  sizes = [(16, 48), (10, 35), (6, 24), (3, 24), (2, 10)]
  sizes.map(((diameter, reach)) => Cutter { diameter: diameter * 1000, reach: reach * 1000 })
}

fn Sample.outlines(self) -> List<Outline> {
  match self {
    :tight_corner => [
      Outline([
        (12, 12, 12), (148, 12, 10), (148, 88, 1.5), (78, 88, 14), (58, 68, 12), (12, 68, 10),
      ]),
      Outline.box(Vec(96, 34), Vec(126, 64), 15),
      Outline.box(Vec(32, 33), Vec(68, 45), 6),
    ]
    :crowded_island => [
      Outline.box(Vec(12, 12), Vec(148, 88), 10),
      Outline([(34, 20, 3), (80, 20, 3), (57, 62, 5)]),
      Outline.box(Vec(100, 40), Vec(126, 66), 13),
    ]
    :sharp_corners => [
      Outline([(12, 12, 0), (120, 12, 0), (150, 88, 0), (12, 88, 0)]),
      Outline([(40, 32, 0), (96, 32, 0), (96, 46, 0), (56, 46, 0), (56, 68, 0), (40, 68, 0)]),
    ]
    :too_deep => [
      Outline([(12, 12, 2), (80, 26, 30), (148, 12, 2), (128, 88, 5), (32, 88, 5)]),
      Outline.box(Vec(62, 48), Vec(98, 66), 9),
    ]
    :plain => [Outline.box(Vec(20, 20), Vec(140, 80), 10)]
  }
}
