// A job as the browser keeps it. Anything may have written there, so its pocket isn't trusted.
import json { Json }
import ../part/pocket { Pocket }
import ../planning/job { Allowance, Job, Rate }
import ../shop/cutter { Cutter, Depth }
import ../shop/timing { Metal }

pub type SavedJob {
  pocket: Pocket,
  depth: Depth,
  metal: Metal,
  cutters: List<Cutter>,
  rate: Rate,
  allowance: Allowance = 0,
}

pub SavedJob is Json

pub fn SavedJob.new(order: Job) -> SavedJob {
  // Nothing is left out.
  claim if result.job() returns found { found is some(again) and identical(again, order) }

  SavedJob {
    pocket: order.pocket,
    depth: order.depth,
    metal: order.metal,
    cutters: order.cutters,
    rate: order.rate,
    allowance: order.allowance,
  }
}

// This is none if the pocket has a flaw.
pub fn SavedJob.job(self) -> Job? {
  Job(@pocket, @depth, @metal, @cutters, @rate, @allowance) catch _ { return none }
}
