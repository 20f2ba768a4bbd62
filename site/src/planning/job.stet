// All that a person tells the page.
import ../part/flaws { Flaw, find_flaw }
import ../part/pocket { Pocket }
import ../shop/cutter { Cutter, Depth }
import ../shop/timing { Metal }

pub const most_cutters = 12

// In dollars an hour.
pub type Rate = Int where 1 <= it <= 10_000, "Enter a whole number from 1 to 10,000."

// How many square millimeters of the floor may stay uncut, all added together.
pub type Allowance = Int where 0 <= it <= 1000, "Enter a whole number from 0 to 1,000."

pub type Usd = Decimal(2)

pub type Job {
  pub readonly pocket: Pocket,
  pub depth: Depth,
  pub metal: Metal,
  pub cutters: List<Cutter>,
  pub rate: Rate,
  pub allowance: Allowance,
}
  // So no flawed pocket is ever planned, previewed, priced or kept for Undo.
  claim find_flaw(@pocket) is none

// This fails with the pocket's Flaw, if it has one.
pub fn Job.new(
  take pocket: Pocket,
  depth: Depth,
  metal: Metal,
  take cutters: List<Cutter>,
  rate: Rate,
  allowance: Allowance,
) -> Job {
  claim succeeds == (find_flaw(pocket) is none)
  claim if succeeds {
    identical(result, Job { pocket, depth, metal, cutters, rate, allowance })
  }

  if find_flaw(pocket) is some(flaw) { fail flaw }
  Job { pocket, depth, metal, cutters, rate, allowance }
}

// A price is in whole cents, so the difference between two is just what a reader would work out.
pub fn Job.cost(self, seconds: Int) -> Usd {
  Usd.read((F64(@rate) * F64(seconds) / 3600.0).to_fixed(2)) else panic("a price is too large")
}

pub fn Job.with_pocket(self, take drawn: Pocket) -> Job {
  claim succeeds == (find_flaw(drawn) is none)
  claim if succeeds { identical(result, Job { ..self, pocket: drawn }) }

  Job(drawn, @depth, @metal, @cutters, @rate, @allowance)
}

// Another part, to be made with the same cutters, metal, rate and allowance.
pub fn Job.with_part(self, take drawn: Pocket, depth: Depth) -> Job {
  claim succeeds == (find_flaw(drawn) is none)
  claim if succeeds { identical(result, Job { ..self, pocket: drawn, depth }) }

  Job(drawn, depth, @metal, @cutters, @rate, @allowance)
}
