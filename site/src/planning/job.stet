// All that a person tells the page.
import ../part/pocket { Pocket }
import ../shop/cutter { Cutter, Depth }
import ../shop/timing { Metal }

pub const most_cutters = 12

// In dollars an hour.
pub type Rate = Int where 1 <= it <= 10_000, "Enter a whole number from 1 to 10,000."

pub data Job { pocket: Pocket, depth: Depth, metal: Metal, cutters: List<Cutter>, rate: Rate }

pub fn Job.cost(self, seconds: F64) -> F64 { F64(@rate) * seconds / 3600.0 }

pub fn Job.with_pocket(self, take drawn: Pocket) -> Job { Job { ..self, pocket: drawn } }
