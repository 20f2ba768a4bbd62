// Where one cutter can go in a pocket, and the metal that it can't get at.
import ../geometry/region { Region }
import ../shop/cutter { Cutter }

// A cutter stays this many millimeters off a wall, which leaves room to round its path and to draw
// its arcs as chords. It's an odd number so that no drawn slot is ever an exact fit.
pub const standoff = 0.005731

// Metal that's thinner than this, about a thousandth of an inch, counts as cut.
pub const skin = 0.025137

// `travel` is where the cutter's center can be, and `leftover` is the floor that it never covers.
pub data Access { cutter: Cutter, travel: Region, leftover: Region }

pub fn Access.new(floor: Region, cutter: Cutter) -> Access {
  claim result.cutter == cutter

  travel = floor.shrunk(cutter.radius() + standoff)
  Access { cutter, travel, leftover: floor.without(travel.grown(cutter.radius() + skin)) }
}

pub fn Access.fits(self) -> Bool { not @travel.is_empty() }

pub fn Access.clears_all(self) -> Bool { @fits() and @leftover.is_empty() }

pub fn survey_of(floor: Region, cutters: [Cutter]) -> List<Access> {
  claim result.size == cutters.size and every i, found in result { found.cutter == cutters[i] }
  claim every i, found in result { identical(found, Access(floor, cutters[i])) }
  claim every tool in cutters { Access(floor, tool) returns _ }

  var survey = List<Access>()
  for tool in cutters { survey.push(Access(floor, tool)) }
  survey
}

pub proof fn reach_plays_no_part(floor: Region, a: Access, b: Access) {
  require identical(a, Access(floor, a.cutter)) and identical(b, Access(floor, b.cutter))
  claim if a.cutter.diameter == b.cutter.diameter {
    identical(a.travel, b.travel) and identical(a.leftover, b.leftover)
  }
}
