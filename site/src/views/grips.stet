// Where the handles go, so that none buries an island, however small or thin that is.
import ../geometry/curve { Curve, line }
import ../geometry/region { Region, enclosed_area }
import ../geometry/vec { Vec }
import ../part/outline { Outline }
import ../part/pocket { Place, Pocket }
import ./frame { Frame }

// How far a line's handle reaches to either side, in millimeters of the usual block.
pub const usual_reach = 1.3

// An island's area over its perimeter. Some point of it is at least this far from its walls.
fn depth_of(walls: [Curve]) -> F64 {
  enclosed_area(walls).abs() / walls.sum(wall => wall.length())
}

// A slim island has no room inside it for the usual handles.
fn is_slim(drawn: Pocket, number: Int) -> Bool {
  number > 0 and depth_of(drawn.walls(number)).round_to(6) < 3.0 * Frame.around(drawn.block).scale
}

// An outline's side and arc handles have their middles `aside` to its left, and `reach` either way
// from there. A slim island's own handle is its `core`, which lies over them all.
pub data Fit { reach: F64, aside: F64 = 0.0, core: Region? = none }

// There's one for each outline. `least_reach` is what a pointer needs, at the present zoom.
pub fn fits_of(drawn: Pocket, least_reach: F64) -> List<Fit> {
  (floor, usual) = (drawn.floor(), usual_reach * Frame.around(drawn.block).scale)
  var fits: List<Fit> = [Fit { reach: usual }]
  for number in 1..floor.loops.size {
    // A slim island's handles go up to three reaches past its walls, and may take half the room.
    room = room_around(floor, number)
    fits.push(
      if is_slim(drawn, number) {
        slim_fit(drawn, number, min(least_reach, room / 6.0))
      } else {
        Fit { reach: min(usual, room / 2.0) }
      }
    )
  }

  fits
}

// The core goes `margin` past the walls, so as to be as wide as a line's handle, and the sides and
// arcs begin there. The margin turns negative on zooming in, which gives them the walls again.
fn slim_fit(drawn: Pocket, number: Int, reach: F64) -> Fit {
  island = Region { loops: [drawn.walls(number)] }.inverted()
  depth = depth_of(island.loops[0])
  margin = max(reach - depth, -min(reach, depth / 3.0))
  core = if margin > 0.001 {
    island.grown(margin)
  } else if margin < -0.001 {
    island.shrunk(-margin)
  } else {
    island
  }

  outward = if drawn.outlines[number].is_counterclockwise() { -1.0 } else { 1.0 }
  Fit { reach, aside: (margin + reach) * outward, core }
}

// About how far it is from an island's walls to the heart of the nearest other one.
fn room_around(floor: Region, number: Int) -> F64 {
  var room = F64.infinity()
  own = floor.loops[number]
  for other in 1..floor.loops.size {
    if other == number { continue }
    theirs = floor.loops[other]
    room = min(room, min(gap_from(own, theirs), gap_from(theirs, own)) + depth_of(theirs))
  }

  room
}

fn gap_from(walls: [Curve], others: [Curve]) -> F64 {
  var gap = F64.infinity()
  for point in walls.flat_map(wall => [wall.start, wall.middle()]) {
    for other in others { gap = min(gap, other.distance(point)) }
  }

  gap
}

// A line or an arc that has no length keeps a dot, or a drag would lose its pointer.
fn dot(at: Vec) -> Curve { line(at, at) }

pub fn Fit.side(self, shape: Outline, i: Int) -> Curve {
  side = shape.straight(i)?.shifted(@aside)
    else return dot(shape.side_start(i) + shape.side(i).unit().left() * @aside)
  if @core is none { return side }

  // A handle has round ends, which would bury the small arcs that it meets.
  trim = min(@reach / side.length(), 0.5)
  side.between(trim, 1.0 - trim)
}

pub fn Fit.arc(self, shape: Outline, i: Int) -> Curve {
  shape.arc(i)?.shifted(@aside) else dot(shape.apex(i) + shape.normal(i) * @aside)
}

// A corner's diamond is `at` a point that's `way` from its apex.
pub data Knob { place: Place, way: Vec, at: Vec }

// A corner's knob stands back in the wall, so that it never hides the metal in the corner. A slim
// island has no room for that, so its outside corners' knobs stand on the floor.
pub fn knobs_of(drawn: Pocket) -> List<Knob> {
  picture = Frame.around(drawn.block)
  var knobs = List<Knob>()
  for outline, shape in drawn.outlines {
    slim = is_slim(drawn, outline)
    middles =
      drawn.outlines[1..].filter(island => slim or island != shape).map(island => island.middle())

    // A diamond gives way to those before it, so they go round from the lowest corner.
    own = drawn.places_in(outline)
    first =
      own.min_by(place => drawn.lowest_first(place))?.index else panic("an outline has corners")
    for place in own[first..] + own[..first] {
      way = drawn.into_wall(place)
        * if slim and not drawn.is_inside_corner(place) { -1.0 } else { 1.0 }
      apex = drawn.apex(place)
      points = List.filled_by(8, step => apex + way * ((3.2 + F64(step)) * picture.scale))
      free = points.first_where(at => is_free(at, picture, middles, if slim { knobs } else { [] }))
      knobs.push(Knob { place, way, at: free else points[0] })
    }
  }

  knobs.sorted_by(knob => (knob.place.outline, knob.place.index))
}

// A diamond here would be in sight, and would bury neither an island's middle nor another diamond.
fn is_free(at: Vec, picture: Frame, middles: [Vec], knobs: [Knob]) -> Bool {
  picture.shows(at)
    and middles.all(middle => middle.distance(at) > 1.8 * picture.scale)
    and knobs.all(knob => knob.at.distance(at) > 1.3 * picture.scale)
}
