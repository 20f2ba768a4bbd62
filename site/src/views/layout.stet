// Where the handles go, so that none buries an island, however small or thin that is.
import ../geometry/curve { Curve, line }
import ../geometry/region { Region, enclosed_area }
import ../geometry/vec { Vec }
import ../part/pocket { Place, Pocket }
import ./frame { Frame }

// These sizes are in millimeters of the usual block, and are multiplied by a Frame's scale.

// A side's or an arc's handle is a band that goes this far to either side. The stroke of `.grab` in
// style.css is twice this.
pub const usual_half_width = 1.3

// From a diamond's middle to each of its tips.
pub const diamond_radius = 1.3

// A diamond's middle is at least this far from its corner, and this far from an island's middle.
const diamond_setback = 3.2
const diamond_clearance = 1.8

// An island whose half thickness is less than this has no room inside it for the usual handles.
const slim_limit = 3.0

// An island's own handle, which drags it whole. It covers `area`, and `border` beyond that.
pub data Core { area: Region, border: F64 }

// The bands along one outline have their middles `aside` to its left. Only an island has a core.
pub data OutlineHandles { half_width: F64, aside: F64, is_slim: Bool, core: Core? }

// A corner's handle is `at` a point that's in the direction `way` from its apex.
pub data Diamond { place: Place, way: Vec, at: Vec }

// All the handles of a part. `outlines` and `diamonds` are in the order of the part's own.
pub data Layout { drawn: Pocket, outlines: List<OutlineHandles>, diamonds: List<Diamond> }

// A slim island's bands get `slim_half_width`, in the part's own millimeters, if there's room.
pub fn Layout.new(drawn: Pocket, slim_half_width: F64) -> Layout {
  (floor, usual) = (drawn.floor(), usual_half_width * Frame.around(drawn.block).scale)
  var outlines: List<OutlineHandles> = [
    OutlineHandles { half_width: usual, aside: 0.0, is_slim: false, core: none },
  ]
  for number in 1..floor.loops.size {
    island = Region { loops: [floor.loops[number]] }.inverted()

    // Its handles may take half the room. A slim one's go up to three half widths past its walls.
    room = room_around(floor, number)
    outlines.push(
      if is_slim(drawn, number) {
        outward = if drawn.outlines[number].is_counterclockwise() { -1.0 } else { 1.0 }
        beside_walls(island, min(slim_half_width, room / 6.0), outward)
      } else {
        on_walls(island, min(usual, room / 2.0))
      }
    )
  }

  Layout { drawn, outlines, diamonds: diamonds_of(drawn) }
}

// An island's area over its perimeter. Some point of it is at least this far from its walls.
fn half_thickness_of(walls: [Curve]) -> F64 {
  enclosed_area(walls).abs() / walls.sum(wall => wall.length())
}

fn is_slim(drawn: Pocket, number: Int) -> Bool {
  number > 0
    and half_thickness_of(drawn.walls(number)).round_to(6)
      < slim_limit * Frame.around(drawn.block).scale
}

fn on_walls(island: Region, half_width: F64) -> OutlineHandles {
  core = Core { area: island, border: half_width }
  OutlineHandles { half_width, aside: 0.0, is_slim: false, core }
}

// A slim island's core goes `margin` past the walls, so as to be as wide as a band, and the bands
// begin there. The margin turns negative on zooming in, which gives them the walls again.
fn beside_walls(island: Region, half_width: F64, outward: F64) -> OutlineHandles {
  half_thickness = half_thickness_of(island.loops[0])
  margin = max(half_width - half_thickness, -min(half_width, half_thickness / 3.0))
  area = if margin > 0.001 {
    island.grown(margin)
  } else if margin < -0.001 {
    island.shrunk(-margin)
  } else {
    island
  }

  core = Core { area, border: 0.0 }
  OutlineHandles { half_width, aside: (margin + half_width) * outward, is_slim: true, core }
}

// About how far it is from an island's walls to the heart of the nearest other one.
fn room_around(floor: Region, number: Int) -> F64 {
  var room = F64.infinity()
  own = floor.loops[number]
  for other in 1..floor.loops.size {
    if other == number { continue }
    theirs = floor.loops[other]
    room = min(room, min(gap_from(own, theirs), gap_from(theirs, own)) + half_thickness_of(theirs))
  }

  room
}

fn gap_from(walls: [Curve], others: [Curve]) -> F64 {
  var gap = F64.infinity()
  for point in walls.flat_map(wall => [wall.start, wall.middle()]) {
    for other in others { gap = min(gap, other.distance(point)) }
  }

  gap
}

// A line or an arc that has no length keeps a dot, or a drag would lose its pointer.
fn dot(at: Vec) -> Curve { line(at, at) }

// The middle line of a side's band.
pub fn Layout.side(self, place: Place) -> Curve {
  (shape, handles, i) = (@drawn.outlines[place.outline], @outlines[place.outline], place.index)
  side = shape.straight(i)?.shifted(handles.aside)
    else return dot(shape.side_start(i) + shape.side(i).unit().left() * handles.aside)
  if not handles.is_slim { return side }

  // A band has round ends, which would bury the small arcs that it meets.
  trim = min(handles.half_width / side.length(), 0.5)
  side.between(trim, 1.0 - trim)
}

// The middle line of an arc's band.
pub fn Layout.arc(self, place: Place) -> Curve {
  (shape, aside, i) = (@drawn.outlines[place.outline], @outlines[place.outline].aside, place.index)
  shape.arc(i)?.shifted(aside) else dot(shape.apex(i) + shape.normal(i) * aside)
}

// A corner's diamond stands back in the wall, so that it never hides the metal in the corner. A
// slim island has no room for that, so its outside corners' diamonds stand on the floor.
pub fn diamonds_of(drawn: Pocket) -> List<Diamond> {
  picture = Frame.around(drawn.block)
  var diamonds = List<Diamond>()
  for outline, shape in drawn.outlines {
    slim = is_slim(drawn, outline)
    middles =
      drawn.outlines[1..].filter(island => slim or island != shape).map(island => island.middle())

    // A diamond gives way to those before it, so they go round from the lowest corner.
    own = drawn.places_in(outline)
    lowest = own.min_by(place => drawn.lowest_first(place)) else panic("an outline has corners")
    for place in own[lowest.index..] + own[..lowest.index] {
      way = drawn.into_wall(place)
        * if slim and not drawn.is_inside_corner(place) { -1.0 } else { 1.0 }
      apex = drawn.apex(place)
      points =
        List.filled_by(8, step => apex + way * ((diamond_setback + F64(step)) * picture.scale))
      free =
        points.first_where(at => is_free(at, picture, middles, if slim { diamonds } else { [] }))
      diamonds.push(Diamond { place, way, at: free else points[0] })
    }
  }

  diamonds.sorted_by(diamond => (diamond.place.outline, diamond.place.index))
}

// A diamond here would be in sight, and would bury the middle of no island and no other diamond.
fn is_free(at: Vec, picture: Frame, middles: [Vec], others: [Diamond]) -> Bool {
  picture.shows(at)
    and middles.all(middle => middle.distance(at) > diamond_clearance * picture.scale)
    and others.all(other => other.at.distance(at) > diamond_radius * picture.scale)
}
