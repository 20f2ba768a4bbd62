// A pocket is a recess in a block of metal. An island is metal that's left standing in it.
import json { Json }
import ../geometry/curve { Curve }
import ../geometry/region { Region }
import ../geometry/vec { Vec }
import ./outline { Outline }

// The examples are on this block, and so is a job that was saved before a block had a size.
pub const usual_block = Vec { x: 160.0, y: 100.0 }

// The first outline is the pocket's own, and the rest are its islands. `block` is the block's upper
// right corner, in millimeters. Its lower left corner is the origin.
pub data Pocket { outlines: List<Outline>, block: Vec = usual_block }
pub Pocket is Json

// A corner, or the side that starts there.
pub data Place { outline: Int, index: Int }

// The pocket's corners are A, B, C and so on, and the first island's are A1, B1, C1.
pub fn Place.name(self) -> Text {
  letter = Char(u8(Int('A') + @index))
  if @outline == 0 { "{letter}" } else { "{letter}{@outline}" }
}

pub fn Pocket.places(self) -> List<Place> {
  var found = List<Place>()
  for number, shape in @outlines {
    for index in 0..shape.corners.size { found.push(Place { outline: number, index }) }
  }

  found
}

pub fn Pocket.places_in(self, outline: Int) -> List<Place> {
  List.filled_by(@outlines[outline].corners.size, index => Place { outline, index })
}

// A key that orders corners from the lowest, and then from the left, wherever their outline begins.
pub fn Pocket.lowest_first(self, place: Place) -> (F64, F64) { (@point(place).y, @point(place).x) }

pub fn Pocket.after(self, place: Place) -> Place {
  Place { ..place, index: (place.index + 1) % @outlines[place.outline].corners.size }
}

pub fn Pocket.before(self, place: Place) -> Place {
  Place { ..place, index: (place.index - 1).floor_mod(@outlines[place.outline].corners.size) }
}

pub fn Pocket.point(self, place: Place) -> Vec { @outlines[place.outline].point(place.index) }

pub fn Pocket.apex(self, place: Place) -> Vec { @outlines[place.outline].apex(place.index) }

pub fn Pocket.radius(self, place: Place) -> F64 { @outlines[place.outline].radius(place.index) }

pub fn Pocket.room(self, place: Place) -> F64 { @outlines[place.outline].room(place.index) }

pub fn Pocket.set_radius(edit self, place: Place, radius: F64) {
  @outlines[place.outline].corners[place.index].radius = radius
}

fn Pocket.has_floor_on_left(self, number: Int) -> Bool {
  @outlines[number].is_counterclockwise() == (number == 0)
}

// A cutter has to get into an inside corner. It rolls round an outside one, however sharp that is.
pub fn Pocket.is_inside_corner(self, place: Place) -> Bool {
  turn = @outlines[place.outline].turn(place.index)
  turn.abs() > 1e-6 and (turn > 0.0) == @has_floor_on_left(place.outline)
}

// The direction from a corner's apex into the metal behind it.
pub fn Pocket.into_wall(self, place: Place) -> Vec {
  left = @outlines[place.outline].normal(place.index)
  if @has_floor_on_left(place.outline) { -left } else { left }
}

// One outline's lines and arcs, running so that the floor is on their left.
pub fn Pocket.walls(self, number: Int) -> List<Curve> {
  curves = @outlines[number].curves()
  if @has_floor_on_left(number) { curves } else { curves.reversed().map(wall => wall.reversed()) }
}

// All that's to be milled away, seen from above. Its edges are the finished walls.
pub fn Pocket.floor(self) -> Region {
  claim result.loops.size == @outlines.size
  claim every number, edges in result.loops { identical(edges, @walls(number)) }

  var floor = Region {}
  for number in 0..@outlines.size { floor.loops.push(@walls(number)) }
  floor
}

// The same shape, with each corner asking for just the radius that it has. A squeezed corner would
// otherwise grow or shrink when its neighbor's radius changed.
pub fn Pocket.settled(self) -> Pocket {
  Pocket { ..self, outlines: @outlines.map(shape => shape.settled()) }
}
