// Which handle a press is meant for. The browser gives it to the last of the handles that overlap
// there. This goes by their shapes instead, so that it doesn't matter where an outline begins.
import ../geometry/vec { Vec }
import ../part/edits { Grip }
import ../part/pocket { Place }
import ./layout { Layout }

// The browser may give a finger's press to a handle that's only near it, so `over` is the one that
// it's really on. A pen counts as a finger.
pub type Pointer = mouse | finger(over: Grip?)

// A finger counts as on a corner's point, or the middle of its arc, from `finger_slack` away.
pub data Targets { layout: Layout, finger_slack: F64 }

// `chosen` is the handle that the browser gave the press to.
pub fn Targets.meant(self, chosen: Grip, point: Vec, pointer: Pointer) -> Grip {
  if pointer is :finger(some(over)) and @holds_finger(over, point) is some(grip) { return grip }
  slack = if pointer is :mouse { 0.0 } else { @finger_slack }
  match chosen.handle {
    :island => chosen
    :corner => @diamond_near(chosen.place.outline, point)
    :side | :arc => @apex_near(point, slack) else @wall_near(chosen.place.outline, point)
  }
}

// A slim island and the middle of an arc keep a finger that's on them. The browser would often give
// it to the sides that are all round the one, or to the diamond that's beside the other.
fn Targets.holds_finger(self, over: Grip, point: Vec) -> Grip? {
  match over.handle {
    :island if @layout.outlines[over.place.outline].is_slim => over
    :side | :arc => @apex_near(point, 0.0)
    else => none
  }
}

// The distance is taken across and then up, since that's the shape of a diamond.
fn Targets.diamond_near(self, outline: Int, point: Vec) -> Grip {
  diamonds = @layout.diamonds.filter(diamond => diamond.place.outline == outline)
  place = @nearest(@layout.drawn.places_in(outline), place => {
    offset = diamonds[place.index].at - point
    offset.x.abs() + offset.y.abs()
  })

  Grip { handle: :corner, place }
}

// The nearest arc whose band has its middle within half its width of the point, or within
// `slack`. A slim island gets no slack, since its bands are already as wide as there's room for.
fn Targets.apex_near(self, point: Vec, slack: F64) -> Grip? {
  near = @layout.drawn.places().filter(place => {
    handles = @layout.outlines[place.outline]
    limit = if handles.is_slim { handles.half_width } else { max(handles.half_width, slack) }
    @layout.arc(place).middle().distance(point) <= limit
  })

  if near.is_empty() { return none }
  place = @nearest(near, place => @layout.arc(place).middle().distance(point))
  Grip { handle: :arc, place }
}

// An outline's nearest side or arc. A side gives way to the bands of the arcs at its ends.
fn Targets.wall_near(self, outline: Int, point: Vec) -> Grip {
  places = @layout.drawn.places_in(outline)
  to_arc = places.map(place => @layout.arc(place).distance(point).round_to(6))
  to_side = places.map(place => @layout.side(place).distance(point).round_to(6))
  arc = @nearest(places, place => to_arc[place.index])
  side = @nearest(places, place => to_side[place.index])
  to_ends = min(to_arc[side.index], to_arc[@layout.drawn.after(side).index])
  if to_side[side.index] < to_arc[arc.index] and to_ends > @layout.outlines[outline].half_width {
    Grip { handle: :side, place: side }
  } else {
    Grip { handle: :arc, place: arc }
  }
}

// Distances are rounded so that a tie is seen as one. It goes to the lowest corner.
fn Targets.nearest(self, places: [Place], distance: fn(Place) -> F64) -> Place {
  places.min_by(place => (distance(place).round_to(6), @layout.drawn.lowest_first(place)))
    else panic("an outline has corners")
}
