// Writes a part as text. Rounding its numbers can make two arcs outgrow their side, tip the time
// into another second or tip the metal over the allowance, so each text is loaded and priced before
// it's given out.
import ../geometry/units { to_mm }
import ../part/pocket { Pocket }
import ../planning/estimate { Estimate }
import ../planning/job { Job }
import ./reading { loaded }

pub fn text_of(order: Job) -> Text {
  claim loaded(order, result) returns again
    and is_same_part(again, order)
    and Estimate(again).seconds() == Estimate(order).seconds()

  (exact, now) = (order.pocket.settled(), Estimate(order))
  for drawn in [6, 9, 12].map(places => rounded_to(exact, places)) + [exact] {
    text = lines_of(drawn, order.depth)
    again = loaded(order, text) catch _ { continue }
    if is_same_part(again, order) and is_same_price(Estimate(again), now) { return text }
  }

  panic("a part's exact numbers give the very same walls")
}

fn is_same_price(a: Estimate, b: Estimate) -> Bool {
  a.seconds() == b.seconds()
    and a.missed().is_empty() == b.missed().is_empty()
    and a.unfinished().is_empty() == b.unfinished().is_empty()
}

// The blocks, each corner and each radius as it's drawn are the same to 0.001 mm.
fn is_same_part(a: Job, b: Job) -> Bool {
  a.depth == b.depth
    and a.pocket.block.distance(b.pocket.block) <= 0.001
    and a.pocket.places() == b.pocket.places()
    and a.pocket.places().all(
      place => a.pocket.point(place).distance(b.pocket.point(place)) <= 0.001
        and (a.pocket.radius(place) - b.pocket.radius(place)).abs() <= 0.001
    )
}

// Each number goes to the nearest, but a radius goes down if its arc would then be squeezed.
fn rounded_to(exact: Pocket, places: Int) -> Pocket {
  var nearest = Pocket { ..exact, block: exact.block.round_to(places) }
  for edit shape in nearest.outlines {
    for edit corner in shape.corners {
      (corner.at, corner.radius) = (corner.at.round_to(places), corner.radius.round_to(places))
    }
  }

  var fitted = copy nearest
  steps = 10.0.powi(places)
  for place in nearest.places() {
    radius = nearest.radius(place)
    if radius != nearest.outlines[place.outline].corners[place.index].radius {
      fitted.set_radius(place, (radius * steps).floor() / steps)
    }
  }

  fitted
}

fn lines_of(drawn: Pocket, depth: Int) -> Text {
  var lines: List<Text> = [
    "block {words([drawn.block.x, drawn.block.y])}",
    "depth {words([to_mm(depth)])}",
  ]
  for number, shape in drawn.outlines {
    lines.push(if number == 0 { "pocket" } else { "island" })
    for corner in shape.corners { lines.push(words([corner.at.x, corner.at.y, corner.radius])) }
  }

  lines.join("\n")
}

// None of the numbers is below zero, but one may be -0.
fn words(numbers: [F64]) -> Text { numbers.map(mm => mm.abs().without_exponent()).join(" ") }
