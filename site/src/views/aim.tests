import math { tau }
import random
import ../part/edits { Handle }
import ../part/outline { Outline }
import ../part/pocket { Pocket }
import ../planning/fixtures { begun_later, edited_pocket, job_on_random_block, tray }
import ./frame { Frame }
import ./layout { usual_half_width }

// Any part, at any zoom, on a phone or a wide screen.
fn any_targets(seed: u32, later_by: Int = 0) -> Targets {
  part = if seed % 3 == 0 { edited_pocket(seed) } else { job_on_random_block(seed).pocket }
  half_width =
    [0.16, 0.7, usual_half_width, 3.0][Int(seed / 3 % 4)] * Frame.around(part.block).scale
  layout = Layout(begun_later(part, later_by), half_width)

  // The page gives a finger about this much more than a slim island's band.
  Targets { layout, finger_slack: half_width * 1.3 }
}

fn pointer_for(by_finger: Bool) -> Pointer {
  if by_finger { :finger(none) } else { :mouse }
}

test "a press at an arc's middle is meant for it, whichever wall the browser chose" (seed: u32) {
  set_time_limit(120s)
  targets = any_targets(seed)
  for place in targets.layout.drawn.places() {
    at = targets.layout.arc(place).middle()
    for other in targets.layout.drawn.places() {
      chosen = Grip { handle: if seed % 2 == 0 { :side } else { :arc }, place: other }
      expect targets.meant(chosen, at, pointer_for(seed % 5 == 0)) == Grip { handle: :arc, place }
    }
  }
}

test "a finger stays on a slim island or an arc's middle, whichever handle the browser chose" {
  pin = Outline.box(Vec(59, 39), Vec(61, 41), 1)
  drawn = Pocket { outlines: tray(6, 6, 6, 6).outlines + [pin] }
  targets = Targets { layout: Layout(drawn, usual_half_width), finger_slack: 2 }
  (own, pins) = (Place { outline: 0, index: 0 }, Place { outline: 1, index: 0 })
  (over, chosen, at) = each(
    (Grip { handle: :island, place: pins }, Grip { handle: :side, place: pins }, Vec(60, 40)),
    (Grip { handle: :arc, place: own }, Grip { handle: :corner, place: own }, drawn.apex(own)),
  )
  expect targets.meant(chosen, at, :finger(over)) == over
  expect targets.meant(chosen, at, :finger(none)) != over
}

// A handle is known here by its sort and by where its corner is, since its name may change.
fn Targets.meant_at(self, chosen: Grip, point: Vec, by_finger: Bool) -> (Handle, Vec) {
  grip = @meant(chosen, point, pointer_for(by_finger))
  (grip.handle, @layout.drawn.point(grip.place))
}

test "what a press is meant for doesn't depend on where its outline begins" (seed: u32, steps: u8) {
  set_time_limit(120s)
  (targets, later) = (any_targets(seed), any_targets(seed, later_by: Int(steps)))
  var dice = random.new(seed)
  (drawn, half_width) = (targets.layout.drawn, targets.layout.outlines[0].half_width)
  for place in drawn.places() {
    // Half of these are on a corner's bisector, where its two sides tie.
    way = if dice.below(2) == 0 { drawn.into_wall(place) } else { Vec.toward(dice.float() * tau) }

    at = drawn.apex(place) + way * ((dice.float() - 0.5) * 12.0 * half_width)
    for handle in [Handle.corner, Handle.arc, Handle.side] {
      (chosen, by_finger) = (Grip { handle, place }, dice.below(2) == 0)
      expect later.meant_at(chosen, at, by_finger) == targets.meant_at(chosen, at, by_finger)
    }
  }
}
