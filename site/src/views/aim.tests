import math { tau }
import random
import ../part/edits { Handle }
import ../part/outline { Outline }
import ../planning/fixtures { begun_later, edited_pocket, job_on_random_block, tray }
import ./frame { Frame }
import ./grips { fits_of, knobs_of }

// Any part, at any zoom, on a phone or a wide screen.
fn any_targets(seed: u32, later_by: Int = 0) -> Targets {
  part = if seed % 3 == 0 { edited_pocket(seed) } else { job_on_random_block(seed).pocket }
  reach = [0.16, 0.7, 1.3, 3.0][Int(seed / 3 % 4)] * Frame.around(part.block).scale
  drawn = begun_later(part, later_by)
  Targets { drawn, fits: fits_of(drawn, reach), knobs: knobs_of(drawn), finger_slack: reach * 1.3 }
}

fn pointer_for(by_finger: Bool) -> Pointer {
  if by_finger { :finger(none) } else { :mouse }
}

test "a press at an arc's middle is meant for it, whichever wall the browser chose" (seed: u32) {
  set_time_limit(120s)
  targets = any_targets(seed)
  for place in targets.drawn.places() {
    at = targets.arc(place).middle()
    for other in targets.drawn.places() {
      pressed = Grip { handle: if seed % 2 == 0 { :side } else { :arc }, place: other }
      expect targets.meant(pressed, at, pointer_for(seed % 5 == 0)) == Grip { handle: :arc, place }
    }
  }
}

test "a finger stays on a slim island or an arc's middle, whichever handle the browser chose" {
  pin = Outline.box(Vec(59, 39), Vec(61, 41), 1)
  drawn = Pocket { outlines: tray(6, 6, 6, 6).outlines + [pin] }
  targets = Targets { drawn, fits: fits_of(drawn, 1.3), knobs: knobs_of(drawn), finger_slack: 2 }
  (own, pins) = (Place { outline: 0, index: 0 }, Place { outline: 1, index: 0 })
  (over, chosen, at) = each(
    (Grip { handle: :island, place: pins }, Grip { handle: :side, place: pins }, Vec(60, 40)),
    (Grip { handle: :arc, place: own }, Grip { handle: :corner, place: own }, drawn.apex(own)),
  )
  expect targets.meant(chosen, at, :finger(over)) == over
  expect targets.meant(chosen, at, :finger(none)) != over
}

// A handle is known here by its sort and by where its corner is, since its name may change.
fn Targets.meant_at(self, pressed: Grip, point: Vec, by_finger: Bool) -> (Handle, Vec) {
  grip = @meant(pressed, point, pointer_for(by_finger))
  (grip.handle, @drawn.point(grip.place))
}

test "what a press is meant for doesn't depend on where its outline begins" (seed: u32, steps: u8) {
  set_time_limit(120s)
  (targets, later) = (any_targets(seed), any_targets(seed, later_by: Int(steps)))
  var dice = random.new(seed)
  for place in targets.drawn.places() {
    // Half of these are on a corner's bisector, where its two sides tie.
    way = if dice.below(2) == 0 {
      targets.drawn.into_wall(place)
    } else {
      Vec.toward(dice.float() * tau)
    }

    at = targets.drawn.apex(place) + way * ((dice.float() - 0.5) * 12.0 * targets.fits[0].reach)
    for handle in [Handle.corner, Handle.arc, Handle.side] {
      (pressed, by_finger) = (Grip { handle, place }, dice.below(2) == 0)
      expect later.meant_at(pressed, at, by_finger) == targets.meant_at(pressed, at, by_finger)
    }
  }
}
