import math { tau }
import random
import ../part/edits { Handle }
import ../planning/fixtures { begun_later, edited_pocket, job_on_random_block }

test "at any zoom, a slim island's handle covers its heart, and no other island's" (seed: u32) {
  set_time_limit(120s)
  drawn = job_on_random_block(seed).pocket
  hearts = drawn.floor().loops[1..].map(walls => {
    Region { loops: [walls] }.inverted().shrunk(depth_of(walls) * 0.99).edges()[0].middle()
  })

  for reach in [0.16, 0.7, 1.3, 3.0] {
    for i, fit in fits_of(drawn, reach * Frame.around(drawn.block).scale)[1..] {
      core = fit.core else continue
      for other, heart in hearts { expect core.contains(heart) == (other == i) }
    }
  }
}

// Any part, at any zoom, on a phone or a wide screen.
fn any_targets(seed: u32, later_by: Int = 0) -> Targets {
  part = if seed % 3 == 0 { edited_pocket(seed) } else { job_on_random_block(seed).pocket }
  reach = [0.16, 0.7, 1.3, 3.0][Int(seed / 3 % 4)] * Frame.around(part.block).scale
  drawn = begun_later(part, later_by)
  Targets { drawn, fits: fits_of(drawn, reach), knobs: knobs_of(drawn), finger_reach: reach * 1.3 }
}

test "a press at an arc's middle is meant for it, whichever wall the browser chose" (seed: u32) {
  set_time_limit(120s)
  targets = any_targets(seed)
  for place in targets.drawn.places() {
    at = targets.arc(place).middle()
    for other in targets.drawn.places() {
      pressed = Grip { handle: if seed % 2 == 0 { :side } else { :arc }, place: other }
      expect targets.meant(pressed, at, by_finger: seed % 5 == 0) == Grip { handle: :arc, place }
    }
  }
}

// A handle is known here by its sort and by where its corner is, since its name may change.
fn Targets.meant_at(self, pressed: Grip, point: Vec, by_finger: Bool) -> (Handle, Vec) {
  grip = @meant(pressed, point, by_finger)
  (grip.handle, @drawn.point(grip.place))
}

test "what a press is meant for doesn't depend on where its outline begins" (seed: u32, steps: u8) {
  set_time_limit(120s)
  (targets, later) = (any_targets(seed), any_targets(seed, later_by: Int(steps)))
  var dice = random.new(seed)
  for place in targets.drawn.places() {
    // Half of these are on a corner's bisector, where its two sides tie.
    way = if dice.below(2) == 0 {
      targets.drawn.into_wall(place)
    } else {
      Vec.toward(dice.float() * tau)
    }

    at = targets.drawn.apex(place) + way * ((dice.float() - 0.5) * 12.0 * targets.fits[0].reach)
    for handle in [Handle.corner, Handle.arc, Handle.side] {
      (pressed, by_finger) = (Grip { handle, place }, dice.below(2) == 0)
      expect later.meant_at(pressed, at, by_finger) == targets.meant_at(pressed, at, by_finger)
    }
  }
}
