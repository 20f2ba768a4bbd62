// The ways to change a pocket. Any of them may leave a flaw, which the caller has to look for.
import ../geometry/vec { Vec }
import ./flaws { find_flaw, largest_radius }
import ./outline { Corner, Outline }
import ./pocket { Place, Pocket }

pub type Handle = corner | arc | side | island
pub data Grip { handle: Handle, place: Place }

// Drags go in steps of half a millimeter.
fn snap(mm: F64) -> F64 { (mm * 2.0).round() / 2.0 }

pub fn dragged(drawn: Pocket, grip: Grip, pull: Vec) -> Pocket {
  (index, step) = (grip.place.index, Vec(snap(pull.x), snap(pull.y)))
  var changed = drawn
  edit shape = changed.outlines[grip.place.outline]
  match grip.handle {
    :corner => shape.corners[index].at += step
    :arc =>
      shape.corners[index].radius = pulled_radius(drawn.outlines[grip.place.outline], index, pull)
    :island => {
      for edit corner in shape.corners { corner.at += step }
    }
    :side => {
      square = shape.side(index).unit().left()
      for end in [index, drawn.after(grip.place).index] {
        shape.corners[end].at += square * snap(pull.dot(square))
      }
    }
  }

  changed
}

// The radius that keeps the middle of an arc under the pointer. A shallow corner's arc hardly
// moves as it grows, so there's a limit to how fast the radius changes.
fn pulled_radius(shape: Outline, index: Int, pull: Vec) -> F64 {
  inward = shape.normal(index) * shape.turn(index).sign()
  rate = max(1.0 / (shape.turn(index) / 2.0).cos() - 1.0, 0.2)
  snap(shape.radius(index) + pull.dot(inward) / rate)
    .clamp(0.0, min(shape.room(index), largest_radius))
}

pub fn with_corner_after(drawn: Pocket, place: Place) -> Pocket {
  at = (drawn.point(place) + drawn.point(drawn.after(place))) / 2.0
  var changed = drawn
  changed.outlines[place.outline].corners.insert(place.index + 1, Corner { at, radius: 8 })
  changed
}

pub fn without(drawn: Pocket, grip: Grip) -> Pocket {
  var changed = drawn
  if grip.handle == :island {
    _ = changed.outlines.remove(grip.place.outline)
  } else {
    _ = changed.outlines[grip.place.outline].corners.remove(grip.place.index)
  }

  changed
}

// Puts a small island on the floor, well away from the walls if it can.
pub fn with_island(drawn: Pocket) -> Pocket? {
  floor = drawn.floor()
  var changed = drawn
  for margin in [24.0, 17.0, 12.0, 8.0] {
    for cell in 0..40 * 25 {
      at = Vec(F64(cell % 40), F64(cell / 40)) * 4.0
      if floor.has_edge_within(margin, at) { continue }
      changed.outlines.push(Outline.box(at - 6.0, at + 6.0, 4))
      if find_flaw(changed) is none { return changed }
      _ = changed.outlines.pop()
    }
  }

  none
}
