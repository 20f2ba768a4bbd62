// The parts of the drawing that can be dragged, or moved with the arrow keys.
import browser
import page
import ../geometry/curve { Curve, line }
import ../geometry/vec { Vec }
import ../part/edits { Grip, Handle, nudged }
import ../part/pocket { Place, Pocket }
import ../state/editor
import ./frame { Frame }
import ./paths { curves_path, diamond_path }

pub fn pointer_at(event: PointerEvent) -> Vec {
  box = page.rect("#drawing .block") else panic("the block is always there")
  Vec(event.client_x - box.x, box.y + box.height - event.client_y)
    * (editor.current.pocket.block.x / max(box.width, 1.0))
}

fn press(grip: Grip, event: KeyEvent) {
  // Tab would pick every later handle on its way to the controls.
  if event.key is "Enter" | " " {
    event.prevent_default()
    Window.focus("inspector")
    return
  }

  direction = match event.key {
    "ArrowLeft" => Vec(-1, 0)
    "ArrowRight" => Vec(1, 0)
    "ArrowUp" => Vec(0, 1)
    "ArrowDown" => Vec(0, -1)
    else => return
  }

  event.prevent_default()
  editor.reshape(nudged(editor.current.pocket, grip, direction))
}

// A mouse enters what's been typed before its press is heard, but a finger doesn't.
fn leave_field() {
  if document.active_element is some(focused) { focused.blur() }
  await next_draw()
}

fn dot(at: Vec) -> Curve { line(at, at) }

// On a large block, handles of the usual width would bury a small island. So they're narrower.
fn handle_scale(drawn: Pocket, number: Int) -> F64 {
  scale = Frame.around(drawn.block).scale
  if number == 0 { return scale }
  (low, high) = drawn.outlines[number].bounds()
  min(scale, max(max(high.x - low.x, high.y - low.y) / 10.0, 1.0))
}

// A corner's knob stands back in the wall, so that it never hides the metal in the corner. A small
// island has no room for that, so its outside corners' knobs stand on the floor.
pub fn toward_knob(drawn: Pocket, place: Place) -> Vec {
  is_small = handle_scale(drawn, place.outline) < Frame.around(drawn.block).scale
  if is_small and not drawn.is_inside_corner(place) {
    -drawn.into_wall(place)
  } else {
    drawn.into_wall(place)
  }
}

pub fn knob_of(drawn: Pocket, place: Place) -> Vec {
  drawn.apex(place) + toward_knob(drawn, place) * (3.2 * Frame.around(drawn.block).scale)
}

pub view Handles() {
  live drawn = editor.shown.pocket

  for place in @drawn.places() key place.name() {
    shape = @drawn.outlines.get(place.outline) else continue
    scale = handle_scale(@drawn, place.outline)
    if place.outline > 0 and place.index == 0 {
      <Grab handle={:island} place={place} path={curves_path(shape.curves())} scale={scale}/>
    }

    // A line or an arc that has no length keeps a dot, or a drag would lose its pointer.
    side = shape.straight(place.index) else dot(shape.side_start(place.index))
    arc = shape.arc(place.index) else dot(shape.point(place.index))
    <Grab handle={:side} place={place} path={curves_path([side])} scale={scale}/>
    <Grab handle={:arc} place={place} path={curves_path([arc])} scale={scale}/>
  }

  for place in @drawn.places() key place.name() {
    if place.outline >= @drawn.outlines.size { continue }
    path = diamond_path(knob_of(@drawn, place), 1.3 * frame.picture.scale)
    <Grab handle={:corner} place={place} path={path} scale={frame.picture.scale}/>
  }
}

view Grab(handle: Handle, place: Place, path: Str, scale: F64) {
  live grip = Grip { handle, place }

  <path
    class="grab grab-{handle.name}"
    class.picked={editor.selected == @grip}
    d={path}
    style.--scale={scale}
    role="button"
    tabindex="0"
    aria-label="{handle.name} {place.name()}"
    on.focus={editor.select(@grip)}
    on.keydown={press(@grip, event)}
    on.pointerdown={
      event.stop_propagation()
      if event.button != 0 { return }
      from = pointer_at(event)
      if event.touch or event.pen { await leave_field() }
      editor.begin_drag(@grip, event.id, from)
    }
    on.pointermove={}
  />
}
