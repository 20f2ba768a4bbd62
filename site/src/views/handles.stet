// The parts of the drawing that can be dragged, or moved with the arrow keys.
import browser
import page
import ../geometry/vec { Vec }
import ../part/edits { Grip, Handle, nudged }
import ../part/pocket { Place }
import ../state/editor
import ./frame { pixel_size }
import ./grips { fits_of, knobs_of, usual_reach }
import ./paths { curves_path, diamond_path, region_path }

pub fn pointer_at(event: PointerEvent) -> Vec {
  box = page.rect("#drawing .block") else panic("the block is always there")
  Vec(event.client_x - box.x, box.y + box.height - event.client_y)
    * (editor.current.pocket.block.x / max(box.width, 1.0))
}

fn press(grip: Grip, event: KeyEvent) {
  // Tab would pick every later handle on its way to the controls.
  if event.key is "Enter" | " " {
    event.prevent_default()
    Window.focus("inspector")
    return
  }

  direction = match event.key {
    "ArrowLeft" => Vec(-1, 0)
    "ArrowRight" => Vec(1, 0)
    "ArrowUp" => Vec(0, 1)
    "ArrowDown" => Vec(0, -1)
    else => return
  }

  event.prevent_default()
  editor.reshape(nudged(editor.current.pocket, grip, direction))
}

// A mouse enters what's been typed before its press is heard, but a finger doesn't.
fn leave_field() {
  if document.active_element is some(focused) { focused.blur() }
  await next_draw()
}

// The browser may give a finger's press to a handle that's only near it, and a slim island has
// those all round it.
fn core_under_finger(event: PointerEvent) -> Grip? {
  if not (event.touch or event.pen) { return none }
  core = try document.element_from_point(event.client_x, event.client_y)?.closest(".core")
  outline = try core.get_attribute("data-outline")?.to_int()
  Grip { handle: :island, place: Place { outline, index: 0 } }
}

// `zoom` is 1 when the whole picture shows.
pub view Handles(zoom: F64) {
  live drawn = editor.shown.pocket
  live least_reach =
    max(usual_reach, 6.0 * pixel_size(frame.window_width)) * frame.picture.scale / zoom
  live fits = fits_of(@drawn, @least_reach)

  for place in @drawn.places() key place.name() {
    shape = @drawn.outlines.get(place.outline) else continue
    fit = @fits[place.outline]
    scale = fit.reach / usual_reach
    if place.outline > 0 and place.index == 0 and fit.core is none {
      <Grab handle={:island} place={place} path={curves_path(shape.curves())} scale={scale}/>
    }

    (side, arc) = (fit.side(shape, place.index), fit.arc(shape, place.index))
    <g class.aside={fit.core is not none}>
      <Grab handle={:side} place={place} path={curves_path([side])} scale={scale}/>
      <Grab handle={:arc} place={place} path={curves_path([arc])} scale={scale}/>
    </g>
  }

  for outline, fit in @fits key outline {
    core = fit.core else continue
    <g class="core" data-outline={outline}>
      <Grab
        handle={:island}
        place={Place { outline, index: 0 }}
        path={region_path(core)}
        scale={0.0}
      />
    </g>
  }

  for knob in knobs_of(@drawn) key knob.place.name() {
    path = diamond_path(knob.at, 1.3 * frame.picture.scale)
    <Grab handle={:corner} place={knob.place} path={path} scale={frame.picture.scale}/>
  }
}

view Grab(handle: Handle, place: Place, path: Str, scale: F64) {
  live grip = Grip { handle, place }

  <path
    class="grab grab-{handle.name}"
    class.picked={editor.selected == @grip}
    d={path}
    style.--scale={scale}
    role="button"
    tabindex="0"
    aria-label="{handle.name} {place.name()}"
    on.focus={editor.select(@grip)}
    on.keydown={press(@grip, event)}
    on.pointerdown={
      event.stop_propagation()
      if event.button != 0 { return }
      (from, held) = (pointer_at(event), core_under_finger(event) else @grip)

      // This handle would otherwise get the focus after a tap, and be picked.
      if held != @grip { event.prevent_default() }
      if event.touch or event.pen { await leave_field() }
      editor.begin_drag(held, event.id, from)
    }
    on.pointermove={}
  />
}
