// The parts of the drawing that can be dragged, or moved with the arrow keys.
import browser
import page
import ../geometry/vec { Vec }
import ../part/edits { Grip, Handle, nudged }
import ../part/pocket { Place, Pocket }
import ../state/editor
import ./aim { Pointer, Targets }
import ./frame { pixel_size }
import ./grips { fits_of, knobs_of, usual_reach }
import ./paths { curves_path, diamond_path, region_path }

pub fn pointer_at(event: PointerEvent) -> Vec {
  box = page.rect("#drawing .block") else panic("the block is always there")
  Vec(event.client_x - box.x, box.y + box.height - event.client_y)
    * (editor.current.pocket.block.x / max(box.width, 1.0))
}

fn press(grip: Grip, event: KeyEvent) {
  // Tab would pick every later handle on its way to the controls.
  if event.key is "Enter" | " " {
    event.prevent_default()
    Window.focus("inspector")
    return
  }

  direction = match event.key {
    "ArrowLeft" => Vec(-1, 0)
    "ArrowRight" => Vec(1, 0)
    "ArrowUp" => Vec(0, 1)
    "ArrowDown" => Vec(0, -1)
    else => return
  }

  event.prevent_default()
  editor.reshape(nudged(editor.current.pocket, grip, direction))
}

// A mouse enters what's been typed before its press is heard, but a finger doesn't.
fn leave_field() {
  if document.active_element is some(focused) { focused.blur() }
  await next_draw()
}

fn label_of(grip: Grip) -> Text { "{grip.handle.name} {grip.place.name()}" }

// The handle that's topmost at the pointer, if any is.
fn grip_under(drawn: Pocket, event: PointerEvent) -> Grip? {
  under = try document.element_from_point(event.client_x, event.client_y)
  label = try under.get_attribute("aria-label")
  grips = drawn.places().flat_map(place => Handle.all.map(handle => Grip { handle, place }))
  grips.first_where(grip => label_of(grip) == label)
}

fn aimed_at(targets: Targets, chosen: Grip, event: PointerEvent) -> Grip {
  pointer: Pointer = if event.touch or event.pen {
    :finger(grip_under(targets.drawn, event))
  } else {
    :mouse
  }

  targets.meant(chosen, pointer_at(event), pointer)
}

fn focus(grip: Grip) {
  document.query_selector("[aria-label='{label_of(grip)}']")?.focus(prevent_scroll: true)
}

// The handle that a press would get, for as long as the mouse is over any of them.
var hovered: Grip? = none

// `zoom` is 1 when the whole picture shows.
pub view Handles(zoom: F64) {
  live drawn = editor.shown.pocket
  live least_reach =
    max(usual_reach, 6.0 * pixel_size(frame.window_width)) * frame.picture.scale / zoom
  live fits = fits_of(@drawn, @least_reach)
  live targets = Targets {
    drawn: @drawn,
    fits: @fits,
    knobs: knobs_of(@drawn),
    finger_slack: 8.0 * pixel_size(frame.window_width) * frame.picture.scale / zoom,
  }

  for place in @drawn.places() key place.name() {
    shape = @drawn.outlines.get(place.outline) else continue
    fit = @fits[place.outline]
    scale = fit.reach / usual_reach
    if place.outline > 0 and place.index == 0 and fit.core is none {
      <Grab
        handle={:island}
        place={place}
        path={curves_path(shape.curves())}
        scale={scale}
        among={@targets}
      />
    }

    (side, arc) = (fit.side(shape, place.index), fit.arc(shape, place.index))
    <g class.aside={fit.core is not none}>
      <Grab handle={:side} place={place} path={curves_path([side])} scale={scale} among={@targets}/>
      <Grab handle={:arc} place={place} path={curves_path([arc])} scale={scale} among={@targets}/>
    </g>
  }

  for outline, fit in @fits key outline {
    core = fit.core else continue
    <g class="core">
      <Grab
        handle={:island}
        place={Place { outline, index: 0 }}
        path={region_path(core)}
        scale={0.0}
        among={@targets}
      />
    </g>
  }

  for knob in @targets.knobs key knob.place.name() {
    path = diamond_path(knob.at, 1.3 * frame.picture.scale)
    <Grab
      handle={:corner}
      place={knob.place}
      path={path}
      scale={frame.picture.scale}
      among={@targets}
    />
  }
}

view Grab(handle: Handle, place: Place, path: Str, scale: F64, among: Targets) {
  live grip = Grip { handle, place }

  <path
    class="grab grab-{handle.name}"
    class.picked={editor.selected == @grip}
    class.hovered={@hovered == @grip}
    d={path}
    style.--scale={scale}
    role="button"
    tabindex="0"
    aria-label={label_of(@grip)}
    on.focus={editor.select(@grip)}
    on.keydown={press(@grip, event)}
    on.pointerdown={
      event.stop_propagation()
      if event.button != 0 { return }
      (from, held) = (pointer_at(event), aimed_at(among, @grip, event))

      // This handle would otherwise get the focus, and be picked.
      if held != @grip { event.prevent_default() }
      if event.touch or event.pen { await leave_field() }
      editor.begin_drag(held, event.id, from)
      if held != @grip and editor.selected == held { focus(held) }
    }
    on.pointermove={if not editor.is_dragging { @hovered = aimed_at(among, @grip, event) }}
  />
}
