// The parts of the drawing that can be dragged, or moved with the arrow keys. layout.stet says
// where they go, and aim.stet which of them a press is meant for.
import browser
import page
import ../geometry/vec { Vec }
import ../part/edits { Grip, Handle, nudged }
import ../part/pocket { Place, Pocket }
import ../state/editor
import ./aim { Pointer, Targets }
import ./frame { pixel_size }
import ./layout { Layout, diamond_radius, usual_half_width }
import ./paths { curves_path, diamond_path, region_path }

pub fn pointer_at(event: PointerEvent) -> Vec {
  box = page.rect("#drawing .block") else panic("the block is always there")
  Vec(event.client_x - box.x, box.y + box.height - event.client_y)
    * (editor.current.pocket.block.x / max(box.width, 1.0))
}

fn press(grip: Grip, event: KeyEvent) {
  // Tab would pick every later handle on its way to the controls.
  if event.key is "Enter" | " " {
    event.prevent_default()
    Window.focus("inspector")
    return
  }

  direction = match event.key {
    "ArrowLeft" => Vec(-1, 0)
    "ArrowRight" => Vec(1, 0)
    "ArrowUp" => Vec(0, 1)
    "ArrowDown" => Vec(0, -1)
    else => return
  }

  event.prevent_default()
  editor.reshape(nudged(editor.current.pocket, grip, direction))
}

// A mouse enters what's been typed before its press is heard, but a finger doesn't.
fn leave_field() {
  if document.active_element is some(focused) { focused.blur() }
  await next_draw()
}

fn label_of(grip: Grip) -> Text { "{grip.handle.name} {grip.place.name()}" }

// The handle that's topmost at the pointer, if any is.
fn grip_under(drawn: Pocket, event: PointerEvent) -> Grip? {
  under = try document.element_from_point(event.client_x, event.client_y)
  label = try under.get_attribute("aria-label")
  grips = drawn.places().flat_map(place => Handle.all.map(handle => Grip { handle, place }))
  grips.first_where(grip => label_of(grip) == label)
}

fn aimed_at(targets: Targets, chosen: Grip, event: PointerEvent) -> Grip {
  pointer: Pointer = if event.touch or event.pen {
    :finger(grip_under(targets.layout.drawn, event))
  } else {
    :mouse
  }

  targets.meant(chosen, pointer_at(event), pointer)
}

fn focus(grip: Grip) {
  document.query_selector("[aria-label='{label_of(grip)}']")?.focus(prevent_scroll: true)
}

// The handle that a press would get, for as long as the mouse is over any of them.
var hovered: Grip? = none

// However small a slim island is drawn, its bands go this many pixels to either side.
const slim_band_pixels = 6.0

// A finger counts as on a corner from this many pixels away.
const finger_slack_pixels = 8.0

// `zoom` is 1 when the whole picture shows. Tab goes through the handles in the order that they're
// drawn here, and each lies over those before it.
pub view Handles(zoom: F64) {
  live pixel = pixel_size(frame.window_width)
  live slim_half_width =
    max(usual_half_width, slim_band_pixels * @pixel) * frame.picture.scale / zoom
  live targets = Targets {
    layout: Layout(editor.shown.pocket, @slim_half_width),
    finger_slack: finger_slack_pixels * @pixel * frame.picture.scale / zoom,
  }

  for outline, handles in @targets.layout.outlines key outline {
    <g class.slim={handles.is_slim}>
      if not handles.is_slim { <Island outline={outline} among={@targets}/> }
      <Walls outline={outline} among={@targets}/>
    </g>
  }

  // A slim island's core goes over every band, any of which could bury it.
  for outline, handles in @targets.layout.outlines key outline {
    if handles.is_slim {
      <g class="slim"><Island outline={outline} among={@targets}/></g>
    }
  }

  for diamond in @targets.layout.diamonds key diamond.place.name() {
    <Grab
      handle={:corner}
      place={diamond.place}
      path={diamond_path(diamond.at, diamond_radius * frame.picture.scale)}
      scale={frame.picture.scale}
      among={@targets}
    />
  }
}

// This draws nothing for the pocket's own outline, which has no core.
view Island(outline: Int, among: Targets) {
  core = among.layout.outlines[outline].core else return

  <Grab
    handle={:island}
    place={Place { outline, index: 0 }}
    path={region_path(core.area)}
    scale={core.border / usual_half_width}
    among={among}
  />
}

view Walls(outline: Int, among: Targets) {
  scale = among.layout.outlines[outline].half_width / usual_half_width

  for place in among.layout.drawn.places_in(outline) key place.index {
    (side, arc) = (among.layout.side(place), among.layout.arc(place))
    <Grab handle={:side} place={place} path={curves_path([side])} scale={scale} among={among}/>
    <Grab handle={:arc} place={place} path={curves_path([arc])} scale={scale} among={among}/>
  }
}

// The width that style.css gives its stroke is multiplied by `scale`.
view Grab(handle: Handle, place: Place, path: Str, scale: F64, among: Targets) {
  live grip = Grip { handle, place }

  <path
    class="grab grab-{handle.name}"
    class.picked={editor.selected == @grip}
    class.hovered={@hovered == @grip}
    d={path}
    style.--scale={scale}
    role="button"
    tabindex="0"
    aria-label={label_of(@grip)}
    on.focus={editor.select(@grip)}
    on.keydown={press(@grip, event)}
    on.pointerdown={
      event.stop_propagation()
      if event.button != 0 { return }
      (from, held) = (pointer_at(event), aimed_at(among, @grip, event))

      // This handle would otherwise get the focus, and be picked.
      if held != @grip { event.prevent_default() }
      if event.touch or event.pen { await leave_field() }
      editor.begin_drag(held, event.id, from)
      if held != @grip and editor.selected == held { focus(held) }
    }
    on.pointermove={if not editor.is_dragging { @hovered = aimed_at(among, @grip, event) }}
  />
}
