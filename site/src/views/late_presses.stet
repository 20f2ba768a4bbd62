// A change may give a row, or a corner's name, to something else. So a press on a RowButton is
// dropped if it was aimed at the page as it was before. There are two ways for that to happen:
//
// - The press is late. It was made while the page was planning, and only heard after the redraw.
// - Another tab changed the job while the press was held.
//
// A click or a tap is dropped by replacing the button, so that it's let go on a new one. A late key
// is only ignored, which keeps the focus where it is.
import browser
import ../state/editor

// These are on the clock that dates events.
var drawn_at = 0.0
var pointer_down_at: F64? = none

var late_clicks = 0

task note_redraw {
  restart on editor.current

  await next_draw()
  @drawn_at = window.performance.now()
}

fn is_late(made_at: F64) -> Bool { made_at < @drawn_at }

// A button that acts on what's beside it, such as a cutter, a suggestion or the picked corner. It
// has to be inside WatchedMain.
pub view RowButton(children: view(), ...button) {
  <button key={@late_clicks + editor.outside_changes} on.keydown={ignore_if_late(event)} ...>
    children()
  </button>
}

// A key that's held goes on repeating after the redraw, so only its first press counts.
fn ignore_if_late(event: KeyEvent) {
  if event.key is "Enter" | " " and (event.repeat or is_late(event.time_stamp)) {
    event.prevent_default()
  }
}

// The page's <main>, which hears every press in it. The <div> around it can't, since it hears the
// pointer's moves, and an element that hears both would take the pointer from the picture.
pub view WatchedMain(children: view()) {
  <main
    on.pointerdown={@pointer_down_at = event.time_stamp}
    on.mousedown={drop_if_late(event.time_stamp)}
  >
    children()
  </main>
}

// A tap's mousedown only comes as the finger lifts, so it's dated from when the finger landed.
fn drop_if_late(mouse_down_at: F64) {
  if is_late(@pointer_down_at.take() else mouse_down_at) { @late_clicks += 1 }
}
