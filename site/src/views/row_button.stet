// A button that acts on what's beside it, such as a cutter, a suggestion or the picked corner.
import ../state/editor

// A late click is dropped by replacing the button. A late key is only ignored, to keep the focus.
pub view RowButton(children: view(), ...button) {
  <button key={editor.button_key} on.keydown={ignore_if_late(event)} ...>children()</button>
}

// A key that's held goes on repeating after the redraw, so only its first press counts.
fn ignore_if_late(event: KeyEvent) {
  if event.key is "Enter" | " " and (event.repeat or editor.is_late(event.time_stamp)) {
    event.prevent_default()
  }
}
