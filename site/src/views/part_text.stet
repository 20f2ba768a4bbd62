// The part as text, to copy or replace.
import extra/code_view
import widgets/dialog
import ../state/editor
import ../text/reading { loaded }
import ../text/writing { text_of }

pub view PartText(on.close) {
  var text = text_of(editor.current)
  var refusal = ""

  fn load() {
    next = loaded(editor.current, @text) catch refused {
      @refusal = refused.message()
      return
    }

    editor.commit(next)
    on.close()
  }

  <dialog.Dialog class="part-text" aria-label="The part's text" on.close={on.close()}>
    <form on.submit={load()}>
      <h2>"Copy this part, or paste in another"</h2>
      <p class="muted">
        "Each corner is its X, Y and radius, in mm. Put each island under a line "
        <code>"island"</code>
        ". A round outline can be "<code>"circle X Y DIAMETER"</code>"."
      </p>

      // The field keeps Tab for itself until Escape is pressed, which here would close the box.
      <code_view.CodeField
        aria-label="Text of the part"
        autofocus
        indent=""
        value={edit @text}
        on.keydown.tab.prevent={Window.focus("load")}
      />
      <p class="danger" role="alert">{@refusal}</p>
      <footer>
        <button type="button" on.click={on.close()}>"Close"</button>
        <button id="load" class="primary">"Load"</button>
      </footer>
    </form>
  </dialog.Dialog>
}
