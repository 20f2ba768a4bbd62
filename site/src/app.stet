import extra/zoomable { Zoom, Zoomable }
import widgets/menus
import widgets/toasts
import ./samples { Sample }
import ./state/editor
import ./views/crib { Crib }
import ./views/drawing { Drawing }
import ./views/handles { pointer_at }
import ./views/inspector { Inspector }
import ./views/key { Key }
import ./views/late_presses { WatchedMain }
import ./views/part_text { PartText }
import ./views/report { Sequence, Suggestions, Verdict }
import ./views/settings { Settings }

view Page() {
  var zoom = Zoom()

  // The handle that's held keeps the pointer, wherever it goes, and its events bubble up to here.
  <div
    class="app"
    on.pointermove={editor.drag_to(event.id, pointer_at(event))}
    on.pointerup={editor.end_drag(event.id)}
    on.pointercancel={editor.cancel_drag()}
    on.keydown.escape={editor.cancel_drag()}
  >
    <header class="masthead">
      <hgroup>
        <h1>"What the Cutter Misses"</h1>
        <p>"A round cutter can't make a corner tighter than itself. See what that costs."</p>
      </hgroup>
      <Toolbar/>
    </header>

    <WatchedMain>
      <section class="bench" aria-label="Drawing">
        <Zoomable label="The block" zoom={edit @zoom}><Drawing zoom={@zoom.scale}/></Zoomable>
        <Key/>
        <Inspector/>
        <div><Settings/></div>
      </section>
      <section class="report" aria-label="Plan"><Verdict/><Sequence/><Suggestions/><Crib/></section>
    </WatchedMain>
    <toasts.ToastList/>
  </div>
}

view Toolbar() {
  var is_text_open = false

  <div class="row">
    <button class="ghost" disabled={not editor.history.can_undo()} on.click={editor.step_back()}>
      "Undo"
    </button>
    <button class="ghost" disabled={not editor.history.can_redo()} on.click={editor.step_forward()}>
      "Redo"
    </button>
    <button on.click={@is_text_open = true}>"Part as text"</button>
    if @is_text_open { <PartText on.close={@is_text_open = false}/> }
    <menus.Menu>
      view label() { "Examples" }
      for sample in Sample.all {
        <menus.MenuItem on.click={editor.commit(sample.applied_to(editor.current))}>
          {sample.title}
        </menus.MenuItem>
      }
    </menus.Menu>
  </div>
}
