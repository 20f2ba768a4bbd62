// The controls under the drawing, for whatever is picked in it.
import ../geometry/vec { Vec }
import ../part/edits { Grip, position_of, with_corner_after, without }
import ../state/editor
import ./late_presses { RowButton }

pub view Inspector() {
  <div id="inspector" class="row inspector" role="group" aria-label="What's picked" tabindex="-1">
    if editor.selected is some(grip) {
      if grip.handle == :side {
        <RowButton on.click={editor.reshape(with_corner_after(editor.current.pocket, grip.place))}>
          "Add a corner"
        </RowButton>
      } else {
        if grip.handle != :island {
          <label key={grip.place.name()}>
            "Radius of {grip.place.name()}"
            <input
              inputmode="decimal"
              value={editor.shown.pocket.radius(grip.place).round_to(3)}
              on.change={editor.set_radius(grip.place, value)}
            />
          </label>
        }
        <Position grip={grip}/>
        <RowButton
          on.click={
            editor.reshape(without(editor.current.pocket, grip))
            editor.select(none)
          }
        >
          if grip.handle == :island { "Remove island" } else { "Remove corner" }
        </RowButton>
      }
    } else {
      <span class="muted">
        "Drag a line, an arc, a corner's diamond or an island. Or Tab to one, and use the arrows or Enter."
      </span>
    }
    <span class="danger" role="status">{editor.refusal}</span>
    <button class="end" on.click={editor.add_island()}>"Add an island"</button>
  </div>
}

view Position(grip: Grip) {
  live at = position_of(editor.shown.pocket, grip)
  name = if grip.handle == :island { "island {grip.place.outline}" } else { grip.place.name() }

  <Coordinate
    key="X {name}"
    label="X of {name}"
    mm={@at.x}
    on.set={editor.set_position(grip, Vec(value, @at.y))}
  />
  <Coordinate
    key="Y {name}"
    label="Y of {name}"
    mm={@at.y}
    on.set={editor.set_position(grip, Vec(@at.x, value))}
  />
}

view Coordinate(label: Str, mm: F64, on.set: F64) {
  <label>
    {label}
    <input class="coordinate" inputmode="decimal" value={mm.round_to(6)} on.change={on.set(value)}/>
  </label>
}
