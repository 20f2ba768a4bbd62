// The job's settings, and the cutters on hand.
import fields
import extra/data_table
import widgets/toasts
import ../geometry/units { mm_text, to_microns, to_mm }
import ../geometry/vec { Vec }
import ../part/flaws { largest_block, smallest_block }
import ../planning/job { Job, most_cutters }
import ../shop/cutter { Cutter }
import ../shop/timing { Metal }
import ../state/editor
import ../state/results
import ./late_presses { RowButton }

data Row { number: Int, diameter: Int, reach: Int, status: Text }
Row is fields.Fields

fn status_of(position: Int) -> Text {
  (order, found) = (results.planned.job, results.planned.estimate)
  tool = order.cutters[position]
  if tool.reach < order.depth { return "Too short" }
  if found.cutters().has(tool) and order.cutters.find(tool) == position { return "Used" }
  if found.survey.any(own => own.cutter == tool and not own.fits()) {
    "Too wide"
  } else {
    "Not needed"
  }
}

fn row_at(position: Int) -> Row {
  tool = results.planned.job.cutters[position]
  Row {
    number: position + 1,
    diameter: tool.diameter,
    reach: tool.reach,
    status: status_of(position),
  }
}

fn change(make_change: fn(edit Job)) {
  var next = copy editor.current
  make_change(edit next)
  editor.commit(next)
}

pub view Settings() {
  live block = editor.current.pocket.block

  <h2>"The job"</h2>
  <div class="settings">
    <BlockLength label="Block width" mm={@block.x} on.set={editor.resize(Vec(value, @block.y))}/>
    <BlockLength label="Block height" mm={@block.y} on.set={editor.resize(Vec(@block.x, value))}/>
    <label>
      "Depth, mm"
      <Length
        label="Depth, mm"
        mm={to_mm(editor.current.depth)}
        least={0.1}
        most={200.0}
        on.set={change((edit it) => it.depth = to_microns(value))}
      />
    </label>
    <label>
      "Metal"
      <select value={editor.current.metal} on.change={change((edit it) => it.metal = value)}>
        for metal in Metal.all { <option value={metal.name}>{metal.label}</option> }
      </select>
    </label>
    <label>
      "$ an hour"
      <input
        inputmode="numeric"
        value={editor.current.rate}
        on.change={change((edit it) => it.rate = value)}
      />
    </label>
    <label>
      "Leave up to, mm²"
      <input
        inputmode="numeric"
        value={editor.current.allowance}
        on.change={change((edit it) => it.allowance = value)}
      />
    </label>
  </div>
}

pub view Crib() {
  live rows = List.filled_by(results.planned.job.cutters.size, i => row_at(i))
  live columns = [
    data_table.column("diameter", "Ø, mm", sortable: false),
    data_table.column("reach", "Reach, mm", sortable: false),
    data_table.column("status", "In this job", sortable: false),
    data_table.actions_column("Remove"),
  ]
  live listing = data_table.table(@rows, row => "{row.number}", @columns)

  <h2>"Cutters on hand"</h2>
  <data_table.Table
    table={@listing}
    label="Cutters on hand"
    empty="There are no cutters yet."
    cards={false}
    class="crib"
  >
    view cell(row, field) {
      at = row.number - 1
      match field {
        "diameter" => <Length
          label="Diameter of cutter {row.number}"
          mm={to_mm(row.diameter)}
          least={0.5}
          most={50.0}
          on.set={change((edit it) => it.cutters[at].diameter = to_microns(value))}
        />
        "reach" => <Length
          label="Reach of cutter {row.number}"
          mm={to_mm(row.reach)}
          least={1.0}
          most={200.0}
          on.set={change((edit it) => it.cutters[at].reach = to_microns(value))}
        />
        "status" => <span class="badge" class.success={row.status == "Used"}>{row.status}</span>
        else => <RowButton
          class="ghost small"
          aria-label="Remove cutter {row.number}"
          on.click={change((edit it) => { _ = it.cutters.remove(at) })}
        >
          "✕"
        </RowButton>
      }
    }
  </data_table.Table>
  <button
    disabled={@rows.size >= most_cutters}
    on.click={change((edit it) => it.cutters.push(Cutter { diameter: 4000, reach: 20_000 }))}
  >
    "Add a cutter"
  </button>
}

view BlockLength(label: Str, mm: F64, on.set: F64) {
  <label>
    {label}
    <span class="input">
      <Length
        label={label}
        mm={mm}
        least={smallest_block}
        most={largest_block}
        on.set={on.set(value)}
      />
      "mm"
    </span>
  </label>
}

view Length(label: Str, mm: F64, least: F64, most: F64, on.set: F64) {
  <input
    inputmode="decimal"
    aria-label={label}
    value={mm}
    on.change={
      if least <= value <= most {
        on.set(value)
      } else {
        toasts.show("Enter from {mm_text(least)} to {mm_text(most)} mm.")
      }
    }
  />
}
