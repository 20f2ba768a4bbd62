// The cutters on hand.
import fields
import extra/data_table
import ../geometry/units { to_microns, to_mm }
import ../planning/job { most_cutters }
import ../shop/cutter { diameter_span, reach_span }
import ../state/editor
import ../state/results
import ./late_presses { RowButton }
import ./length_field { LengthField }

data Row { number: Int, diameter: Int, reach: Int, status: Text }
Row is fields.Fields

fn status_of(position: Int) -> Text {
  (order, found) = (results.planned.job, results.planned.estimate)
  tool = order.cutters[position]
  if tool.reach < order.depth { return "Too short" }
  if found.cutters().has(tool) and order.cutters.find(tool) == position { return "Used" }
  if found.survey.any(own => own.cutter == tool and not own.fits()) {
    "Too wide"
  } else {
    "Not needed"
  }
}

fn row_at(position: Int) -> Row {
  tool = results.planned.job.cutters[position]
  Row {
    number: position + 1,
    diameter: tool.diameter,
    reach: tool.reach,
    status: status_of(position),
  }
}

pub view Crib() {
  live rows = List.filled_by(results.planned.job.cutters.size, i => row_at(i))
  live columns = [
    data_table.column("diameter", "Ø, mm", sortable: false),
    data_table.column("reach", "Reach, mm", sortable: false),
    data_table.column("status", "In this job", sortable: false),
    data_table.actions_column("Remove"),
  ]
  live listing = data_table.table(@rows, row => "{row.number}", @columns)

  <h2>"Cutters on hand"</h2>
  <data_table.Table
    table={@listing}
    label="Cutters on hand"
    empty="There are no cutters yet."
    cards={false}
    class="crib"
  >
    view cell(row, field) {
      at = row.number - 1
      match field {
        "diameter" => <LengthField
          label="Diameter of cutter {row.number}"
          mm={to_mm(row.diameter)}
          span={diameter_span}
          on.set={editor.set_diameter(at, to_microns(value))}
        />
        "reach" => <LengthField
          label="Reach of cutter {row.number}"
          mm={to_mm(row.reach)}
          span={reach_span}
          on.set={editor.set_reach(at, to_microns(value))}
        />
        "status" => <span class="badge" class.success={row.status == "Used"}>{row.status}</span>
        else => <RowButton
          class="ghost small"
          aria-label="Remove cutter {row.number}"
          on.click={editor.remove_cutter(at)}
        >
          "✕"
        </RowButton>
      }
    }
  </data_table.Table>
  <button disabled={@rows.size >= most_cutters} on.click={editor.add_cutter()}>
    "Add a cutter"
  </button>
}
