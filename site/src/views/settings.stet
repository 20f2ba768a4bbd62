// The job's own fields: its block, depth, metal, rate and allowance.
import ../geometry/units { Span, to_microns, to_mm }
import ../geometry/vec { Vec }
import ../part/flaws { largest_block, smallest_block }
import ../shop/cutter { depth_span }
import ../shop/timing { Metal }
import ../state/editor
import ./length_field { LengthField }

const block_span = Span { least: smallest_block, most: largest_block }

pub view Settings() {
  live block = editor.current.pocket.block

  <h2>"The job"</h2>
  <div class="settings">
    <BlockLength label="Block width" mm={@block.x} on.set={editor.resize(Vec(value, @block.y))}/>
    <BlockLength label="Block height" mm={@block.y} on.set={editor.resize(Vec(@block.x, value))}/>
    <label>
      "Depth, mm"
      <LengthField
        label="Depth, mm"
        mm={to_mm(editor.current.depth)}
        span={depth_span}
        on.set={editor.set_depth(to_microns(value))}
      />
    </label>
    <label>
      "Metal"
      <select value={editor.current.metal} on.change={editor.set_metal(value)}>
        for metal in Metal.all { <option value={metal.name}>{metal.label}</option> }
      </select>
    </label>
    <label>
      "$ an hour"
      <input inputmode="numeric" value={editor.current.rate} on.change={editor.set_rate(value)}/>
    </label>
    <label>
      "Leave up to, mm²"
      <input
        inputmode="numeric"
        value={editor.current.allowance}
        on.change={editor.set_allowance(value)}
      />
    </label>
  </div>
}

view BlockLength(label: Str, mm: F64, on.set: F64) {
  <label>
    {label}
    <span class="input">
      <LengthField label={label} mm={mm} span={block_span} on.set={on.set(value)}/>
      "mm"
    </span>
  </label>
}
