// The pocket's floor, shaded by the cutter that clears each part of it.
import ../state/results
import ./colors { step_color }
import ./paths { passes_path, region_path }

// The whole floor is first marked as missed, and each checked pass is painted over that at its
// cutter's full width. So the mark goes only where a cutter really has been.
pub view FinishedFloor() {
  live cutters = results.planned.estimate.cutters()
  live tracks = results.planned.toolpaths.map(path => passes_path(path.passes))

  <path class="uncut" d={region_path(results.planned.estimate.floor)}/>

  // The smallest cutter goes underneath, so that it shows only where the larger ones didn't reach.
  for below in 0..@tracks.size {
    i = @tracks.size - 1 - below
    <path
      class="sweep"
      d={@tracks[i]}
      stroke={step_color(i, @tracks.size)}
      stroke-width={2.0 * @cutters[i].radius()}
    />
  }
  for i, track in @tracks key i { <path class="track" d={track}/> }
}

pub view Missed() {
  if not results.missed.is_empty() { <path class="missed" d={region_path(results.missed)}/> }
}
