// The pocket's floor, shaded by the cutter that clears each part of it.
import ../state/results
import ./colors { step_color }
import ./paths { passes_path, region_path }

// The whole floor is first marked as missed, and each checked pass is painted over that at its
// cutter's full width. So the mark goes only where a cutter really has been.
pub view FinishedFloor() {
  live cutters = results.planned.estimate.cutters()
  live tracks = results.planned.toolpaths.map(path => passes_path(path.passes))

  <path class="uncut" d={region_path(results.planned.estimate.floor)}/>

  // The smallest cutter goes underneath, so that it shows only where the larger ones didn't reach.
  for below in 0..@tracks.size {
    i = @tracks.size - 1 - below
    <path
      class="sweep"
      d={@tracks[i]}
      stroke={step_color(i, @tracks.size)}
      stroke-width={2.0 * @cutters[i].radius()}
    />
  }
  for i, track in @tracks key i { <path class="track" d={track}/> }
}

pub view Missed() {
  if not results.missed.is_empty() { <path class="missed" d={region_path(results.missed)}/> }
}

// A sliver of metal is easy to overlook, so each spot that matters has a ring round it.
pub view Rings() {
  for i, spot in results.forcing_spots key i {
    <circle class="ring forced" cx={spot.at.x} cy={-spot.at.y} r="5.2"/>
  }
  for i, spot in results.missed_spots key i {
    <circle class="ring out-of-reach" cx={spot.at.x} cy={-spot.at.y} r="4.2"/>
  }
}
