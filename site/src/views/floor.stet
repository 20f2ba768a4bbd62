// The pocket's floor, shaded by the cutter that clears each part of it.
import ../geometry/units { to_mm }
import ../state/results
import ./colors { step_color }
import ./frame
import ./paths { passes_path, region_path }

pub view FinishedFloor() {
  live sweeps = results.shaded.sweeps
  live tracks = @sweeps.map(sweep => passes_path(sweep.passes))

  <path class="uncut" fill="url(#hatch)" d={region_path(results.shaded.uncut)}/>
  for i, skip in results.shaded.skips key i {
    track = passes_path(skip.passes)
    <path class="bare" d={track} stroke="url(#steel)" stroke-width={to_mm(skip.width)}/>
    <path class="bare-grid" d={track} stroke="url(#grid)" stroke-width={to_mm(skip.width)}/>
  }
  for i, sweep in @sweeps key i {
    <path
      class="sweep"
      d={@tracks[i]}
      stroke={step_color(sweep.step, @sweeps.size)}
      stroke-width={to_mm(sweep.width)}
    />
  }
  for i, track in @tracks key i { <path class="track" d={track}/> }
}

pub view Missed() {
  if not results.unreachable.is_empty() {
    <path class="missed" fill="url(#hatch)" d={region_path(results.unreachable)}/>
  }
}

// A sliver of metal is easy to overlook, so each spot that matters has a ring round it.
pub view Rings() {
  live scale = frame.picture.scale

  // An amber ring would be lost against amber shading.
  for i, spot in results.forcing_spots key i {
    <circle class="rim" cx={spot.at.x} cy={-spot.at.y} r={5.2 * @scale}/>
  }
  for i, spot in results.forcing_spots key i {
    <circle class="ring forced" cx={spot.at.x} cy={-spot.at.y} r={5.2 * @scale}/>
  }

  // In a wide patch, a red ring would be lost against the red hatch.
  for i, spot in results.missed_spots key i {
    <circle class="halo" cx={spot.at.x} cy={-spot.at.y} r={4.2 * @scale}/>
  }
  for i, spot in results.missed_spots key i {
    <circle class="ring out-of-reach" cx={spot.at.x} cy={-spot.at.y} r={4.2 * @scale}/>
  }
}
