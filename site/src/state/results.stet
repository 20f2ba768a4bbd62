// What follows from the job. None of it is stored, so it can't fall behind the drawing.
import ../planning/advice
import ../planning/plan { Plan }
import ../planning/shading { Shading }
import ./editor

pub live planned = Plan(editor.shown)
pub live shaded = Shading(@planned)
pub live missed = @planned.estimate.missed()
pub live unreachable = @planned.estimate.unreachable()
pub live forcing_spots = advice.forcing_spots(@planned.job, @planned.estimate)
pub live missed_spots = advice.missed_spots(@planned.job, @planned.estimate)

// These take several estimates, so they wait for a drag to end.
pub live suggestions = advice.suggestions(editor.current)

// The corners that the report speaks of.
pub live named_places = (@forcing_spots + @missed_spots).map(spot => spot.place)
  + @suggestions.flat_map(idea => idea.changes.map(change => change.place))
