// What follows from the job. None of it is stored, so it can't fall behind the drawing.
import ../planning/plan { Plan }
import ./editor

pub live planned = Plan(editor.current)
pub live missed = @planned.estimate.missed()
