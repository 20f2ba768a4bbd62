// The job that's being edited, its history, and the drag that's under way.
import storage
import extra/undo
import ../geometry/units { mm_text }
import ../geometry/vec { Vec }
import ../part/edits { Grip, dragged }
import ../part/flaws { Flaw, largest_radius, most_islands }
import ../part/pocket { Place, Pocket }
import ../planning/job { Allowance, Job, Rate }
import ../samples { Sample }
import ../shop/cutter { Cutter, Depth, Diameter, Reach }
import ../shop/timing { Metal }
import ./saved_job { SavedJob }

// `preview` is the job with the latest shape of the drag that had no flaw.
data Drag { grip: Grip, pointer: Int, from: Vec, preview: Job }

fn first_job() -> Job { Sample.tight_corner.job() }

// Every tab shows the one job that the browser keeps.
live saved = storage.slot("job", SavedJob(first_job()), on.outside_change: start_afresh())

pub live current = @saved.value.job() else first_job()
pub var history = undo.History<Job>.new()
pub var refusal = ""
var picked: Grip? = none
var drag: Drag? = none

// How many times another tab has changed the job.
pub var outside_changes = 0

pub live is_dragging = @drag is not none
pub live shown = @drag?.preview else @current

// What was picked may have gone since, as after an Undo.
pub live selected: Grip? = if @picked is some(grip) and @current.pocket.places().has(grip.place) {
  some(grip)
} else {
  none
}

pub fn commit(next: Job) {
  cancel_drag()
  if next == @current { return }
  @history.record(@current)
  @saved.set(SavedJob(next))
}

fn change(make_change: fn(edit Job)) {
  var next = copy @current
  make_change(edit next)
  commit(next)
}

pub fn set_depth(depth: Depth) { change((edit it) => it.depth = depth) }

pub fn set_metal(metal: Metal) { change((edit it) => it.metal = metal) }

pub fn set_rate(rate: Rate) { change((edit it) => it.rate = rate) }

pub fn set_allowance(allowance: Allowance) { change((edit it) => it.allowance = allowance) }

pub fn set_diameter(at: Int, diameter: Diameter) {
  change((edit it) => it.cutters[at].diameter = diameter)
}

pub fn set_reach(at: Int, reach: Reach) { change((edit it) => it.cutters[at].reach = reach) }

pub fn add_cutter() {
  change((edit it) => it.cutters.push(Cutter { diameter: 4000, reach: 20_000 }))
}

pub fn remove_cutter(at: Int) {
  change((edit it) => { _ = it.cutters.remove(at) })
}

pub fn reshape(drawn: Pocket) {
  next = @current.with_pocket(drawn) catch flaw {
    @refusal = flaw.message
    return
  }

  commit(next)
}

pub fn resize(block: Vec) { reshape(edits.with_block(@current.pocket, block)) }

pub fn set_position(grip: Grip, to: Vec) {
  if to == edits.position_of(@current.pocket, grip) { return cancel_drag() }
  next = edits.with_position(@current.pocket, grip, to) catch misfit {
    @refusal = misfit.message()
    return
  }

  reshape(next)
}

pub fn set_radius(place: Place, radius: F64) {
  if edits.with_radius(@current.pocket, place, radius) is some(next) {
    reshape(next)
  } else if radius > largest_radius {
    @refusal = Flaw.bad_radius.message
  } else {
    most = edits.most_that_fits(@current.pocket, place)
    @refusal = "The most that fits at {place.name()} is R{mm_text(most)}."
  }
}

pub fn step_back() {
  cancel_drag()
  var earlier = copy @current
  if @history.undo(edit earlier) { @saved.set(SavedJob(earlier)) }
}

pub fn step_forward() {
  cancel_drag()
  var later = copy @current
  if @history.redo(edit later) { @saved.set(SavedJob(later)) }
}

// Another tab has changed the job, and no drag, press or Undo may erase that.
fn start_afresh() {
  cancel_drag()
  @history.clear()
  @outside_changes += 1
}

pub fn select(grip: Grip?) { @picked = grip }

pub fn add_island() {
  if @current.pocket.outlines.size > most_islands {
    @refusal = Flaw.many_islands.message
  } else if edits.with_island(@current.pocket) is some(next) {
    reshape(next)
  } else {
    @refusal = "There's no room for another island."
  }
}

pub fn begin_drag(grip: Grip, pointer: Int, from: Vec) {
  if @drag is some(held) and held.pointer != pointer { return }
  select(grip)
  @drag = Drag { grip, pointer, from, preview: @current }
}

pub fn drag_to(pointer: Int, to: Vec) {
  held = copy @drag else return
  if held.pointer != pointer { return }
  preview = @current.with_pocket(dragged(@current.pocket, held.grip, to - held.from)) catch flaw {
    @refusal = flaw.message
    return
  }

  @refusal = ""
  @drag = Drag { ..held, preview }
}

pub fn end_drag(pointer: Int) {
  if @drag?.pointer == pointer { commit(copy @shown) }
}

pub fn cancel_drag() {
  @drag = none
  @refusal = ""
}
