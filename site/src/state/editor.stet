// The job that's being edited, and its history.
import extra/undo
import ../planning/job { Job }
import ../samples { Sample }

pub var current = Sample.tight_corner.job()
pub var history = undo.History<Job>.new()

pub fn commit(next: Job) {
  if next == @current { return }
  @history.record(@current)
  @current = next
}

pub fn step_back() { @history.undo(edit @current) }

pub fn step_forward() { @history.redo(edit @current) }
