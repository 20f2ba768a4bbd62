// The job that's being edited.
import ../samples { Sample }

pub var current = Sample.tight_corner.job()
