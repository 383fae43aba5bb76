// A run as it's listed, and what was fetched for it. Every command works with these.
import json { Json }
import ./fouling { Run }

// An id is printed, and has to stay on one line of the results.
pub type RunId = Text
  where not it.is_empty() and not it.chars.any(char => char.is_unsafe_to_print()),
    "must be printable text"

pub data ListedRun is Json { id: RunId, started_at: Moment }

// Ties go by id, so that the order doesn't depend on the historian's.
pub fn oldest_first(listed: [ListedRun]) -> List<ListedRun> {
  listed.sorted_by(run => (run.started_at, run.id[..]))
}

// An `unusable` run holds the reason. The fault is in the run's record, and not in the historian.
pub type Fetched = usable(Run) | unusable(Text)
