// A run as it's listed, and what was fetched for it. Every command works with these.
import json { Json }
import ./fouling { Run }

// An id is printed, and has to stay on one line of the results.
pub type RunId = Text
  where not it.is_empty() and not it.chars.any(char => char.is_unsafe_to_print()),
    "must be printable text"

pub data ListedRun is Json { id: RunId, started_at: Moment }

// Ties go by id, so that the order doesn't depend on the historian's.
pub fn oldest_first(listed: [ListedRun]) -> List<ListedRun> {
  listed.sorted_by(run => (run.started_at, run.id[..]))
}

// A run that's `served` has a well-formed record, whose readings have yet to be checked. One that's
// `refused` is missing or malformed, which is its own fault and not an outage's.
pub type Fetched = served(Run) | refused(reason: Text)
