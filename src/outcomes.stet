// A run's result. Every command gets it from here, so they all judge a run alike.
import printf
import ./fouling { Criteria, Index, Refusal }
import ./runs { Fetched, ListedRun }

// A refusal holds its reason.
pub type Outcome = indexed(Index) | refused(Text)

pub spec fn is_outcome_of(outcome: Outcome, fetched: Fetched, criteria: Criteria) -> Bool {
  opaque

  match fetched {
    :unusable(reason) => outcome is :refused(written) and written == reason
    :usable(run) => match outcome {
      :indexed(index) => fouling.is_index_of(index, run, criteria)
      :refused(written) => any refusal: Refusal {
        fouling.is_fault_of(refusal, run, criteria) and written == refusal.explain(criteria)
      }
    }
  }
}

pub fn outcome_of(fetched: Fetched, criteria: Criteria) -> Outcome {
  claim is_outcome_of(result, fetched, criteria)

  match fetched {
    :unusable(reason) => :refused(reason)
    :usable(found) => {
      index = fouling.assess(found, criteria) catch refusal {
        return :refused(refusal.explain(criteria))
      }

      :indexed(index)
    }
  }
}

// A run that's below the blank had an index until that was taken off.
pub fn Outcome.was_indexed(self) -> Bool {
  self is not :refused(reason) or fouling.is_below_blank(reason)
}

// The line that's printed for a run. A kept reason may have been edited, so it's made safe to show.
pub fn summary(run: ListedRun, outcome: Outcome) -> Text {
  match outcome {
    :indexed(index) => "{run.id}: {index.value.to_fixed(6)} s/L2"
    :refused(reason) => "{run.id}: refused: {printf.replace_control_chars(reason)}"
  }
}
