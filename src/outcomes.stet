// A run's result. Every command gets it from here, so they all judge a run alike.
import printf
import ./fouling { Criteria, Index, Refusal, Run }
import ./runs { Fetched, ListedRun }

// A run that's below the blank is refused too, but it still has the index that was measured.
pub type Outcome =
  | indexed(Index)
  | below_blank(reason: Text, measured: Index)
  | refused(reason: Text)

spec fn is_reason_for(written: Text, refusal: Refusal, run: Run, criteria: Criteria) -> Bool {
  fouling.is_fault_of(refusal, run, criteria) and written == refusal.explain(criteria)
}

pub spec fn is_outcome_of(outcome: Outcome, fetched: Fetched, criteria: Criteria) -> Bool {
  opaque

  match fetched {
    :refused(reason) => outcome is :refused(written) and written == reason
    :served(run) => match outcome {
      :indexed(index) => fouling.is_index_of(index, run, criteria)
      :below_blank(written, measured) =>
        is_reason_for(written, :below_blank(measured), run, criteria)
      :refused(written) => any refusal: Refusal {
        refusal is not :below_blank(_) and is_reason_for(written, refusal, run, criteria)
      }
    }
  }
}

pub fn outcome_of(fetched: Fetched, criteria: Criteria) -> Outcome {
  claim is_outcome_of(result, fetched, criteria)

  match fetched {
    :refused(reason) => :refused(reason)
    :served(found) => {
      index = fouling.assess(found, criteria) catch refusal {
        reason = refusal.explain(criteria)
        if refusal is :below_blank(measured) { return :below_blank(reason, measured) }
        return :refused(reason)
      }

      :indexed(index)
    }
  }
}

// Returns the index that has the run's region and fitted line, whether or not the blank refused it.
pub fn Outcome.measurement(self) -> Index? {
  match self {
    :indexed(index) | :below_blank(_, index) => index
    :refused(_) => none
  }
}

// The line that's printed for a run. A kept reason may have been edited, so it's made safe to show.
pub fn summary(run: ListedRun, outcome: Outcome) -> Text {
  match outcome {
    :indexed(index) => "{run.id}: {index.value.to_fixed(6)} s/L2"
    :refused(reason) | :below_blank(reason, _) =>
      "{run.id}: refused: {printf.replace_control_chars(reason)}"
  }
}
