// Takes runs from the historian to the results file, oldest first.
import ./fouling { Criteria, Refusal }
import ./historian { Fetched, ListedRun }
import ./queries { Connection, Unavailable }
import ./results { Outcome, Results }

// How many runs this backfill has finished, in each way.
pub data Tally { indexed: Int = 0, refused: Int = 0 }

pub spec fn is_outcome_of(outcome: Outcome, fetched: Fetched, criteria: Criteria) -> Bool {
  opaque

  match fetched {
    :unusable(reason) => outcome is :refused(written) and written == reason
    :usable(run) => match outcome {
      :indexed(index) => fouling.is_index_of(index, run, criteria)
      :refused(written) => any refusal: Refusal {
        fouling.is_fault_of(refusal, run, criteria) and written == refusal.explain(criteria)
      }
    }
  }
}

// Skips the runs that have a result. If the historian or the file fails, it stops at that run, so
// that a rerun starts there.
pub fn process(
  edit connection: Connection,
  listed: [ListedRun],
  criteria: Criteria,
  edit output: Results,
) -> Tally {
  claim before Results.record(_, run, _) {
    every Results.record(_, earlier, _) returned _ { earlier.started_at <= run.started_at }
  }

  // Each run is recorded with the assessment of what was just fetched for that same run.
  claim before Results.record(_, run, outcome) {
    listed.has(run)
      and last historian.fetch_run(_, asked, _, _) returned fetched
      and asked == run
      and is_outcome_of(outcome, fetched, criteria)
  }

  claim if succeeds {
    every run in listed { output.finished.has(run.id) }
  }

  var tally = Tally {}
  runs = oldest_first(listed)
  for run in runs {
    if output.finished.has(run.id) { continue }
    fetched = historian.fetch_run(edit connection, run, runs, output.indexed) catch Unavailable(e) {
      fail Unavailable { reason: "at run {run.id}: {e.reason}" }
    }

    outcome = outcome_of(fetched, criteria)
    output.record(run, outcome)
    match outcome {
      :indexed(index) => {
        tally.indexed += 1
        Console.print("{run.id}: {index.value.to_fixed(6)} s/L2")
      }
      :refused(reason) => {
        tally.refused += 1
        Console.print("{run.id}: refused: {reason}")
      }
    }
  }

  tally
}

// Ties go by id, so that the order doesn't depend on the historian's.
pub fn oldest_first(listed: [ListedRun]) -> List<ListedRun> {
  listed.sorted_by(run => (run.started_at, run.id[..]))
}

pub fn outcome_of(fetched: Fetched, criteria: Criteria) -> Outcome {
  claim is_outcome_of(result, fetched, criteria)

  match fetched {
    :unusable(reason) => :refused(reason)
    :usable(found) => {
      index = fouling.assess(found, criteria) catch refusal {
        return :refused(refusal.explain(criteria))
      }

      :indexed(index)
    }
  }
}
