// Takes runs from the historian to the results file, oldest first.
import ./fouling { Criteria }
import ./historian { Fetched, ListedRun }
import ./queries { Connection, Unavailable }
import ./results { Outcome, Results }

// How many runs this backfill has finished, in each way.
pub data Tally { indexed: Int = 0, refused: Int = 0 }

// Skips the runs that have a result. If the historian or the file fails, it stops at that run, so
// that a rerun starts there.
pub fn process(
  connection: Connection,
  listed: [ListedRun],
  criteria: Criteria,
  edit output: Results,
) -> Tally {
  claim before Results.record(_, run, _) {
    every Results.record(_, earlier, _) returned _ { earlier.started_at <= run.started_at }
  }

  claim if succeeds {
    every run in listed { output.finished.has(run.id) }
  }

  var tally = Tally {}
  runs = oldest_first(listed)
  for run in runs {
    if output.finished.has(run.id) { continue }
    fetched = historian.fetch_run(connection, run, runs) catch e {
      fail Unavailable { reason: "at run {run.id}: {e.reason}" }
    }

    outcome = outcome_of(fetched, criteria)
    output.record(run, outcome)
    match outcome {
      :indexed(index) => {
        tally.indexed += 1
        Console.print("{run.id}: {index.value.to_fixed(6)} s/L2")
      }
      :refused(reason) => {
        tally.refused += 1
        Console.print("{run.id}: refused: {reason}")
      }
    }
  }

  tally
}

// Ties go by id, so that the order doesn't depend on the historian's.
fn oldest_first(listed: [ListedRun]) -> List<ListedRun> {
  listed.sorted_by(run => (run.started_at, run.id[..]))
}

fn outcome_of(fetched: Fetched, criteria: Criteria) -> Outcome {
  match fetched {
    :unusable(reason) => :refused(reason)
    :usable(found) => {
      index = fouling.assess(found, criteria) catch refusal {
        return :refused(refusal.explain(criteria))
      }

      :indexed(index)
    }
  }
}
