// Takes runs from the historian to the results file, oldest first.
import ./fetch { fetch_run }
import ./fouling { Criteria }
import ./kept_file { KeptFile }
import ./kept_run { KeptRun }
import ./outcomes { is_outcome_of, outcome_of, summary }
import ./queries { Connection, Unavailable }
import ./results { Results }
import ./runs { Fetched, ListedRun, oldest_first }

// How many runs this backfill has finished, in each way.
pub data Tally { indexed: Int = 0, refused: Int = 0 }

// This is true of any run if there's no kept file.
spec fn is_kept(keep: KeptFile?, id: Text) -> Bool { keep is not some(file) or file.runs.has(id) }

// Skips the runs that have a result, except to keep one that lacks a line. If the historian or a
// file fails, it stops at that run, so that a rerun starts there.
pub fn process(
  edit connection: Connection,
  listed: [ListedRun],
  criteria: Criteria,
  edit output: Results,
  edit keep: KeptFile?,
) -> Tally {
  claim before Results.record(_, run, _) {
    every Results.record(_, earlier, _) returned _ { earlier.started_at <= run.started_at }
  }

  // Each run is recorded with the assessment of what was just fetched or recalled for that same
  // run.
  claim before Results.record(_, run, outcome) {
    listed.has(run)
      and last recall_or_fetch(_, asked, _, _, _) returned fetched
      and asked == run
      and is_outcome_of(outcome, fetched, criteria)
  }

  claim if succeeds {
    every run in listed { output.finished.has(run.id) }
  }

  // With a kept file, no listed run that's `ok` or `refused` is left without a line.
  claim if succeeds {
    every run in listed {
      if output.judged.has(run.id) { is_kept(keep, run.id) }
    }
  }

  // A run that has another status, such as `skipped`, isn't fetched for its own sake.
  claim before recall_or_fetch(_, run, _, _, _) {
    not (old output).finished.has(run.id) or (old output).judged.has(run.id)
  }

  var tally = Tally {}
  runs = oldest_first(listed)
  if keep is some(file) { file.check_starts(runs) }
  for at, run in runs {
    invariant every done in runs[..at] {
      output.finished.has(done.id) and (not output.judged.has(done.id) or is_kept(keep, done.id))
    }

    invariant every id: Text {
      if (old output).finished.has(id) {
        output.finished.has(id) and output.judged.has(id) == (old output).judged.has(id)
      }
    }

    if output.finished.has(run.id) {
      if keep is some(file) and output.judged.has(run.id) and not file.runs.has(run.id) {
        _ = recall_or_fetch(edit connection, run, runs, output.measured, edit keep)
        Console.print("{run.id}: kept")
      }

      continue
    }

    fetched = recall_or_fetch(edit connection, run, runs, output.measured, edit keep)
    outcome = outcome_of(fetched, criteria)
    output.record(run, outcome)
    if outcome is :indexed(_) { tally.indexed += 1 } else { tally.refused += 1 }
    Console.print(summary(run, outcome))
  }

  tally
}

fn recall_or_fetch(
  edit connection: Connection,
  run: ListedRun,
  runs: [ListedRun],
  measured: Set<Text>,
  edit keep: KeptFile?,
) -> Fetched {
  // A kept run costs no query, and any other is what the historian has just answered for it.
  claim if (old keep) is some(file) and file.runs.has(run.id) {
    fetch_run never called and succeeds and identical(keep, old keep)
  } else if succeeds {
    last fetch_run(_, asked, _, _) returned answer and asked == run and identical(result, answer)
  }

  // Either way, it has a line before it can get a row, and is judged from just what that holds.
  claim if succeeds and keep is some(file) {
    file.runs.get(run.id) is some(kept) and identical(kept.fetched, result)
  }

  claim before KeptFile.add(_, kept) { kept.run == run }
  claim (keep is none) == (old keep is none)
  claim every id: Text {
    if is_kept(old keep, id) { is_kept(keep, id) }
  }

  if keep is some(file) and file.runs.get(run.id) is some(kept) { return kept.fetched }
  fetched = fetch_run(edit connection, run, runs, measured) catch Unavailable(e) {
    fail Unavailable { reason: "at run {run.id}: {e.reason}" }
  }

  if edit keep is some(file) { file.add(KeptRun { run, fetched }) }
  fetched
}
