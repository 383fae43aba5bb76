// Judges kept runs again, just as a backfill would.
import time { Date }
import ./fouling { Criteria }
import ./kept_run { KeptRun }
import ./outcomes { is_outcome_of, outcome_of }
import ./results
import ./runs { ListedRun, oldest_first }

spec fn is_in_range(run: ListedRun, first: Date?, last: Date?) -> Bool {
  day = time.date(run.started_at)
  (first is not some(from) or from <= day) and (last is not some(to) or day <= to)
}

// Returns a results file for the runs that started on these days. Either end may be left open.
pub fn results_for(
  kept: Map<Text, KeptRun>,
  first: Date?,
  last: Date?,
  criteria: Criteria,
) -> Text {
  // Each row is a kept run's own, with the assessment of what was kept for it.
  claim before results.row(run, outcome) {
    is_in_range(run, first, last)
      and kept.get(run.id) is some(each)
      and is_outcome_of(outcome, each.fetched, criteria)
  }

  claim before results.row(run, _) {
    every results.row(earlier, _) returned _ { earlier.started_at <= run.started_at }
  }

  claim every _, each in kept {
    if is_in_range(each.run, first, last) { results.row(run: each.run) called }
  }

  in_range = kept.filter_map((_, each) => {
    day = time.date(each.run.started_at)
    if (first else day) <= day <= (last else day) { each.run } else { none }
  })

  var text = "{results.header}\n"
  for run in oldest_first(in_range) {
    each = kept.get(run.id) else panic("each run is kept under its id")
    text.add(results.row(run, outcome_of(each.fetched, criteria)))
  }

  text
}
