// Judges kept runs again, with the backfill's own code.
import time { Date }
import ./backfill
import ./fouling { Criteria }
import ./kept_run { KeptRun }
import ./results

// Returns a results file for the runs that started on these days. Either end may be left open.
pub fn results_for(
  kept: Map<Text, KeptRun>,
  first: Date?,
  last: Date?,
  criteria: Criteria,
) -> Text {
  in_range = kept.filter_map((_, each) => {
    day = time.date(each.run.started_at)
    if (first else day) <= day <= (last else day) { each.run } else { none }
  })

  var text = "{results.header}\n"
  for run in backfill.oldest_first(in_range) {
    each = kept.get(run.id) else panic("each run is kept under its id")
    text.add(results.row(run, backfill.outcome_of(each.fetched, criteria)))
  }

  text
}
