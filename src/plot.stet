// Plots one kept run, with the result that a backfill gives it.
import io
import ./figure { Figure }
import ./fouling { Criteria }
import ./kept_run { KeptRun }
import ./outcomes { is_outcome_of, outcome_of, summary }
import ./svg

pub data NotSaved { reason: Text }

// Writes or replaces the image, and then prints the run's result.
pub fn save(kept: KeptRun, criteria: Criteria, out: Path) fails NotSaved {
  // The figure and the printed line are given one result, which is the kept answer's.
  claim before Figure.new(drawn, used, outcome) {
    identical(drawn, kept)
      and identical(used, criteria)
      and is_outcome_of(outcome, kept.fetched, criteria)
  }

  claim before summary(run, outcome) {
    run == kept.run and last Figure.new(_, _, drawn) returned _ and identical(drawn, outcome)
  }

  claim never uses files except [io.save]
  claim before io.save(path, _, _) { path == out }

  outcome = outcome_of(kept.fetched, criteria)
  io.save(out, svg.draw(Figure(kept, criteria, outcome))) catch e {
    fail NotSaved { reason: "{e}" }
  }

  Console.print(summary(kept.run, outcome))
}
