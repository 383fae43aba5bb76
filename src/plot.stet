// Plots one kept run, with the result that a backfill gives it.
import io
import ./backfill
import ./figure { Figure }
import ./fouling { Criteria }
import ./kept_run { KeptRun }
import ./svg

pub data NotSaved { reason: Text }

// Writes or replaces the image, and then prints the run's result.
pub fn save(kept: KeptRun, criteria: Criteria, out: Path) fails NotSaved {
  outcome = backfill.outcome_of(kept.fetched, criteria)
  io.save(out, svg.draw(Figure(kept, criteria, outcome))) catch e {
    fail NotSaved { reason: "{e}" }
  }

  Console.print(backfill.summary(kept.run, outcome))
}
