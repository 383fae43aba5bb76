// Runs for the tests of plots.
import time
import ./backfill
import ./figure { Figure }
import ./fouling { Criteria, Run }
import ./historian { Fetched, ListedRun, RunId }
import ./kept_run { KeptRun }
import ./readings { Reading }
import ./region { Quality }

pub const usual = Criteria {
  transient: 60s,
  quality: Quality { min_points: 10, min_r_squared: 0.99 },
}

pub fn reading(seconds: F64, liters: F64) -> Reading { Reading { seconds, liters } }

// Its index is 2, from 12 points.
pub fn good() -> List<Reading> {
  List.filled_by(13, v => reading(F64(v * (70 + 2 * v)), F64(v)))
}

// It has a reading in the transient, eleven on a line and four that bend away.
pub fn bend() -> List<Reading> {
  times = List.filled_by(12, i => (i + 1) * (53 + 3 * i)) + [1261, 1736, 2505, 3616]
  List.filled_by(16, i => reading(F64(times[i]), F64(i + 1)))
}

// Its third reading repeats a time.
pub fn repeated() -> List<Reading> {
  var items = good()
  items[2].seconds = 72.0
  items
}

pub fn served(readings: [Reading]) -> Fetched {
  :usable(Run { celsius: 20.0, kilopascals: 200.0, readings })
}

pub fn figure_of(fetched: Fetched, id: Text = "z", criteria: Criteria = usual) -> Figure {
  started_at = time.parse("2024-03-01T08:00:00Z") else panic("that's a time")
  kept = KeptRun { run: ListedRun { id: RunId(id), started_at }, fetched }
  Figure(kept, criteria, backfill.outcome_of(fetched, criteria))
}
