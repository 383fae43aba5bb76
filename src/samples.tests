// The sample runs that the tests share, and the JSON that they're served and kept as. That's
// written by hand, so that it doesn't depend on the code that it checks.
import time
import ./fouling { Criteria, Run }
import ./readings { Reading }
import ./region { Quality }
import ./runs { ListedRun, RunId }

pub const usual = Criteria {
  transient: 60s,
  quality: Quality { min_points: 10, min_r_squared: 0.99 },
}

// ## Readings

pub fn reading(seconds: F64, liters: F64) -> Reading { Reading { seconds, liters } }

// A reading at each liter from 1 on, with these values of t/V.
pub fn with_heights(heights: [Int]) -> List<Reading> {
  List.filled_by(heights.size, i => reading(F64((i + 1) * heights[i]), F64(i + 1)))
}

// Its index is 2, from 12 points. It has a reading at each liter from 0 to 12.
pub fn good() -> List<Reading> {
  List.filled_by(13, v => reading(F64(v * (70 + 2 * v)), F64(v)))
}

// It has a reading in the transient, eleven on a line and four that bend away.
pub fn bend() -> List<Reading> {
  with_heights(List.filled_by(12, i => 53 + 3 * i) + [97, 124, 167, 226])
}

// Its third reading repeats a time.
pub fn repeated() -> List<Reading> {
  var items = good()
  items[2].seconds = 72.0
  items
}

// ## Runs

pub fn run_of(readings: [Reading], celsius: F64 = 20.0, kilopascals: F64 = 200.0) -> Run {
  Run { celsius, kilopascals, readings }
}

pub fn listed_run(id: Text, start: Str = "2024-03-01T08:00:00Z") -> ListedRun {
  ListedRun { id: RunId(id), started_at: time.parse(start) else panic("that's a time") }
}

// ## JSON

// A run's record, as the historian serves it.
pub fn record(readings: [Reading], celsius: F64 = 20.0, kilopascals: F64 = 200.0) -> Text {
  items = readings.map(item => "\{\"time_s\":{item.seconds},\"volume_l\":{item.liters}\}")
  record_with("[{items.join(",")}]", celsius, kilopascals)
}

// A record that has this text in place of its list of readings.
pub fn record_with(readings: Str, celsius: F64 = 20.0, kilopascals: F64 = 200.0) -> Text {
  "\{\"temperature_c\":{celsius},\"pressure_kpa\":{kilopascals},\"readings\":{readings}\}"
}

pub const good_record = record(good())

// This has just one reading, for the tests that never assess it.
pub const short_record =
  `{"temperature_c":18.5,"pressure_kpa":207,"readings":[{"time_s":30,"volume_l":0.5}]}`

// What a kept line has in place of a record.
pub fn refused_for(reason: Str) -> Text { "\{\"refused\":\"{reason}\"\}" }

pub fn kept_line(id: Str, start: Str, kept: Str = good_record) -> Text {
  "\{\"id\":\"{id}\",\"started_at\":\"{start}\",{kept.trim_prefix("\{")}\n"
}
