// Reads the historian's reply to a query for one run, which should be that run's record.
import json { Json }
import ./fouling { Run }
import ./loose_json
import ./readings { Reading }

// What the historian said when it was asked for one run. A `damaged` record holds its fault, and
// has something in its list of readings. One with nothing is `missing`, whatever its conditions.
pub type Answer = whole(Run) | damaged(Text, has_usable_reading: Bool) | missing | not_a_record

// Only this shows that the historian is up. In an outage, it may fill the list with other things.
pub fn Answer.has_usable_reading(self) -> Bool {
  match self {
    :whole(run) => run.readings.any(reading => is_usable(reading.seconds, reading.liters))
    :damaged(_, has_one) => has_one
    :missing | :not_a_record => false
  }
}

fn is_usable(seconds: F64?, liters: F64?) -> Bool {
  seconds is some(time_s) and time_s.is_finite() and liters is some(volume) and volume.is_finite()
}

// `readings` has the same type as in a kept line, so that the two share one decoder. With one each,
// the kept file takes 7% longer to read.
data Record { temperature_c: F64, pressure_kpa: F64, readings: List<Reading>? = none }

Record is Json { null_is_none = false }

// No reading is dropped, added, moved or changed.
spec fn is_run_in(record: Record, run: Run) -> Bool {
  identical(run.celsius, record.temperature_c)
    and identical(run.kilopascals, record.pressure_kpa)
    and record.readings is some(items)
    and identical(run.readings, items)
}

pub fn read_answer(body: [u8]) -> Answer {
  claim if result is :whole(run) { read_record(body) returns record and is_run_in(record, run) }

  // A good record is never taken for a damaged or a missing one.
  claim if read_record(body) returns record
      and record.readings is some(items)
      and not items.is_empty() {
    result is :whole(_)
  }

  // An outage may leave a run's conditions and none of its readings, so that's never assessed.
  claim if result is :whole(run) { not run.readings.is_empty() }

  record = read_record(body) catch e { return classify_malformed(body, e) }
  some(readings) = take record.readings else return :missing
  if readings.is_empty() { return :missing }
  :whole(Run { celsius: record.temperature_c, kilopascals: record.pressure_kpa, readings })
}

fn read_record(body: [u8]) -> Record fails json.Error {
  claim if json.decode<Record>(body) returns record { succeeds and identical(result, record) }

  json.decode<Record>(body) catch _ { json.decode<Record>(used_fields(body) else body) }
}

// The names are those that a Record and a Reading have in JSON.
const record_fields: [Str] = ["temperature_c", "pressure_kpa", "readings"]
const reading_fields: [Str] = ["time_s", "volume_l"]

fn used_fields(body: [u8]) -> List<u8>? {
  loose_json.erase_unused(body, (name, depth) => {
    if depth == 1 { record_fields.has(name) } else { reading_fields.has(name) }
  })
}

fn classify_malformed(body: [u8], error: json.Error) -> Answer {
  used = used_fields(body) else return :not_a_record
  reply = loose_json.parse(used) else return :not_a_record
  if reply.at("readings").as_list() is some(items) and items.any(item => item.has_value()) {
    has_usable_reading =
      items.any(item => is_usable(item.at("time_s").as_float(), item.at("volume_l").as_float()))
    return :damaged(loose_json.describe(field_error(used) else error), has_usable_reading)
  }

  is_record = record_fields.any(name => reply.root().get(name) is not none)
  if is_record { :missing } else { :not_a_record }
}

// To a strict reader, a bare NaN is a fault of syntax, which has no field. This finds the field.
fn field_error(body: [u8]) -> json.Error? {
  strict = json.make_strict(body.utf8_lossy(), :text)
  _ = json.decode<Record>(strict, accepts_non_finite: false) catch e { return e }
  none
}
