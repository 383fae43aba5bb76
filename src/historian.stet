// The historian's API, which README.md describes.
import json { Json }
import time { Date }
import ./fouling { Run }
import ./queries { Connection, Unavailable }
import ./readings { Reading }

// An id is printed, and has to stay on one line of the results.
pub type RunId = Text
  where not it.is_empty() and not it.chars.any(char => char.is_unsafe_to_print()),
    "must be printable text"

pub data ListedRun is Json { id: RunId, started_at: Moment }

// Both days are included, and are in UTC.
pub data Days { first: Date, last: Date }

// An `unusable` run holds the reason. The fault is in the run's record, and not in the historian.
pub type Fetched = usable(Run) | unusable(Text)

data Page is Json { runs: List<ListedRun>, next: Text? }
data RunReply is Json { temperature_c: F64, pressure_kpa: F64, readings: List<ReadingReply> }
data ReadingReply is Json { time_s: F64, volume_l: F64 }

// Returns the runs that started on these days, in the historian's order.
pub fn list_runs(connection: Connection, days: Days) -> List<ListedRun> fails Unavailable {
  var runs = List<ListedRun>(), cursors = Set<Text>(), cursor = ""
  loop {
    page = get_page(connection, days, cursor)
    runs.append(page.runs.filter(run => days.first <= time.date(run.started_at) <= days.last))
    cursor = page.next else ""
    if cursor.is_empty() { return runs }
    if cursors.has(cursor) {
      fail Unavailable { reason: "its list of runs goes round in a circle" }
    }

    cursors.add(cursor)
  }
}

// The first page's cursor is empty.
fn get_page(connection: Connection, days: Days, cursor: Str) -> Page fails Unavailable {
  reply = if cursor.is_empty() {
    connection.get("/runs?from={days.first}&to={days.last}")
  } else {
    connection.get("/runs?from={days.first}&to={days.last}&cursor={cursor}")
  }

  body = reply else fail Unavailable { reason: "it has no list of runs at this address" }
  json.decode<Page>(body) catch e {
    fail Unavailable { reason: "its list of runs is malformed: {describe(e)}" }
  }
}

// A refusal is final, but a gateway in front of a historian that's down may answer every query with
// a 404 or a maintenance page. So a run is unusable only if the historian can still list runs, and
// then gives a second bad answer. An answer that isn't a record never counts against the run.
pub fn fetch_run(connection: Connection, run: ListedRun) -> Fetched fails Unavailable {
  if get_run(connection, run.id) is :whole(found) { return :usable(found) }
  day = time.date(run.started_at)
  _ = get_page(connection, Days { first: day, last: day }, "")
  match get_run(connection, run.id) {
    :whole(found) => :usable(found)
    :damaged(fault) => :unusable("its record is malformed: {fault}")
    :missing => :unusable("the historian has no readings for it")
    :not_a_record => fail Unavailable { reason: "its reply isn't a run's record" }
  }
}

// What the historian said when it was asked for one run.
type Answer = whole(Run) | damaged(Text) | missing | not_a_record

fn get_run(connection: Connection, id: Str) -> Answer fails Unavailable {
  body = connection.get("/readings?run={id}") else return :missing
  read_answer(body)
}

fn read_answer(body: [u8]) -> Answer {
  reply = json.decode<RunReply>(body) catch e {
    return if is_record(body) { :damaged(describe(e)) } else { :not_a_record }
  }

  :whole(Run {
    celsius: reply.temperature_c,
    kilopascals: reply.pressure_kpa,
    readings: reply.readings.map(item => Reading { seconds: item.time_s, liters: item.volume_l }),
  })
}

// This is lenient, since a record with a bare NaN or a stray byte in it is still a record.
fn is_record(body: [u8]) -> Bool {
  strict = json.make_strict(body.utf8_lossy(), :null)
  reply = json.parse_with(strict, json.Options { allow_duplicates: true }) catch _ { return false }
  ["temperature_c", "pressure_kpa", "readings"].any(name => reply.root().get(name) is not none)
}

fn describe(error: json.Error) -> Text {
  if error.path.is_empty() { "{error.reason}" } else { "{error.path} {error.reason}" }
}
