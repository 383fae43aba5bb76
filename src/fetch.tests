import client
import fake_net
import sim
import system { FakeDisk }
import test_peers { with_peers }
import ./historian { connect, limit, scripted }
import ./queries { Turns }
import ./samples { good_record, listed_run, short_record }

with fake_net, Http = client.new_pool(quiet: true), Turns = limit.limiter()
with Fs, Disk, FileInfo, FileControl = FakeDisk.new()

const no_pressure = `{"temperature_c":20,"readings":[{"time_s":30,"volume_l":0.5}]}`

const ask_run = "/readings?run=RO%201%2F7"
const ask_newest = "/readings?run=newest"
const ask_older = "/readings?run=older"

fn may_be_down(tried: Int) -> Text {
  "unavailable: it has no readings for this run, and gave none for any other ({tried} tried), so it may be down"
}

// Fetches one run, from a list in which `others` come after it.
fn fetch(
  script: [(Str, Int, Str)],
  others: [Text] = ["older", "newest"],
  has_length: Bool = true,
) -> Text {
  listed = [listed_run("RO 1/7")] + others.map(id => listed_run(id))
  scripted(
    script,
    has_length,
    connection => match fetch_run(edit connection, listed[0], listed, Set()) {
      :served(run) =>
        "{run.celsius} {run.kilopascals} {run.readings.map(r => (r.seconds, r.liters))}"
      :refused(reason) => reason
    },
  )
}

// Fetches a run from a historian that sends these bytes for every run. It's none if the backfill
// stops.
pub fn fetch_from(reply: [u8]) -> Fetched? {
  outcome = with_peers(
    1h,
    [test_peers.Server { port: 80 }],
    [],
    (_, received) => {
      if test_peers.read_http_message(edit received) is none { return [] }
      [test_peers.Step { action: :send(copy reply) }, test_peers.Step { action: :close }]
    },
    () => {
      var connection = connect()
      some(fetch_run(edit connection, listed_run("a"), [listed_run("b")], Set())) catch _ { none }
    },
  )
  outcome.result else panic("it never finished")
}

// ## A bad run, or an outage

test "a run's conditions and readings are fetched with one query" {
  expect fetch([(ask_run, 200, short_record)]) == "18.5 207 [(30, 0.5)]"
}

test "a run is refused if its record is damaged twice, even if it's the only run" {
  two_readings = short_record.replace("]", `,{"time_s":60,"volume_l":1}]`)
  (body, reason) = each(
    (no_pressure, "its record is malformed: pressure_kpa is needed"),
    (short_record.replace("[", "[null,")[..], "its record is malformed: readings[0]"),
    (`{"readings":[{"time_s":30,"volume_l":0.5}]}`, "its record is malformed: temperature_c"),
    (two_readings.replace("0.5", "null")[..], "its record is malformed: readings[0].volume_l"),
    (two_readings.replace("0.5", "NaN")[..], "its record is malformed: "),
    (two_readings.replace("0.5", "1e999")[..], "its record is malformed: "),
  )
  expect fetch([(ask_run, 200, body), (ask_run, 200, body)], others: []).starts_with(reason)
}

// These are the ways in which a historian may say that it has nothing for a run.
const missing_replies: [(Int, Str)] = [
  (404, ""),
  (410, ""),
  (200, `{"readings":[]}`),
  (200, `{"pressure_kpa":200}`),
  (200, `{"temperature_c":20,"readings":[]}`),
  (200, `{"temperature_c":20,"pressure_kpa":200,"readings":[]}`),
  (200, `{"temperature_c":null,"pressure_kpa":null,"readings":null}`),
]

test "a run is refused if it's missing both before and after another run is served" {
  (status, body) = each(missing_replies)
  expect fetch([
    (ask_run, status, body),
    (ask_newest, status, body),
    (ask_older, 200, each(short_record, no_pressure)),
    (ask_run, status, body),
  ]) == "the historian has no readings for it"
}

test "a run whose two answers differ is checked on once more, and goes by its third" {
  notice = (ask_run, 200, `{"readings":["offline"]}`)
  missing = (ask_run, 404, "")
  served = (ask_newest, 200, short_record)
  (first, second) = each((missing, notice), (notice, missing))
  expect fetch([first, served, second, served, missing]) == "the historian has no readings for it"
  expect fetch([first, served, second, served, notice]).starts_with("its record is malformed")
  expect fetch([first, served, second, (ask_newest, 404, ""), second], others: ["newest"])
    == may_be_down(1)
}

test "a missing run isn't blamed if no other run is served" {
  (status, body) = each(missing_replies)
  expect fetch([
    (ask_run, status, body),
    (ask_newest, status, body),
    (ask_older, 200, "<html>"),
    (ask_run, status, body),
  ]) == may_be_down(2)
  expect fetch([(ask_run, status, body), (ask_run, status, body)], others: []) == may_be_down(0)
  expect fetch([(ask_run, 200, "<html>"), (ask_run, status, body)]) == may_be_down(0)
}

test "a reply with no readings in it settles nothing, whatever else it has" {
  fields = each("", `"temperature_c":null,`, `"temperature_c":20,`)
    + each("", `"pressure_kpa":null,`, `"pressure_kpa":0,`, `"pressure_kpa":200,`)
    + each("", `"readings":null,`, `"readings":[],`, `"readings":[null],`, `"readings":"down",`)
  reply = "HTTP/1.1 200 OK\r\n\r\n\{{fields}\"run\":\"a\"\}"
  expect fetch_from(reply) is none
}

test "a run that's served at the second try isn't refused" {
  first = each("<html>", no_pressure)
  expect fetch([(ask_run, 200, first), (ask_run, 200, short_record)]) == "18.5 207 [(30, 0.5)]"
  expect fetch([
    (ask_run, 404, "<html>"),
    (ask_newest, 200, short_record),
    (ask_run, 200, short_record),
  ]) == "18.5 207 [(30, 0.5)]"
}

test "a reply that isn't a record never counts against the run, even while others are served" {
  page = each("<html>down</html>", "", "null", "[]", `{}`, `{"error":"down"}`, short_record[..40])
  expect fetch([(ask_run, 200, page), (ask_run, 200, page)])
    == "unavailable: its reply isn't a run's record"
  expect fetch([(ask_run, 404, ""), (ask_newest, 200, short_record), (ask_run, 200, page)])
    == "unavailable: its reply isn't a run's record"
}

// ## Replies that give no length

test "a record with a NaN is refused, even if the reply doesn't give its length" {
  reply = (ask_run, 200, good_record.replace(":400", ":NaN")[..])
  expect fetch([reply, reply], has_length: false).starts_with("its record is malformed")
}

type Blemish = nan | comma | comment | repeated_name | bytes(List<u8>)

fn Blemish.content(self) -> List<u8> {
  match self {
    :nan => concat([`"x":NaN,`])
    :comma => concat([","])
    :comment => concat(["/**/"])
    :repeated_name => concat([`"time_s":1,`])
    :bytes(bytes) => bytes
  }
}

test "a whole reply has the same outcome whether or not it gives its length" (blemish: Blemish) {
  at = Sim.below(short_record.size + 1)
  body = concat([short_record[..at], blemish.content(), short_record[at..]])
  expect fetch_from(concat(["HTTP/1.1 200 OK\r\n\r\n", body]))
    == fetch_from(concat(["HTTP/1.1 200 OK\r\ncontent-length: {body.size}\r\n\r\n", body]))
}

// ## What shows that the historian is up

// What a historian may give for a time, a volume or a condition.
table Value       | json: Str?      | is_finite: Bool {
  number          | "72"            | true
  zero            | "0"             | true
  negative        | "-1.5e3"        | true
  absent          | none            | false
  null            | "null"          | false
  nan             | "NaN"           | false
  quoted_nan      | `"NaN"`         | false
  infinity        | "-Infinity"     | false
  quoted_infinity | `"Infinity"`    | false
  huge            | "1e999"         | false
  notice          | `"I/O Timeout"` | false
  digits          | `"72"`          | false
  flag            | "false"         | false
  list            | "[72,1]"        | false
}

type Item = reading(time: Value, volume: Value) | bare(Value)
type FewItems = List<Item> where it.size <= 4

// It has an unused field too, so that the others can be absent.
fn object(fields: [(Str, Str?)]) -> Text {
  given = fields.filter_map(((name, value)) => "\"{name}\":{try value},")
  "\{{given.join("")}\"q\":1\}"
}

fn Item.json(self) -> Text {
  match self {
    :reading(time, volume) => object([("time_s", time.json), ("volume_l", volume.json)])
    :bare(value) => value.json else "\{\}"
  }
}

test "a record settles its own run, or vouches for another, just if a reading has two finite numbers" (
  temperature: Value,
  items: FewItems,
) {
  readings = "[{items.map(item => item.json()).join(",")}]"
  body =
    object([("temperature_c", temperature.json), ("pressure_kpa", "200"), ("readings", readings)])
  is_up = items.any(item => item is :reading(time, volume) and time.is_finite and volume.is_finite)
  expect (fetch_from("HTTP/1.1 200 OK\r\n\r\n{body}") is not none) == is_up

  script = [(ask_run, 404, ""), (ask_newest, 200, body[..]), (ask_run, 404, "")]
  expect fetch(script, others: ["newest"])
    == if is_up { "the historian has no readings for it" } else { may_be_down(1) }
}

// ## Choosing other runs to ask for

test "only eight other runs are tried, from across the list" {
  listed = List.filled_by(801, i => listed_run("{i}"))
  expect pick_witnesses(listed[0], listed, Set()).map(id => "{id}").join(" ")
    == "800 700 600 500 400 300 200 100"
}

test "the latest listed run that has an index is tried before those, and just once" {
  (latest, expected) =
    each(("55", "55 800 700 600 500 400 300 200 100"), ("300", "300 800 700 600 500 400 200 100"))
  listed = List.filled_by(801, i => listed_run("{i}"))
  measured = Set<Text>.of(["7", latest, "9", "not listed"])
  expect pick_witnesses(listed[0], listed, measured).map(id => "{id}").join(" ") == expected
}
