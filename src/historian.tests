import client
import fake_net
import test_peers { with_peers }
import web
import ./queries { RequestLimit, Turns }

with fake_net, Http = client.new_pool(quiet: true), Turns = limit.limiter()

const limit = RequestLimit { queries: 10, window: 1s }

const march = Days {
  first: Date { year: 2024, month: 3, day: 1 },
  last: Date { year: 2024, month: 3, day: 31 },
}

const good_run =
  `{"temperature_c":18.5,"pressure_kpa":207,"readings":[{"time_s":30,"volume_l":0.5}]}`

const no_runs = `{"runs":[]}`

// Runs `program` against a historian that expects exactly these queries, and gives each one this
// status and body.
fn scripted(
  script: [(Str, Int, Str)],
  program: concurrent fn(Connection) -> Text fails Unavailable,
) -> Text {
  connection = Connection.new(web.site("http://historian:80"), none, limit)
  var count = 0
  outcome = with_peers(
    1h,
    [test_peers.Server { port: 80 }],
    [],
    (_, received) => {
      request = test_peers.read_http_message(edit received) else return []
      (path, status, body) = script[count]
      expect request.lines()[0] == "GET {path} HTTP/1.1"
      count += 1
      test_peers.response_steps(5, status, body)
    },
    () => program(connection) catch e { "unavailable: {e.reason}" },
  )
  expect count == script.size
  outcome.result else panic("it never finished")
}

// ## Listing runs

const list_march = "/runs?from=2024-03-01&to=2024-03-31"

fn list_ids(script: [(Str, Int, Str)]) -> Text {
  scripted(script, connection => list_runs(connection, march).map(run => "{run.id}").join(" "))
}

test "every page is read, even after an empty one" {
  expect list_ids([
    (list_march, 200, `{"runs":[{"id":"b","started_at":"2024-03-09T08:00:00Z"}],"next":"p&2"}`),
    ("{list_march}&cursor=p%262", 200, `{"runs":[],"next":"3"}`),
    ("{list_march}&cursor=3", 200, `{"runs":[{"id":"a","started_at":"2024-03-02T08:00:00Z"}]}`),
  ]) == "b a"
}

test "only runs that started in the range, by UTC, are listed" {
  page = `
    {"next":null,"runs":[
    {"id":"early","started_at":"2024-03-01T00:30:00+01:00"},
    {"id":"first","started_at":"2024-03-01T00:00:00Z"},
    {"id":"last","started_at":"2024-03-31T23:59:59.999Z"},
    {"id":"late","started_at":"2024-04-01T00:00:00Z"}]}
    `
  expect list_ids([(list_march, 200, page)]) == "first last"
}

test "a list that never ends is given up on" {
  page = `{"runs":[],"next":"2"}`
  expect list_ids([(list_march, 200, page), ("{list_march}&cursor=2", 200, page)])
    == "unavailable: its list of runs goes round in a circle"
}

test "a malformed list isn't taken for a short one" {
  page = each(
    "<html>",
    `{}`,
    `{"runs":[{"id":"a"}]}`,
    `{"runs":[{"id":"","started_at":"2024-03-02T08:00:00Z"}]}`,
    `{"runs":[{"id":"a\nb","started_at":"2024-03-02T08:00:00Z"}]}`,
  )
  expect list_ids([(list_march, 200, page)])
    .starts_with("unavailable: its list of runs is malformed")
}

// ## Fetching a run

const ask_run = "/readings?run=RO%201%2F7"
const list_day = "/runs?from=2024-03-01&to=2024-03-01"

fn fetch(script: [(Str, Int, Str)]) -> Text {
  listed = ListedRun { id: "RO 1/7", started_at: march.first.start_of_day() }
  scripted(script, connection => match fetch_run(connection, listed) {
    :usable(run) => "{run.celsius} {run.kilopascals} {run.readings.map(r => (r.seconds, r.liters))}"
    :unusable(reason) => reason
  })
}

test "a run's conditions and readings are fetched with one query" {
  expect fetch([(ask_run, 200, good_run)]) == "18.5 207 [(30, 0.5)]"
}

test "a run is unusable if a working historian twice gives no good record of it" {
  (status, body, reason) = each(
    (404, "", "the historian has no readings for it"),
    (200, `{"temperature_c":20,"readings":[]}`, "its record is malformed: pressure_kpa is needed"),
    (200, good_run.replace("0.5", "null")[..], "its record is malformed: readings[0].volume_l"),
    (200, good_run.replace("0.5", "NaN")[..], "its record is malformed: "),
    (200, good_run.replace("0.5", "1e999")[..], "its record is malformed: "),
  )
  expect fetch([(ask_run, status, body), (list_day, 200, no_runs), (ask_run, status, body)])
    .starts_with(reason)
}

test "a gateway's error page isn't blamed on the run" {
  status = each(200, 404)
  expect fetch([(ask_run, status, "<html>"), (list_day, status, "<html>")])
    .starts_with("unavailable")
  expect fetch([(ask_run, status, "<html>"), (list_day, 200, no_runs), (ask_run, 200, good_run)])
    == "18.5 207 [(30, 0.5)]"
}

test "a reply that isn't a record never counts against the run" {
  page = each("<html>down</html>", "", "null", "[]", `{}`, `{"error":"down"}`, good_run[..40])
  expect fetch([(ask_run, 200, page), (list_day, 200, no_runs), (ask_run, 200, page)])
    == "unavailable: its reply isn't a run's record"
}

test "a record is known for one even if it isn't strict JSON" {
  body = each(
    concat([`{"unit":"`, [0xb0], `C",`, good_run[1..]]),
    concat([`{"temperature_c":19,`, good_run[1..]]),
    concat([good_run.replace("0.5", "-Infinity")]),
  )
  expect read_answer(body) is :damaged(_)
}
