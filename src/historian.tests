import client
import fake_net
import system { FakeDisk }
import test_peers { with_peers }
import web
import ./ledger { Ledger, LedgerFault }
import ./queries { RequestLimit, Turns }

with fake_net, Http = client.new_pool(quiet: true), Turns = limit.limiter()
with Fs, Disk, FileInfo, FileControl = FakeDisk.new()

pub const limit = RequestLimit { queries: 10, window: 1s }

const march = Days {
  first: Date { year: 2024, month: 3, day: 1 },
  last: Date { year: 2024, month: 3, day: 31 },
}

pub fn connect() -> Connection {
  Connection.new(web.site("http://historian:80"), none, limit, Ledger.open("state")) catch _ {
    panic("that's an address, and nothing else is using it")
  }
}

// Runs `program` against a historian that expects exactly these queries, and gives each one this
// status and body. With no length, a reply's end is marked only by closing the connection.
pub fn scripted(
  script: [(Str, Int, Str)],
  has_length: Bool = true,
  program: concurrent fn(edit Connection) -> Text fails Unavailable | LedgerFault,
) -> Text {
  var count = 0
  outcome = with_peers(
    1h,
    [test_peers.Server { port: 80 }],
    [],
    (_, received) => {
      request = test_peers.read_http_message(edit received) else return []
      (path, status, body) = script[count]
      expect request.lines()[0] == "GET {path} HTTP/1.1"
      count += 1
      if has_length { return test_peers.response_steps(5, status, body) }
      [test_peers.send(5, "HTTP/1.1 {status} OK\r\n\r\n{body}"), test_peers.Step { action: :close }]
    },
    () => {
      var connection = connect()
      program(edit connection) catch e {
        Unavailable(fault) = e else panic("the disk works")
        "unavailable: {fault.reason}"
      }
    },
  )
  expect count == script.size
  outcome.result else panic("it never finished")
}

// ## Listing runs

const list_march = "/runs?from=2024-03-01&to=2024-03-31"

fn list_ids(script: [(Str, Int, Str)]) -> Text {
  scripted(script, connection => list_runs(edit connection, march).map(run => "{run.id}").join(" "))
}

test "every page is read, even after an empty one" {
  expect list_ids([
    (list_march, 200, `{"runs":[{"id":"b","started_at":"2024-03-09T08:00:00Z"}],"next":"p&2"}`),
    ("{list_march}&cursor=p%262", 200, `{"runs":[],"next":"3"}`),
    ("{list_march}&cursor=3", 200, `{"runs":[{"id":"a","started_at":"2024-03-02T08:00:00Z"}]}`),
  ]) == "b a"
}

test "only runs that started in the range, by UTC, are listed" {
  page = `
    {"next":null,"runs":[
    {"id":"early","started_at":"2024-03-01T00:30:00+01:00"},
    {"id":"first","started_at":"2024-03-01T00:00:00Z"},
    {"id":"last","started_at":"2024-03-31T23:59:59.999Z"},
    {"id":"late","started_at":"2024-04-01T00:00:00Z"}]}
    `
  expect list_ids([(list_march, 200, page)]) == "first last"
}

test "a list that never ends is given up on" {
  page = `{"runs":[],"next":"2"}`
  expect list_ids([(list_march, 200, page), ("{list_march}&cursor=2", 200, page)])
    == "unavailable: its list of runs goes round in a circle"
}

test "a malformed list isn't taken for a short one" {
  page = each(
    "<html>",
    `{}`,
    `{"runs":[{"id":"a"}]}`,
    `{"runs":[],"load":NaN}`,
    `{"runs":[{"id":"","started_at":"2024-03-02T08:00:00Z"}]}`,
    `{"runs":[{"id":"a\nb","started_at":"2024-03-02T08:00:00Z"}]}`,
  )
  expect list_ids([(list_march, 200, page)])
    .starts_with("unavailable: its list of runs is malformed")
}
