import client
import fake_net
import io
import sim
import system { FakeDisk }
import tasks
import test_peers { Step, response_steps, with_peers }
import ./throttle_cutoff { ThrottleCutoff }

with fake_net
with Fs, Disk, FileInfo, FileControl = FakeDisk.new()

const five_a_minute = RequestLimit { queries: 5, window: 1m }
const generous = RequestLimit { queries: 1000, window: 30s }

// `answers` has what each call of `get` gave, and `arrivals` has when each query came, in ms.
data Exchange { answers: List<Text>, arrivals: List<Int> }

// This uses the network as main does.
fn ask(limit: RequestLimit, count: Size) -> List<Text> {
  with Net = ThrottleCutoff(), Http = client.new_pool(quiet: true) { get_answers(limit, count) }
}

fn get_answers(limit: RequestLimit, count: Size) -> List<Text> {
  site = web.site("http://historian:80") catch _ { panic("that's an address") }
  var connection = Connection.new(site, none, limit, Ledger.open("state")) catch _ {
    panic("the disk works, and nothing else is using it")
  }

  with Turns = limit.limiter() {
    List.filled_by(count, _ => {
      body = connection.get("/runs") catch e {
        Unavailable(fault) = e else panic("the disk works")
        return "unavailable: {fault.reason}"
      }

      if body is some(bytes) { bytes.utf8_lossy() } else { "missing" }
    })
  }
}

// Runs `program` against a historian that gives these replies in turn, and repeats the last one.
fn exchange(
  replies: [List<Step>],
  dials: List<fake_net.ConnectOutcome> = [],
  program: concurrent fn() -> List<Text>,
) -> Exchange {
  var arrivals = List<Int>()
  outcome = with_peers(48h, [test_peers.Server { port: 80, dials }], [], (event, received) => {
    if test_peers.read_http_message(edit received) is none { return [] }
    arrivals.push(event.at_ms)
    replies[min(arrivals.size, replies.size) - 1]
  }, program)

  Exchange { answers: outcome.result else panic("it never finished"), arrivals }
}

fn reply(status: Int, body: Str = "") -> List<Step> { response_steps(0, status, body) }
fn raw_reply(text: Str) -> List<Step> { [test_peers.send(0, text), Step { action: :close }] }

fn Exchange.most_in_window(self, window: Duration) -> Int {
  counts = @arrivals.map(start => @arrivals.count(at => start <= at <= start + window.ms()))
  counts.max() else 0
}

test "a long backfill uses the whole limit and no more" {
  seen = exchange([reply(200, "ok")], () => ask(five_a_minute, 30))
  expect seen.answers == List.filled(30, "ok") and seen.most_in_window(1m) == 5
  expect seen.arrivals[29] < 365_000
}

test "a rerun that starts at once stays within the limit" {
  seen = exchange([reply(200)], () => ask(five_a_minute, 5) + ask(five_a_minute, 5))
  expect seen.arrivals.size == 10 and seen.most_in_window(1m) == 5
}

test "the first query leaves a second for a killed backfill's last one to arrive" {
  seen = exchange([reply(200)], () => ask(five_a_minute, 1))
  expect 13_000 < seen.arrivals[0] < 13_100
}

test "a reply is waited for until 60 s have passed, and no longer" {
  (delay_ms, answer) = each((59_000, "slow"), (61_000, "again"))
  replies = [response_steps(delay_ms, 200, "slow"), reply(200, "again")]
  expect exchange(replies, () => ask(generous, 1)).answers == [answer]
}

test "a query that's slow to arrive doesn't crowd the next ones" {
  seen = exchange([reply(200)], dials: [:delay(9000), :delay(0)], () => ask(five_a_minute, 8))
  expect seen.arrivals.size == 8 and seen.most_in_window(1m) == 5
}

test "a query on a connection that closes isn't sent again out of turn" {
  kept_open: List<Step> = [test_peers.send(0, "HTTP/1.1 200 OK\r\ncontent-length: 2\r\n\r\nok")]
  seen = exchange([kept_open, [Step { action: :close }], kept_open], () => ask(five_a_minute, 6))
  expect seen.answers == List.filled(6, "ok") and seen.most_in_window(1m) == 5
}

test "throttling is waited out for as long as the historian asks" {
  throttled = raw_reply("HTTP/1.1 {each(429, 503)} Busy\r\nretry-after: 90\r\n\r\n")
  seen = exchange([throttled, reply(200, "ok")], () => ask(generous, 1))
  expect seen.answers == ["ok"] and 90_000 <= seen.arrivals[1] - seen.arrivals[0] < 91_000
}

test "throttling is waited out even if it ends a query's last try" {
  throttled = raw_reply("HTTP/1.1 429 Busy\r\nretry-after: 90\r\n\r\n")
  seen = exchange(List.filled(8, throttled) + [reply(200, "ok")], () => ask(generous, 2))
  expect seen.answers[1] == "ok" and 90_000 <= seen.arrivals[8] - seen.arrivals[7] < 91_000
}

test "throttling is waited out for at most a day" {
  throttled = raw_reply("HTTP/1.1 429 Busy\r\nretry-after: 999999\r\n\r\n")
  seen = exchange([throttled, reply(200, "ok")], () => ask(generous, 1))
  expect seen.answers == ["ok"] and 86_400_000 <= seen.arrivals[1] - seen.arrivals[0] < 86_401_000
}

test "throttling that names no time is waited out for a whole window" {
  seen = exchange([reply(429), reply(200, "ok")], () => ask(generous, 1))
  expect seen.answers == ["ok"] and 30_000 <= seen.arrivals[1] - seen.arrivals[0] < 31_000
}

test "throttling is waited out though its body breaks off" {
  (head, wait_ms) = each(
    ("429 X\r\nRetry-After: 15", 15_000),
    ("503 X\r\nRetry-After: 15", 15_000),
    ("429 X", 30_000),
  )
  throttled = raw_reply("HTTP/1.1 {head}\r\nContent-Length: 100\r\n\r\nslow")
  seen = exchange([throttled, reply(200, "ok")], () => ask(generous, 1))
  expect seen.answers == ["ok"] and wait_ms <= seen.arrivals[1] - seen.arrivals[0] < wait_ms + 1000
}

// How a reply says where its body ends, and what comes of that body.
table Body  | header: Str                  | start: Str {
  whole     | "content-length: 4"          | "slow"
  short     | "content-length: 100"        | "slow"
  absent    | "content-length: 100"        | ""
  huge      | "content-length: 999999999"  | "slow"
  unmarked  | "connection: close"          | "slow"
  cut_chunk | "transfer-encoding: chunked" | "9\r\nslow"
  bad_chunk | "transfer-encoding: chunked" | "slow\r\n"
}

table Throttle | status: Int {
  too_many     | 429
  unavailable  | 503
  timeout      | 408
  other        | 500
}

type Ending = close | reset | stall
type Seconds = Int where 2 <= it <= 600

// Returns what a later backfill would owe if this one were killed after that long.
fn debt_if_killed(after: Duration) -> Duration {
  _ = tasks.sleep(after)
  debt = {
    io.make_private_folders("killed")
    io.copy_file("state/owed", "killed/owed")
    Ledger.open("killed").take_over()
  } catch _ {
    panic("the disk works")
  }

  debt?.length else 0s
}

test "throttling counts from its headers, for this backfill and the next, whatever its body does" (
  throttle: Throttle,
  seconds: Seconds?,
  body: Body,
  ending: Ending,
  has_hint: Bool,
) {
  hint = if has_hint { "HTTP/1.1 103 Early Hints\r\n\r\n" } else { "" }
  retry_after = if seconds is some(n) { "retry-after: {n}\r\n" } else { "" }
  text = "{hint}HTTP/1.1 {throttle.status} X\r\n{retry_after}{body.header}\r\n\r\n{body.start}"
  at = Sim.below(text.size)
  var steps: List<Step> = [test_peers.send(0, text[..at]), test_peers.send(10, text[at..])]
  match ending {
    :close => steps.push(Step { after_ms: 10, action: :close })
    :reset => steps.push(Step { after_ms: 10, action: :reset })
    :stall => {}
  }

  owed = if seconds is some(n) {
    n * 1s
  } else if throttle is :too_many {
    generous.window
  } else {
    0s
  }

  seen = exchange([steps, reply(200, "ok")], () => {
    (answers, debt) = tasks.all(() => ask(generous, 1), () => debt_if_killed(after: 1.5s))
    expect owed - 1s < debt <= owed
    answers
  })

  waited = Duration.from_ms(seen.arrivals[1] - seen.arrivals[0])
  expect seen.answers == ["ok"] and owed <= waited < owed + 1.1s
}

test "a reply that's cut short anywhere is asked for again" {
  body = `{"a":[{"b":-1.5e3},true,null,"é\n"]}`
  length = each("", "content-length: {body.size}\r\n")
  head = "HTTP/1.1 200 OK\r\n{length}\r\n"
  part = concat([head, body.bytes[..each(0..body.size)]])
  cut: List<Step> = [Step { action: :send(part) }, Step { action: :close }]
  expect exchange([cut, raw_reply(head + body)], () => ask(generous, 1)).answers == [body]
}

test "any other error that's cut short is asked for again" {
  cut = raw_reply("HTTP/1.1 {each(302, 401, 404, 410)} X\r\ncontent-length: 100\r\n\r\nno")
  expect exchange([cut, reply(200, "ok")], () => ask(generous, 1)).answers == ["ok"]
}

test "a reply that's always cut short is given up on in the same words, whatever its status" {
  status = each(200, 404)
  cut = raw_reply("HTTP/1.1 {status} X\r\ncontent-length: 100\r\n\r\nno")
  expect exchange([cut], () => ask(generous, 1)).answers == [
    "unavailable: responded with {status}, but the connection was closed or broken before the body's end, after 8 tries",
  ]
}

test "an answer that trickles in is given 60 s in all" {
  head = test_peers.send(0, "HTTP/1.1 200 OK\r\ncontent-length: 4\r\n\r\n")
  (pause_ms, answer) = each((14_000, "xxxx"), (16_000, "again"))
  slow = [head] + List.filled(4, test_peers.send(pause_ms, "x"))
  expect exchange([slow, reply(200, "again")], () => ask(generous, 1)).answers == [answer]
}

test "an outage is given up on after eight tries" {
  seen = exchange([reply(500)], () => ask(generous, 1))
  expect seen.answers == ["unavailable: it replied with status 500, after 8 tries"]
  expect seen.arrivals.size == 8

  // The tries are spread out, or a restart of the historian would use them all up.
  expect seen.arrivals[7] - seen.arrivals[0] > 60_000
}

test "a fault that may pass is tried again" {
  seen = exchange([reply(each(408, 500, 504, 599)), reply(200, "ok")], () => ask(generous, 1))
  expect seen.answers == ["ok"]
}

test "a reply over 256 MiB stops the backfill, and isn't asked for again" {
  huge = raw_reply("HTTP/1.1 200 OK\r\ncontent-length: {(1 << 28) + 1}\r\n\r\n")
  seen = exchange([huge], () => ask(generous, 1))
  expect seen.answers[0].starts_with("unavailable") and seen.arrivals.size == 1
}

test "a connection that fails is tried again, unless the fault is a lasting one" {
  (cause, answer) = each((web.NotSent.peer_closed, "ok"), (web.NotSent.tls_mismatch, "unavailable"))
  var http = web.FakeHttp { replies: [:not_sent(cause), web.reply(200, "ok")] }
  with Http = edit http { expect get_answers(generous, 1)[0].starts_with(answer) }
}

test "a definite answer isn't asked for again" {
  seen = exchange([reply(404), reply(401), reply(302)], () => ask(generous, 3))
  expect seen.answers == [
    "missing",
    "unavailable: it replied with status 401",
    "unavailable: it replied with status 302",
  ]
}

type Mishap = none_at_all | slow | throttled | failing | reset | silent
type FewQueries = Int where 1 <= it <= 4

fn Mishap.steps(self) -> List<Step> {
  match self {
    :none_at_all => reply(200)
    :slow => response_steps(7000, 200, "")
    :throttled => raw_reply("HTTP/1.1 429 Busy\r\nretry-after: 0\r\n\r\n")
    :failing => reply(502)
    :reset => [Step { action: :reset }]
    :silent => []
  }
}

test "the limit holds whatever the historian does" (mishaps: [Mishap; 8], queries: FewQueries) {
  limit = RequestLimit { queries, window: 1m }
  seen = exchange(mishaps.map(mishap => mishap.steps()) + [reply(200)], () => ask(limit, 8))
  expect seen.arrivals.size >= 8 and seen.most_in_window(1m) <= queries
}
