// The historian in every scene. It serves the four usual runs, unless the scene changes that.
import time { Date }
import server/scenarios { FakeResponse, PeerRequest, Peers }
import ../samples { good_record }
import ./four_runs { first_page, record_for, second_page }

pub shared type FakeHistorian {
  pub arrivals: List<MonotonicTime> = [],
  pub fetched: List<Text> = [],
  pub token: Text? = none,
  pub replies: Map<Text, FakeResponse> = Map(),  // for these runs, in place of the usual ones
  pub list: Text? = none,                        // in place of the two usual pages
  pub outage: Outage? = none,
  pub is_silent: Bool = false,
  pub retry_after: Duration? = none,  // If it's set, the next query is throttled for this long.
  pub throttled_until: MonotonicTime = MonotonicTime.distant_past(),
}

// These queries for readings, counting from 0, get this reply.
pub data Outage { first: Int, count: Int, reply: FakeResponse }

pub FakeHistorian is Peers {
  fn respond(edit self, request: PeerRequest) -> FakeResponse {
    @arrivals.push(Clock.monotonic())  // `request.at` is by the date, which may jump.
    @token = request.header("authorization")
    expect Clock.monotonic() >= @throttled_until
    if @is_silent { return FakeResponse { delay_ms: 600_000 } }
    if @retry_after.take() is some(length) {
      @throttled_until = Clock.monotonic() + length
      return FakeResponse { status: 429, headers: [("retry-after", "{length.seconds()}")] }
    }

    if request.route.last() == "runs" {
      if @list is some(body) { return FakeResponse { body } }
      return FakeResponse {
        body: if request.query.has("cursor") { second_page } else { first_page },
      }
    }

    id = request.query.get("run") else return FakeResponse { status: 400 }
    number = @fetched.size
    @fetched.push(id)
    if @outage is some(outage) and outage.first <= number < outage.first + outage.count {
      return outage.reply
    }

    if @replies.get(id) is some(reply) { return reply }
    body = record_for(id) else return FakeResponse { status: 404 }
    FakeResponse { body }
  }
}

with scenarios, Peers = FakeHistorian {}

pub fn serve(id: Str, body: Str) { Peers.replies[id] = FakeResponse { body } }

// Lists runs r0, r1 and so on, a minute apart. Those that are served are good, and the rest get
// a 404.
pub fn list_runs(count: Size, served: [Int]) {
  start = Date { year: 2024, month: 3, day: 1 }.start_of_day()
  runs = List.filled_by(count, i => "\{\"id\":\"r{i}\",\"started_at\":\"{start + i * 1m}\"\}")
  Peers.list = "\{\"runs\":[{runs.reversed().join(",")}]\}"
  for i in served { serve("r{i}", good_record) }
}

// The scenes allow 3 queries in 10 s.
pub fn is_within_limit() -> Bool {
  Peers.arrivals.all(start => Peers.arrivals.count(at => start <= at <= start + 10s) <= 3)
}
