// Sends queries to the historian, one at a time and within its request limit.
//
// Queries are spaced evenly, and not sent in bursts. A burst would be safe only if the historian
// had been left alone for a whole window, and a rerun can't know that. With even spacing, it only
// has to wait out one gap, and whatever the ledger says that the historian is owed.
import backoff
import rate_limit { Limiter }
import system
import web
import ./ledger { Cause, Debt, Ledger, LedgerFault, query_timeout }
import ./loose_json
import ./throttle_cutoff { may_throttle }

pub type QueryCount = Int where it >= 1, "must be at least 1"

// The upper bound keeps the gap within what a Limiter can time.
pub type Window = Duration where 0s < it <= 8760h, "must be above 0s and at most a year"

pub data RequestLimit { queries: QueryCount, window: Window }

// The historian can't be used for now. This says nothing about the run that was asked for.
pub data Unavailable { reason: Text }

pub locked port Turns = Limiter

// A wait that the next query has to make, which runs alongside the usual gap.
data Delay { length: Duration, cause: Text }

// It holds the historian's ledger, so no query can be sent while another backfill is running.
pub unique type Connection { api: web.Client, limit: RequestLimit, ledger: Ledger, delay: Delay? }
  // The client would send a query again without waiting for a turn if it had retries of its own, or
  // if a reused connection closed.
  claim @api.retry is none and @api.network is some(network) and network.reuse is some(:never)

const max_attempts = 8
const max_reply_bytes = 1 << 28

// How much longer than a gap the first query waits, even if nothing is owed.
const start_margin = 1s

// A wait that's longer than the usual gap by more than this is announced.
const max_silent_excess = 10s

// Returns the time to leave between two queries.
fn RequestLimit.gap(self) -> Duration {
  // One query more than the limit has `queries` gaps, which don't fit in a window.
  claim result.micros() * @queries > @window.micros()

  @window / @queries + 1ms
}

// Returns the provider of `Turns`, which supposes that an earlier backfill has only just stopped.
pub fn RequestLimit.limiter(self) -> Limiter {
  var limiter = Limiter.new(rate_limit.WindowLimit { n: 1, per: @gap() }, margin: 0s)
  limiter.pause(@gap() + start_margin)
  limiter
}

pub fn Connection.new(
  site: web.Site,
  auth: web.Auth?,
  limit: RequestLimit,
  take ledger: Ledger,
) -> Connection fails LedgerFault {
  claim if succeeds {
    result.limit == limit and result.api.timeout == query_timeout
  }

  // The first query waits out what's owed, and a gap more if a query may still be on its way.
  claim if succeeds {
    last Ledger.take_over returned owed and match owed {
      none => result.delay is none
      some(debt) => result.delay is some(first)
        and first.length == debt.length + if debt.cause is :throttled { 0s } else { limit.gap() }
    }
  }

  delay = ledger.take_over().map(debt => delay_for(debt, limit))
  network = web.Network { reuse: :never }
  Connection {
    api: web.Client { site, auth, timeout: query_timeout, network },
    limit,
    ledger,
    delay,
  }
}

fn delay_for(debt: Debt, limit: RequestLimit) -> Delay {
  length = match debt.cause {
    :throttled => debt.length
    :unanswered | :damaged => debt.length + limit.gap()  // It may arrive as its timeout ends.
  }

  Delay { length, cause: debt.cause.description }
}

fn Delay.begin(self, gap: Duration) {
  if @length > gap + max_silent_excess {
    Log.line("fouling: waiting {@length.round_up(1s)}, because {system.unquoted_line(@cause)}")
  }

  Turns.pause(@length)
}

fn Connection.send_in_turn(edit self, path: Url) -> web.SendResult fails Unavailable | LedgerFault {
  claim before web.Client.send(_, _, _) { rate_limit.wait_for_turn returned _ }
  claim before web.Client.send(_, _, request) { request.max_redirects == 0 }
  claim web.Client.send.calls.size <= 1
  claim web.Http.send.calls.size <= 1
  claim after web.Client.send(_, _, _) returned _ { Turns.pause(@limit.gap()) called }

  // Whenever the tool is killed, the ledger already knows of any query that's on its way.
  claim before web.Client.send(_, _, _) { Ledger.save_query returned _ }
  claim before Ledger.save_query(_) { rate_limit.wait_for_turn returned _ }
  claim before rate_limit.wait_for_turn(_, _) {
    if (old self).delay is some(delay) { Turns.pause(delay.length) called }
  }

  if @delay.take() is some(delay) { delay.begin(@limit.gap()) }
  rate_limit.wait_for_turn(Turns) catch _ { fail Unavailable { reason: "the wait was canceled" } }
  @ledger.save_query()
  sent = send(@api, path)

  // The historian counts a query when it arrives, which may be at any time until its reply comes.
  // So the gap starts now, and a slow network can't bunch queries together.
  Turns.pause(@limit.gap())
  sent
}

// Sends one query, and returns whatever came of it.
//
// With `truncate_body`, an error whose body breaks off keeps its headers. Opening the call stops
// that from applying to an answer too, so one that's too large is still turned down unread.
fn send(api: web.Client, path: Url) -> web.SendResult {
  request = web.Request { max_body: max_reply_bytes, truncate_body: true }

  // An open call is only for a 2xx. It fails with any other result, such as a whole 404.
  var call = web.open(request, query_timeout, opened => api.send(path, opened)) catch other {
    return other
  }

  var body = List<u8>(), piece = List<u8>()
  loop {
    has_piece = call.next(edit piece) catch broken { return broken }
    if not has_piece { return :response(web.Response { ..call.response, body }) }
    body.extend(piece)
  }
}

// Returns the body of the historian's answer, or none if it says that there's no such thing. After
// throttling or a fault that may pass, it waits and tries again.
pub fn Connection.get(edit self, path: Url) -> List<u8>? fails Unavailable | LedgerFault {
  // Throttling and faults never pass for an answer.
  claim if succeeds {
    last Connection.send_in_turn(_, _) returned sent
      and sent is :response(response)
      and if result is some(body) {
        response.status == 200 and body == response.body
      } else {
        response.status is 404 | 410
      }
  }

  // The ledger forgets a query only once it can't still arrive.
  claim before Ledger.save(_, debt) {
    debt?.cause == :unanswered
      or (last Connection.send_in_turn(_, _) returned sent
        and (sent.status() is not none or sent.shows_not_done()))
  }

  var attempts = 0
  loop {
    attempts += 1
    sent = @send_in_turn(path)
    may_yet_arrive = sent.status() is none and not sent.shows_not_done()
    verdict = @judge(sent)
    if not may_yet_arrive { @ledger.save(verdict.debt()) }
    match take verdict {
      :found(body) => return body
      :missing => return none
      :lasting_fault(reason) => fail Unavailable { reason }
      :passing_fault(reason, asked_wait) => {
        // Even after the last try, since the caller may go on to another query.
        @delay = delay_after_fault(reason, asked_wait, attempts)
        if attempts == max_attempts {
          fail Unavailable { reason: "{reason}, after {attempts} tries" }
        }
      }
    }
  }
}

fn delay_after_fault(reason: Str, asked_wait: Duration, attempts: Int) -> Delay {
  length = max(asked_wait, backoff.delay_after(attempts, 1s, 1m))
  cause = if length == asked_wait { Cause.throttled.description } else { "a query failed" }
  Delay { length, cause: "{cause}: {reason}" }
}

type Verdict =
  | found(List<u8>)
  | missing
  | passing_fault(Text, asked_wait: Duration)
  | lasting_fault(Text)

fn Verdict.debt(self) -> Debt? {
  :passing_fault(_, asked_wait) = self else return none
  if asked_wait > 0s { Debt { cause: :throttled, length: asked_wait } } else { none }
}

fn Connection.judge(self, take sent: web.SendResult) -> Verdict {
  match sent {
    :response(response) => @judge_response(response)
    :not_sent(cause) if cause.is_lasting() => :lasting_fault(sent.describe())
    :not_sent(_) | :truncated(_, _) | :lost(_) | :timed_out => :passing_fault(sent.describe(), 0s)
    :too_large(_, _) | :invalid(_) | :canceled(_) => :lasting_fault(sent.describe())
  }
}

fn Connection.judge_response(self, response: web.Response) -> Verdict {
  claim if result is :found(body) { response.status == 200 and body == response.body }
  claim if result is :missing { response.status is 404 | 410 }

  // The client may hand over part of a reply, and that never passes for an answer.
  claim if response.truncated { result is :passing_fault(_, _) }

  reason = "it replied with status {response.status}"
  asked_wait = response.retry_after(Clock.now())
  match response.status {
    429 => :passing_fault(reason, asked_wait else @limit.window)
    status if may_throttle(status) => :passing_fault(reason, asked_wait else 0s)
    _ if response.truncated => :passing_fault(describe_broken_body(response.status), 0s)
    200 if may_be_cut_short(response) => :passing_fault("its reply isn't whole JSON", 0s)
    200 => :found(response.body)
    404 | 410 => :missing
    else => :lasting_fault(reason)
  }
}

fn describe_broken_body(status: Int) -> Text {
  "responded with {status}, but the connection was closed or broken before the body's end"
}

// If a reply has no stated length, only its JSON shows whether all of it came.
fn may_be_cut_short(response: web.Response) -> Bool {
  response.maybe_truncated and not loose_json.is_whole(response.body)
}
