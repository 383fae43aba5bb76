// A backfill waits for as long as the historian is owed, even by an earlier one, and says why.
import server/scenarios {
  Behavior, FakeResponse, HostProcess, PeerResponse, Peers, becomes_true, move_clock, read_file,
  run_command, set_disk_fault, set_peer, set_peer_behavior, start_command, wait, write_file,
}
import ../main { with_tool }
import ./fake_historian { FakeHistorian }
import ./four_runs { all_rows, header, skipped }
import ./tool { command, command_into, ledger_file, march, usual_gap }

with scenarios, Peers = FakeHistorian {}

// Starts a backfill, and returns it 2 s after its second query was throttled.
fn throttled_backfill(length: Duration) -> HostProcess {
  backfill = start_command(command_into("a.csv"))
  wait(6s)
  Peers.retry_after = length
  expect becomes_true(5s, () => Peers.arrivals.size == 2)
  wait(2s)
  backfill
}

// Kills a backfill a second or so after its first query, which gets no answer.
fn leave_unanswered() {
  Peers.is_silent = true
  backfill = start_command(command_into("a.csv"))
  wait(6s)
  backfill.signal(:kill)
  Peers.is_silent = false
  expect Peers.arrivals.size == 1
}

fn give_up_on(response: PeerResponse) {
  set_peer("historian", response)
  expect run_command(command_into("a.csv")).exit_code == 3
  set_peer("historian", :ok)
}

// Runs a backfill to its end, and returns how long it took to send its first query.
fn time_to_first_query() -> Duration {
  started = Clock.monotonic()
  count = Peers.arrivals.size
  expect run_command(command()).exit_code == 0 and read_file("out.csv") == all_rows
  Peers.arrivals[count] - started
}

fn starts_promptly() -> Bool { time_to_first_query() < usual_gap + 1.2s }

// ## What a later backfill waits for

test "with nothing owed, a backfill starts after a gap and a second" {
  with_tool(() => {
    match each("first", "finished", "unanswered", "throttled", "down", "failing") {
      "finished" => expect run_command(command_into("a.csv")).exit_code == 0
      "unanswered" => {
        leave_unanswered()
        wait(2m)
      }
      "throttled" => {
        throttled_backfill(20s).signal(:kill)
        wait(20s)
      }
      "down" => give_up_on(:down)
      "failing" => give_up_on(:status(500))
      else => {}
    }

    expect starts_promptly()
  })
}

test "a later backfill, into any file, waits out the throttling of one that was killed" {
  with_tool(() => {
    throttled_backfill(20s).signal(:kill)
    expect run_command(command()).exit_code == 0 and read_file("out.csv") == all_rows
    expect 20s <= Peers.arrivals[2] - Peers.arrivals[1] < 21s
  })
}

test "a rerun waits out throttling whose body was still coming at the kill" {
  headers: List<(Text, Text)> = [("retry-after", "90")]
  slow = Behavior {
    response: :status(each(429, 503)),
    headers,
    body: "slow down",
    send_duration: 50s,
  }

  with_tool(() => {
    set_peer_behavior("historian", slow)
    backfill = start_command(command_into("a.csv"))
    expect becomes_true(6s, () => backfill.stderr().starts_with("fouling: waiting 90s"))
    backfill.signal(:kill)
    set_peer("historian", :ok)
    expect 89s < time_to_first_query() < 91s
  })
}

test "a rerun waits out the timeout of a query that was left unanswered, and then a gap" {
  with_tool(() => {
    leave_unanswered()
    expect run_command(command()).exit_code == 0 and read_file("out.csv") == all_rows
    expect 60s + usual_gap < Peers.arrivals[1] - Peers.arrivals[0] < 62s + usual_gap
  })
}

test "a backfill that gives up leaves the next one what the historian is owed" {
  (behavior, owed) = each(
    (Behavior { response: :status(429), headers: [("retry-after", "90")] }, 90s),
    (Behavior { response: :status(503), headers: [("retry-after", "90")] }, 90s),
    (Behavior { response: :status(429) }, 10s),
    (Behavior { response: :drop }, 61s + usual_gap),
  )
  with_tool(() => {
    set_peer_behavior("historian", behavior)
    expect run_command(command_into("a.csv")).exit_code == 3
    set_peer("historian", :ok)
    expect (time_to_first_query() - owed).abs() < 200ms
  })
}

test "a backfill that's killed as it waits passes on the rest of the wait" {
  with_tool(() => {
    throttled_backfill(90s).signal(:kill)
    move_clock(each(0s, -9000h))
    waiting = start_command(command())
    wait(50s)
    waiting.signal(:kill)
    expect time_to_first_query() < 41s  // The fake historian checks that it's long enough.
  })
}

test "setting the clock back never makes a wait longer than it first was" {
  with_tool(() => {
    is_throttled = each(true, false)
    if is_throttled { throttled_backfill(20s).signal(:kill) } else { leave_unanswered() }
    move_clock(-each(10s, 9000h))
    first_length = if is_throttled { 20s } else { 61s + usual_gap }
    expect (time_to_first_query() - first_length).abs() < 200ms
  })
}

test "a slow disk doesn't shorten the wait for an unanswered query" {
  with_tool(() => {
    set_disk_fault(:slow(2s))
    Peers.is_silent = true
    backfill = start_command(command_into("a.csv"))
    expect becomes_true(5m, () => Peers.arrivals.size == 1)
    backfill.signal(:kill)
    Peers.is_silent = false
    set_disk_fault(:ok)
    expect run_command(command()).exit_code == 0
    expect Peers.arrivals[1] - Peers.arrivals[0] > 60s + usual_gap
  })
}

test "a damaged ledger counts as a query that was just left unanswered" {
  with_tool(() => {
    write_file(ledger_file(), each("", "\0\0\0\0", "not a ledger"))
    expect (time_to_first_query() - (60s + usual_gap)).abs() < 200ms
  })
}

// ## Announcing a wait

test "a wait is announced as it begins if it's more than 10 s beyond the usual gap" {
  cause = "the historian is throttling queries: it replied with status 429"
  (length, notice) = each((13s, ""), (14s, "fouling: waiting 14s, because {cause}\n"[..]))
  with_tool(() => {
    backfill = throttled_backfill(length)
    expect backfill.stderr() == notice
    expect backfill.wait_for_exit(5m) == 0 and backfill.stderr() == notice
  })
}

test "a later backfill announces what it's waiting for" {
  with_tool(() => {
    notice = match each("throttled", "unanswered", "damaged") {
      "throttled" => {
        throttled_backfill(20s).signal(:kill)
        "waiting 18s, because the historian is throttling queries"
      }
      "unanswered" => {
        leave_unanswered()
        "waiting 63s, because an earlier backfill left a query unanswered"
      }
      else => {
        write_file(ledger_file(), "")
        "waiting 64s, because the state folder was damaged, so a query may have been left unanswered"
      }
    }

    backfill = start_command(command())
    wait(1s)
    expect backfill.stderr() == "fouling: {notice}\n"
    expect backfill.wait_for_exit(5m) == 0 and backfill.stderr() == "fouling: {notice}\n"
  })
}

test "the wait after giving up on another run is announced too" {
  with_tool(() => {
    Peers.replies["c"] = FakeResponse { status: 429, headers: [("retry-after", "90")] }
    write_file("out.csv", header + skipped("z") + skipped("c"))
    result = run_command(command())
    expect result.exit_code == 0 and result.stderr.count("waiting 90s") == 8
  })
}

test "a long usual gap isn't announced" {
  with_tool(() => {
    result = run_command(command(march.replace("10s", "3m")))
    expect result.exit_code == 0 and result.stderr == ""
  })
}
