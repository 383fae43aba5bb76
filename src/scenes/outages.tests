// An outage refuses nothing, and a run that's missing or malformed is refused once the historian is
// seen to be up.
import server/scenarios {
  Behavior, CommandResult, FakeResponse, Peers, becomes_true, read_file, run_command, set_peer,
  set_peer_behavior, start_command, write_file,
}
import ../main { with_tool }
import ../samples { record, record_with }
import ./fake_historian { FakeHistorian, Outage, is_within_limit, list_runs, serve }
import ./four_runs { all_rows, header, row_a, row_b, row_c, row_z, skipped }
import ./tool { command, keeping, kept_lines, result_for, statuses }

with scenarios, Peers = FakeHistorian {}

// A record whose two readings both have this for their volume.
fn record_with_volumes(volume: Str) -> Text {
  record_with(`[{"time_s":10,"volume_l":?},{"time_s":20,"volume_l":?}]`.replace("?", volume))
}

fn stop_after_rows(count: Int) {
  backfill = start_command(command())
  expect becomes_true(1h, () => backfill.stdout().lines().size == count)
  backfill.signal(:kill)
}

// ## Outages

test "an outage stops the backfill, and refuses nothing" {
  with_tool(() => {
    set_peer_behavior("historian", Behavior { path: "/readings", response: :status(503) })
    expect run_command(command()) == CommandResult {
      exit_code: 3,
      stderr: """
        fouling: waiting 16s, because a query failed: it replied with status 503
        fouling: waiting 32s, because a query failed: it replied with status 503
        fouling: waiting 60s, because a query failed: it replied with status 503
        fouling: can't use the historian: at run z: it replied with status 503, after 8 tries

        """,
    }

    expect read_file("out.csv") == header

    set_peer("historian", :ok)
    expect run_command(command()).exit_code == 0 and read_file("out.csv") == all_rows
  })
}

test "an error page in place of the readings refuses nothing, though runs can be listed" {
  not_a_record = "its reply isn't a run's record"
  may_be_down =
    "it has no readings for this run, and gave none for any other (3 tried), so it may be down"
  (status, page, reason) = each(
    (200, "<html>down</html>", not_a_record),
    (200, `{"error":"down"}`, not_a_record),
    (200, "", not_a_record),
    (200, `{"error":"down","readings":[]}`, may_be_down),
    (200, `{"temperature_c":20,"pressure_kpa":200,"error":"archive offline"}`, may_be_down),
    (200, `{"temperature_c":20,"pressure_kpa":200,"readings":null}`, may_be_down),
    (200, `{"temperature_c":20,"pressure_kpa":200,"readings":[]}`, may_be_down),
    (404, "<html>down</html>", may_be_down),
  )
  outage = Behavior { path: "/readings", response: :status(status), body: "{page}" }
  with_tool(() => {
    set_peer_behavior("historian", outage)
    expect run_command(command()) == CommandResult {
      exit_code: 3,
      stderr: "fouling: can't use the historian: at run z: {reason}\n",
    }

    expect read_file("out.csv") == header

    set_peer("historian", :ok)
    expect run_command(command()).exit_code == 0 and read_file("out.csv") == all_rows
  })
}

test "an outage that's reported inside the readings leaves no row and no kept line" {
  body: Text = each(
    `{"readings":[{"error":"archive offline"}]}`,
    record_with(each(`[{"error":"archive offline"}]`, `["unavailable"]`, `[{}]`)),
    record_with_volumes(each("null", "NaN", `"NaN"`, `"I/O Timeout"`)),
  )
  with_tool(() => {
    list_runs(3, [0, 1, 2])
    Peers.outage = Outage { first: 0, count: 100, reply: FakeResponse { body } }
    expect run_command(keeping()).exit_code == 3
    expect read_file("out.csv") == header and read_file("kept.jsonl") == ""

    Peers.outage = none
    expect run_command(keeping()).exit_code == 0
    expect statuses() == ["ok", "ok", "ok"] and kept_lines().size == 3
  })
}

test "no outage of the readings changes a result, wherever it starts and ends" {
  set_time_limit(120s)
  reply = each(
    FakeResponse { status: 404 },
    FakeResponse { body: "<html>down</html>" },
    FakeResponse { body: `{"readings":null}` },
    FakeResponse { body: record([]) },
    FakeResponse { body: record_with_volumes(each("null", `"NaN"`)) },
  )
  with_tool(() => {
    Peers.outage = Outage { first: each(0..6), count: each(1, 2, 3, 4, 5, 100), reply }
    _ = run_command(command())
    Peers.outage = none
    expect run_command(command()).exit_code == 0
    expect read_file("out.csv") == all_rows and is_within_limit()
  })
}

test "an outage refuses nothing though some runs have an index, and says how many were tried" {
  with_tool(() => {
    list_runs(100, [0, 1, 2, 3, 4])
    stop_after_rows(5)
    Peers.replies = Map()
    result = run_command(command())
    expect result.exit_code == 3 and result.stderr.contains("any other (9 tried)")
    expect Peers.fetched[5..].join(" ") == "r5 r4 r99 r87 r75 r62 r50 r38 r25 r13 r5"
    expect statuses() == List<Text>.filled(5, "ok")
  })
}

// ## Missing runs

test "a finished run can show that a new one is missing" {
  with_tool(() => {
    old_rows = "{header}{row_z}{row_b}{row_c}"
    write_file("out.csv", old_rows)
    expect run_command(command()).exit_code == 0 and read_file("out.csv") == "{old_rows}{row_a}"
    expect Peers.fetched == ["a", "c", "a"]
  })
}

test "a skipped run that can't be served doesn't hold up a missing one" {
  with_tool(() => {
    Peers.replies["c"] = FakeResponse { status: each(403, 500) }
    old_rows = header + skipped("c") + each(row_z, skipped("z"))
    write_file("out.csv", old_rows)
    expect run_command(command()).exit_code == 0
    expect read_file("out.csv") == "{old_rows}{row_a}{row_b}" and is_within_limit()
  })
}

type Status = Int where 200 <= it <= 599

test "whatever a later run is answered with, the runs before it get their results" (
  status: Status,
) {
  set_time_limit(120s)
  with_tool(() => {
    Peers.replies["c"] = FakeResponse { status: each(status, 0) }  // With 0, there's no reply.
    old_rows = header + each(row_z, skipped("z"))
    write_file("out.csv", old_rows)
    _ = run_command(command())
    rows = read_file("out.csv") else panic("there are no results")
    expect rows.starts_with("{old_rows}{row_a}{row_b}") and is_within_limit()
  })
}

test "runs are refused as missing though only the oldest few have readings" {
  set_time_limit(120s)
  with_tool(() => {
    list_runs(100, [0, 1, 2, 3, 4])
    if each(false, true) { stop_after_rows(5) }
    expect run_command(command()).exit_code == 0 and is_within_limit()
    expect statuses() == List<Text>.filled(5, "ok") + List<Text>.filled(95, "refused")
  })
}

type RunNumber = Int where 0 <= it < 30
type FewRuns = List<RunNumber> where it.size <= 3

test "once a run has an index, a working historian is never called down" (
  indexed: RunNumber,
  others: FewRuns,
) {
  set_time_limit(120s)
  with_tool(() => {
    served = [Int(indexed)] + others.map(number => Int(number))
    list_runs(30, served)
    write_file("out.csv", header + row_z.replace("z,", "r{indexed},"))
    expect run_command(command()).exit_code == 0

    rest = List.filled_by(30, i => i).filter(i => i != indexed)
    expected: List<Text> = rest.map(i => if served.has(i) { "ok" } else { "refused" })
    expect statuses()[1..] == expected
  })
}

// ## Records with no usable reading

test "a run with no usable reading is refused for its own fault while others are served" {
  (volume, reason) = each(
    ("null", "its record is malformed: readings[0].volume_l is null"),
    (`"NaN"`, "reading 1 has a time or a volume that is negative or out of range"),
  )
  with_tool(() => {
    list_runs(3, [0, 2])
    serve("r1", record_with_volumes(volume))
    result = run_command(command())
    expect result.exit_code == 0 and result.stdout.contains("r1: refused: {reason}\n")
    expect statuses() == ["ok", "refused", "ok"]
  })
}

test "one usable reading is enough to refuse the only run" {
  body = record_with(`[{"time_s":72,"volume_l":1},{"time_s":148,"volume_l":null}]`)
  with_tool(() => {
    expect result_for(body) == "refused,,,,,,its record is malformed: readings[1].volume_l is null"
  })
}
