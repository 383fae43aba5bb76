// A backfill gives each run one row, whatever is in the results file already and whatever fails.
import sim
import tasks
import server/scenarios {
  CommandResult, Peers, count_files_containing, read_file, read_file_bytes, run_command, set_peer,
  write_file,
}
import ../main { with_tool }
import ../samples { good, good_record, reading, record, with_heights }
import ./fake_historian { FakeHistorian, is_within_limit, serve }
import ./four_runs { all_rows, header, row_a, row_b, row_c, row_z, skipped }
import ./tool { command, ledger_file, march, result_for }

with scenarios, Peers = FakeHistorian {}

test "each run gets one result, oldest first, within the request limit" {
  with_tool(() => {
    expect run_command(command()) == CommandResult {
      stdout: """
        z: 2.000000 s/L2
        a: refused: the historian has no readings for it
        b: refused: reading 3 has a time that doesn't increase
        c: 1.154809 s/L2
        done: 2 indexed, 2 refused

        """,
    }

    expect read_file("out.csv") == all_rows and is_within_limit()
  })
}

test "the token is sent if there is one, and isn't kept" {
  with_tool(["HISTORIAN_TOKEN=placeholder-token"], () => {
    expect run_command(command()).exit_code == 0 and Peers.token == "Bearer placeholder-token"
    expect read_file_bytes(ledger_file()) is not none
    expect count_files_containing("placeholder-token") == 0
  })
}

// ## What a row says

test "the engineer chooses what counts as a linear region" {
  (options, result) = each(
    ("--transient 0s", "ok,2.000000,1.000000,11,42,682,"),
    ("--transient 5m --min-points 5", "ok,2.000000,1.000000,6,312,682,"),
    (
      "--min-points 11",
      "refused,,,,,,\"11 readings are needed after the first 60s, and it has 10\"",
    ),
  )
  early = record([reading(0.0, 0.0)] + with_heights(List.filled_by(11, i => 42 + 2 * i)))
  with_tool(() => { expect result_for(early, options) == result })
}

// The slopes and the values of R² are from Python's statistics module.
test "--min-r2 decides the region, and the row has that region's own R²" {
  bent = record(with_heights([100, 111, 119, 131, 140, 149, 161, 170, 179, 191, 215, 260]))
  (options, result) = each(
    ("--min-r2 0.9", "ok,12.384615,0.933763,12,100,3120,"),
    ("--min-r2 0.98", "ok,10.672727,0.987473,11,100,2365,"),
    ("", "ok,9.993939,0.999164,10,100,1910,"),
    (
      "--min-r2 0.9999",
      "refused,,,,,,no region of 10 or more points fits a line with R2 of at least 0.9999",
    ),
  )
  with_tool(() => { expect result_for(bent, options) == result })
}

test "a refusal's row says what's wrong with the run" {
  (body, reason) = each(
    (
      record([reading(-100.0, -1.0)]),
      "reading 1 has a time or a volume that is negative or out of range",
    ),
    (
      record([reading(100.0, 1.0), reading(101.0, 1.0)]),
      "reading 2 has a volume that doesn't increase",
    ),
    (record(good(), celsius: 101.0), "the temperature isn't from 0 to 100 C"),
    (record(good(), kilopascals: 0.0), `"the pressure is zero, negative or out of range"`),
    (
      record(with_heights(List.filled_by(12, i => 200 - i))),
      `"t/V falls across the longest linear region, so the index would be negative"`,
    ),
  )
  with_tool(() => { expect result_for(body) == "refused,,,,,,{reason}" })
}

test "an address without quotes is skipped, and a field whose end is unclear stops the backfill" {
  (source, exit_code, rows) =
    each(("http://plc/1", 0, row_z), ("plc/1", 0, row_z), ("//plc/1", 3, ""))
  with_tool(() => {
    serve("z", "\{\n\"source\": {source},\n{good_record[1..]}")
    expect run_command(command(march.replace("03-31", "03-01"))).exit_code == exit_code
    expect read_file("out.csv") == header + rows
  })
}

// ## Reruns

test "a rerun fetches only the runs that have no result" {
  with_tool(() => {
    write_file("out.csv", "{header}{row_z}{row_a}")
    expect run_command(command()).exit_code == 0
    expect run_command(command()) == CommandResult { stdout: "done: 0 indexed, 0 refused\n" }
    expect Peers.fetched == ["b", "c"] and read_file("out.csv") == all_rows and is_within_limit()
  })
}

test "a run that the engineer has marked as skipped isn't asked for" {
  with_tool(() => {
    old_rows = header + skipped("z")
    write_file("out.csv", old_rows)
    expect run_command(command()).exit_code == 0 and not Peers.fetched.has("z")
    expect read_file("out.csv") == "{old_rows}{row_a}{row_b}{row_c}"
  })
}

test "a rerun with an earlier start adds the earlier runs" {
  with_tool(() => {
    expect run_command(command(march.replace("03-01", "03-20"))).exit_code == 0
    expect run_command(command()).exit_code == 0
    expect read_file("out.csv") == "{header}{row_c}{row_z}{row_a}{row_b}"
  })
}

// ## The results file

test "a last row that an editor saved with no line ending is kept" {
  last = each(skipped("z"), row_z).trim_suffix("\n")
  with_tool(() => {
    write_file("out.csv", "{header}{last}")
    expect run_command(command(march.replace("03-01", "03-20"))).exit_code == 0
    expect read_file("out.csv") == "{header}{last}\n{row_c}"
  })
}

test "a row that may be torn is reported as it's dropped, and its run is done again" {
  with_tool(() => {
    write_file("out.csv", "{header}{row_z}{row_a[..50]}")
    result = run_command(command())
    expect result.stderr == "fouling: dropping an unfinished last row: \"{row_a[..50]}\"\n"
    expect result.exit_code == 0 and read_file("out.csv") == all_rows
  })
}

test "some other file isn't written to" {
  with_tool(() => {
    write_file("out.csv", "my notes\n")
    expect run_command(command()) == CommandResult {
      exit_code: 4,
      stderr: "fouling: --out isn't a results file, or is damaged at line 1\n",
    }

    expect read_file("out.csv") == "my notes\n" and Peers.arrivals.is_empty()
  })
}

test "a results file that can't be made is reported before any query" {
  with_tool(() => {
    result = run_command(command().replace("out.csv", "nowhere/out.csv"))
    expect result.exit_code == 4 and result.stderr.starts_with("fouling: can't save results: ")
    expect Peers.arrivals.is_empty()
  })
}

// ## Faults and overlaps

test "whatever fails, a rerun ends with one right result for each run, within the limit" {
  set_time_limit(120s)
  with_tool(() => {
    _ = simulate(() => run_command(command()))
    expect run_command(command()).exit_code == 0
    expect read_file("out.csv") == all_rows and is_within_limit()
  })
}

test "a historian that fails often changes no result" {
  with_tool(() => {
    set_peer("historian", :flaky(40))
    _ = simulate(only: [], () => run_command(command()))
    set_peer("historian", :ok)
    expect run_command(command()).exit_code == 0 and read_file("out.csv") == all_rows
  })
}

test "of two backfills into one file, one gives way" {
  with_tool(() => {
    outcomes = simulate(only: [], () => tasks.map_index(2, _ => run_command(command())))
    expect outcomes.map(outcome => outcome.exit_code).sorted() == [0, 4]
    expect outcomes.any(outcome => outcome.stderr.contains("another backfill is using"))
    expect read_file("out.csv") == all_rows and is_within_limit()
  })
}

test "a row that another backfill adds while the file is being opened isn't repeated" {
  set_time_limit(120s)
  with_tool(() => {
    operation = each(1..=100)
    (outcome, has_added) = sim.pause_at_file_operation(
      operation,
      1m,
      () => run_command(command()),
      _ => {
        if not Peers.arrivals.is_empty() { return false }
        write_file("out.csv", "{header}{row_z}")
        true
      },
    )

    // So no operation before the first query was left out.
    if operation == 100 { expect has_added != true }
    expect outcome.exit_code is 0 | 4
    expect run_command(command()).exit_code == 0 and read_file("out.csv") == all_rows
  })
}
