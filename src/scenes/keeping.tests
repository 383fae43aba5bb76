// A backfill with --keep gives each run one line in the kept file, before its row.
import sim
import tasks
import server/scenarios {
  CommandResult, Peers, peer_address, read_file, read_file_bytes, run_command, set_disk_fault,
  start_command, wait, write_file,
}
import ../main { with_tool }
import ../samples { good, good_record, kept_line, reading, record }
import ./fake_historian { FakeHistorian, is_within_limit, list_runs, serve }
import ./four_runs {
  all_lines, all_rows, header, line_z, record_b, row_a, row_b, row_c, row_z, skipped,
}
import ./tool { Seconds, command, command_into, keeping, kept_lines, plot_run }

with scenarios, Peers = FakeHistorian {}

test "keeping changes no result, no message and no query" {
  with_tool(() => {
    plain = run_command(command_into("plain.csv"))
    fetched = replace(edit Peers.fetched, [])
    expect run_command(keeping()) == plain and Peers.fetched == fetched
    expect read_file("out.csv") == all_rows and read_file("kept.jsonl") == all_lines
  })
}

test "runs of every kind are judged from their lines as they were from the historian" {
  tenths = good().map(item => reading(item.seconds, item.liters * 0.1))
  records = [
    good_record,
    record_b,
    good_record.replace(`"volume_l":5`, `"volume_l":NaN`),
    record(tenths, celsius: 20.1),
  ]
  with_tool(() => {
    list_runs(5, [])
    for i, body in records { serve("r{i}", body) }

    expect run_command(keeping()).exit_code == 0
    expect kept_lines().map(line => line.contains(`"refused"`)) == [false, false, true, false, true]
    expect kept_lines()[3].contains(records[3][1..]) and records[3].contains("0.30000000000000004")
    expect read_file("out.csv") == run_command("reassess --keep kept.jsonl").stdout

    count = Peers.arrivals.size
    expect run_command(keeping("new.csv", "--min-points 13")).exit_code == 0
    expect read_file("new.csv") == run_command("reassess --keep kept.jsonl --min-points 13").stdout
    expect read_file("new.csv") != read_file("out.csv")
    expect Peers.arrivals.size == count + 1 and kept_lines().size == 5
  })
}

test "a reading that's \"NaN\" in quotes is judged from its line as it was from the historian" {
  with_tool(() => {
    serve("z", good_record.replace(`"volume_l":5`, `"volume_l":"NaN"`))
    expect run_command(keeping()).exit_code == 0
    expect read_file("out.csv") == run_command("reassess --keep kept.jsonl").stdout
  })
}

test "runs that have rows are fetched and kept, unless they were skipped" {
  with_tool(() => {
    list_runs(4, [0, 1, 2, 3])
    write_file("out.csv", header + skipped("r3"))
    expect run_command(command()).exit_code == 0
    rows = read_file("out.csv")

    Peers.fetched = []
    expect run_command(keeping())
      == CommandResult { stdout: "r0: kept\nr1: kept\nr2: kept\ndone: 0 indexed, 0 refused\n" }
    expect run_command(keeping()) == CommandResult { stdout: "done: 0 indexed, 0 refused\n" }
    expect Peers.fetched == ["r0", "r1", "r2"] and kept_lines().size == 3
    expect read_file("out.csv") == rows and is_within_limit()
  })
}

test "a run that has a row is kept in its turn, among those that have none" {
  with_tool(() => {
    write_file("out.csv", "{header}{row_c}{row_a}")
    expect run_command(keeping()).stdout == """
      z: 2.000000 s/L2
      a: kept
      b: refused: reading 3 has a time that doesn't increase
      c: kept
      done: 1 indexed, 1 refused

      """
    expect read_file("out.csv") == "{header}{row_c}{row_a}{row_z}{row_b}"
    expect read_file("kept.jsonl") == all_lines
  })
}

test "kept readings are no evidence that the historian is up" {
  with_tool(() => {
    list_runs(3, [0, 1, 2])
    expect run_command(keeping()).exit_code == 0
    (rows, lines) = (read_file("out.csv"), read_file("kept.jsonl"))

    list_runs(4, [])
    Peers.replies = Map()
    file = each("out.csv", "new.csv")
    expect run_command(keeping(file)).exit_code == 3
    expect read_file(file) == rows and read_file("kept.jsonl") == lines
  })
}

test "nothing is added if the list gives a kept run another start" {
  line = kept_line("c", each("2024-03-20T08:00:00.000001Z", "2023-03-20T08:00:00Z"))
  rows = header + each("", row_c, skipped("c"))
  with_tool(() => {
    write_file("kept.jsonl", line)
    write_file("out.csv", rows)
    result = run_command(keeping())
    expect result.exit_code == 4
      and result.stderr.contains("another historian's, since it has run c ")
    expect read_file("kept.jsonl") == line and read_file("out.csv") == rows
    expect Peers.fetched.is_empty()
  })
}

// ## Faults and overlaps

fn run_ids(rows: Str) -> List<Text> { rows.lines().map(row => copy row.cut(',').0) }

test "whatever fails, no row comes before its line, and a rerun ends with one line for each run" {
  set_time_limit(120s)
  old_rows = header + each("", row_b)
  with_tool(() => {
    write_file("out.csv", old_rows)
    _ = simulate(() => run_command(keeping()))

    kept = run_ids(run_command("reassess --keep kept.jsonl").stdout)
    rows = read_file_bytes("out.csv") else panic("there are no results")
    for row in [row_z, row_a, row_b, row_c] {
      if rows.contains(row) and not old_rows.contains(row) { expect kept.has(row.cut(',').0) }
    }

    expect run_command(keeping()).exit_code == 0 and read_file("kept.jsonl") == all_lines
    expect read_file("out.csv")?.lines().sorted() == all_rows.lines().sorted()
    expect is_within_limit()
  })
}

type Kills = List<Seconds> where it.size <= 6

test "however often it's killed, a backfill ends with one line for each run" (kills: Kills) {
  set_time_limit(120s)
  with_tool(() => {
    set_disk_fault(:slow(100ms))  // So a kill may come between any two file operations.
    for seconds in kills {
      backfill = start_command(keeping())
      if backfill.wait_for_exit(seconds * 1s + Sim.below(1000) * 1ms) is none {
        backfill.signal(:kill)
      }
    }

    expect run_command(keeping()).exit_code == 0 and is_within_limit()
    expect read_file("kept.jsonl") == all_lines and read_file("out.csv") == all_rows
  })
}

test "of two backfills that keep in one file, one gives way" {
  other = peer_address("other")
  with_tool(() => {
    commands = [keeping("a.csv"), keeping("b.csv").replace(peer_address("historian"), other)]
    outcomes = simulate(only: [], () => tasks.map_index(2, i => run_command(commands[i])))
    expect outcomes.map(outcome => outcome.exit_code).sorted() == [0, 4]
    expect outcomes.any(outcome => outcome.stderr.contains("kept file: another backfill is using"))
    expect read_file("kept.jsonl") == all_lines
  })
}

test "a line that another backfill adds while the file is being opened isn't repeated" {
  set_time_limit(120s)
  with_tool(() => {
    operation = each(1..=130)
    (outcome, has_added) = sim.pause_at_file_operation(
      operation,
      1m,
      () => run_command(keeping()),
      _ => {
        if not Peers.arrivals.is_empty() { return false }
        write_file("kept.jsonl", line_z)
        true
      },
    )

    // So no operation before the first query was left out.
    if operation == 130 { expect has_added != true }
    expect outcome.exit_code is 0 | 4
    expect run_command(keeping()).exit_code == 0 and read_file("kept.jsonl") == all_lines
  })
}

test "reassess and plot work at any moment of a backfill, and don't get in its way" {
  set_time_limit(120s)
  with_tool(() => {
    write_file("kept.jsonl", all_lines[..30])
    set_disk_fault(:slow(100ms))
    backfill = start_command(keeping())
    var sizes = Set<Int>()
    while backfill.exit_code() is none {
      result = run_command("reassess --keep kept.jsonl")
      expect result.exit_code == 0 and result.stderr == "" and all_rows.starts_with(result.stdout)
      sizes.add(result.stdout.lines().size)
      if result.stdout.contains(row_z) { expect plot_run("z").stdout == "z: 2.000000 s/L2\n" }
      wait(50ms)
    }

    expect backfill.exit_code() == 0 and read_file("kept.jsonl") == all_lines and sizes.size == 5
  })
}
