// What each command makes of a kept file that's torn, damaged or saved by an editor.
import server/scenarios { CommandResult, Peers, read_file, run_command, write_file }
import ../main { with_kept_file, with_tool }
import ./fake_historian { FakeHistorian, list_runs }
import ./four_runs { all_lines, all_rows, header, line_a, line_c, line_z, row_z }
import ./tool { command, keeping, plot_run, statuses }

with scenarios, Peers = FakeHistorian {}

// ## Torn lines

test "reassess passes over a torn last line" {
  with_kept_file(line_z + line_c[..150], () => {
    expect run_command("reassess --keep kept.jsonl") == CommandResult { stdout: header + row_z }
  })
}

test "a torn last line is dropped with a notice, and its run is fetched again" {
  with_tool(() => {
    write_file("kept.jsonl", all_lines[..all_lines.size - 30])
    result = run_command(keeping())
    expect result.stderr == "fouling: dropping an unfinished last line of the kept file: line 4\n"
    expect result.exit_code == 0 and Peers.fetched == ["c"]
    expect read_file("kept.jsonl") == all_lines and read_file("out.csv") == all_rows
  })
}

// ## Damage

test "a kept file that's missing or damaged gives no output" {
  (file, reason) = each(
    ("kept.jsonl", "line 3 repeats run z"),
    ("absent.jsonl", `"absent.jsonl": no such file or folder`),
  )
  with_kept_file(line_z + line_a + line_z, () => {
    expect run_command("{each("reassess", "plot --run a --out a.svg")} --keep {file}")
      == CommandResult { exit_code: 4, stderr: "fouling: can't use the kept file: {reason}\n" }
    expect read_file("absent.jsonl") is none and read_file("a.svg") is none
  })
}

test "a kept file that can't be used is reported before any query" {
  damaged = "{line_z}notes\n{line_a}"
  (file, reason) = each(
    ("kept.jsonl", "it's damaged at line 2"),
    ("absent/kept.jsonl", `"absent/kept.jsonl": no such file or folder`),
    ("./out.csv", "it's the results file too"),
  )
  with_tool(() => {
    write_file("kept.jsonl", damaged)
    expect run_command("{command()} --keep {file}")
      == CommandResult { exit_code: 4, stderr: "fouling: can't use the kept file: {reason}\n" }
    expect read_file("kept.jsonl") == damaged and Peers.arrivals.is_empty()
  })
}

// ## Byte-order marks

test "a byte-order mark on an empty first line is passed over" {
  empty_line = "\u{feff}{each("\r\n", " \t\n")}"
  with_kept_file(empty_line + all_lines.replace("\n", "\r\n"), () => {
    expect run_command("reassess --keep kept.jsonl") == CommandResult { stdout: all_rows }
    expect plot_run("c") == CommandResult { stdout: "c: 1.154809 s/L2\n" }
  })
}

test "damage after a byte-order mark is reported with its own line" {
  with_kept_file("\u{feff}\nnot a run\n{line_z}", () => {
    expect run_command("reassess --keep kept.jsonl") == CommandResult {
      exit_code: 4,
      stderr: "fouling: can't use the kept file: it's damaged at line 2\n",
    }
  })
}

test "a backfill adds to a kept file that has only a byte-order mark" {
  with_tool(() => {
    list_runs(2, [0, 1])
    write_file("kept.jsonl", "\u{feff}")
    expect run_command("reassess --keep kept.jsonl") == CommandResult { stdout: header }
    expect run_command(keeping()).exit_code == 0 and statuses() == ["ok", "ok"]
    expect run_command("reassess --keep kept.jsonl").stdout == read_file("out.csv")
  })
}
