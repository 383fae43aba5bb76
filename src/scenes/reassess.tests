// `reassess` prints a results file for the kept runs.
import server/scenarios { CommandResult, Peers, run_command }
import ../main { with_kept_file }
import ./fake_historian { FakeHistorian }
import ./four_runs { header, six_lines }

with scenarios, Peers = FakeHistorian {}

test "reassess prints a row for each kept run, oldest first" {
  with_kept_file(six_lines, () => {
    expect run_command("reassess --keep kept.jsonl") == CommandResult {
      stdout: header + """
        "'=1,2","2024-02-29T12:00:00.000Z","refused","","","","","","10 readings are needed after the first 60s, and it has 5"
        z,2024-03-01T08:00:00.000Z,ok,2.000000,1.000000,12,72,1128,
        bad,2024-03-02T08:00:00.000Z,refused,,,,,,reading 3 has a time that doesn't increase
        bend,2024-03-02T08:00:00.000Z,ok,3.000000,1.000000,11,112,1032,
        w,2024-03-05T23:59:59.000Z,ok,1.154809,1.000000,12,72,1128,
        m,2024-03-06T00:00:00.000Z,refused,,,,,,the historian has no readings for it

        """,
    }
  })
}

test "reassess goes by the engineer's days and criteria" {
  options = "--from 2024-03-02 --to 2024-03-05 --transient 200s --min-points 9 --min-r2 0.7"
  with_kept_file(six_lines, () => {
    expect run_command("reassess --keep kept.jsonl {options}") == CommandResult {
      stdout: header + """
        bad,2024-03-02T08:00:00.000Z,refused,,,,,,reading 3 has a time that doesn't increase
        bend,2024-03-02T08:00:00.000Z,ok,6.972028,0.700599,12,248,2505,
        w,2024-03-05T23:59:59.000Z,ok,1.154809,1.000000,10,228,1128,

        """,
    }
  })
}

test "reassess takes either day without the other" {
  (option, ids) = each(
    ("--from 2024-03-05", "run w m"),
    ("--to 2024-03-01", `run "'=1 z`),
    ("--to 2020-01-01", "run"),
  )
  with_kept_file(six_lines, () => {
    rows = run_command("reassess --keep kept.jsonl {option}").stdout
    expect rows.lines().map(row => row.cut(',').0).join(" ") == ids
  })
}
