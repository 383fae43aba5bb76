// `reassess` prints a results file for the kept runs.
import server/scenarios { CommandResult, Peers, run_command }
import ../main { with_kept_file }
import ../samples { good, kept_line, reading, record, with_heights }
import ./fake_historian { FakeHistorian }
import ./four_runs { header, six_lines }

with scenarios, Peers = FakeHistorian {}

test "reassess prints a row for each kept run, oldest first" {
  with_kept_file(six_lines, () => {
    expect run_command("reassess --keep kept.jsonl") == CommandResult {
      stdout: header + """
        "'=1,2","2024-02-29T12:00:00.000Z","refused","","","","","","10 readings are needed after the first 60s, and it has 5"
        z,2024-03-01T08:00:00.000Z,ok,2.000000,1.000000,12,72,1128,
        bad,2024-03-02T08:00:00.000Z,refused,,,,,,reading 3 has a time that doesn't increase
        bend,2024-03-02T08:00:00.000Z,ok,3.000000,1.000000,11,112,1032,
        w,2024-03-05T23:59:59.000Z,ok,1.154809,1.000000,12,72,1128,
        m,2024-03-06T00:00:00.000Z,refused,,,,,,the historian has no readings for it

        """,
    }
  })
}

test "reassess goes by the engineer's days and criteria" {
  options = "--from 2024-03-02 --to 2024-03-05 --transient 200s --min-points 9 --min-r2 0.7"
  with_kept_file(six_lines, () => {
    expect run_command("reassess --keep kept.jsonl {options}") == CommandResult {
      stdout: header + """
        bad,2024-03-02T08:00:00.000Z,refused,,,,,,reading 3 has a time that doesn't increase
        bend,2024-03-02T08:00:00.000Z,ok,6.972028,0.700599,12,248,2505,
        w,2024-03-05T23:59:59.000Z,ok,1.154809,1.000000,10,228,1128,

        """,
    }
  })
}

test "reassess takes either day without the other" {
  (option, ids) = each(
    ("--from 2024-03-05", "run w m"),
    ("--to 2024-03-01", `run "'=1 z`),
    ("--to 2020-01-01", "run"),
  )
  with_kept_file(six_lines, () => {
    rows = run_command("reassess --keep kept.jsonl {option}").stdout
    expect rows.lines().map(row => row.cut(',').0).join(" ") == ids
  })
}

// Keeps these ids and records with one start, so they come out in order of id. Returns their rows
// without that start.
fn reassessed(runs: [(Str, Text)], options: Str = "") -> List<Text> {
  start = "2024-03-01T08:00:00.000Z"
  var rows = List<Text>()
  with_kept_file(runs.map(((id, body)) => kept_line(id, start, body)).join(""), () => {
    result = run_command("reassess --keep kept.jsonl {options}")
    expect result.exit_code == 0 and result.stdout.starts_with(header)
    rows = result.stdout.lines()[1..].map(row => row.replace("{start},", ""))
  })

  rows
}

test "reassess indexes a run at 0 °C, and gives each refused run its own reason" {
  stuck = [reading(72.0, 1.0), reading(148.0, 2.0), reading(228.0, 2.0)]
  expect reassessed([
    ("ice", record(good(), celsius: 0.0)),
    ("hot", record(good(), celsius: 100.5)),
    ("shut", record(good(), kilopascals: 0.0)),
    ("minus", record([reading(72.0, 1.0), reading(148.0, -2.0)])),
    ("stuck", record(stuck, celsius: 101.0)),
    ("leak", record(with_heights(List.filled_by(12, i => 100 - i)))),
    ("zigzag", record(with_heights(List.filled_by(12, i => 100 + 2 * (i % 2))))),
  ])
    == [
      "hot,refused,,,,,,the temperature isn't from 0 to 100 C",
      "ice,ok,1.121485,1.000000,12,72,1128,",
      `leak,refused,,,,,,"t/V falls across the longest linear region, so the index would be negative"`,
      "minus,refused,,,,,,reading 2 has a time or a volume that is negative or out of range",
      `shut,refused,,,,,,"the pressure is zero, negative or out of range"`,
      "stuck,refused,,,,,,reading 3 has a volume that doesn't increase",
      "zigzag,refused,,,,,,no region of 10 or more points fits a line with R2 of at least 0.99",
    ]
}

test "the earlier of two equal regions gives the index, and a level line gives zero" {
  tie = record(with_heights([10, 11, 12, 50, 53, 56]))
  level = record(with_heights([30, 30, 30, 30]))
  expect reassessed([("tie", tie), ("level", level)], "--transient 0s --min-points 3")
    == ["level,ok,0.000000,1.000000,4,30,120,", "tie,ok,1.000000,1.000000,3,10,36,"]
}
