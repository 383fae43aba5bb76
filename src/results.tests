import system { FakeDisk }
import ./fouling { Criteria }
import ./outcomes { outcome_of }
import ./readings { Reading }
import ./region { Quality }
import ./runs { RunId }
import ./samples { good, listed_run, run_of, usual }

with Fs, Disk, FileInfo, FileControl = FakeDisk.new()

const refused_a = "a,2024-03-01T08:00:00.000Z,refused,,,,,,no good\n"
const refused_b = "b,2024-03-01T08:00:00.000Z,refused,,,,,,no good\n"

fn refuse(id: RunId, reason: Str = "no good") {
  var results = Results.open("out.csv")
  results.record(listed_run(id), :refused(reason))
}

fn finished_ids() -> List<Text> { Results.open("out.csv").finished.keys() }

test "an index is written with the region that it came from" {
  items = [1.0, 2.0, 3.0].map(v => Reading { seconds: v * (40.0 + 2.5 * v), liters: v })
  criteria = Criteria { transient: 0s, quality: Quality { min_points: 3, min_r_squared: 0.99 } }
  index = fouling.assess(run_of(items, kilopascals: 100.0), criteria)
  expect row(listed_run("a"), :indexed(index))
    == "a,2024-03-01T08:00:00.000Z,ok,1.250000,1.000000,3,42.5,142.5,\n"
}

test "rows are added below one header, and are known when the file is opened again" {
  refuse("a")
  refuse("b")
  expect io.read_text("out.csv") == "{header}\n{refused_a}{refused_b}"
  expect finished_ids() == ["a", "b"]
}

test "any id reads back, whatever the reason beside it" (id: RunId, reason: Text) {
  refuse(id, reason)
  expect finished_ids() == [id]
}

test "an id that a spreadsheet would misread reads back" {
  id: Text = each("=1+1", "'=1+1", "'", "-x", "a,\"b\"", "a;@b", " a ", "run", "\u{feff}a")
  refuse(RunId(id), "two\nlines")
  expect finished_ids() == [id]
  expect not io.read_text("out.csv").contains("\n=")
}

test "a last row that's cut off anywhere is dropped" {
  io.save("out.csv", "{header}\n{refused_a[..each(0..refused_a.size)]}")
  refuse("b")
  expect io.read_text("out.csv") == "{header}\n{refused_b}"
}

test "a last row with zeros in it is dropped" {
  io.save("out.csv", "{header}\n{refused_a}\0\0\0{refused_b[3..]}")
  expect finished_ids() == ["a"]
  expect io.read_text("out.csv") == "{header}\n{refused_a}"
}

test "a row that was left after a failed sync doesn't take later rows with it" {
  refuse("a")

  // A failed sync loses whole blocks, so this row is long enough to start a new one.
  file = io.open_to_write("out.csv")
  file.add(row(listed_run("b"), :refused("x".repeat(5000))))
  Disk.failing_syncs = 1
  expect file.sync() fails io.Error { .. }
  _ = take file

  refuse("c")
  Disk.restart(0)
  expect finished_ids() == ["a", "b", "c"]
}

test "a file that an editor has saved is still read" {
  io.save("out.csv", "\u{feff}{header}\n{refused_a}\n".replace("\n", "\r\n"))
  expect finished_ids() == ["a"]
}

// The kinds of row that a file may have, after the run's id.
table Row   | cells: Str {
  indexed   | "2024-03-01T08:00:00.000Z,ok,1.250000,1.000000,3,42.5,142.5,"
  quoted    | `"2024-03-01T08:00:00.000Z","ok","1.250000","1.000000","3","42.5","142.5",""`
  refused   | "2024-03-01T08:00:00.000Z,refused,,,,,,no good"
  skipped   | ",skipped,,,,,,"
  with_note | `,skipped,,,,,,"bad meter, see the log"`
}

test "no row is lost, however an editor ends the lines" (rows: List<Row>, is_ended: Bool) {
  ending = each("\n", "\r\n")
  lines = [copy header] + List.filled_by(rows.size, i => "run{i},{rows[i].cells}")
  io.save("out.csv", lines.join(ending) + if is_ended { ending } else { "" })
  refuse("b")

  // Nothing but its line ending shows that a refusal has all of its reason.
  may_be_torn = not is_ended and rows.last() is some(:refused)
  whole_lines = if may_be_torn { lines[..lines.size - 1] } else { lines[..] }
  expect io.read_text("out.csv").replace("\r\n", "\n") == "{whole_lines.join("\n")}\n{refused_b}"
}

test "no row that the tool writes is kept with a part cut off" {
  line = "a,{each(Row.indexed, Row.quoted, Row.refused).cells}"
  io.save("out.csv", "{header}\n{line[..each(0..line.size)]}")
  refuse("b")
  rows = csv.rows(io.read_text("out.csv"), ',')
  expect rows.size == 2 or rows[1] == csv.rows(line, ',')[0]
}

test "any other file is left as it is" {
  (contents, expected_line) = each(
    ("my notes", 1),
    ("run,started_at", 1),
    ("name,phone\nann,5", 1),
    ("{header}\n{refused_a}b,ok\n"[..], 3),
    ("{header}\n\"{refused_a}"[..], 2),
    ("{header}\na,,skipped,,,,,,bad meter, see the log"[..], 2),
    ("{header}\na,,skipped,,,,,,\rb,,skipped,,,,,,\r"[..], 2),
    ("{header}\n\0{refused_a}{refused_b}"[..], 2),
  )
  io.save("out.csv", contents)
  expect finished_ids() fails NotResults { line: expected_line }
  expect io.read_text("out.csv") == contents
}

test "a second backfill is kept out" {
  _first = Results.open("out.csv")
  expect finished_ids() fails io.Error { reason: :busy, .. }
}

test "only a run with an ok or a refused row counts as judged" {
  rows = Row.all.map(kind => "{kind.name},{kind.cells}\n").join("")
  io.save("out.csv", "{header}\n{rows}")
  expect Results.open("out.csv").judged.keys() == ["indexed", "quoted", "refused"]
}

test "a run that's below the blank counts as measured, at once and in a rerun" {
  below = outcome_of(:served(run_of(good())), Criteria { ..usual, blank: 3.0 })
  expect below is :below_blank("the blank of 3 s/L2 is more than the measured index of 2.000000", _)
  var results = Results.open("out.csv")
  results.record(listed_run("a"), below)
  results.record(listed_run("b"), :refused("no good"))
  expect results.measured.keys() == ["a"]
  _ = take results
  expect Results.open("out.csv").measured.keys() == ["a"]
}

test "any other run counts as measured only if it has an ok row" {
  rows = Row.all.map(kind => "{kind.name},{kind.cells}\n").join("")
  io.save("out.csv", "{header}\n{rows}")
  expect Results.open("out.csv").measured.keys() == ["indexed", "quoted"]
}
