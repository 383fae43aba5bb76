// These tests run the real main against a fake historian, on a simulated disk, network and clock.
import sim
import tasks
import server/scenarios {
  CommandResult, Peers, becomes_true, count_files_containing, peer_address, read_file,
  read_file_bytes, run_command, set_disk_fault, start_command, wait, write_file,
}
import ./samples { bend, good, good_record, kept_line, reading, record }
import ./scenes/fake_historian { FakeHistorian, is_within_limit, list_runs, serve }
import ./scenes/four_runs {
  all_lines, all_rows, header, line_a, line_c, line_z, no_readings, record_b, record_c, row_a,
  row_b, row_c, row_z, skipped,
}
import ./scenes/tool {
  Seconds, command, command_into, keeping, kept_lines, ledger_file, march, plot_has, plot_run,
  statuses,
}

with scenarios, Peers = FakeHistorian {}

// Plays a scene on a machine that has a historian to reach and a home folder.
pub fn with_tool(settings: [Str] = [], scene: fn()) {
  _ = peer_address("historian")  // This creates the peer.
  home: [Str] = ["HOME=/home/ann"]
  scenarios.run(main, autostart: false, settings: home + settings, scene)
}

// Plays a scene on a machine that has only this kept file, which the scene mustn't change.
pub fn with_kept_file(contents: Str, scene: fn()) {
  scenarios.run(main, autostart: false, () => {
    write_file("kept.jsonl", contents)
    scene()
    expect read_file("kept.jsonl") == contents
  })
}

test "a wrong option is reported before anything is done" {
  (right, wrong, message) = each(
    ("--limit 3", "--limit 0", "must be at least 1"),
    ("10s", "0s", "must be above 0s"),
    ("03-01", "04-01", "--from is after --to"),
    ("10s", "10s --min-points 2", "must be at least 3"),
    ("10s", "10s --min-r2 1", "must be above 0 and below 1"),
    ("10s", "10s --min-r2 NaN", "--min-r2"),
    ("10s", "10s --transient=-1s", "--transient"),
    ("http:", "ftp:", "--historian must be an http or https URL"),
  )
  with_tool(() => {
    result = run_command(command().replace(right, wrong))
    expect result.exit_code == 2 and result.stderr.contains(message)
    expect Peers.arrivals.is_empty() and read_file("out.csv") is none
  })
}

// ## Judging kept runs again

// These are out of order. Two started together, and two on either side of a midnight.
const six_lines = [
  kept_line("w", "2024-03-05T23:59:59Z", record_c),
  line_z,
  kept_line("m", "2024-03-06T00:00:00Z", no_readings),
  kept_line("bend", "2024-03-02T08:00:00Z", record(bend())),
  kept_line("bad", "2024-03-02T08:00:00Z", record_b),
  kept_line("=1,2", "2024-02-29T12:00:00Z", record(good()[..6])),
].join("")

test "reassess prints a row for each kept run, oldest first" {
  with_kept_file(six_lines, () => {
    expect run_command("reassess --keep kept.jsonl") == CommandResult {
      stdout: header + """
        "'=1,2","2024-02-29T12:00:00.000Z","refused","","","","","","10 readings are needed after the first 60s, and it has 5"
        z,2024-03-01T08:00:00.000Z,ok,2.000000,1.000000,12,72,1128,
        bad,2024-03-02T08:00:00.000Z,refused,,,,,,reading 3 has a time that doesn't increase
        bend,2024-03-02T08:00:00.000Z,ok,3.000000,1.000000,11,112,1032,
        w,2024-03-05T23:59:59.000Z,ok,1.154809,1.000000,12,72,1128,
        m,2024-03-06T00:00:00.000Z,refused,,,,,,the historian has no readings for it

        """,
    }
  })
}

test "reassess goes by the engineer's days and criteria" {
  options = "--from 2024-03-02 --to 2024-03-05 --transient 200s --min-points 9 --min-r2 0.7"
  with_kept_file(six_lines, () => {
    expect run_command("reassess --keep kept.jsonl {options}") == CommandResult {
      stdout: header + """
        bad,2024-03-02T08:00:00.000Z,refused,,,,,,reading 3 has a time that doesn't increase
        bend,2024-03-02T08:00:00.000Z,ok,6.972028,0.700599,12,248,2505,
        w,2024-03-05T23:59:59.000Z,ok,1.154809,1.000000,10,228,1128,

        """,
    }
  })
}

test "reassess takes either day without the other" {
  (option, ids) = each(
    ("--from 2024-03-05", "run w m"),
    ("--to 2024-03-01", `run "'=1 z`),
    ("--to 2020-01-01", "run"),
  )
  with_kept_file(six_lines, () => {
    rows = run_command("reassess --keep kept.jsonl {option}").stdout
    expect rows.lines().map(row => row.cut(',').0).join(" ") == ids
  })
}

test "reassess passes over a torn last line" {
  with_kept_file(line_z + line_c[..150], () => {
    expect run_command("reassess --keep kept.jsonl") == CommandResult { stdout: header + row_z }
  })
}

test "a kept file that's missing or damaged gives no output" {
  (file, reason) = each(
    ("kept.jsonl", "line 3 repeats run z"),
    ("absent.jsonl", `"absent.jsonl": no such file or folder`),
  )
  with_kept_file(line_z + line_a + line_z, () => {
    expect run_command("{each("reassess", "plot --run a --out a.svg")} --keep {file}")
      == CommandResult { exit_code: 4, stderr: "fouling: can't use the kept file: {reason}\n" }
    expect read_file("absent.jsonl") is none and read_file("a.svg") is none
  })
}

test "each command asks for the options that it needs, and refuses the others'" {
  backfill = "--historian http://h --out out.csv {march}"
  (arguments, message) = each(
    (backfill.replace("--historian http://h ", ""), "--historian is needed"),
    (backfill.replace("--from 2024-03-01 ", ""), "--from is needed"),
    (backfill.replace("--to 2024-03-31 ", ""), "--to is needed"),
    (backfill.replace("--out out.csv ", ""), "--out is needed"),
    (backfill.replace("--limit 3 ", ""), "--limit is needed"),
    ("reassess", "--keep is needed"),
    ("plot --run z --out z.svg", "--keep is needed"),
    ("plot --keep kept.jsonl --out z.svg", "--run is needed"),
    ("plot --keep kept.jsonl --run z", "--out is needed"),
    ("plot --keep kept.jsonl --run z --out z.svg --to 2024-03-01", "plot doesn't take --to"),
    ("reassess --keep kept.jsonl --out out.csv", "reassess doesn't take --out"),
    ("reassess --keep kept.jsonl --limit 3", "reassess doesn't take --limit"),
    ("reassess --keep kept.jsonl --from 2024-03-02 --to 2024-03-01", "--from is after --to"),
  )
  with_kept_file(line_z, () => {
    expect run_command(arguments)
      == CommandResult { exit_code: 2, stderr: "fouling: {message} (see --help)\n" }
  })
}

// ## Keeping runs

test "keeping changes no result, no message and no query" {
  with_tool(() => {
    plain = run_command(command_into("plain.csv"))
    fetched = replace(edit Peers.fetched, [])
    expect run_command(keeping()) == plain and Peers.fetched == fetched
    expect read_file("out.csv") == all_rows and read_file("kept.jsonl") == all_lines
  })
}

test "runs of every kind are judged from their lines as they were from the historian" {
  tenths = good().map(item => reading(item.seconds, item.liters * 0.1))
  records = [
    good_record,
    record_b,
    good_record.replace(`"volume_l":5`, `"volume_l":NaN`),
    record(tenths, celsius: 20.1),
  ]
  with_tool(() => {
    list_runs(5, [])
    for i, body in records { serve("r{i}", body) }

    expect run_command(keeping()).exit_code == 0
    expect kept_lines().map(line => line.contains(`"refused"`)) == [false, false, true, false, true]
    expect kept_lines()[3].contains(records[3][1..]) and records[3].contains("0.30000000000000004")
    expect read_file("out.csv") == run_command("reassess --keep kept.jsonl").stdout

    count = Peers.arrivals.size
    expect run_command(keeping("new.csv", "--min-points 13")).exit_code == 0
    expect read_file("new.csv") == run_command("reassess --keep kept.jsonl --min-points 13").stdout
    expect read_file("new.csv") != read_file("out.csv")
    expect Peers.arrivals.size == count + 1 and kept_lines().size == 5
  })
}

test "a reading that's \"NaN\" in quotes is judged from its line as it was from the historian" {
  with_tool(() => {
    serve("z", good_record.replace(`"volume_l":5`, `"volume_l":"NaN"`))
    expect run_command(keeping()).exit_code == 0
    expect read_file("out.csv") == run_command("reassess --keep kept.jsonl").stdout
  })
}

test "runs that have rows are fetched and kept, unless they were skipped" {
  with_tool(() => {
    list_runs(4, [0, 1, 2, 3])
    write_file("out.csv", header + skipped("r3"))
    expect run_command(command()).exit_code == 0
    rows = read_file("out.csv")

    Peers.fetched = []
    expect run_command(keeping())
      == CommandResult { stdout: "r0: kept\nr1: kept\nr2: kept\ndone: 0 indexed, 0 refused\n" }
    expect run_command(keeping()) == CommandResult { stdout: "done: 0 indexed, 0 refused\n" }
    expect Peers.fetched == ["r0", "r1", "r2"] and kept_lines().size == 3
    expect read_file("out.csv") == rows and is_within_limit()
  })
}

test "a run that has a row is kept in its turn, among those that have none" {
  with_tool(() => {
    write_file("out.csv", "{header}{row_c}{row_a}")
    expect run_command(keeping()).stdout == """
      z: 2.000000 s/L2
      a: kept
      b: refused: reading 3 has a time that doesn't increase
      c: kept
      done: 1 indexed, 1 refused

      """
    expect read_file("out.csv") == "{header}{row_c}{row_a}{row_z}{row_b}"
    expect read_file("kept.jsonl") == all_lines
  })
}

test "kept readings are no evidence that the historian is up" {
  with_tool(() => {
    list_runs(3, [0, 1, 2])
    expect run_command(keeping()).exit_code == 0
    (rows, lines) = (read_file("out.csv"), read_file("kept.jsonl"))

    list_runs(4, [])
    Peers.replies = Map()
    file = each("out.csv", "new.csv")
    expect run_command(keeping(file)).exit_code == 3
    expect read_file(file) == rows and read_file("kept.jsonl") == lines
  })
}

test "nothing is added if the list gives a kept run another start" {
  line = kept_line("c", each("2024-03-20T08:00:00.000001Z", "2023-03-20T08:00:00Z"))
  rows = header + each("", row_c, skipped("c"))
  with_tool(() => {
    write_file("kept.jsonl", line)
    write_file("out.csv", rows)
    result = run_command(keeping())
    expect result.exit_code == 4
      and result.stderr.contains("another historian's, since it has run c ")
    expect read_file("kept.jsonl") == line and read_file("out.csv") == rows
    expect Peers.fetched.is_empty()
  })
}

test "a torn last line is dropped with a notice, and its run is fetched again" {
  with_tool(() => {
    write_file("kept.jsonl", all_lines[..all_lines.size - 30])
    result = run_command(keeping())
    expect result.stderr == "fouling: dropping an unfinished last line of the kept file: line 4\n"
    expect result.exit_code == 0 and Peers.fetched == ["c"]
    expect read_file("kept.jsonl") == all_lines and read_file("out.csv") == all_rows
  })
}

test "a byte-order mark on an empty first line is passed over" {
  empty_line = "\u{feff}{each("\r\n", " \t\n")}"
  with_kept_file(empty_line + all_lines.replace("\n", "\r\n"), () => {
    expect run_command("reassess --keep kept.jsonl") == CommandResult { stdout: all_rows }
    expect plot_run("c") == CommandResult { stdout: "c: 1.154809 s/L2\n" }
  })
}

test "damage after a byte-order mark is reported with its own line" {
  with_kept_file("\u{feff}\nnot a run\n{line_z}", () => {
    expect run_command("reassess --keep kept.jsonl") == CommandResult {
      exit_code: 4,
      stderr: "fouling: can't use the kept file: it's damaged at line 2\n",
    }
  })
}

test "a backfill adds to a kept file that has only a byte-order mark" {
  with_tool(() => {
    list_runs(2, [0, 1])
    write_file("kept.jsonl", "\u{feff}")
    expect run_command("reassess --keep kept.jsonl") == CommandResult { stdout: header }
    expect run_command(keeping()).exit_code == 0 and statuses() == ["ok", "ok"]
    expect run_command("reassess --keep kept.jsonl").stdout == read_file("out.csv")
  })
}

test "a kept file that can't be used is reported before any query" {
  damaged = "{line_z}notes\n{line_a}"
  (file, reason) = each(
    ("kept.jsonl", "it's damaged at line 2"),
    ("absent/kept.jsonl", `"absent/kept.jsonl": no such file or folder`),
    ("./out.csv", "it's the results file too"),
  )
  with_tool(() => {
    write_file("kept.jsonl", damaged)
    expect run_command("{command()} --keep {file}")
      == CommandResult { exit_code: 4, stderr: "fouling: can't use the kept file: {reason}\n" }
    expect read_file("kept.jsonl") == damaged and Peers.arrivals.is_empty()
  })
}

// ## Faults and overlaps while keeping

fn run_ids(rows: Str) -> List<Text> { rows.lines().map(row => copy row.cut(',').0) }

test "whatever fails, no row comes before its line, and a rerun ends with one line for each run" {
  set_time_limit(120s)
  old_rows = header + each("", row_b)
  with_tool(() => {
    write_file("out.csv", old_rows)
    _ = simulate(() => run_command(keeping()))

    kept = run_ids(run_command("reassess --keep kept.jsonl").stdout)
    rows = read_file_bytes("out.csv") else panic("there are no results")
    for row in [row_z, row_a, row_b, row_c] {
      if rows.contains(row) and not old_rows.contains(row) { expect kept.has(row.cut(',').0) }
    }

    expect run_command(keeping()).exit_code == 0 and read_file("kept.jsonl") == all_lines
    expect read_file("out.csv")?.lines().sorted() == all_rows.lines().sorted()
    expect is_within_limit()
  })
}

type Kills = List<Seconds> where it.size <= 6

test "however often it's killed, a backfill ends with one line for each run" (kills: Kills) {
  set_time_limit(120s)
  with_tool(() => {
    set_disk_fault(:slow(100ms))  // So a kill may come between any two file operations.
    for seconds in kills {
      backfill = start_command(keeping())
      if backfill.wait_for_exit(seconds * 1s + Sim.below(1000) * 1ms) is none {
        backfill.signal(:kill)
      }
    }

    expect run_command(keeping()).exit_code == 0 and is_within_limit()
    expect read_file("kept.jsonl") == all_lines and read_file("out.csv") == all_rows
  })
}

test "of two backfills that keep in one file, one gives way" {
  other = peer_address("other")
  with_tool(() => {
    commands = [keeping("a.csv"), keeping("b.csv").replace(peer_address("historian"), other)]
    outcomes = simulate(only: [], () => tasks.map_index(2, i => run_command(commands[i])))
    expect outcomes.map(outcome => outcome.exit_code).sorted() == [0, 4]
    expect outcomes.any(outcome => outcome.stderr.contains("kept file: another backfill is using"))
    expect read_file("kept.jsonl") == all_lines
  })
}

test "a line that another backfill adds while the file is being opened isn't repeated" {
  set_time_limit(120s)
  with_tool(() => {
    operation = each(1..=130)
    (outcome, has_added) = sim.pause_at_file_operation(
      operation,
      1m,
      () => run_command(keeping()),
      _ => {
        if not Peers.arrivals.is_empty() { return false }
        write_file("kept.jsonl", line_z)
        true
      },
    )

    // So no operation before the first query was left out.
    if operation == 130 { expect has_added != true }
    expect outcome.exit_code is 0 | 4
    expect run_command(keeping()).exit_code == 0 and read_file("kept.jsonl") == all_lines
  })
}

test "reassess and plot work at any moment of a backfill, and don't get in its way" {
  set_time_limit(120s)
  with_tool(() => {
    write_file("kept.jsonl", all_lines[..30])
    set_disk_fault(:slow(100ms))
    backfill = start_command(keeping())
    var sizes = Set<Int>()
    while backfill.exit_code() is none {
      result = run_command("reassess --keep kept.jsonl")
      expect result.exit_code == 0 and result.stderr == "" and all_rows.starts_with(result.stdout)
      sizes.add(result.stdout.lines().size)
      if result.stdout.contains(row_z) { expect plot_run("z").stdout == "z: 2.000000 s/L2\n" }
      wait(50ms)
    }

    expect backfill.exit_code() == 0 and read_file("kept.jsonl") == all_lines and sizes.size == 5
  })
}

// ## Plotting

test "plot prints a run's result, and writes or replaces its image" {
  with_kept_file(six_lines + line_z[..each(0, 150)], () => {
    expect plot_run("bend") == CommandResult { stdout: "bend: 3.000000 s/L2\n" }
    expect plot_has("Run bend") and plot_has("Index 3.000000 s/L²")

    reason = "13 readings are needed after the first 60s, and it has 12"
    expect plot_run("z", "--min-points 13") == CommandResult { stdout: "z: refused: {reason}\n" }
    expect plot_has("Refused: {reason}") and plot_has("at least 13 points") and not plot_has("bend")
  })
}

test "plot prints the line that a backfill prints, under any criteria" {
  options =
    each("", "--transient 5m --min-points 5", "--min-points 13 --min-r2 0.5", "--blank 1.75")
  with_tool(() => {
    printed = run_command(keeping(options: options)).stdout
    plotted = ["z", "a", "b", "c"].map(id => plot_run(id, options).stdout).join("")
    expect plotted == printed.cut_text("done: ").0
  })
}

test "any id can be plotted" {
  (id, shown) = each(("<a&b>", "&lt;a&amp;b&gt;"), ("-x", "-x"), ("--help", "--help"), ("é", "é"))
  with_kept_file(kept_line(id, "2024-03-01T08:00:00Z"), () => {
    expect plot_run(id) == CommandResult { stdout: "{id}: 2.000000 s/L2\n" }
    expect plot_has(">Run {shown}</tspan>")
  })
}

test "plot writes and prints nothing for an unknown run or an image that it can't save" {
  (options, exit_code, message) = each(
    ("--run y --out plot.svg", 2, "--run y isn't in the kept file"),
    ("--run z --out kept.jsonl", 2, "--out must end in .svg"),
    ("--run z --out plot.svg.png", 2, "--out must end in .svg"),
    ("--run z --out absent/plot.svg", 4, "can't save the plot: \"absent/plot.svg\""),
  )
  with_kept_file(line_z, () => {
    result = run_command("plot --keep kept.jsonl {options}")
    expect result.exit_code == exit_code and result.stderr.contains(message) and result.stdout == ""
    expect count_files_containing("<svg") == 0
  })
}

test "plot doesn't replace a kept file whose name ends in .svg" {
  with_kept_file("", () => {
    write_file("kept.svg", line_z)
    result = run_command("plot --keep kept.svg --run z --out ./kept.svg")
    expect result.exit_code == 2 and result.stderr.contains("--out is the kept file")
    expect read_file("kept.svg") == line_z
  })
}

// ## The rig's blank

// The rows of z and c with a blank of 0.25.
const net_z = "z,2024-03-01T08:00:00.000Z,ok,1.750000,1.000000,12,72,1128,\n"
const net_c = "c,2024-03-20T08:00:00.000Z,ok,0.904809,1.000000,12,72,1128,\n"
const net_rows = "{header}{net_z}{row_a}{row_b}{net_c}"

fn plot_without_caption() -> Text {
  image = read_file("plot.svg") else panic("there's no plot")
  image.lines().filter(line => not line.contains(`class="caption"`)).join("\n")
}

test "reassess and plot take the blank off each index" {
  with_kept_file(all_lines, () => {
    expect run_command("reassess --keep kept.jsonl --blank 0.25")
      == CommandResult { stdout: net_rows }
    expect run_command("reassess --keep kept.jsonl --to 2024-03-01 --transient 200s --blank 0.0375")
      == CommandResult {
        stdout: "{header}z,2024-03-01T08:00:00.000Z,ok,1.962500,1.000000,10,228,1128,\n",
      }

    expect plot_run("c", "--blank 0.25") == CommandResult { stdout: "c: 0.904809 s/L2\n" }
  })
}

test "a backfill takes the blank off each index, and keeps what the historian served" {
  with_tool(() => {
    result = run_command(keeping(options: "--blank 0.25"))
    expect result.exit_code == 0 and read_file("out.csv") == net_rows
    expect result.stdout.starts_with("z: 1.750000 s/L2\n")
    expect result.stdout.contains("\nc: 0.904809 s/L2\n")

    expect run_command("{command_into("plain.csv")} --keep plain.jsonl").exit_code == 0
    expect read_file("kept.jsonl") == all_lines and read_file("plain.jsonl") == all_lines
  })
}

test "every command refuses a run that's below the blank, and its readings are still kept" {
  reason = "the blank of 1.5 s/L2 is more than the measured index of 1.154809"
  rows = header
    + "z,2024-03-01T08:00:00.000Z,ok,0.500000,1.000000,12,72,1128,\n"
    + row_a
    + row_b
    + "c,2024-03-20T08:00:00.000Z,refused,,,,,,{reason}\n"
  with_tool(() => {
    printed = run_command(keeping(options: "--blank 1.5")).stdout
    expect printed.contains("\nc: refused: {reason}\n")
      and printed.ends_with("1 indexed, 3 refused\n")
    expect read_file("out.csv") == rows and read_file("kept.jsonl") == all_lines
    expect run_command("reassess --keep kept.jsonl --blank 1.5") == CommandResult { stdout: rows }
    expect plot_run("c", "--blank 1.5") == CommandResult { stdout: "c: refused: {reason}\n" }
  })
}

test "a blank changes a plot's caption, and moves nothing else" {
  (blank, result) = each(
    ("0.25", "Index 0.904809 s/L²"),
    ("0.123456", "Index 1.031353 s/L²"),
    ("1.5", "Refused: the blank of 1.5 s/L2"),
  )
  with_kept_file(all_lines, () => {
    expect plot_run("c").exit_code == 0
    plain = plot_without_caption()
    expect plot_run("c", "--blank {blank}").exit_code == 0 and plot_without_caption() == plain
    expect plot_has(result) and plot_has("Blank subtracted: {blank} s/L²")
  })
}

test "a blank that's copied from a run's row gives that run an index of zero" {
  (id, blank) = each(("z", "2.000000"), ("c", "1.154809"))
  with_kept_file(all_lines, () => {
    expect plot_run(id, "--blank {blank}") == CommandResult { stdout: "{id}: 0.000000 s/L2\n" }
  })
}

test "a blank of 0 changes nothing" {
  option = "--blank={each("0", "-0")}"
  with_kept_file(all_lines, () => {
    expect run_command("reassess --keep kept.jsonl {option}") == CommandResult { stdout: all_rows }
    plain = (plot_run("c"), read_file("plot.svg"))
    expect (plot_run("c", option), read_file("plot.svg")) == plain and not plot_has("lank")
  })
}

test "a rerun with another blank leaves the rows that it has" {
  with_tool(() => {
    write_file("out.csv", "{header}{row_z}")
    expect run_command(command("{march} --blank 0.25")).exit_code == 0
    expect read_file("out.csv") == "{header}{row_z}{row_a}{row_b}{net_c}"
  })
}

test "a wrong blank is reported before any file is touched or any query is sent" {
  blank = each("-0.1", "NaN", "Infinity", "inf", "1e999", "0,25", "")
  with_tool(() => {
    arguments =
      each(keeping(), "reassess --keep kept.jsonl", "plot --keep kept.jsonl --run z --out z.svg")
    result = run_command("{arguments} --blank={blank}")
    expect result.exit_code == 2 and result.stderr.contains("--blank") and result.stdout == ""
    expect ["out.csv", "kept.jsonl", "z.svg", ledger_file()].all(file => read_file(file) is none)
    expect Peers.arrivals.is_empty()
  })
}

test "a missing run is still refused if every good run is below the blank" {
  set_time_limit(120s)
  with_tool(() => {
    list_runs(30, [0])
    options = "{march} --blank 25"
    if each(false, true) {
      backfill = start_command(command(options))
      expect becomes_true(1h, () => backfill.stdout().starts_with("r0: refused: the blank"))
      backfill.signal(:kill)
    }

    expect run_command(command(options)).exit_code == 0
    expect read_file("out.csv")?.count("the historian has no readings for it") == 29
  })
}
