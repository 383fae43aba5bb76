// These tests run the real main against a fake historian, on a simulated disk, network and clock.
import server/scenarios {
  CommandResult, Peers, becomes_true, count_files_containing, peer_address, read_file, run_command,
  start_command, write_file,
}
import ./samples { bend, good, kept_line, reading, record }
import ./scenes/fake_historian { FakeHistorian, list_runs }
import ./scenes/four_runs {
  all_lines, all_rows, header, line_z, no_readings, record_b, record_c, row_a, row_b, row_z,
}
import ./scenes/tool { command, command_into, keeping, ledger_file, march, plot_has, plot_run }

with scenarios, Peers = FakeHistorian {}

// Plays a scene on a machine that has a historian to reach and a home folder.
pub fn with_tool(settings: [Str] = [], scene: fn()) {
  _ = peer_address("historian")  // This creates the peer.
  home: [Str] = ["HOME=/home/ann"]
  scenarios.run(main, autostart: false, settings: home + settings, scene)
}

// Plays a scene on a machine that has only this kept file, which the scene mustn't change.
pub fn with_kept_file(contents: Str, scene: fn()) {
  scenarios.run(main, autostart: false, () => {
    write_file("kept.jsonl", contents)
    scene()
    expect read_file("kept.jsonl") == contents
  })
}

test "a wrong option is reported before anything is done" {
  (right, wrong, message) = each(
    ("--limit 3", "--limit 0", "must be at least 1"),
    ("10s", "0s", "must be above 0s"),
    ("03-01", "04-01", "--from is after --to"),
    ("10s", "10s --min-points 2", "must be at least 3"),
    ("10s", "10s --min-r2 1", "must be above 0 and below 1"),
    ("10s", "10s --min-r2 NaN", "--min-r2"),
    ("10s", "10s --transient=-1s", "--transient"),
    ("http:", "ftp:", "--historian must be an http or https URL"),
  )
  with_tool(() => {
    result = run_command(command().replace(right, wrong))
    expect result.exit_code == 2 and result.stderr.contains(message)
    expect Peers.arrivals.is_empty() and read_file("out.csv") is none
  })
}

// ## Judging kept runs again

// These are out of order. Two started together, and two on either side of a midnight.
const six_lines = [
  kept_line("w", "2024-03-05T23:59:59Z", record_c),
  line_z,
  kept_line("m", "2024-03-06T00:00:00Z", no_readings),
  kept_line("bend", "2024-03-02T08:00:00Z", record(bend())),
  kept_line("bad", "2024-03-02T08:00:00Z", record_b),
  kept_line("=1,2", "2024-02-29T12:00:00Z", record(good()[..6])),
].join("")

test "reassess prints a row for each kept run, oldest first" {
  with_kept_file(six_lines, () => {
    expect run_command("reassess --keep kept.jsonl") == CommandResult {
      stdout: header + """
        "'=1,2","2024-02-29T12:00:00.000Z","refused","","","","","","10 readings are needed after the first 60s, and it has 5"
        z,2024-03-01T08:00:00.000Z,ok,2.000000,1.000000,12,72,1128,
        bad,2024-03-02T08:00:00.000Z,refused,,,,,,reading 3 has a time that doesn't increase
        bend,2024-03-02T08:00:00.000Z,ok,3.000000,1.000000,11,112,1032,
        w,2024-03-05T23:59:59.000Z,ok,1.154809,1.000000,12,72,1128,
        m,2024-03-06T00:00:00.000Z,refused,,,,,,the historian has no readings for it

        """,
    }
  })
}

test "reassess goes by the engineer's days and criteria" {
  options = "--from 2024-03-02 --to 2024-03-05 --transient 200s --min-points 9 --min-r2 0.7"
  with_kept_file(six_lines, () => {
    expect run_command("reassess --keep kept.jsonl {options}") == CommandResult {
      stdout: header + """
        bad,2024-03-02T08:00:00.000Z,refused,,,,,,reading 3 has a time that doesn't increase
        bend,2024-03-02T08:00:00.000Z,ok,6.972028,0.700599,12,248,2505,
        w,2024-03-05T23:59:59.000Z,ok,1.154809,1.000000,10,228,1128,

        """,
    }
  })
}

test "reassess takes either day without the other" {
  (option, ids) = each(
    ("--from 2024-03-05", "run w m"),
    ("--to 2024-03-01", `run "'=1 z`),
    ("--to 2020-01-01", "run"),
  )
  with_kept_file(six_lines, () => {
    rows = run_command("reassess --keep kept.jsonl {option}").stdout
    expect rows.lines().map(row => row.cut(',').0).join(" ") == ids
  })
}

test "each command asks for the options that it needs, and refuses the others'" {
  backfill = "--historian http://h --out out.csv {march}"
  (arguments, message) = each(
    (backfill.replace("--historian http://h ", ""), "--historian is needed"),
    (backfill.replace("--from 2024-03-01 ", ""), "--from is needed"),
    (backfill.replace("--to 2024-03-31 ", ""), "--to is needed"),
    (backfill.replace("--out out.csv ", ""), "--out is needed"),
    (backfill.replace("--limit 3 ", ""), "--limit is needed"),
    ("reassess", "--keep is needed"),
    ("plot --run z --out z.svg", "--keep is needed"),
    ("plot --keep kept.jsonl --out z.svg", "--run is needed"),
    ("plot --keep kept.jsonl --run z", "--out is needed"),
    ("plot --keep kept.jsonl --run z --out z.svg --to 2024-03-01", "plot doesn't take --to"),
    ("reassess --keep kept.jsonl --out out.csv", "reassess doesn't take --out"),
    ("reassess --keep kept.jsonl --limit 3", "reassess doesn't take --limit"),
    ("reassess --keep kept.jsonl --from 2024-03-02 --to 2024-03-01", "--from is after --to"),
  )
  with_kept_file(line_z, () => {
    expect run_command(arguments)
      == CommandResult { exit_code: 2, stderr: "fouling: {message} (see --help)\n" }
  })
}

// ## Plotting

test "plot prints a run's result, and writes or replaces its image" {
  with_kept_file(six_lines + line_z[..each(0, 150)], () => {
    expect plot_run("bend") == CommandResult { stdout: "bend: 3.000000 s/L2\n" }
    expect plot_has("Run bend") and plot_has("Index 3.000000 s/L²")

    reason = "13 readings are needed after the first 60s, and it has 12"
    expect plot_run("z", "--min-points 13") == CommandResult { stdout: "z: refused: {reason}\n" }
    expect plot_has("Refused: {reason}") and plot_has("at least 13 points") and not plot_has("bend")
  })
}

test "plot prints the line that a backfill prints, under any criteria" {
  options =
    each("", "--transient 5m --min-points 5", "--min-points 13 --min-r2 0.5", "--blank 1.75")
  with_tool(() => {
    printed = run_command(keeping(options: options)).stdout
    plotted = ["z", "a", "b", "c"].map(id => plot_run(id, options).stdout).join("")
    expect plotted == printed.cut_text("done: ").0
  })
}

test "any id can be plotted" {
  (id, shown) = each(("<a&b>", "&lt;a&amp;b&gt;"), ("-x", "-x"), ("--help", "--help"), ("é", "é"))
  with_kept_file(kept_line(id, "2024-03-01T08:00:00Z"), () => {
    expect plot_run(id) == CommandResult { stdout: "{id}: 2.000000 s/L2\n" }
    expect plot_has(">Run {shown}</tspan>")
  })
}

test "plot writes and prints nothing for an unknown run or an image that it can't save" {
  (options, exit_code, message) = each(
    ("--run y --out plot.svg", 2, "--run y isn't in the kept file"),
    ("--run z --out kept.jsonl", 2, "--out must end in .svg"),
    ("--run z --out plot.svg.png", 2, "--out must end in .svg"),
    ("--run z --out absent/plot.svg", 4, "can't save the plot: \"absent/plot.svg\""),
  )
  with_kept_file(line_z, () => {
    result = run_command("plot --keep kept.jsonl {options}")
    expect result.exit_code == exit_code and result.stderr.contains(message) and result.stdout == ""
    expect count_files_containing("<svg") == 0
  })
}

test "plot doesn't replace a kept file whose name ends in .svg" {
  with_kept_file("", () => {
    write_file("kept.svg", line_z)
    result = run_command("plot --keep kept.svg --run z --out ./kept.svg")
    expect result.exit_code == 2 and result.stderr.contains("--out is the kept file")
    expect read_file("kept.svg") == line_z
  })
}

// ## The rig's blank

// The rows of z and c with a blank of 0.25.
const net_z = "z,2024-03-01T08:00:00.000Z,ok,1.750000,1.000000,12,72,1128,\n"
const net_c = "c,2024-03-20T08:00:00.000Z,ok,0.904809,1.000000,12,72,1128,\n"
const net_rows = "{header}{net_z}{row_a}{row_b}{net_c}"

fn plot_without_caption() -> Text {
  image = read_file("plot.svg") else panic("there's no plot")
  image.lines().filter(line => not line.contains(`class="caption"`)).join("\n")
}

test "reassess and plot take the blank off each index" {
  with_kept_file(all_lines, () => {
    expect run_command("reassess --keep kept.jsonl --blank 0.25")
      == CommandResult { stdout: net_rows }
    expect run_command("reassess --keep kept.jsonl --to 2024-03-01 --transient 200s --blank 0.0375")
      == CommandResult {
        stdout: "{header}z,2024-03-01T08:00:00.000Z,ok,1.962500,1.000000,10,228,1128,\n",
      }

    expect plot_run("c", "--blank 0.25") == CommandResult { stdout: "c: 0.904809 s/L2\n" }
  })
}

test "a backfill takes the blank off each index, and keeps what the historian served" {
  with_tool(() => {
    result = run_command(keeping(options: "--blank 0.25"))
    expect result.exit_code == 0 and read_file("out.csv") == net_rows
    expect result.stdout.starts_with("z: 1.750000 s/L2\n")
    expect result.stdout.contains("\nc: 0.904809 s/L2\n")

    expect run_command("{command_into("plain.csv")} --keep plain.jsonl").exit_code == 0
    expect read_file("kept.jsonl") == all_lines and read_file("plain.jsonl") == all_lines
  })
}

test "every command refuses a run that's below the blank, and its readings are still kept" {
  reason = "the blank of 1.5 s/L2 is more than the measured index of 1.154809"
  rows = header
    + "z,2024-03-01T08:00:00.000Z,ok,0.500000,1.000000,12,72,1128,\n"
    + row_a
    + row_b
    + "c,2024-03-20T08:00:00.000Z,refused,,,,,,{reason}\n"
  with_tool(() => {
    printed = run_command(keeping(options: "--blank 1.5")).stdout
    expect printed.contains("\nc: refused: {reason}\n")
      and printed.ends_with("1 indexed, 3 refused\n")
    expect read_file("out.csv") == rows and read_file("kept.jsonl") == all_lines
    expect run_command("reassess --keep kept.jsonl --blank 1.5") == CommandResult { stdout: rows }
    expect plot_run("c", "--blank 1.5") == CommandResult { stdout: "c: refused: {reason}\n" }
  })
}

test "a blank changes a plot's caption, and moves nothing else" {
  (blank, result) = each(
    ("0.25", "Index 0.904809 s/L²"),
    ("0.123456", "Index 1.031353 s/L²"),
    ("1.5", "Refused: the blank of 1.5 s/L2"),
  )
  with_kept_file(all_lines, () => {
    expect plot_run("c").exit_code == 0
    plain = plot_without_caption()
    expect plot_run("c", "--blank {blank}").exit_code == 0 and plot_without_caption() == plain
    expect plot_has(result) and plot_has("Blank subtracted: {blank} s/L²")
  })
}

test "a blank that's copied from a run's row gives that run an index of zero" {
  (id, blank) = each(("z", "2.000000"), ("c", "1.154809"))
  with_kept_file(all_lines, () => {
    expect plot_run(id, "--blank {blank}") == CommandResult { stdout: "{id}: 0.000000 s/L2\n" }
  })
}

test "a blank of 0 changes nothing" {
  option = "--blank={each("0", "-0")}"
  with_kept_file(all_lines, () => {
    expect run_command("reassess --keep kept.jsonl {option}") == CommandResult { stdout: all_rows }
    plain = (plot_run("c"), read_file("plot.svg"))
    expect (plot_run("c", option), read_file("plot.svg")) == plain and not plot_has("lank")
  })
}

test "a rerun with another blank leaves the rows that it has" {
  with_tool(() => {
    write_file("out.csv", "{header}{row_z}")
    expect run_command(command("{march} --blank 0.25")).exit_code == 0
    expect read_file("out.csv") == "{header}{row_z}{row_a}{row_b}{net_c}"
  })
}

test "a wrong blank is reported before any file is touched or any query is sent" {
  blank = each("-0.1", "NaN", "Infinity", "inf", "1e999", "0,25", "")
  with_tool(() => {
    arguments =
      each(keeping(), "reassess --keep kept.jsonl", "plot --keep kept.jsonl --run z --out z.svg")
    result = run_command("{arguments} --blank={blank}")
    expect result.exit_code == 2 and result.stderr.contains("--blank") and result.stdout == ""
    expect ["out.csv", "kept.jsonl", "z.svg", ledger_file()].all(file => read_file(file) is none)
    expect Peers.arrivals.is_empty()
  })
}

test "a missing run is still refused if every good run is below the blank" {
  set_time_limit(120s)
  with_tool(() => {
    list_runs(30, [0])
    options = "{march} --blank 25"
    if each(false, true) {
      backfill = start_command(command(options))
      expect becomes_true(1h, () => backfill.stdout().starts_with("r0: refused: the blank"))
      backfill.signal(:kill)
    }

    expect run_command(command(options)).exit_code == 0
    expect read_file("out.csv")?.count("the historian has no readings for it") == 29
  })
}
