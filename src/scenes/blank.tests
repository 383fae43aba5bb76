// Every command takes the rig's blank off each index, and changes nothing else for it.
import server/scenarios {
  CommandResult, Peers, becomes_true, read_file, run_command, start_command, write_file,
}
import ../main { with_kept_file, with_tool }
import ./fake_historian { FakeHistorian, list_runs }
import ./four_runs { all_lines, all_rows, header, row_a, row_b, row_z }
import ./tool { command, command_into, keeping, march, plot_has, plot_run }

with scenarios, Peers = FakeHistorian {}

// The rows of z and c with a blank of 0.25.
const net_z = "z,2024-03-01T08:00:00.000Z,ok,1.750000,1.000000,12,72,1128,\n"
const net_c = "c,2024-03-20T08:00:00.000Z,ok,0.904809,1.000000,12,72,1128,\n"
const net_rows = "{header}{net_z}{row_a}{row_b}{net_c}"

fn plot_without_caption() -> Text {
  image = read_file("plot.svg") else panic("there's no plot")
  image.lines().filter(line => not line.contains(`class="caption"`)).join("\n")
}

test "reassess and plot take the blank off each index" {
  with_kept_file(all_lines, () => {
    expect run_command("reassess --keep kept.jsonl --blank 0.25")
      == CommandResult { stdout: net_rows }
    expect run_command("reassess --keep kept.jsonl --to 2024-03-01 --transient 200s --blank 0.0375")
      == CommandResult {
        stdout: "{header}z,2024-03-01T08:00:00.000Z,ok,1.962500,1.000000,10,228,1128,\n",
      }

    expect plot_run("c", "--blank 0.25") == CommandResult { stdout: "c: 0.904809 s/L2\n" }
  })
}

test "a backfill takes the blank off each index, and keeps what the historian served" {
  with_tool(() => {
    result = run_command(keeping(options: "--blank 0.25"))
    expect result.exit_code == 0 and read_file("out.csv") == net_rows
    expect result.stdout.starts_with("z: 1.750000 s/L2\n")
    expect result.stdout.contains("\nc: 0.904809 s/L2\n")

    expect run_command("{command_into("plain.csv")} --keep plain.jsonl").exit_code == 0
    expect read_file("kept.jsonl") == all_lines and read_file("plain.jsonl") == all_lines
  })
}

test "every command refuses a run that's below the blank, and its readings are still kept" {
  reason = "the blank of 1.5 s/L2 is more than the measured index of 1.154809"
  rows = header
    + "z,2024-03-01T08:00:00.000Z,ok,0.500000,1.000000,12,72,1128,\n"
    + row_a
    + row_b
    + "c,2024-03-20T08:00:00.000Z,refused,,,,,,{reason}\n"
  with_tool(() => {
    printed = run_command(keeping(options: "--blank 1.5")).stdout
    expect printed.contains("\nc: refused: {reason}\n")
      and printed.ends_with("1 indexed, 3 refused\n")
    expect read_file("out.csv") == rows and read_file("kept.jsonl") == all_lines
    expect run_command("reassess --keep kept.jsonl --blank 1.5") == CommandResult { stdout: rows }
    expect plot_run("c", "--blank 1.5") == CommandResult { stdout: "c: refused: {reason}\n" }
  })
}

test "a blank changes a plot's caption, and moves nothing else" {
  (blank, result) = each(
    ("0.25", "Index 0.904809 s/L²"),
    ("0.123456", "Index 1.031353 s/L²"),
    ("1.5", "Refused: the blank of 1.5 s/L2"),
  )
  with_kept_file(all_lines, () => {
    expect plot_run("c").exit_code == 0
    plain = plot_without_caption()
    expect plot_run("c", "--blank {blank}").exit_code == 0 and plot_without_caption() == plain
    expect plot_has(result) and plot_has("Blank subtracted: {blank} s/L²")
  })
}

test "a blank that equals a run's index to six places gives that run an index of zero" {
  (id, blank) = each(("z", "2.000000"), ("c", "1.154809"), ("c", "1.1548094"))
  with_kept_file(all_lines, () => {
    expect plot_run(id, "--blank {blank}") == CommandResult { stdout: "{id}: 0.000000 s/L2\n" }
  })
}

test "a blank of 0 changes nothing" {
  option = "--blank={each("0", "-0")}"
  with_kept_file(all_lines, () => {
    expect run_command("reassess --keep kept.jsonl {option}") == CommandResult { stdout: all_rows }
    plain = (plot_run("c"), read_file("plot.svg"))
    expect (plot_run("c", option), read_file("plot.svg")) == plain and not plot_has("lank")
  })
}

test "a rerun with another blank leaves the rows that it has" {
  with_tool(() => {
    write_file("out.csv", "{header}{row_z}")
    expect run_command(command("{march} --blank 0.25")).exit_code == 0
    expect read_file("out.csv") == "{header}{row_z}{row_a}{row_b}{net_c}"
  })
}

test "a missing run is still refused if every good run is below the blank" {
  set_time_limit(120s)
  with_tool(() => {
    list_runs(30, [0])
    options = "{march} --blank 25"
    if each(false, true) {
      backfill = start_command(command(options))
      expect becomes_true(1h, () => backfill.stdout().starts_with("r0: refused: the blank"))
      backfill.signal(:kill)
    }

    expect run_command(command(options)).exit_code == 0
    expect read_file("out.csv")?.count("the historian has no readings for it") == 29
  })
}
