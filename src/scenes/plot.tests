// `plot` prints one kept run's result and saves its image. figure.tests and svg.tests check the
// drawing.
import server/scenarios {
  CommandResult, Peers, count_files_containing, read_file, run_command, write_file,
}
import ../main { with_kept_file, with_tool }
import ../samples { kept_line }
import ./fake_historian { FakeHistorian }
import ./four_runs { line_z, six_lines }
import ./tool { keeping, plot_has, plot_run }

with scenarios, Peers = FakeHistorian {}

test "plot prints a run's result, and writes or replaces its image" {
  with_kept_file(six_lines + line_z[..each(0, 150)], () => {
    expect plot_run("bend") == CommandResult { stdout: "bend: 3.000000 s/L2\n" }
    expect plot_has("Run bend") and plot_has("Index 3.000000 s/L²")

    reason = "13 readings are needed after the first 60s, and it has 12"
    expect plot_run("z", "--min-points 13") == CommandResult { stdout: "z: refused: {reason}\n" }
    expect plot_has("Refused: {reason}") and plot_has("at least 13 points") and not plot_has("bend")
  })
}

test "a missing run's plot has a caption and no curve" {
  reason = "the historian has no readings for it"
  with_kept_file(six_lines, () => {
    expect plot_run("m") == CommandResult { stdout: "m: refused: {reason}\n" }
    expect plot_has("Refused: {reason}") and not plot_has("<path") and not plot_has("<line")
  })
}

test "plot prints the line that a backfill prints, under any criteria" {
  options =
    each("", "--transient 5m --min-points 5", "--min-points 13 --min-r2 0.5", "--blank 1.75")
  with_tool(() => {
    printed = run_command(keeping(options: options)).stdout
    plotted = ["z", "a", "b", "c"].map(id => plot_run(id, options).stdout).join("")
    expect plotted == printed.cut_text("done: ").0
  })
}

test "any id can be plotted" {
  (id, shown) = each(("<a&b>", "&lt;a&amp;b&gt;"), ("-x", "-x"), ("--help", "--help"), ("é", "é"))
  with_kept_file(kept_line(id, "2024-03-01T08:00:00Z"), () => {
    expect plot_run(id) == CommandResult { stdout: "{id}: 2.000000 s/L2\n" }
    expect plot_has(">Run {shown}</tspan>")
  })
}

test "plot writes and prints nothing for an unknown run or an image that it can't save" {
  (options, exit_code, message) = each(
    ("--run y --out plot.svg", 2, "--run y isn't in the kept file"),
    ("--run z --out kept.jsonl", 2, "--out must end in .svg"),
    ("--run z --out plot.svg.png", 2, "--out must end in .svg"),
    ("--run z --out absent/plot.svg", 4, "can't save the plot: \"absent/plot.svg\""),
  )
  with_kept_file(line_z, () => {
    result = run_command("plot --keep kept.jsonl {options}")
    expect result.exit_code == exit_code and result.stderr.contains(message) and result.stdout == ""
    expect count_files_containing("<svg") == 0
  })
}

test "plot doesn't replace a kept file whose name ends in .svg" {
  with_kept_file("", () => {
    write_file("kept.svg", line_z)
    result = run_command("plot --keep kept.svg --run z --out ./kept.svg")
    expect result.exit_code == 2 and result.stderr.contains("--out is the kept file")
    expect read_file("kept.svg") == line_z
  })
}
