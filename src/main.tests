// A scene runs the real main against a fake historian, on a simulated disk, network and clock. This
// file starts scenes, and tests the command line. The others are in scenes/, a file to a subject.
import server/scenarios { CommandResult, Peers, peer_address, read_file, run_command, write_file }
import ./scenes/fake_historian { FakeHistorian }
import ./scenes/four_runs { line_z }
import ./scenes/tool { command, keeping, ledger_file, march }

with scenarios, Peers = FakeHistorian {}

// Plays a scene on a machine that has a historian to reach and a home folder.
pub fn with_tool(settings: [Str] = [], scene: fn()) {
  _ = peer_address("historian")  // This creates the peer.
  home: [Str] = ["HOME=/home/ann"]
  scenarios.run(main, autostart: false, settings: home + settings, scene)
}

// Plays a scene on a machine that has only this kept file, which the scene mustn't change.
pub fn with_kept_file(contents: Str, scene: fn()) {
  scenarios.run(main, autostart: false, () => {
    write_file("kept.jsonl", contents)
    scene()
    expect read_file("kept.jsonl") == contents
  })
}

// ## The command line

test "a wrong option is reported before anything is done" {
  (right, wrong, message) = each(
    ("--limit 3", "--limit 0", "must be at least 1"),
    ("10s", "0s", "must be above 0s"),
    ("03-01", "04-01", "--from is after --to"),
    ("10s", "10s --min-points 2", "must be at least 3"),
    ("10s", "10s --min-r2 1", "must be above 0 and below 1"),
    ("10s", "10s --min-r2 NaN", "--min-r2"),
    ("10s", "10s --transient=-1s", "--transient"),
    ("http:", "ftp:", "--historian must be an http or https URL"),
  )
  with_tool(() => {
    result = run_command(command().replace(right, wrong))
    expect result.exit_code == 2 and result.stderr.contains(message)
    expect Peers.arrivals.is_empty() and read_file("out.csv") is none
  })
}

test "each command asks for the options that it needs, and refuses the others'" {
  backfill = "--historian http://h --out out.csv {march}"
  (arguments, message) = each(
    (backfill.replace("--historian http://h ", ""), "--historian is needed"),
    (backfill.replace("--from 2024-03-01 ", ""), "--from is needed"),
    (backfill.replace("--to 2024-03-31 ", ""), "--to is needed"),
    (backfill.replace("--out out.csv ", ""), "--out is needed"),
    (backfill.replace("--limit 3 ", ""), "--limit is needed"),
    ("reassess", "--keep is needed"),
    ("plot --run z --out z.svg", "--keep is needed"),
    ("plot --keep kept.jsonl --out z.svg", "--run is needed"),
    ("plot --keep kept.jsonl --run z", "--out is needed"),
    ("plot --keep kept.jsonl --run z --out z.svg --to 2024-03-01", "plot doesn't take --to"),
    ("reassess --keep kept.jsonl --out out.csv", "reassess doesn't take --out"),
    ("reassess --keep kept.jsonl --limit 3", "reassess doesn't take --limit"),
    ("reassess --keep kept.jsonl --from 2024-03-02 --to 2024-03-01", "--from is after --to"),
  )
  with_kept_file(line_z, () => {
    expect run_command(arguments)
      == CommandResult { exit_code: 2, stderr: "fouling: {message} (see --help)\n" }
  })
}

test "a wrong blank is reported before any file is touched or any query is sent" {
  blank = each("-0.1", "NaN", "Infinity", "inf", "1e999", "0,25", "")
  with_tool(() => {
    arguments =
      each(keeping(), "reassess --keep kept.jsonl", "plot --keep kept.jsonl --run z --out z.svg")
    result = run_command("{arguments} --blank={blank}")
    expect result.exit_code == 2 and result.stderr.contains("--blank") and result.stdout == ""
    expect ["out.csv", "kept.jsonl", "z.svg", ledger_file()].all(file => read_file(file) is none)
    expect Peers.arrivals.is_empty()
  })
}
