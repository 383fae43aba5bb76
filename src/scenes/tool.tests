// The command lines that the scenes run, and how they read what the tool wrote.
import server/scenarios { CommandResult, Peers, peer_address, read_file, run_command, write_file }
import ./fake_historian { FakeHistorian, serve }
import ./four_runs { header }

with scenarios, Peers = FakeHistorian {}

// ## Commands

pub const march = "--from 2024-03-01 --to 2024-03-31 --limit 3 --window 10s"
pub const usual_gap = 10s / 3

// How long a drawn step of a scene lasts.
pub type Seconds = Int where 1 <= it <= 30

pub fn command(options: Str = march) -> Text {
  "--historian {peer_address("historian")} --out out.csv {options}"
}

pub fn command_into(file: Str) -> Text { command().replace("out.csv", file) }

// A backfill with --keep.
pub fn keeping(file: Str = "out.csv", options: Str = "") -> Text {
  "{command_into(file)} --keep kept.jsonl {options}"
}

pub fn plot_run(id: Str, options: Str = "") -> CommandResult {
  run_command("plot --keep kept.jsonl --run {id} --out plot.svg {options}")
}

// Backfills just run z, with this record, and returns its row from the status on.
pub fn result_for(body: Str, options: Str = "") -> Text {
  serve("z", body)
  write_file("out.csv", header)
  expect run_command(command("{march.replace("03-31", "03-01")} {options}")).exit_code == 0
  rows = read_file("out.csv") else panic("there are no results")
  rows.trim_prefix("{header}z,2024-03-01T08:00:00.000Z,").trim_suffix("\n")
}

// ## What they leave on the disk

pub fn statuses() -> List<Text> {
  rows = read_file("out.csv") else panic("there are no results")
  rows.lines()[1..].map(row => copy (row.split(',').get(2) else panic("a row is short")))
}

pub fn kept_lines() -> List<Text> {
  contents = read_file("kept.jsonl") else panic("there's no kept file")
  contents.lines().map(line => copy line)
}

pub fn plot_has(text: Str) -> Bool { read_file("plot.svg")?.contains(text) == true }

pub fn ledger_file() -> Text {
  port = peer_address("historian").cut_last(':').1 else panic("it has a port")
  "/home/ann/.local/state/fouling/127.0.0.1/{port}/owed"
}
