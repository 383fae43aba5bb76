import system { FakeDisk }
import ./runs { RunId }
import ./samples { kept_line, listed_run, refused_for }

with Fs, Disk, FileInfo, FileControl = FakeDisk.new()

// This has a wide character, escapes and every part of a number, to be cut in the middle of.
const odd_line = `{"id":"a°\"","started_at":"2024-03-01T08:00:00Z","temperature_c":-1.5e-7,"pressure_kpa":"NaN","readings":[{"time_s":72,"volume_l":1e+30}]}`

fn line_for(id: Str, reason: Str = "no good") -> Text {
  kept_line(id, "2024-03-02T08:00:00Z", refused_for(reason))
}

fn ids_in(contents: [u8]) -> List<Text> {
  io.save("kept", contents)
  read("kept").keys()
}

test "every line is read, however an editor saved the file" {
  contents =
    "{each("", "\u{feff}")}{line_for("b")}{each("", "\n")}{odd_line}{each("", "\n", "\n\n")}"
  expect ids_in(contents.replace("\n", each("\n", "\r\n"))) == ["b", "a°\""]
  expect ids_in("").is_empty()
}

test "lines are read whole, wherever a read ends" {
  size = (1 << 18) - line_for("a", "").size + each(-1, 0, 1, 1 << 20)
  long = line_for("a", "x".repeat(size))
  expect ids_in(long) == ["a"]
  expect ids_in(long + line_for("b")) == ["a", "b"]
  expect ids_in(line_for("b") + long + line_for("c")) == ["b", "a", "c"]
}

// What a crash may leave of `odd_line`.
fn torn_line() -> List<u8> {
  whole = concat([odd_line, "\n"])
  at = each(1..odd_line.size)
  match each("cut", "zeros at the end", "zeros at the start", "a zero") {
    "cut" => whole[..at]
    "zeros at the end" => whole[..=at] + List.filled(whole.size - at - 1, u8(0))
    "zeros at the start" => List.filled(at, u8(0)) + whole[at..]
    else => concat([whole[..at], "\0", whole[at + 1..]])
  }
}

test "a last line that's torn anywhere is passed over" {
  expect ids_in(concat([line_for("b"), torn_line()])) == ["b"]
}

// Files that no crash leaves, with the reason that each is refused.
fn damaged_file() -> (Text, Text) {
  b = line_for("b")
  (contents, number) = each(
    ("my notes"[..], 1),
    ("my\0notes"[..], 1),
    (`{"theme":"dark"}`[..], 1),
    ("[1, 2"[..], 1),
    ("{b}notes\n{odd_line}\n"[..], 2),
    ("{b}\n{odd_line[..40]}\n"[..], 3),
    ("{odd_line[..40]}\0\n{b}"[..], 1),
    ("{odd_line}{b.trim_end()}"[..], 1),
    ("{b}{odd_line.replace("72", "7x")}"[..], 2),
    ("{b}{odd_line}\n{b}"[..], 0),
    ("{b}{odd_line}\n{b.trim_end()}"[..], 0),
  )
  (contents, if number == 0 { "line 3 repeats run b" } else { "it's damaged at line {number}" })
}

test "other damage, or a repeated id, is reported with its line" {
  (contents, expected) = damaged_file()
  expect ids_in(contents) fails KeptFileFault { reason: expected }
}

test "a file that's missing, or is a folder, can't be read" {
  io.make_folders("folder")
  expect read("./{each("absent", "folder")}") fails KeptFileFault { .. }
}

// ## Adding to the file

fn listed_on(day: Int, id: Text) -> ListedRun { listed_run(id, "2024-03-0{day}T08:00:00Z") }

fn keep(id: RunId) {
  var file = KeptFile.open("kept", "out.csv")
  if not file.runs.has(id) {
    file.add(KeptRun { run: listed_on(2, id), fetched: :refused("no good") })
  }
}

test "each line is on the disk once it's added, and is known when the file is opened again" {
  for id in ["a", "b", "a"] { keep(RunId(id)) }
  Disk.restart(each(0..10))
  expect io.read_text("kept") == line_for("a") + line_for("b")
}

test "a last line that's torn anywhere is dropped before the next is added" {
  above: Text = each("", line_for("b"))
  io.save("kept", concat([above, torn_line()]))
  keep("c")
  expect io.read_text("kept") == above + line_for("c")
}

test "a last line that lacks only its ending is kept" {
  io.save("kept", odd_line)
  keep("c")
  expect io.read_text("kept") == "{odd_line}\n{line_for("c")}"
}

test "a damaged file is left as it is" {
  (contents, expected) = damaged_file()
  io.save("kept", contents)
  expect keep("c") fails KeptFileFault { reason: expected }
  expect io.read_text("kept") == contents
}

type Piece = run_a | run_b | line_ending | windows_ending | spaces | torn | zeros | notes
type Pieces = List<Piece> where it.size <= 5

fn Piece.text(self) -> Text {
  match self {
    :run_a => odd_line
    :run_b => line_for("b")
    :line_ending => "\n"
    :windows_ending => "\r\n"
    :spaces => " \t"
    :torn => odd_line[..40]
    :zeros => "\0\0"
    :notes => "notes"
  }
}

// Returns what's read from this file, and then what it holds once a run has been added.
fn read_and_add(contents: Str) -> (Text, Text) {
  found = "{ids_in(contents)}" catch e { "{e}" }
  keep("c") catch _ {}
  (found, io.read_text("kept"))
}

test "any file is read and added to just the same with a byte-order mark" (pieces: Pieces) {
  contents = pieces.map(piece => piece.text()).join("")
  (found, added_to) = read_and_add(contents)
  expect read_and_add("\u{feff}{contents}") == (found, "\u{feff}{added_to}")
}

test "a line that was left after a failed sync is on the disk once the file is opened" {
  keep("a")

  // A failed sync loses whole blocks, so this line is long enough to start a new one.
  file = io.open_to_write("kept")
  file.add(line_for("b", "x".repeat(5000)))
  Disk.failing_syncs = 1
  expect file.sync() fails io.Error { .. }
  _ = take file

  keep("c")
  Disk.restart(0)
  expect read("kept").keys() == ["a", "b", "c"]
}

test "a second backfill is kept out, and a reader isn't" {
  keep("a")
  _first = KeptFile.open("kept", "out.csv")
  expect keep("b") fails KeptFileFault { reason: "another backfill is using it" }
  expect read("kept").keys() == ["a"]
}

test "a kept run has to be listed first with the start that it was kept with" {
  keep("a")
  file = KeptFile.open("kept", "out.csv")
  file.check_starts([listed_on(1, "b"), listed_on(2, "a"), listed_on(3, "a")])
  expect file.check_starts([listed_on(1, "b"), listed_on(each(1, 3), "a")]) fails KeptFileFault {
    ..,
  }
}
