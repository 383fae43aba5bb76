// The kept file, which has a line for each run that a backfill has fetched.
import io
import json
import ./kept_run { KeptRun }
import ./runs { ListedRun }

// The kept file is missing, damaged or in use, or the disk has failed.
pub data KeptFileFault { reason: Text }

// Returns the kept runs by their ids. It takes no lock, so a backfill may be adding to the file.
pub fn read(path: Path) -> Map<Text, KeptRun> fails KeptFileFault {
  claim never uses files except [files.read]

  read_contents(io.open(path)).runs catch io.Error(e) { fail fault_for(e) }
}

// Whether `other` is the kept file too, under any name.
pub fn is_also(path: Path, other: Path) -> Bool fails KeptFileFault {
  io.is_same_file(path, other) catch e { fail fault_for(e) }
}

// While this is open, other backfills are kept out of the file.
pub unique type KeptFile { file: io.Appender, pub readonly runs: Map<Text, KeptRun> }

// Creates the file if it's missing, and removes any line that a crash left half written.
pub fn KeptFile.open(path: Path, results: Path) -> KeptFile fails KeptFileFault {
  if is_also(path, results) { fail KeptFileFault { reason: "it's the results file too" } }
  open_copy(path) catch io.Error(e) { fail fault_for(e) }
}

// If an earlier backfill's sync failed, its last line may read back and yet not be on the disk. As
// with the results file, only a new copy mends that.
fn open_copy(path: Path) -> KeptFile fails io.Error | KeptFileFault {
  // A damaged file is left alone.
  claim before io.save_with(_, _, _) { read_contents returned _ }

  old_file = io.open_appender(path, wait: 0s)
  contents = read_contents(old_file.file)
  if contents.torn_line is some(number) {
    Log.line("fouling: dropping an unfinished last line of the kept file: line {number}")
  }

  ending = if contents.is_ended { "" } else { "\n" }
  io.save_with(path, add => {
    old_file.file.read_with(max_bytes: contents.size, add)
    add(ending)
  })

  // The copy had no lock for a moment.
  file = io.open_appender(path, wait: 0s)
  if file.size != contents.size + ending.size { fail io.error(path, :busy) }
  KeptFile { file, runs: contents.runs }
}

// The line is on the disk when this returns.
pub fn KeptFile.add(edit self, take kept: KeptRun) fails KeptFileFault {
  // No run gets a second line.
  proved require not @runs.has(kept.run.id)

  // A run counts as kept only once its line has been added and synced.
  claim if succeeds {
    @file.added == old @file.added + (old kept).encode().bytes + ['\n']
  }

  claim if succeeds { @file.synced_size == @file.size }
  claim if succeeds { identical(@runs.get((old kept).run.id), old kept) }
  claim every other: Text {
    if fails or other != (old kept).run.id { identical(@runs.get(other), (old @runs).get(other)) }
  }

  {
    @file.add(kept.encode() + "\n")
    @file.sync()
  } catch e {
    fail fault_for(e)
  }

  id = kept.run.id
  @runs[id] = kept
}

// Fails if the historian gives a kept run another start. `listed` is oldest first, and a run that's
// in it twice goes by its first start, as its row does.
pub fn KeptFile.check_starts(self, listed: [ListedRun]) fails KeptFileFault {
  var checked = Set<Text>()
  for run in listed {
    if checked.has(run.id) { continue }
    checked.add(run.id)
    if @runs.get(run.id) is some(kept) and kept.run.started_at != run.started_at {
      fail KeptFileFault {
        reason: "it may be another historian's, since it has run {run.id} starting at {kept.run.started_at}, and the list says {run.started_at}",
      }
    }
  }
}

fn fault_for(error: io.Error) -> KeptFileFault {
  KeptFileFault {
    reason: if error.reason is :busy { "another backfill is using it" } else { "{error}" },
  }
}

data Contents {
  runs: Map<Text, KeptRun> = Map(),
  size: Size = 0,          // in bytes, without any torn line
  is_ended: Bool = true,   // whether the last of those lines has its ending
  torn_line: Int? = none,  // its number
}

// Some editors put this at the start of a file. It's no part of the first line.
const byte_order_mark = "\u{feff}"

fn read_contents(file: io.File) -> Contents fails io.Error | KeptFileFault {
  if file.stat().kind is not :file { fail file.error(:not_file) }

  has_mark = file.read_exact(0, byte_order_mark.size) == byte_order_mark.bytes
  start = if has_mark { byte_order_mark.size } else { 0 }
  var contents = Contents { size: start }, number = 0
  each_line(file, start, (line, is_last) => {
    number += 1
    if kept_run.decode(line) is some(kept) {
      id = kept.run.id
      if contents.runs.has(id) {
        fail KeptFileFault { reason: "line {number} repeats run {id}" }
      }

      contents.runs[id] = kept
    } else if is_last and is_torn(line) {
      contents.torn_line = number
      return
    } else if not line.trim().is_empty() {
      fail KeptFileFault { reason: "it's damaged at line {number}" }
    }

    contents.size += line.size
    contents.is_ended = line.ends_with("\n")
  })

  contents
}

// Passes on each line with its ending, and whether it's the last. All of a line comes from one
// read, since a backfill whose write fails takes it back, and the next may put another line there.
fn each_line<E>(file: io.File, from: Size, handle: fn([u8], Bool) fails E) {
  var buffer = List.filled(1 << 18, u8(0)), at = from
  loop {
    size = file.read_at(at, edit buffer)
    var start = 0
    while buffer[start..size].find('\n') is some(length) and start + length + 1 < size {
      handle(buffer[start..=start + length], false)
      start += length + 1
    }

    if size == 0 { return }
    if size < buffer.size { return handle(buffer[start..size], true) }
    if start == 0 { buffer.grow_by(size, 0) }
    at += start
  }
}

// A kill leaves a line without its end, and a power cut may also leave zeros in it. Either way,
// what comes before that is the start of a JSON object, which tells it from some other file's last
// line.
fn is_torn(line: [u8]) -> Bool {
  (written, after_zero) = line.cut(0)
  if after_zero is none and (line.has('\n') or json.find_error(line, false) is none) {
    return false
  }

  if written.is_empty() { return true }
  text = written.trim_partial_char().utf8() else return false
  text.starts_with("\{") and json.complete_partial(text) is not none
}
