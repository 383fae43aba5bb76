// The kept file, which has a line for each run that a backfill has fetched.
import io
import json
import ./kept_run { KeptRun }

// The kept file is missing, damaged or in use, or the disk has failed.
pub data Unusable { reason: Text }

// Returns the kept runs by their ids. It takes no lock, so a backfill may be adding to the file.
pub fn read(path: Path) -> Map<Text, KeptRun> fails Unusable {
  claim never uses files except [files.read]

  read_contents(io.open(path)).runs catch io.Error(e) { fail unusable(e) }
}

fn unusable(error: io.Error) -> Unusable { Unusable { reason: "{error}" } }

data Contents { runs: Map<Text, KeptRun> = Map() }

fn read_contents(file: io.File) -> Contents fails io.Error | Unusable {
  if file.stat().kind is not :file { fail file.error(:not_file) }

  var contents = Contents {}, number = 0
  each_line(file, (line, is_last) => {
    number += 1
    if line.trim().is_empty() { return }
    kept = kept_run.decode(line) else {
      if is_last and is_torn(line) { return }
      fail Unusable { reason: "it's damaged at line {number}" }
    }

    id = kept.run.id
    if contents.runs.has(id) { fail Unusable { reason: "line {number} repeats run {id}" } }
    contents.runs[id] = kept
  })

  contents
}

// Passes on each line with its ending, and whether it's the last. All of a line comes from one
// read, since a backfill may put a new line in place of a torn one between two.
fn each_line<E>(file: io.File, handle: fn([u8], Bool) fails E) {
  var buffer = List.filled(1 << 18, u8(0)), at = 0
  loop {
    size = file.read_at(at, edit buffer)
    var start = 0
    while buffer[start..size].find('\n') is some(length) and start + length + 1 < size {
      handle(buffer[start..=start + length], false)
      start += length + 1
    }

    if size < buffer.size { return handle(buffer[start..size], true) }
    if start == 0 { buffer.grow_by(size, 0) }
    at += start
  }
}

// A kill leaves a line without its end, and a power cut may also leave zeros in it. Either way,
// what comes before that is the start of a JSON object, which tells it from some other file's last
// line.
fn is_torn(line: [u8]) -> Bool {
  (written, after_zero) = line.cut(0)
  if after_zero is none and (line.has('\n') or json.find_error(line, false) is none) {
    return false
  }

  if written.is_empty() { return true }
  text = written.trim_partial_char().utf8() else return false
  text.starts_with("\{") and json.complete_partial(text) is not none
}
