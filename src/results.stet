// The results file, which is CSV with a row for each finished run. It's also the only record of
// progress, so a run can't be marked as finished without its result.
import csv
import io
import printf
import ./fouling
import ./outcomes { Outcome }
import ./runs { ListedRun }

// The file holds something that this tool didn't write, so it's left alone.
pub data NotResults { line: Int }

// While this is open, other backfills are kept out of the file.
pub unique type Results {
  file: io.Appender,
  pub readonly finished: Set<Text>,
  pub readonly judged: Set<Text>,    // the finished runs that have an `ok` or a `refused` row
  pub readonly measured: Set<Text>,  // those that are `ok`, or were refused only for the blank
}

pub const header =
  "run,started_at,status,mfi_s_per_l2,r_squared,points,first_time_s,last_time_s,reason"

const column_count = header.count(",") + 1

// Creates the file if it's missing, and removes any row that a crash left half written.
pub fn Results.open(path: Path) -> Results fails io.Error | NotResults {
  old_file = io.open_appender(path, wait: 0s)
  contents = old_file.file.read_all()
  (whole_lines, torn) = split_off_torn_row(contents)
  rows = read_rows(whole_lines)
  if torn is some(line) {
    Log.line("fouling: dropping an unfinished last row: {line.utf8_lossy()}")
  }

  // If an earlier backfill's sync failed, its last row may read back and yet not be on the disk. A
  // later sync doesn't mend that, and rows added after it could be lost too. A new copy does.
  io.save(path, whole_lines)
  file = io.open_appender(path, wait: 0s)

  // The copy had no lock for a moment.
  if file.file.read_all() != whole_lines { fail io.error(path, :busy) }
  finished = Set.of(rows.map(each => each.id))
  judged = Set.of(rows.filter(each => each.status is "ok" | "refused").map(each => each.id))
  measured = Set.of(rows.filter(each => each.was_measured()).map(each => each.id))
  Results { file, finished, judged, measured }
}

// The row is on the disk when this returns.
pub fn Results.record(edit self, run: ListedRun, outcome: Outcome) fails io.Error {
  // No run gets a second row.
  proved require not @finished.has(run.id)

  // A run counts as finished only once its row has been added and synced.
  claim if succeeds { @file.added == old @file.added + row(run, outcome).bytes }
  claim if succeeds { @file.synced_size == @file.size }
  claim every id: Text {
    @finished.has(id) == ((old @finished).has(id) or (succeeds and id == run.id))
  }

  claim every id: Text {
    counts = outcome is :indexed(_) | :below_blank(_, _)
    @measured.has(id) == ((old @measured).has(id) or (succeeds and id == run.id and counts))
  }

  claim every id: Text {
    @judged.has(id) == ((old @judged).has(id) or (succeeds and id == run.id))
  }

  @file.add(row(run, outcome))
  @file.sync()
  @finished.add(run.id)
  @judged.add(run.id)
  if outcome.measurement() is not none { @measured.add(run.id) }
}

// Returns the whole lines, and then the last line if a crash may have torn it. The header is saved
// whole, and each row is synced before the next is written, so no other line can be torn.
fn split_off_torn_row(contents: [u8]) -> (List<u8>, [u8]?) {
  if contents.is_empty() { return (concat([header, "\n"]), none) }
  (above, last) = (contents.strip_suffix("\n") else contents).cut_last('\n')
  if last is not none and may_be_torn(contents[above.size + 1..]) {
    return (concat([above, "\n"]), last)
  }

  (concat([contents, if contents.ends_with("\n") { "" } else { "\n" }]), none)
}

// A kill leaves a row without its end, and a power cut may also leave zeros in it. But some editors
// don't end the last line either, so a row that has all of its cells is whole. The exception is a
// refusal, whose last cell may have been cut short.
fn may_be_torn(line: [u8]) -> Bool {
  if line.has(0) { return true }
  if line.has('\n') or line.has('\r') { return false }
  rows = csv.rows(line.utf8_lossy(), ',') catch _ { return true }
  [cells] = rows else return true
  cells.size < column_count or (cells.size == column_count and cells[2] == "refused")
}

data SavedRow { id: Text, status: Text, reason: Text }

fn SavedRow.was_measured(self) -> Bool {
  @status == "ok" or (@status == "refused" and @reason.starts_with(fouling.below_blank_opening))
}

fn read_rows(contents: [u8]) -> List<SavedRow> fails NotResults {
  text = contents.utf8_lossy()
  lines = text.trim_prefix("\u{feff}").lines()
  if lines.first() != header { fail NotResults { line: 1 } }

  var rows = List<SavedRow>()
  for i, line in lines {
    if i == 0 or line.is_empty() { continue }
    rows.push(read_row(line) else fail NotResults { line: i + 1 })
  }

  rows
}

fn read_row(line: Str) -> SavedRow? {
  rows = csv.rows(line, ',') catch _ { return none }
  [cells] = rows else return none
  if cells.size != column_count or line.has(0) { return none }
  SavedRow { id: csv.unescape_formula(cells[0]), status: cells[2], reason: cells[8] }
}

// What belongs in each of the header's columns, counting from 0.
spec fn cell_under(column: Int, run: ListedRun, outcome: Outcome) -> Str {
  match (column, outcome) {
    (0, _) => run.id
    (1, _) => "{run.started_at}"
    (2, :indexed(_)) => "ok"
    (2, :refused(_) | :below_blank(_, _)) => "refused"
    (3, :indexed(index)) => index.value.to_fixed(6)
    (4, :indexed(index)) => index.region.fit.r_squared().to_fixed(6)
    (5, :indexed(index)) => "{index.region.end - index.region.start}"
    (6, :indexed(index)) => "{index.first.seconds}"
    (7, :indexed(index)) => "{index.last.seconds}"
    (8, :refused(reason) | :below_blank(reason, _)) => printf.replace_control_chars(reason)
    else => ""
  }
}

pub fn row(run: ListedRun, outcome: Outcome) -> Text {
  claim before csv.Writer.write_cell(_, cell) {
    column = csv.Writer.write_cell.calls.size
    column < column_count and cell == cell_under(column, run, outcome)
  }

  claim csv.Writer.write_cell.calls.size == column_count
  claim last csv.Writer.take_text returned text and result == text

  cells: List<Text> = match outcome {
    :indexed(index) => [
      "ok",
      index.value.to_fixed(6),
      index.region.fit.r_squared().to_fixed(6),
      "{index.region.end - index.region.start}",
      "{index.first.seconds}",
      "{index.last.seconds}",
      "",
    ]
    :refused(reason) | :below_blank(reason, _) => [
      "refused",
      "",
      "",
      "",
      "",
      "",
      printf.replace_control_chars(reason),
    ]
  }

  // Engineers open the file in a spreadsheet, which mustn't run an id as a formula.
  var writer = csv.Writer.for_people(',', line_ending: :lf)
  writer.write_cell(run.id)
  writer.write_cell("{run.started_at}")
  for cell in cells { writer.write_cell(cell) }
  writer.take_text()
}
