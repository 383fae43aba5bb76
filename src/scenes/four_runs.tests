// The four runs that most scenes use, as the historian serves them and as the tool writes them.
//
//     z   has an index of 2
//     a   is missing from the historian
//     b   repeats a time, and started at the same moment as a
//     c   has z's readings at 10 °C and 150 kPa, so its index is 1.154809
import ../samples { bend, good, good_record, kept_line, record, refused_for, repeated }

// ## As they're served

// They're listed out of order, over two pages, and one of them twice.
pub const first_page = `
  {"next": "2", "runs": [
    {"id": "c", "started_at": "2024-03-20T08:00:00Z"},
    {"id": "b", "started_at": "2024-03-10T08:00:00Z"}]}
  `
pub const second_page = `
  {"runs": [
    {"id": "b", "started_at": "2024-03-10T08:00:00Z"},
    {"id": "z", "started_at": "2024-03-01T08:00:00Z"},
    {"id": "a", "started_at": "2024-03-10T08:00:00Z"}]}
  `

pub const record_b = record(repeated())
pub const record_c = record(good(), 10.0, 150.0)

pub table record_for(id: Str) -> Str? {
  "z"  => good_record
  "b"  => record_b
  "c"  => record_c
  else => none
}

// ## In the results file

pub const header =
  "run,started_at,status,mfi_s_per_l2,r_squared,points,first_time_s,last_time_s,reason\n"

pub const row_z = "z,2024-03-01T08:00:00.000Z,ok,2.000000,1.000000,12,72,1128,\n"
pub const row_a = "a,2024-03-10T08:00:00.000Z,refused,,,,,,the historian has no readings for it\n"

pub const row_b =
  "b,2024-03-10T08:00:00.000Z,refused,,,,,,reading 3 has a time that doesn't increase\n"

pub const row_c = "c,2024-03-20T08:00:00.000Z,ok,1.154809,1.000000,12,72,1128,\n"
pub const all_rows = "{header}{row_z}{row_a}{row_b}{row_c}"

// An engineer adds this to get past a run. With z skipped, z isn't the first to be tried for a.
pub fn skipped(id: Str) -> Text { "{id},,skipped,,,,,,\n" }

// ## In the kept file

pub const no_readings = refused_for("the historian has no readings for it")

pub const line_z = kept_line("z", "2024-03-01T08:00:00Z", good_record)
pub const line_a = kept_line("a", "2024-03-10T08:00:00Z", no_readings)
pub const line_b = kept_line("b", "2024-03-10T08:00:00Z", record_b)
pub const line_c = kept_line("c", "2024-03-20T08:00:00Z", record_c)
pub const all_lines = "{line_z}{line_a}{line_b}{line_c}"

// A kept file of z and five other runs, out of order. Two started together, and two on either side
// of a midnight.
pub const six_lines = [
  kept_line("w", "2024-03-05T23:59:59Z", record_c),
  line_z,
  kept_line("m", "2024-03-06T00:00:00Z", no_readings),
  kept_line("bend", "2024-03-02T08:00:00Z", record(bend())),
  kept_line("bad", "2024-03-02T08:00:00Z", record_b),
  kept_line("=1,2", "2024-02-29T12:00:00Z", record(good()[..6])),
].join("")
