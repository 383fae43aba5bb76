import client
import fake_net
import sim
import system { FakeDisk }
import ./fetch { fetch_from }
import ./historian { limit }
import ./queries { Turns }
import ./runs { Fetched }
import ./samples { good_record, short_record }

with fake_net, Http = client.new_pool(quiet: true), Turns = limit.limiter()
with Fs, Disk, FileInfo, FileControl = FakeDisk.new()

// The reply may give its length or not.
fn fetch_body(body: [u8]) -> Fetched? {
  length = each("", "content-length: {body.size}\r\n")
  fetch_from(concat(["HTTP/1.1 200 OK\r\n{length}\r\n", body]))
}

// ## Malformed records

test "a record is known for one even if it isn't strict JSON" {
  body = each(
    concat([`{"temperature_c":"20`, [0xb0], `",`, short_record[22..]]),
    concat([short_record.replace("]", ",]")]),
    concat([`{"temperature_c":19,`, short_record[1..]]),
    concat([short_record.replace("0.5", "-Infinity")]),
  )
  expect read_answer(body) is :damaged(_, _)
}

test "a NaN or an infinity in a field that's used refuses the run, and the field is named" {
  (name, value, path) = each(
    (`"volume_l":`, "5", "readings[5].volume_l"),
    (`"time_s":`, "400", "readings[5].time_s"),
    (`"temperature_c":`, "20", "temperature_c"),
    (`"pressure_kpa":`, "200", "pressure_kpa"),
  )
  body = good_record.replace(name + value, name + each("NaN", "Infinity", "-Infinity"))
  expect fetch_body(`{"turbidity_ntu":NaN,` + body[1..])
    == :refused("its record is malformed: {path} must be a finite number")
}

// ## Fields that aren't used

fn is_read_as_good(body: [u8]) -> Bool {
  :whole(run) = read_answer(good_record) else panic("that's a good record")
  fetch_body(body) == :served(run)
}

test "a NaN or a stray byte in an unused field changes nothing" {
  body = each(
    concat([`{"turbidity_ntu": NaN,`, good_record[1..]]),
    concat([good_record.replace(`"volume_l":5`, `"volume_l":5,"q": -Infinity`)]),
    concat([`{"note":"20 `, [0xb0], `C",`, good_record[1..]]),
  )
  expect is_read_as_good(body)
}

test "an address without quotes in an unused field changes nothing" {
  before = each(`"temperature_c"`, `"time_s":312`)
  expect is_read_as_good(good_record.replace(before, "\n\"source\": http://plc/1,\n{before}"))
}

// What a historian may put in a field of its own.
type Extra =
  | word(Word)
  | text(List<u8>)
  | number_with_unit(StrayByte)
  | list(List<Extra>)
  | object(List<Extra>)
  | deep(Word)

type StrayByte = u8 where it < 0x20 or it >= 0x7f

table Word     | json: Str {
  nan          | "NaN"
  infinity     | "Infinity"
  negative     | "-Infinity"
  huge         | "1e999"
  null         | "null"
  windows_path | `"C:\data"`
  like_json    | `"\"}],\"time_s\":/*\\"`
  extra_comma  | "[1,]"
  commented    | `[/* 5" ] */]`
}

fn quoted(text: [u8]) -> List<u8> {
  concat([`"`, text.replace(`\`, `\\`).replace(`"`, `\"`), `"`])
}

fn Extra.json(self) -> List<u8> {
  match self {
    :word(word) => concat([word.json])
    :text(text) => quoted(text)
    :number_with_unit(byte) => concat(["20", [u8(byte)]])
    :list(items) => concat(["[", items.map(item => item.json()).join(","), "]"])
    :object(values) =>
      concat(["\{", values.map(value => concat([`"time_s":`, value.json()])).join(","), "\}"])
    :deep(word) => concat(["[".repeat(20_000), word.json, "]".repeat(20_000)])
  }
}

test "no unused field changes a run, whatever it holds and wherever it is" (
  name: List<u8>,
  extra: Extra,
) {
  field = concat([quoted(concat(["x", name])), " : ", extra.json()])
  at = sim.one_of(List.filled_by(good_record.size, i => i).filter(i => good_record[i] is '{' | '}'))
  body = if good_record[at] == '{' {
    concat([good_record[..=at], field, ",", good_record[at + 1..]])
  } else {
    concat([good_record[..at], ",", field, good_record[at..]])
  }

  expect is_read_as_good(body)
}

// An unused field goes first in an object, between two of its fields, or last.
data Place { number: PlaceNumber, break_before: Bool, break_after: Bool }
type PlaceNumber = Int where 0 <= it < 43

// Adds an unused field for each of these texts, just as it's written.
fn with_unquoted(fields: [(Place, Text)]) -> Text {
  var body = "", number = 0
  for i, byte in good_record.bytes {
    if byte != '}' { body.push_char(Char(byte)) }
    if byte is '{' | '}' or (byte == ',' and good_record[i + 1] == '"') {
      for (place, text) in fields {
        if place.number != number { continue }
        before = if place.break_before { "\n" } else { "" }
        after = if place.break_after { "\n" } else { "" }
        body.add(
          if byte == '}' {
            "{before},\"x\": {text}{after}"
          } else {
            "{before}\"x\": {text},{after}"
          }
        )
      }

      number += 1
    }

    if byte == '}' { body.push('}') }
  }

  expect number == 43
  body
}

const schemes: [Str] = ["http://plc", "opc.tcp://plc:4840", "file:///c", "s3://[::1]"]
const address_parts: [Str] = ["/1", "//", "/*", "*/", ":", "?a=1,b", "/\{id\}", "[0]", "/é"]

fn drawn_text(starts: [Str], parts: [Str]) -> Text {
  sim.one_of(starts) + List.filled_by(Sim.below(4), _ => sim.one_of(parts)).join("")
}

test "no address in an unused field changes a run, however the lines are broken" (
  places: [Place; 3],
) {
  body = with_unquoted(places.map(place => (place, drawn_text(schemes, address_parts))))
  expect is_read_as_good(body)
}

// None of these is the start of any JSON value, so nothing but the next field says where it ends.
const unquoted_starts: [Str] = ["a", "http://a", "//a", "/*a", "C:", "[a", "\{a", `5"`, "'a"]

const unquoted_parts: [Str] = [
  "a",
  " ",
  "\n",
  ":",
  ",b",
  "//",
  "/*",
  "*/",
  `"`,
  "[",
  "]",
  "\{",
  "\}",
]

test "whatever is left unquoted in unused fields, a good run is read rightly or not at all" (
  place: Place,
) {
  :whole(run) = read_answer(good_record) else panic("that's a good record")
  for _ in 0..50 {
    places = List.filled_by(1 + Sim.below(2), _ => Place {
      ..place,
      number: PlaceNumber(min(place.number + Sim.below(5), 42)),
    })

    body = with_unquoted(places.map(near => (near, drawn_text(unquoted_starts, unquoted_parts))))
    expect read_answer(body) is :not_a_record or read_answer(body) == :whole(run)
  }
}
