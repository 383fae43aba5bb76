import ./samples { listed_run, reading, run_of }

const good = `{"id":"z","started_at":"2024-03-01T08:00:00Z","temperature_c":20,"pressure_kpa":200,"readings":[{"time_s":72,"volume_l":1}]}`

const missing =
  `{"id":"m","started_at":"2024-03-02T08:00:00Z","refused":"the historian has no readings for it"}`

fn one_reading(seconds: F64, liters: F64) -> KeptRun {
  KeptRun { run: listed_run("z"), fetched: :served(run_of([reading(seconds, liters)])) }
}

test "a run is kept in one of two forms" {
  (kept, line) = each(
    (one_reading(72.0, 1.0), good),
    (
      KeptRun {
        run: listed_run("m", "2024-03-02T08:00:00Z"),
        fetched: :refused("the historian has no readings for it"),
      },
      missing,
    ),
  )
  expect kept.encode() == line and decode(line) == kept
}

test "every number is kept exactly" (bits: u64) {
  number = each(F64.from_bits(bits), 0.1 + 0.2, -0.0, 5e-324, F64.infinity(), F64.nan())
  some(KeptRun { fetched: :served(found), .. }) =
    decode(one_reading(1.0, number).encode()) else panic("it didn't read back")
  liters = found.readings[0].liters
  expect if number.is_nan() { liters.is_nan() } else { liters.bits() == number.bits() }
}

test "any id, start and reason read back from one line" (id: RunId, reason: Text) {
  start = each("0000-01-01T00:00:00Z", "1969-12-31T23:59:59.000001Z", "9999-12-31T23:59:59.999999Z")
  kept = KeptRun { run: listed_run(id, start), fetched: :refused(reason) }
  line = kept.encode()
  expect decode(line) == kept and not line.has('\n') and not line.has(0)
}

test "a line in neither form isn't read" {
  (right, wrong) = each(
    (`"id":"z",`, ""),
    (`"z"`, `""`),
    (`"z"`, `"a\nb"`),
    ("T08:00:00Z", ""),
    (`"temperature_c":20,`, ""),
    (":200", ":null"),
    (":72", `:"72"`),
    (`{"time_s":72,"volume_l":1}`, ""),
    (`"readings"`, `"refused":"no good","readings"`),
    (`"readings"`, `"note":1,"readings"`),
    (`"readings"`, `"id":"y","readings"`),
    ("]}", "]}}"),
  )
  expect decode(good.replace(right, wrong)) is none
}
