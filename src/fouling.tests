import ./samples { run_of, usual }

// A run at the reference conditions, with a reading for each liter. `height` gives t/V.
fn run_along(liters: Size, height: fn(F64) -> F64) -> Run {
  run_of(List.filled_by(liters + 1, i => Reading {
    seconds: F64(i) * height(F64(i)),
    liters: F64(i),
  }))
}

// This is the law of cake filtration, with an index of 2.5.
fn cake_run(liters: Size = 20) -> Run { run_along(liters, v => 40.0 + 2.5 * v) }

test "the index is the slope of t/V against V" {
  index = assess(cake_run(), usual)
  expect index.value.to_fixed(9) == "2.500000000"
  expect index.first == Reading { seconds: 90.0, liters: 2.0 } and index.last.liters == 20.0
}

test "the index is proportional to the pressure" {
  expect assess(Run { ..cake_run(), kilopascals: 100.0 }, usual).value.to_fixed(6) == "1.250000"
}

test "the temperature correction is within 2% of water's published viscosities" {
  (celsius, millipascal_seconds) =
    each((5.0, 1.5182), (10.0, 1.3059), (30.0, 0.7972), (40.0, 0.6527))
  expected = 2.5 * 1.0016 / millipascal_seconds
  expect assess(Run { ..cake_run(), celsius }, usual).value.is_near(expected, expected * 0.02)
}

test "the transient is left out even if it's the longer line" {
  run = run_along(32, v => if v <= 20.0 { 1.0 + 0.1 * v } else { 5.0 * v - 97.0 })
  expect run.readings[20].seconds == 60.0
  index = assess(run, usual)
  expect index.value.to_fixed(6) == "5.000000" and index.first.liters == 21.0
}

test "the cake's compression at the end of a run is left out" {
  index = assess(run_along(25, v => if v <= 20.0 { 40.0 + 2.5 * v } else { v * v }), usual)
  expect index.value.to_fixed(6) == "2.500000" and index.last.liters == 20.0
}

test "a slow start that outlasts the transient is left out" {
  index = assess(run_along(20, v => if v <= 4.0 { 100.0 } else { 200.0 + 2.5 * v }), usual)
  expect index.value.to_fixed(6) == "2.500000" and index.first.liters == 5.0
}

test "a late first reading with no volume isn't plotted" {
  var run = run_along(12, v => 100.0 + 2.5 * v)
  run.readings[0].seconds = 70.0
  expect assess(run, usual).first.liters == 1.0
}

test "water that doesn't foul the filter has an index of zero" {
  items = List.filled_by(30, i => Reading { seconds: F64(i) * 30.0, liters: F64(i) * 0.7 })
  expect assess(run_of(items), usual).value.to_fixed(3) == "0.000"
}

test "a run is refused if its readings don't increase, even in the transient" {
  var run = cake_run()
  run.readings[1].liters = 0.0
  expect assess(run, usual) fails :bad_reading(BadReading { number: 2, .. })
}

test "a run is refused if its conditions are impossible" {
  expect assess(
    Run { ..cake_run(), celsius: each(-0.1, 293.0, F64.nan()) },
    usual,
  ) fails :bad_temperature
  expect assess(
    Run { ..cake_run(), kilopascals: each(0.0, -200.0, 3.4e38) },
    usual,
  ) fails :bad_pressure
}

test "a run is refused if it has too few points after the transient" {
  expect assess(cake_run(10), usual) fails :too_few_points(9)
  expect assess(cake_run(11), usual).last.liters == 11.0
}

test "a run is refused if it has no linear region" {
  expect assess(run_along(20, v => 100.0 + 2.0 * v.floor_mod(2.0)), usual) fails :no_linear_region
}

test "a run is refused if its longest line falls, though a shorter one rises" {
  run = run_along(32, v => if v <= 20.0 { 100.0 - v } else { 200.0 + v })
  expect assess(run, usual) fails :falling_line
}

type Exponent = Int where -29 <= it <= 25

test "the index is right at any scale that's accepted" (time: Exponent, volume: Exponent) {
  var run = cake_run()
  for edit reading in run.readings {
    reading.seconds *= F64.from_decimal(1, time)
    reading.liters *= F64.from_decimal(1, volume)
  }

  expected = F64.from_decimal(25, time - 2 * volume - 1)
  expect assess(run, Criteria { ..usual, transient: 0s }).value.is_near(expected, expected * 1e-9)
}

// ## The blank

fn less(blank: Blank) -> Criteria { Criteria { ..usual, blank } }

test "the blank comes off after the correction, and before rounding" {
  run = Run { ..cake_run(), kilopascals: 100.0 }
  expect assess(run, less(0.25)).value.to_fixed(9) == "1.000000000"
  expect assess(run, less(0.0000004)).value.to_fixed(9) == "1.249999600"
}

test "a run is refused if the blank is more than its corrected index" {
  run = Run { ..cake_run(), kilopascals: 100.0 }
  expect assess(run, less(each(1.2500006, 2.0, F64.max_value()))) fails :below_blank(_)
}

test "an index that the blank brings to zero, to six places, has no minus sign" {
  expect assess(cake_run(), less(each(2.4999996, 2.5, 2.5000004))).value.to_fixed(6) == "0.000000"
}

test "a level run is refused just when the blank would show in the sixth place" {
  level = run_along(20, _ => 100.0)
  (hidden, shown) = (0.0000005, F64.from_bits(0.0000005.bits() + 1))
  expect hidden.to_fixed(6) == "0.000000" and shown.to_fixed(6) == "0.000001"
  expect assess(level, less(hidden)).value.to_fixed(6) == "0.000000"
  expect assess(level, less(shown)) fails :below_blank(_)
}

test "the blank changes no region and no other refusal" (rises: List<i8>, eighths: u8) {
  var height = 200.0, items = List<Reading>()
  for i, rise in rises {
    height += F64(rise % 8)
    items.push(Reading { seconds: F64(i) * height, liters: F64(i) })
  }

  run = run_of(items, 12.0, 180.0)
  plain = Criteria { ..usual, quality: Quality { min_points: 3, min_r_squared: 0.98 } }
  criteria = Criteria { ..plain, blank: F64(eighths % 32) / 8.0 }
  measured = assess(run, plain) catch refusal {
    _ = assess(run, criteria) catch other {
      expect other.explain(criteria) == refusal.explain(plain)
      return
    }

    panic("the blank gave a refused run an index")
  }

  if measured.value < criteria.blank {
    expect assess(run, criteria) fails :below_blank(_)
  } else {
    index = assess(run, criteria)
    expect index.region == measured.region and index.value == measured.value - criteria.blank
  }
}
