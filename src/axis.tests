fn labels(low: F64, high: F64) -> Text {
  Axis.covering(low, high).ticks.map(tick => tick.label).join(" ")
}

test "an axis is numbered in round steps" {
  expect labels(1.0, 12.0) == "0 2 4 6 8 10 12"
  expect labels(72.0, 94.0) == "70 75 80 85 90 95"
  expect labels(0.31, 0.62) == "0.30 0.35 0.40 0.45 0.50 0.55 0.60 0.65"
  expect labels(-3.0, 60.0) == "-10 0 10 20 30 40 50 60"
  expect labels(1e-30, 9e29) == "0 2e29 4e29 6e29 8e29 10e29"
}

test "values that are level, or differ only by rounding, get some room" {
  expect labels(100.0, each(100.0, 100.00000000000001)) == "94 96 98 100 102 104 106"
  expect labels(0.0, 0.0) == "0.0 0.2 0.4 0.6 0.8 1.0"
}

type Exponent = Int where -60 <= it <= 60

test "an axis takes in its values, with a few ticks whose labels are true" (
  start: i32,
  length: u32,
  exponent: Exponent,
) {
  (low, high) = (F64.from_decimal(start, exponent), F64.from_decimal(Int(start) + length, exponent))
  axis = Axis.covering(low, high)
  expect axis.low() <= low and high <= axis.high() and 4 <= axis.ticks.size <= 11
  expect axis.ticks.all(tick => tick.label.to_float() == tick.value and tick.label.size <= 15)
  for i, tick in axis.ticks {
    expect axis.fraction(tick.value).is_near(F64(i) / F64(axis.ticks.size - 1), 1e-6)
  }
}
