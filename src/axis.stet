// A plot's axis, which runs between round numbers.

pub data Tick { value: F64, label: Text }

// The first tick and the last are its ends.
pub type Axis { pub readonly ticks: List<Tick> }

// Rounding the ends outward may add one more.
const max_steps = 8.0

// Values that differ by less than this fraction are drawn as level, so rounding isn't magnified.
const level_tolerance = 1e-6

// The values have to be finite.
pub fn Axis.covering(low: F64, high: F64) -> Axis {
  require low <= high

  (from, to) = with_some_length(low, high)
  step = round_step((to - from) / max_steps)
  var first = whole((from / step.times(1)).floor()), last = whole((to / step.times(1)).ceil())

  // The divisions may have been rounded inward.
  if step.times(first) > from { first -= 1 }
  if step.times(last) < to { last += 1 }
  Axis { ticks: List.filled_by(last - first + 1, i => step.tick(first + i)) }
}

pub fn Axis.low(self) -> F64 { @ticks[0].value }
pub fn Axis.high(self) -> F64 { @ticks[@ticks.size - 1].value }

// How far along the axis a value is, from 0 to 1. One that's beyond an end is put at that end.
pub fn Axis.fraction(self, value: F64) -> F64 {
  ((value - @low()) / (@high() - @low())).clamp(0.0, 1.0)
}

fn with_some_length(low: F64, high: F64) -> (F64, F64) {
  size = max(low.abs(), high.abs())
  if size == 0.0 { return (0.0, 1.0) }
  if high - low > size * level_tolerance {
    (low, high)
  } else {
    (low - size / 20.0, high + size / 20.0)
  }
}

// It's `digit` times ten to the `exponent`.
data Step { digit: Int, exponent: Int }

// Returns the least step of 1, 2 or 5 times a power of ten that's as long as this.
fn round_step(length: F64) -> Step {
  exponent = whole(length.log10().floor())
  for digit in [1, 2, 5] {
    if F64.from_decimal(digit, exponent) >= length { return Step { digit, exponent } }
  }

  Step { digit: 1, exponent: exponent + 1 }
}

fn Step.times(self, count: Int) -> F64 { F64.from_decimal(count * @digit, @exponent) }

fn Step.tick(self, count: Int) -> Tick {
  value = @times(count)
  label = if -6 <= @exponent <= 6 {
    value.to_fixed(max(-@exponent, 0))
  } else if count == 0 {
    "0"
  } else {
    "{count * @digit}e{@exponent}"
  }

  Tick { value, label }
}

fn whole(number: F64) -> Int { number.to_int() else panic("an axis's values are finite") }
