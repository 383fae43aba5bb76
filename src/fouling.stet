// Works out a run's modified fouling index: the slope of t/V against V, in s/L², as it would be at
// 20 °C and 200 kPa, less the rig's blank.
import ./line_fit { Point }
import ./readings { BadReading, Reading }
import ./region { Quality, Region }

// One filtration test, as the historian recorded it. Nothing here has been checked.
pub data Run { celsius: F64, kilopascals: F64, readings: List<Reading> }

// The index that the rig shows on clean water, already corrected to 20 °C and 200 kPa.
pub type Blank = F64 where it.is_finite() and it >= 0.0, "must be a finite number, 0 or more"

// `transient` is how long a run takes to settle, from time zero.
pub data Criteria { transient: Duration, quality: Quality, blank: Blank = 0.0 }

// `first` and `last` are the readings at the two ends of the region.
pub type Index {
  pub readonly value: F64,
  pub readonly region: Region,
  pub readonly first: Reading,
  pub readonly last: Reading,
}
  claim @value >= 0.0

pub type Refusal =
  | bad_reading(BadReading)
  | bad_temperature
  | bad_pressure
  | too_few_points(Size)
  | no_linear_region
  | falling_line
  | below_blank(measured: Index)  // the index that it would have with no blank

// These spec functions say what the answer has to be. They repeat the formulas on purpose, and call
// none of this module's code, so that a slip there can't change both.
pub spec fn settled_readings(run: Run, criteria: Criteria) -> [Reading] {
  run.readings.filter(
    reading => reading.seconds > criteria.transient.float_seconds() and reading.liters > 0.0
  )
}

pub spec fn curve_of(run: Run, criteria: Criteria) -> [Point] {
  settled_readings(run, criteria)
    .map(reading => Point { x: reading.liters, y: reading.seconds / reading.liters })
}

// The run has no fault of its own, and this is its region. The blank has no part in that.
pub spec fn is_region_of(linear: Region, run: Run, criteria: Criteria) -> Bool {
  readings.strictly_increase(run.readings)
    and 0.0 <= run.celsius <= 100.0
    and 1e-30 <= run.kilopascals <= 1e30
    and region.is_longest_linear(curve_of(run, criteria), linear, criteria.quality)
    and linear.fit.slope() >= 0.0
}

pub spec fn corrected_slope(linear: Region, run: Run) -> F64 {
  warmth = (run.celsius + 42.5) / 62.5
  linear.fit.slope() * (warmth * warmth.sqrt() * (run.kilopascals / 200.0))
}

pub spec fn is_net(value: F64, difference: F64) -> Bool {
  value == difference or (value == 0.0 and -0.0000005 <= difference < 0.0)
}

// The index has the run's region, and the readings at that region's two ends.
pub spec fn is_measured_in(index: Index, run: Run, criteria: Criteria) -> Bool {
  settled = settled_readings(run, criteria)
  linear = index.region
  is_region_of(linear, run, criteria)
    and identical(index.first, settled[linear.start])
    and identical(index.last, settled[linear.end - 1])
}

pub spec fn is_index_of(index: Index, run: Run, criteria: Criteria) -> Bool {
  is_measured_in(index, run, criteria)
    and is_net(index.value, corrected_slope(index.region, run) - criteria.blank)
}

pub spec fn is_fault_of(refusal: Refusal, run: Run, criteria: Criteria) -> Bool {
  curve = curve_of(run, criteria)
  match refusal {
    :bad_reading(bad) => readings.is_fault_in(bad, run.readings)
    :bad_temperature => not (0.0 <= run.celsius <= 100.0)
    :bad_pressure => not (1e-30 <= run.kilopascals <= 1e30)
    :too_few_points(count) => count == curve.size and count < criteria.quality.min_points
    :no_linear_region => not region.has_linear(curve, criteria.quality)
    :falling_line => any linear: Region {
      region.is_longest_linear(curve, linear, criteria.quality) and not (linear.fit.slope() >= 0.0)
    }
    :below_blank(measured) => is_measured_in(measured, run, criteria)
      and measured.value == corrected_slope(measured.region, run)
      and measured.value - criteria.blank < -0.0000005
  }
}

const reference_celsius = 20.0
const reference_kilopascals = 200.0

// An index is written to six places, so anything this close to zero rounds to it.
const rounds_to_zero = 0.0000005

fn is_liquid_water(celsius: F64) -> Bool { 0.0 <= celsius <= 100.0 }
fn is_pressure(kilopascals: F64) -> Bool { kilopascals > 0.0 and readings.is_in_range(kilopascals) }

// The slope is proportional to the water's viscosity and inversely proportional to the pressure.
// Viscosity is 0.497 / (T + 42.5)^1.5 Pa·s, the formula that's usual for this index.
fn correction(celsius: F64, kilopascals: F64) -> F64 {
  require is_liquid_water(celsius), is_pressure(kilopascals)
  claim 1e-40 <= result <= 1e30

  warmth = (celsius + 42.5) / (reference_celsius + 42.5)
  warmth * warmth.sqrt() * (kilopascals / reference_kilopascals)
}

// Returns none if what's left would be negative, to six places.
fn less_blank(measured: F64, blank: Blank) -> F64? {
  require measured >= 0.0
  claim (result is none) == (measured - blank < -0.0000005)
  claim if result is some(value) { 0.0 <= value <= measured and is_net(value, measured - blank) }
  claim if blank == 0.0 { result is some(value) and value == measured }

  net = measured - blank
  if net < -rounds_to_zero { return none }
  if net < 0.0 { 0.0 } else { net }  // It would be written as -0.000000.
}

// A reading with no volume has no t/V, so it's left out too.
fn after_transient(items: [Reading], transient: Duration) -> List<Reading> {
  claim every reading in result { reading.seconds > transient.float_seconds() }
  claim every reading in items {
    if reading.seconds > transient.float_seconds() and reading.liters > 0.0 { result.has(reading) }
  }

  items.filter(reading => reading.seconds > transient.float_seconds() and reading.liters > 0.0)
}

// Returns t/V against V.
fn points_of(items: [Reading]) -> List<Point> {
  items.map(reading => Point { x: reading.liters, y: reading.seconds / reading.liters })
}

pub fn assess(run: Run, criteria: Criteria) -> Index fails Refusal {
  claim if succeeds { is_index_of(result, run, criteria) }
  claim if fails Refusal(reason) { is_fault_of(reason, run, criteria) }
  claim if not region.has_linear(curve_of(run, criteria), criteria.quality) { fails }

  // An engineer who checks the evidence for an index finds it in the run, and good enough.
  claim if succeeds {
    run.readings.any(reading => identical(reading, result.first))
      and run.readings.any(reading => identical(reading, result.last))
      and result.first.seconds > criteria.transient.float_seconds()
      and result.last.seconds > criteria.transient.float_seconds()
      and result.region.end - result.region.start >= criteria.quality.min_points
      and result.region.fit.r_squared() >= criteria.quality.min_r_squared
  }

  // A blank never makes the water look worse, and an engineer who gives none gets what was
  // measured.
  claim if succeeds { result.value <= corrected_slope(result.region, run) }
  claim if criteria.blank == 0.0 {
    not (fails Refusal(:below_blank(_)))
      and if succeeds { result.value == corrected_slope(result.region, run) }
  }

  accepted = readings.accept(run.readings) catch bad { fail Refusal.bad_reading(bad) }
  if not is_liquid_water(run.celsius) { fail Refusal.bad_temperature }
  if not is_pressure(run.kilopascals) { fail Refusal.bad_pressure }

  settled = after_transient(accepted.items, criteria.transient)
  if settled.size < criteria.quality.min_points { fail Refusal.too_few_points(settled.size) }
  points = points_of(settled)
  linear = region.longest_linear(points, criteria.quality) else fail Refusal.no_linear_region
  slope = linear.fit.slope()
  if not (slope >= 0.0) { fail Refusal.falling_line }

  measured = Index {
    value: slope * correction(run.celsius, run.kilopascals),
    region: linear,
    first: settled[linear.start],
    last: settled[linear.end - 1],
  }

  prove identical(measured.value, corrected_slope(linear, run))
  net = less_blank(measured.value, criteria.blank) else fail Refusal.below_blank(measured)
  Index { ..measured, value: net }
}

// Says why a run was refused, for the engineer who reads the results.
pub fn Refusal.explain(self, criteria: Criteria) -> Text {
  quality = criteria.quality
  match self {
    :bad_reading(bad) => "reading {bad.number} {bad.fault.description}"
    :bad_temperature => "the temperature isn't from 0 to 100 C"
    :bad_pressure => "the pressure is zero, negative or out of range"
    :too_few_points(count) => "{quality.min_points} readings are needed after the first {criteria.transient}, and it has {count}"
    :no_linear_region => "no region of {quality.min_points} or more points fits a line with R2 of at least {quality.min_r_squared}"
    :falling_line => "t/V falls across the longest linear region, so the index would be negative"
    :below_blank(measured) => "{below_blank_opening} {criteria.blank} s/L2 is more than the measured index of {measured.value.to_fixed(6)}"
  }
}

// A row in the results file has only these words to show that its run was below the blank.
pub const below_blank_opening = "the blank of"
