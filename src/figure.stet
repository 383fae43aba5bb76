// Decides what a run's plot shows: t/V against V, and a caption.
import printf
import time { Timestamp }
import ./axis { Axis }
import ./fouling { Blank, Criteria, Index, Run }
import ./kept_run { KeptRun }
import ./line_fit { Point }
import ./outcomes { Outcome }
import ./readings { Reading }

// There's no curve if there's nothing to draw.
pub data Figure { title: Text, caption: List<Text>, curve: Curve? }

// `line` has the two ends of the fitted line.
pub data Curve { marks: List<Mark>, line: (Point, Point)?, x_axis: Axis, y_axis: Axis }

// A reading, and whether it's the one that the reason for a refusal names.
pub data Mark { point: Point, part: Part, is_named: Bool }

pub type Part = transient | region | rest

// `outcome` is the run's result under these criteria.
pub fn Figure.new(kept: KeptRun, criteria: Criteria, outcome: Outcome) -> Figure {
  title = "Run {kept.run.id}"
  start = "Started {Timestamp.of(kept.run.started_at)}"
  blank = describe_blank(criteria.blank)
  judgment = [describe_criteria(criteria), describe_outcome(outcome)]
  :served(run) = kept.fetched
    else return Figure { title, caption: [start + blank] + judgment, curve: none }

  conditions = "{start}, at {run.celsius} °C and {run.kilopascals} kPa{blank}"
  index = outcome.measurement()
  Figure {
    title,
    caption: [conditions] + judgment + describe_left_out(run),
    curve: curve_of(marks_of(run, criteria, index), index),
  }
}

// This goes on the caption's shortest line, since another line would move the curve down the page.
fn describe_blank(blank: Blank) -> Text {
  if blank == 0.0 { "" } else { ". Blank subtracted: {blank} s/L²" }
}

fn describe_criteria(criteria: Criteria) -> Text {
  quality = criteria.quality
  "Criteria: a transient of {criteria.transient}, at least {quality.min_points} points, and R² of at least {quality.min_r_squared}"
}

fn describe_outcome(outcome: Outcome) -> Text {
  match outcome {
    :refused(reason) | :below_blank(reason, _) => "Refused: {printf.replace_control_chars(reason)}"
    :indexed(index) => {
      linear = index.region
      "Index {index.value.to_fixed(6)} s/L² (corrected to 20 °C and 200 kPa), R² {linear.fit.r_squared().to_fixed(6)}, from {linear.end - linear.start} points"
    }
  }
}

fn describe_left_out(run: Run) -> List<Text> {
  count = run.readings.count(reading => not can_draw(reading))
  if count == 0 { return [] }
  left_out = "Left out: {count.with_noun("reading", "readings")} with no volume or out of range"
  if named_reading(run) is some(at) and not can_draw(run.readings[at]) {
    return ["{left_out}, including reading {at + 1}"]
  }

  [left_out]
}

fn can_draw(reading: Reading) -> Bool {
  reading.liters > 0.0
    and readings.is_in_range(reading.liters)
    and readings.is_in_range(reading.seconds)
}

// The readings are checked first, so a run with a bad one is always refused for that.
fn named_reading(run: Run) -> Int? {
  _ = readings.accept(run.readings) catch bad { return bad.number - 1 }
  none
}

fn marks_of(run: Run, criteria: Criteria, index: Index?) -> List<Mark> {
  named = named_reading(run)
  var marks = List<Mark>()
  for at, reading in run.readings {
    if not can_draw(reading) { continue }
    point = Point { x: reading.liters, y: reading.seconds / reading.liters }
    marks.push(Mark { point, part: part_of(reading, criteria, index), is_named: named == at })
  }

  marks
}

// A run that has an index has times that strictly increase, so they show what's in its region.
fn part_of(reading: Reading, criteria: Criteria, index: Index?) -> Part {
  if reading.seconds <= criteria.transient.float_seconds() { return :transient }
  if index is some(found) and found.first.seconds <= reading.seconds <= found.last.seconds {
    :region
  } else {
    :rest
  }
}

fn curve_of(take marks: List<Mark>, index: Index?) -> Curve? {
  if marks.is_empty() { return none }
  line = index.map(found => {
    fit = found.region.fit
    (fit.point_at(found.first.liters), fit.point_at(found.last.liters))
  })

  // A wild point in the transient mustn't flatten the curve, so the later ones set the scale.
  later = marks.filter(mark => mark.part is not :transient)
  var in_view = (if later.is_empty() { marks } else { later }).map(mark => mark.point)
  if line is some((start, end)) { in_view.extend([start, end]) }
  leftmost = marks.map(mark => mark.point.x).min() else panic("there are marks")
  x_axis = axis_for(in_view.map(point => point.x) + [leftmost])
  Curve { marks, line, x_axis, y_axis: axis_for(in_view.map(point => point.y)) }
}

fn axis_for(values: [F64]) -> Axis {
  (some(low), some(high)) = (values.min(), values.max()) else panic("there are values")
  Axis.covering(low, high)
}
