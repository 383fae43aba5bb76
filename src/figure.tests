import ./outcomes { outcome_of }
import ./region
import ./runs { Fetched }
import ./samples { bend, good, listed_run, reading, repeated, run_of, usual }

pub fn served(items: [Reading]) -> Fetched { :served(run_of(items)) }

pub fn figure_of(fetched: Fetched, id: Text = "z", criteria: Criteria = usual) -> Figure {
  Figure(KeptRun { run: listed_run(id), fetched }, criteria, outcome_of(fetched, criteria))
}

const criteria_line = "Criteria: a transient of 60s, at least 10 points, and R² of at least 0.99"

fn curve_for(items: [Reading], criteria: Criteria = usual) -> Curve {
  figure_of(served(items), criteria: criteria).curve else panic("there's no curve")
}

fn Curve.parts(self) -> Text { @marks.map(mark => mark.part.name[..3]).join(" ") }

test "the transient, the region and the rest are told apart, and the line spans just the region" {
  curve = curve_for(bend())
  expect curve.parts() == "tra {"reg ".repeat(11)}res res res res"
  expect curve.marks[15].point == Point { x: 16.0, y: 226.0 }
  expect curve.line == (Point { x: 2.0, y: 56.0 }, Point { x: 12.0, y: 86.0 })
  expect not curve.marks.any(mark => mark.is_named)
}

test "a reading at the very end of the transient is in it" {
  expect curve_for(good(), Criteria { ..usual, transient: 72s }).parts().starts_with("tra reg")
}

test "the caption has the conditions, the criteria and the result" {
  figure = figure_of(:served(run_of(good(), 10.0, 150.0)), "w")
  expect figure.title == "Run w"
  expect figure.caption == [
    "Started 2024-03-01T08:00:00Z, at 10 °C and 150 kPa",
    criteria_line,
    "Index 1.154809 s/L² (corrected to 20 °C and 200 kPa), R² 1.000000, from 12 points",
    "Left out: 1 reading with no volume or out of range",
  ]
}

test "the caption gives a blank, with or without readings" {
  criteria = Criteria { ..usual, blank: 0.25 }
  expect figure_of(served(good()), criteria: criteria).caption[..3] == [
    "Started 2024-03-01T08:00:00Z, at 20 °C and 200 kPa. Blank subtracted: 0.25 s/L²",
    criteria_line,
    "Index 1.750000 s/L² (corrected to 20 °C and 200 kPa), R² 1.000000, from 12 points",
  ]
  expect figure_of(:refused("it's gone"), criteria: criteria).caption[0]
    == "Started 2024-03-01T08:00:00Z. Blank subtracted: 0.25 s/L²"
}

test "the curve is as measured, even if the blank is more than the index" {
  items = each(bend(), repeated())
  expect curve_for(items, Criteria { ..usual, blank: each(0.25, 3.0, 25.0) }) == curve_for(items)
}

test "a refused run has no region or line, and the reading that its reason names is marked" {
  curve = curve_for(repeated())
  expect curve.line is none and curve.marks.all(mark => mark.part is :rest)
  expect curve.marks.filter(mark => mark.is_named).map(mark => mark.point.x) == [2.0]
  expect figure_of(served(repeated())).caption[2]
    == "Refused: reading 3 has a time that doesn't increase"
}

test "readings with no volume or out of range are left out and counted, even one that's named" {
  var items = good()
  bad = each(-1.0, 1e31, 1e-31, F64.nan(), F64.infinity())
  items[4] = each(reading(bad, 4.0), reading(312.0, bad))
  expect curve_for(items).marks.size == 11 and not curve_for(items).marks.any(mark => mark.is_named)
  expect figure_of(served(items)).caption.last()
    == "Left out: 2 readings with no volume or out of range, including reading 5"
}

test "with nothing to draw, there's just the caption" {
  expect figure_of(served([reading(0.0, 0.0), reading(5.0, -1.0)])).curve is none
  expect figure_of(:refused("it's gone")) == Figure {
    title: "Run z",
    caption: ["Started 2024-03-01T08:00:00Z", criteria_line, "Refused: it's gone"],
    curve: none,
  }
}

test "a wild point in the transient changes neither axis" {
  var items = good()
  items.insert(1, reading(1.0, each(0.0001, 0.9, 1e9)))
  (wild, plain) = (curve_for(items), curve_for(good()))
  expect wild.y_axis == plain.y_axis and wild.x_axis == plain.x_axis and wild.marks.size == 13
}

test "with no later readings, the transient's set the scale" {
  curve = curve_for(good(), Criteria { ..usual, transient: 1h })
  expect curve.y_axis == curve_for(good()).y_axis
}

test "the region that's drawn is the one that the index came from" (rises: List<u8>, wait: u8) {
  var items = List<Reading>(), height = 10.0
  for i, rise in rises {
    height += F64(rise % 8)
    items.push(reading(F64(i) * height, F64(i)))
  }

  quality = region.Quality { min_points: 3, min_r_squared: 0.98 }
  criteria = Criteria { transient: Int(wait) * 1s, quality }
  index = fouling.assess(run_of(items), criteria) catch _ { return }
  curve = curve_for(items, criteria)
  later = curve.marks.filter(mark => mark.part is not :transient)
  for i, mark in later {
    expect (mark.part is :region) == (index.region.start <= i < index.region.end)
    expect curve.y_axis.low() <= mark.point.y <= curve.y_axis.high()
  }

  // A least-squares line has as much of the region above it as below.
  some((start, end)) = curve.line else panic("there's no line")
  slope = (end.y - start.y) / (end.x - start.x)
  residuals = later[index.region.start..index.region.end].map(
    mark => mark.point.y - start.y - slope * (mark.point.x - start.x)
  )
  expect slope.is_near(index.value, 1e-9) and residuals.sum().is_near(0.0, 1e-6)
}
