// Finds the longest stretch of consecutive points that fits a line.
import ./line_fit { Fit, Point }

// Any two points are on a line, so it takes three to show anything.
pub type PointCount = Int where it >= 3, "must be at least 3"
pub type RSquared = F64 where 0.0 < it < 1.0, "must be above 0 and below 1"

pub data Quality { min_points: PointCount, min_r_squared: RSquared }

// The points from `start` up to but not including `end`, and the line through them.
pub data Region { start: Size, end: Size, fit: Fit }

pub spec fn fit_of(points: [Point], start: Int, end: Int) -> Fit {
  if not (0 <= start < end <= points.size) { return Fit.new(Point { x: 0.0, y: 0.0 }) }
  if end == start + 1 { return Fit.new(points[start]) }
  fit_of(points, start, end - 1).including(points[end - 1])
}

pub spec fn is_linear(points: [Point], start: Int, end: Int, quality: Quality) -> Bool {
  0 <= start
    and end <= points.size
    and end - start >= quality.min_points
    and fit_of(points, start, end).r_squared() >= quality.min_r_squared
}

pub spec fn has_linear(points: [Point], quality: Quality) -> Bool {
  any start in 0..points.size {
    any end in 0..=points.size { is_linear(points, start, end, quality) }
  }
}

// The earliest wins a tie.
pub spec fn is_longest_linear(points: [Point], region: Region, quality: Quality) -> Bool {
  size = region.end - region.start
  is_linear(points, region.start, region.end, quality)
    and identical(region.fit, fit_of(points, region.start, region.end))
    and every start in 0..points.size {
      every end in 0..=points.size {
        if is_linear(points, start, end, quality) {
          end - start < size or (end - start == size and region.start <= start)
        }
      }
    }
}

// A region can fit when a part of it doesn't, since noise weighs more in a short one. So the search
// can't stop at the first point that spoils a fit, and its worst case is quadratic.
pub fn longest_linear(points: [Point], quality: Quality) -> Region? {
  claim (result is not none) == has_linear(points, quality)
  claim if result is some(region) { is_longest_linear(points, region, quality) }

  var best: Region? = none
  var size_to_beat = quality.min_points - 1
  for start in 0..points.size {
    invariant if best is some(region) {
      is_linear(points, region.start, region.end, quality)
        and identical(region.fit, fit_of(points, region.start, region.end))
        and region.start < start
        and size_to_beat == region.end - region.start
    } else {
      size_to_beat == quality.min_points - 1
    }

    invariant every earlier in 0..start {
      every end in 0..=points.size {
        if is_linear(points, earlier, end, quality) {
          end - earlier < size_to_beat
            or (end - earlier == size_to_beat and best is some(region) and region.start <= earlier)
        }
      }
    }

    if points.size - start <= size_to_beat { break }
    if longest_from(points, start, size_to_beat, quality) is some(region) {
      size_to_beat = region.end - region.start
      best = region
    }
  }

  best
}

// Returns the longest linear region that begins at `start` and has more than `size_to_beat` points.
fn longest_from(points: [Point], start: Size, size_to_beat: Int, quality: Quality) -> Region? {
  require start < points.size, size_to_beat >= quality.min_points - 1
  claim if result is some(region) {
    region.start == start
      and region.end - start > size_to_beat
      and is_linear(points, start, region.end, quality)
      and identical(region.fit, fit_of(points, start, region.end))
  }

  claim every end in 0..=points.size {
    if is_linear(points, start, end, quality) and end - start > size_to_beat {
      result is some(region) and end <= region.end
    }
  }

  var best: Region? = none
  var fit = Fit.new(points[start])
  for last in start + 1..points.size {
    invariant identical(fit, fit_of(points, start, last))

    fit = fit.including(points[last])
    if last - start >= size_to_beat and fit.r_squared() >= quality.min_r_squared {
      best = Region { start, end: last + 1, fit }
    }
  }

  best
}
