const strict = Quality { min_points: 4, min_r_squared: 0.999 }

// Searches points that have these heights, at x = 0, 1, 2 and so on.
fn search(heights: [Int], quality: Quality = strict) -> (Int, Int)? {
  points = List.filled_by(heights.size, i => Point { x: F64(i), y: F64(heights[i]) })
  region = try longest_linear(points, quality)
  (region.start, region.end)
}

test "the longest line wins, wherever it is" {
  expect search([1, 2, 3, 4, 50, 9, 11, 13, 15, 17]) == (5, 10)
  expect search([90, 9, 11, 13, 15, 17, 50, 1, 2, 3, 4]) == (1, 6)
}

test "the earliest wins a tie" { expect search([1, 2, 3, 4, 50, 2, 4, 6, 8]) == (0, 4) }

test "a line needs the minimum number of points" {
  expect search([]) is none
  expect search([1, 2, 3]) is none
  expect search([1, 2, 3, 50, 1, 2, 3]) is none
  expect search([1, 2, 3, 4]) == (0, 4)
}

test "a region is found even if its first few points don't fit" {
  heights = [0, 20, 10, 30, 40, 50, 60, 70, 80, 90, 100, 110]
  quality = Quality { min_points: 4, min_r_squared: 0.98 }
  expect search(heights[..4], quality) is none
  expect search(heights, quality) == (0, 12)
}

// R² by its definition, from the residuals of the best line. It uses none of the code's sums.
fn model_r_squared(heights: [Int]) -> F64 {
  mean_x = F64(heights.size - 1) / 2.0
  mean_y = F64(heights.sum()) / F64(heights.size)
  var xx = 0.0, xy = 0.0, total = 0.0, residual = 0.0
  for x, y in heights {
    xx += (F64(x) - mean_x).powi(2)
    xy += (F64(x) - mean_x) * (F64(y) - mean_y)
    total += (F64(y) - mean_y).powi(2)
  }

  for x, y in heights {
    residual += (F64(y) - mean_y - xy / xx * (F64(x) - mean_x)).powi(2)
  }

  if total == 0.0 { 1.0 } else { 1.0 - residual / total }
}

fn model_search(heights: [Int], quality: Quality) -> (Int, Int)? {
  for size in reverse quality.min_points..=heights.size {
    for start in 0..=heights.size - size {
      if model_r_squared(heights[start..start + size]) >= quality.min_r_squared {
        return (start, start + size)
      }
    }
  }

  none
}

type Rise = Int where -2 <= it <= 4
type FewPoints = Int where 3 <= it <= 6

test "matches a simple model" (rises: List<Rise>, min_points: FewPoints) {
  var heights: List<Int> = [100]
  for i, rise in rises { heights.push(heights[i] + rise) }

  // These aren't round, so that no fit lands exactly on one and is decided by rounding.
  quality = Quality { min_points, min_r_squared: each(0.81234567, 0.98765431) }
  expect search(heights, quality) == model_search(heights, quality)
}
