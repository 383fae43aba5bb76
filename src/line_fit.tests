fn fit_pairs(pairs: [(F64, F64)]) -> Fit {
  var fit = Fit.new(Point { x: pairs[0].0, y: pairs[0].1 })
  for (x, y) in pairs[1..] { fit = fit.including(Point { x, y }) }
  fit
}

test "Anscombe's first data set gives its published slope and R²" {
  fit = fit_pairs([
    (10.0, 8.04),
    (8.0, 6.95),
    (13.0, 7.58),
    (9.0, 8.81),
    (11.0, 8.33),
    (14.0, 9.96),
    (6.0, 7.24),
    (4.0, 4.26),
    (12.0, 10.84),
    (7.0, 4.82),
    (5.0, 5.68),
  ])
  expect fit.slope().to_fixed(4) == "0.5001" and fit.r_squared().to_fixed(4) == "0.6665"
}

test "a falling line fits as well as a rising one" {
  fit = fit_pairs([(1.0, 9.0), (2.0, 7.0), (4.0, 3.0)])
  expect fit.slope() == -2.0 and fit.r_squared() == 1.0
}

test "points that are level but for rounding have a slope of zero" {
  fit = fit_pairs([(1.0, 0.1 + 0.2), (2.0, 0.3), (3.0, 0.3), (4.0, 0.3)])
  expect fit.slope() == 0.0 and fit.r_squared() == 1.0
}

test "points that are far from zero lose no digits" {
  fit = fit_pairs([(1e9, 1e9), (1e9 + 1.0, 1e9 + 3.0), (1e9 + 2.0, 1e9 + 6.0)])
  expect fit.slope() == 3.0 and fit.r_squared() == 1.0
}
