// Fits a straight line to points by least squares, a point at a time.

pub data Point { x: F64, y: F64 }

// The sums are of distances from the first point. Sums of the raw values would lose most of their
// digits when the points are close together and far from zero, as they are late in a run.
pub type Fit {
  first: Point,
  count: F64 = 1.0,
  x: F64 = 0.0,
  y: F64 = 0.0,
  xx: F64 = 0.0,
  xy: F64 = 0.0,
  yy: F64 = 0.0,
}

// Heights that differ by less than this fraction differ only by rounding.
const level_tolerance = 1e-12

pub fn Fit.new(first: Point) -> Fit { Fit { first } }

pub fn Fit.including(self, point: Point) -> Fit {
  x = point.x - @first.x
  y = point.y - @first.y
  Fit {
    first: @first,
    count: @count + 1.0,
    x: @x + x,
    y: @y + y,
    xx: @xx + x * x,
    xy: @xy + x * y,
    yy: @yy + y * y,
  }
}

// These are the two variances and the covariance, each times the square of the count.
fn Fit.x_spread(self) -> F64 { @count * @xx - @x * @x }
fn Fit.y_spread(self) -> F64 { @count * @yy - @y * @y }
fn Fit.joint_spread(self) -> F64 { @count * @xy - @x * @y }

// For points on a level line, R² is 0/0, and rounding would decide both it and the slope's sign.
fn Fit.is_level(self) -> Bool {
  rounding = @count * @first.y * level_tolerance
  @y_spread() <= rounding * rounding
}

pub fn Fit.slope(self) -> F64 {
  if @is_level() { 0.0 } else { @joint_spread() / @x_spread() }
}

// The line passes through the mean of the points.
pub fn Fit.point_at(self, x: F64) -> Point {
  Point { x, y: @first.y + @y / @count + @slope() * (x - @first.x - @x / @count) }
}

// Returns the coefficient of determination, which is 1 for points that are all on one line.
pub fn Fit.r_squared(self) -> F64 {
  if @is_level() { return 1.0 }
  @joint_spread() * @joint_spread() / (@x_spread() * @y_spread())
}
