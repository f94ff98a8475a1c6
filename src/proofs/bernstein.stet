// A test of a curve's coefficients that bounds its value at every pressure.
part of model

// Rounding errors have a limit only if the numbers do.
pub fn Curve.is_under(self, limit: F64) -> Bool {
  -limit <= @c0 <= limit
    and -limit <= @c1 <= limit
    and -limit <= @c2 <= limit
    and -limit <= @c3 <= limit
    and -limit <= @c4 <= limit
}

// The polynomial's polar form, which is its value if all four points are the same.
fn Curve.polar(self, a: F64, b: F64, c: F64, d: F64) -> F64 {
  @c0
    + @c1 * (a + b + c + d) / 4.0
    + @c2 * (a * b + (a + b) * (c + d) + c * d) / 6.0
    + @c3 * (a * b * (c + d) + (a + b) * c * d) / 4.0
    + @c4 * (a * b * c * d)
}

// At any covered pressure, a curve's value is a weighted mean of these Bernstein coefficients.
fn Curve.bernstein(self) -> [F64; 5] {
  (low, high) = (-1.0, 1.01)
  [
    @polar(low, low, low, low),
    @polar(low, low, low, high),
    @polar(low, low, high, high),
    @polar(low, high, high, high),
    @polar(high, high, high, high),
  ]
}

fn are_within(values: [F64; 5], low: F64, high: F64) -> Bool {
  [a, b, c, d, e] = values
  low <= a <= high
    and low <= b <= high
    and low <= c <= high
    and low <= d <= high
    and low <= e <= high
}

fn Curve.stays_within(self, low: F64, high: F64) -> Bool {
  @is_under(2.0) and are_within(@bernstein(), low, high)
}

proof fn curve_is_within(curve: Curve, low: F64, high: F64, pressure: F64) {
  require -1.5 <= low <= 1.5, -1.5 <= high <= 1.5, is_covered(pressure)
  require curve.stays_within(low, high)

  claim low - 1e-9 <= curve.z(pressure) <= high + 1e-9

  value_is_a_mean(curve, pressure)
  mean_is_within(curve.bernstein(), bernstein_weights(pressure), low, high)
}

spec fn bernstein_weights(pressure: F64) -> [F64; 5] {
  (s, t) = ((402.0 - pressure) / 402.0, pressure / 402.0)
  [s * s * s * s, 4.0 * s * s * s * t, 6.0 * s * s * t * t, 4.0 * s * t * t * t, t * t * t * t]
}

spec fn are_weights(weights: [F64; 5]) -> Bool {
  [a, b, c, d, e] = weights
  0.0 <= a <= 7.0
    and 0.0 <= b <= 7.0
    and 0.0 <= c <= 7.0
    and 0.0 <= d <= 7.0
    and 0.0 <= e <= 7.0
    and (a + b + c + d + e - 1.0).abs() <= 1e-12
}

spec fn mean(values: [F64; 5], weights: [F64; 5]) -> F64 {
  [a, b, c, d, e] = values
  a * weights[0] + b * weights[1] + c * weights[2] + d * weights[3] + e * weights[4]
}

proof fn value_is_a_mean(curve: Curve, pressure: F64) {
  require curve.is_under(2.0), is_covered(pressure)

  claim are_weights(bernstein_weights(pressure))
  claim (curve.z(pressure) - mean(curve.bernstein(), bernstein_weights(pressure))).abs() <= 1e-10
}

proof fn mean_is_within(values: [F64; 5], weights: [F64; 5], low: F64, high: F64) {
  require -1.5 <= low <= 1.5, -1.5 <= high <= 1.5, are_weights(weights)
  require are_within(values, low, high)

  claim low - 1e-10 <= mean(values, weights) <= high + 1e-10
}
