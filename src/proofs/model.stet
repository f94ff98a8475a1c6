part of model

// From one pressure to a higher one, Z rises by at most 0.00235 a bar.
pub proof fn z_rises_slowly(curve: Curve, low: F64, high: F64) {
  require curve.is_gentle(), 0.0 <= low <= 402.0, 0.0 <= high <= 402.0, low <= high

  claim curve.z(high) - curve.z(low) <= 0.00235 * (high - low) + 1e-11

  // The difference is (u - v) times the slope of the chord between the two points.
  u = scaled(high)
  v = scaled(low)
  sum = u + v
  squares = u * u + v * v
  cubic = u * u + u * v + v * v
  prove -2.001 <= sum <= 2.021
  prove 0.0 <= squares <= 2.05
  prove -0.001 <= cubic <= 3.1
  bend = curve.c2 + curve.c4 * squares
  prove -0.1 <= bend <= curve.c2 + 0.0103
  prove curve.c1 + bend * sum <= 0.46
  prove curve.c3 * cubic <= 0.007
  chord = curve.c1 + bend * sum + curve.c3 * cubic
  prove -2.0 <= chord <= 0.468
  prove (curve.z(high) - curve.z(low) - (high - low) * 0.005 * chord).abs() <= 1e-12
}
