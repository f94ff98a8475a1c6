// How a smooth curve changes from one pressure to another.
part of model

// Z's slope and its second derivative, per bar.
pub spec fn Curve.slope(self, pressure: F64) -> F64 { @derivative().z(pressure) * 0.005 }
spec fn Curve.bend(self, pressure: F64) -> F64 { @derivative().derivative().z(pressure) * 0.000025 }

pub proof fn smooth_at(curve: Curve, pressure: F64) {
  require curve.is_smooth(), is_covered(pressure)

  claim curve.is_under(4.0) and curve.is_smooth_at(pressure)
}

pub proof fn z_changes_slowly(curve: Curve, low: F64, high: F64) {
  require curve.is_smooth(), is_covered(low), is_covered(high), low <= high

  claim curve.z(high) - curve.z(low) <= 0.00156 * (high - low) + 1e-10
  claim curve.z(high) - curve.z(low) >= -0.00141 * (high - low) - 1e-10

  // Simpson's rule is exact for a polynomial of this degree.
  middle = (low + high) * 0.5
  smooth_at(curve, low)
  smooth_at(curve, middle)
  smooth_at(curve, high)
  chord = (curve.slope(low) + 4.0 * curve.slope(middle) + curve.slope(high)) / 6.0
  prove -0.001406 <= chord <= 0.001556
  prove (curve.z(high) - curve.z(low) - (high - low) * chord).abs() <= 5e-11
}

pub proof fn z_is_near_its_tangent(curve: Curve, from: F64, to: F64) {
  require curve.is_smooth(), is_covered(from), is_covered(to)

  spec gap = to - from
  claim (curve.z(to) - curve.z(from) - gap * curve.slope(from)).abs() <= 6.2e-6 * gap * gap + 1e-10

  middle = (from + to) * 0.5
  smooth_at(curve, from)
  smooth_at(curve, middle)
  bend = (curve.bend(from) + 2.0 * curve.bend(middle)) / 6.0
  prove bend.abs() <= 6.15e-6
  prove (curve.z(to) - curve.z(from) - gap * curve.slope(from) - gap * gap * bend).abs() <= 5e-11
}

// So no cylinder holds more than an Equation allows.
pub proof fn amount_is_bounded(curve: Curve, pressure: F64) {
  require curve.is_smooth(), 1.0 <= pressure <= 402.0

  claim 0.7 <= curve.amount_at(pressure) <= 399.0
  claim (curve.z(pressure) * curve.amount_at(pressure) - pressure).abs() <= 1e-9

  smooth_at(curve, pressure)
  smooth_at(curve, 402.0)
  prove curve.z(402.0) >= 1.01 by { unfold curve.is_smooth() }
  z_changes_slowly(curve, pressure, 402.0)
  prove pressure <= 398.5 * curve.z(pressure)
}

pub proof fn amount_rises(curve: Curve, low: F64, high: F64) {
  require curve.is_smooth(), 1.0 <= low <= 402.0, 1.0 <= high <= 402.0, high - low >= 0.009

  claim curve.amount_at(high) >= curve.amount_at(low) + 0.002

  smooth_at(curve, low)
  smooth_at(curve, high)  // Z is bounded at both ends.
  amount_is_bounded(curve, low)
  z_changes_slowly(curve, low, high)
  ratio_rises(low, high, curve.z(low), curve.z(high))
}

proof fn ratio_rises(low: F64, high: F64, z_low: F64, z_high: F64) {
  require 1.0 <= low <= 402.0, 1.0 <= high <= 402.0, high - low >= 0.009
  require 0.76 <= z_low <= 1.34, 0.76 <= z_high <= 1.34, low / z_low <= 399.0
  require z_high - z_low <= 0.00156 * (high - low) + 1e-10

  claim high / z_high >= low / z_low + 0.002
}

pub proof fn z_is_steady(curve: Curve, a: F64, b: F64) {
  require curve.is_smooth(), is_covered(a), is_covered(b), (a - b).abs() <= 1e-12

  claim 0.76 <= curve.z(b) <= 1.34 and (curve.z(a) - curve.z(b)).abs() <= 3e-12

  (u, v) = (scaled(a), scaled(b))
  chord = curve.c1
    + curve.c2 * (u + v)
    + curve.c3 * (u * u + u * v + v * v)
    + curve.c4 * (u + v) * (u * u + v * v)
  prove (u - v).abs() <= 1e-14
  prove (curve.z(a) - curve.z(b) - (u - v) * chord).abs() <= 1e-12
}
