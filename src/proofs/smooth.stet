// Bounds on Z, its slope and its curvature, for every mix, temperature and pressure.
//
// The build checks a few curves at each of the 901 temperatures, and any mix's curve is a weighted
// mean of those.
part of model

// Whether these are the fractions of a mix, apart from rounding.
pub spec fn Gases.is_whole(self) -> Bool {
  0.0 <= @helium <= 1.01
    and 0.0 <= @oxygen <= 1.01
    and 0.0 <= @nitrogen <= 1.01
    and (@total() - 1.0).abs() <= 1e-14
}

// The derivative with respect to `scaled(pressure)`.
pub fn Curve.derivative(self) -> Curve {
  Curve { c0: @c1, c1: 2.0 * @c2, c2: 3.0 * @c3, c3: 4.0 * @c4, c4: 0.0 }
}

// What the solvers need of a curve.
pub spec fn Curve.is_smooth(self) -> Bool {
  opaque
  @is_under(4.0) and @z(402.0) >= 1.01 and every p: F64 {
    if is_covered(p) { @is_smooth_at(p) }
  }
}

pub spec fn Curve.is_smooth_at(self, pressure: F64) -> Bool {
  0.76 <= @z(pressure) <= 1.34
    and -0.281 <= @derivative().z(pressure) <= 0.311
    and -0.491 <= @derivative().derivative().z(pressure) <= 0.491
}

fn Isotherm.derivative(self) -> Isotherm {
  Isotherm {
    helium: @helium.derivative(),
    oxygen: @oxygen.derivative(),
    nitrogen: @nitrogen.derivative(),
    helium_oxygen: @helium_oxygen.derivative(),
    helium_nitrogen: @helium_nitrogen.derivative(),
  }
}

fn Isotherm.is_small(self) -> Bool {
  @helium.is_under(1.2)
    and @oxygen.is_under(1.2)
    and @nitrogen.is_under(1.2)
    and @helium_oxygen.is_under(1.2)
    and @helium_nitrogen.is_under(1.2)
}

// A mix's curve is a weighted mean of these two and the three pure gases'.
fn Isotherm.oxygen_control(self) -> Curve { @helium_oxygen * 2.0 - (@helium + @oxygen) * 0.5 }
fn Isotherm.nitrogen_control(self) -> Curve { @helium_nitrogen * 2.0 - (@helium + @nitrogen) * 0.5 }

fn Isotherm.stays_within(self, low: F64, high: F64) -> Bool {
  @is_small()
    and @helium.stays_within(low, high)
    and @oxygen.stays_within(low, high)
    and @nitrogen.stays_within(low, high)
    and @oxygen_control().stays_within(low, high)
    and @nitrogen_control().stays_within(low, high)
}

fn Isotherm.is_within_at(self, pressure: F64, low: F64, high: F64) -> Bool {
  low <= @helium.z(pressure) <= high
    and low <= @oxygen.z(pressure) <= high
    and low <= @nitrogen.z(pressure) <= high
    and low <= @oxygen_control().z(pressure) <= high
    and low <= @nitrogen_control().z(pressure) <= high
}

pub spec fn Isotherm.is_smooth(self) -> Bool {
  opaque
  @passes_survey()
}

fn Isotherm.passes_survey(self) -> Bool {
  @stays_within(0.77, 1.33)
    and @derivative().stays_within(-0.28, 0.31)
    and @derivative().derivative().stays_within(-0.49, 0.49)
    and @is_within_at(402.0, 1.02, 1.33)
    and @oxygen_excess().stays_within(-0.001, 0.125)
    and @nitrogen_excess().stays_within(-0.001, 0.125)
}

// The temperatures that have passed, in tenths of a degree.
type Survey { from: Int, to: Int }
  claim -200 <= @from and @to <= 701
  claim every tenths in @from..@to { has_passed(tenths) }

spec fn has_passed(tenths: Int) -> Bool {
  opaque

  require -200 <= tenths <= 700

  isotherm = Isotherm.at(Celsius.units(tenths))
  isotherm.is_smooth()
    and Expansion.at(F64(tenths)).matches(isotherm)
    and swells_up_to(Celsius.units(tenths))
}

fn survey_one(tenths: Int) {
  require -200 <= tenths <= 700

  claim has_passed(tenths)

  (isotherm, model) = (Isotherm.at(Celsius.units(tenths)), Expansion.at(F64(tenths)))
  if not (isotherm.passes_survey() and check_swelling(Celsius.units(tenths))) {
    panic("the model's data is outside the bounds that the proofs need")
  }

  if not model.passes_survey(isotherm) { panic("the series isn't the same model as the curves") }
}

fn Survey.take_all() -> Survey {
  for tenths in -200..701 {
    invariant every done in -200..tenths { has_passed(done) }

    survey_one(tenths)
  }

  Survey { from: -200, to: 701 }
}

// The build works this out, so it stops if a temperature doesn't pass.
const survey = Survey.take_all()

pub proof fn isotherm_is_smooth(temperature: Temperature) {
  claim Isotherm.at(temperature).is_smooth()
  claim Expansion.at(F64(temperature.units)).matches(Isotherm.at(temperature))
  claim swells_up_to(temperature)

  prove survey.from <= temperature.units < survey.to
  prove has_passed(temperature.units)
}

pub proof fn curve_is_smooth(isotherm: Isotherm, fractions: Gases) {
  require isotherm.is_smooth(), fractions.is_whole()

  claim isotherm.curve(fractions).is_smooth()

  prove isotherm.passes_survey()

  curve_is_small(isotherm, fractions)
  mix_is_within_at(isotherm, fractions, 402.0, 1.02, 1.33)
  prove every p: F64 {
    if is_covered(p) { isotherm.curve(fractions).is_smooth_at(p) }
  } by {
    curve_is_smooth_at(isotherm, fractions, p)
  }
}

proof fn curve_is_small(isotherm: Isotherm, fractions: Gases) {
  require isotherm.is_small(), fractions.is_whole()

  claim isotherm.curve(fractions).is_under(4.0)
}

proof fn curve_is_smooth_at(isotherm: Isotherm, fractions: Gases, pressure: F64) {
  require isotherm.passes_survey(), fractions.is_whole()

  claim if is_covered(pressure) { isotherm.curve(fractions).is_smooth_at(pressure) }

  if is_covered(pressure) {
    mix_is_within(isotherm, fractions, pressure, 0.77, 1.33)
    mix_is_within(isotherm.derivative(), fractions, pressure, -0.28, 0.31)
    mix_is_within(isotherm.derivative().derivative(), fractions, pressure, -0.49, 0.49)
    derivatives_mix(isotherm, fractions, pressure)
  }
}

// The derivative of a mix's curve is the same mix of the derivatives.
proof fn derivatives_mix(isotherm: Isotherm, fractions: Gases, pressure: F64) {
  require isotherm.is_small(), fractions.is_whole(), is_covered(pressure)

  spec slope = isotherm.curve(fractions).derivative()
  claim (slope.z(pressure) - isotherm.derivative().curve(fractions).z(pressure)).abs() <= 1e-8
  claim (
    slope.derivative().z(pressure) - isotherm.derivative().derivative().curve(fractions).z(pressure)
  ).abs() <= 1e-8
}

proof fn mix_is_within(isotherm: Isotherm, fractions: Gases, pressure: F64, low: F64, high: F64) {
  require -1.4 <= low <= 1.4, -1.4 <= high <= 1.4, fractions.is_whole(), is_covered(pressure)
  require isotherm.stays_within(low, high)

  claim low - 1e-7 <= isotherm.curve(fractions).z(pressure) <= high + 1e-7

  curve_is_within(isotherm.helium, low, high, pressure)
  curve_is_within(isotherm.oxygen, low, high, pressure)
  curve_is_within(isotherm.nitrogen, low, high, pressure)
  curve_is_within(isotherm.oxygen_control(), low, high, pressure)
  curve_is_within(isotherm.nitrogen_control(), low, high, pressure)
  mix_is_within_at(isotherm, fractions, pressure, low - 1e-9, high + 1e-9)
}

proof fn mix_is_within_at(
  isotherm: Isotherm,
  fractions: Gases,
  pressure: F64,
  low: F64,
  high: F64,
) {
  require -1.5 <= low <= 1.5, -1.5 <= high <= 1.5, fractions.is_whole(), is_covered(pressure)
  require isotherm.is_small(), isotherm.is_within_at(pressure, low, high)

  claim low - 1e-8 <= isotherm.curve(fractions).z(pressure) <= high + 1e-8

  controls = [
    isotherm.helium.z(pressure),
    isotherm.oxygen.z(pressure),
    isotherm.nitrogen.z(pressure),
    isotherm.oxygen_control().z(pressure),
    isotherm.nitrogen_control().z(pressure),
  ]
  z_mixes(isotherm, fractions, pressure)
  prove isotherm.isobar(pressure).has_controls(controls)
  mix_is_a_mean(isotherm.isobar(pressure), fractions, controls, low, high)
}

// The model at one temperature and one pressure.
data Isobar { helium: F64, oxygen: F64, nitrogen: F64, oxygen_excess: F64, nitrogen_excess: F64 }

spec fn Isotherm.isobar(self, pressure: F64) -> Isobar {
  Isobar {
    helium: @helium.z(pressure),
    oxygen: @oxygen.z(pressure),
    nitrogen: @nitrogen.z(pressure),
    oxygen_excess: @oxygen_excess().z(pressure),
    nitrogen_excess: @nitrogen_excess().z(pressure),
  }
}

spec fn Isobar.excess(self, fractions: Gases) -> F64 {
  @oxygen_excess * fractions.oxygen + @nitrogen_excess * fractions.nitrogen
}

spec fn Isobar.z(self, fractions: Gases) -> F64 {
  @helium * fractions.helium
    + @oxygen * fractions.oxygen
    + @nitrogen * fractions.nitrogen
    + 4.0 * fractions.helium * @excess(fractions)
}

proof fn z_mixes(isotherm: Isotherm, fractions: Gases, pressure: F64) {
  require isotherm.is_small(), fractions.is_whole(), is_covered(pressure)

  claim (isotherm.curve(fractions).z(pressure) - isotherm.isobar(pressure).z(fractions)).abs()
    <= 1e-11
}

spec fn Isobar.has_controls(self, controls: [F64; 5]) -> Bool {
  [helium, oxygen, nitrogen, with_oxygen, with_nitrogen] = controls
  identical([helium, oxygen, nitrogen], [@helium, @oxygen, @nitrogen])
    and @oxygen_excess.abs() <= 20.0
    and @nitrogen_excess.abs() <= 20.0
    and (with_oxygen - (helium + oxygen) * 0.5 - 2.0 * @oxygen_excess).abs() <= 1e-12
    and (with_nitrogen - (helium + nitrogen) * 0.5 - 2.0 * @nitrogen_excess).abs() <= 1e-12
}

proof fn mix_is_a_mean(isobar: Isobar, fractions: Gases, controls: [F64; 5], low: F64, high: F64) {
  require -1.5 <= low <= 1.5,
    -1.5 <= high <= 1.5,
    fractions.is_whole(),
    isobar.has_controls(controls)
  require are_within(controls, low, high)

  claim low - 1e-9 <= isobar.z(fractions) <= high + 1e-9

  Gases { helium, oxygen, nitrogen } = fractions
  rest = oxygen + nitrogen
  weights = [
    helium * helium,
    oxygen * rest,
    nitrogen * rest,
    2.0 * helium * oxygen,
    2.0 * helium * nitrogen,
  ]
  prove are_weights(weights)
  prove (isobar.z(fractions) - mean(controls, weights)).abs() <= 1e-10
  mean_is_within(controls, weights, low, high)
}
