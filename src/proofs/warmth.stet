// At any pressure, the same gas takes more room when it's warmer than the rated temperature.
part of model

pub spec fn warmth(temperature: Temperature) -> F64 { to_kelvin(temperature) / 288.15 }

// How much more room gas takes than at the rated temperature, as a factor like Z.
fn Isotherm.swelling(self, temperature: Temperature) -> Isotherm {
  self * (to_kelvin(temperature) / 288.15) - Isotherm.at(rated_temperature)
}

fn swells_if_warm(temperature: Temperature) -> Bool {
  temperature <= rated_temperature
    or Isotherm.at(temperature).swelling(temperature).stays_within(1e-5, 1.0)
}

pub proof fn kelvin_is_bounded(temperature: Temperature) {
  claim 253.0 <= to_kelvin(temperature) <= 344.0
  claim (to_kelvin(temperature) * 10.0 - (F64(temperature.units) + 2731.5)).abs() <= 1e-11
}

pub proof fn warm_gas_takes_more_room(temperature: Temperature, fractions: Gases, pressure: F64) {
  require temperature > rated_temperature, fractions.is_whole(), is_covered(pressure)

  spec (warm, rated) = (Isotherm.at(temperature), Isotherm.at(rated_temperature))
  claim warm.curve(fractions).z(pressure) * warmth(temperature)
    >= rated.curve(fractions).z(pressure)

  isotherm_is_smooth(temperature)
  isotherm_is_smooth(rated_temperature)
  kelvin_is_bounded(temperature)
  swelling_mixes(warm, warmth(temperature), rated, fractions, pressure)
}

proof fn swelling_mixes(
  warm: Isotherm,
  ratio: F64,
  rated: Isotherm,
  fractions: Gases,
  pressure: F64,
) {
  require warm.is_smooth(), rated.is_smooth(), 0.8 <= ratio <= 1.2
  require (warm * ratio - rated).stays_within(1e-5, 1.0), fractions.is_whole(), is_covered(pressure)

  claim warm.curve(fractions).z(pressure) * ratio >= rated.curve(fractions).z(pressure)

  curve_is_smooth(warm, fractions)
  curve_is_smooth(rated, fractions)
  smooth_at(warm.curve(fractions), pressure)
  smooth_at(rated.curve(fractions), pressure)
  isobar_is_bounded(warm, pressure)
  isobar_is_bounded(rated, pressure)
  swelling = warm * ratio - rated
  mix_is_within(swelling, fractions, pressure, 1e-5, 1.0)
  z_mixes(warm, fractions, pressure)
  z_mixes(rated, fractions, pressure)
  z_mixes(swelling, fractions, pressure)
  isobars_subtract(warm, ratio, rated, pressure)
  mixes_subtract(
    swelling.isobar(pressure),
    warm.isobar(pressure),
    ratio,
    rated.isobar(pressure),
    fractions,
  )
  gap_is_positive(
    [swelling.curve(fractions).z(pressure), swelling.isobar(pressure).z(fractions)],
    [warm.curve(fractions).z(pressure), warm.isobar(pressure).z(fractions)],
    ratio,
    [rated.curve(fractions).z(pressure), rated.isobar(pressure).z(fractions)],
  )
}

spec fn is_gap(gap: F64, warm: F64, ratio: F64, rated: F64, tolerance: F64) -> Bool {
  gap.abs() <= 50.0
    and warm.abs() <= 20.0
    and rated.abs() <= 20.0
    and (gap - (warm * ratio - rated)).abs() <= tolerance
}

spec fn Isobar.is_gap(self, warm: Isobar, ratio: F64, rated: Isobar) -> Bool {
  is_gap(@helium, warm.helium, ratio, rated.helium, 1e-11)
    and is_gap(@oxygen, warm.oxygen, ratio, rated.oxygen, 1e-11)
    and is_gap(@nitrogen, warm.nitrogen, ratio, rated.nitrogen, 1e-11)
    and is_gap(@oxygen_excess, warm.oxygen_excess, ratio, rated.oxygen_excess, 1e-11)
    and is_gap(@nitrogen_excess, warm.nitrogen_excess, ratio, rated.nitrogen_excess, 1e-11)
}

proof fn isobars_subtract(warm: Isotherm, ratio: F64, rated: Isotherm, pressure: F64) {
  require warm.is_small(), rated.is_small(), 0.8 <= ratio <= 1.2, is_covered(pressure)

  claim (warm * ratio - rated).isobar(pressure)
    .is_gap(warm.isobar(pressure), ratio, rated.isobar(pressure))

  curves_subtract(warm.helium, ratio, rated.helium, pressure)
  curves_subtract(warm.oxygen, ratio, rated.oxygen, pressure)
  curves_subtract(warm.nitrogen, ratio, rated.nitrogen, pressure)
  excesses_subtract(
    [warm.helium_oxygen, warm.helium, warm.oxygen],
    ratio,
    [rated.helium_oxygen, rated.helium, rated.oxygen],
    pressure,
  )
  excesses_subtract(
    [warm.helium_nitrogen, warm.helium, warm.nitrogen],
    ratio,
    [rated.helium_nitrogen, rated.helium, rated.nitrogen],
    pressure,
  )
}

proof fn curves_subtract(warm: Curve, ratio: F64, rated: Curve, pressure: F64) {
  require warm.is_under(1.2), rated.is_under(1.2), 0.8 <= ratio <= 1.2, is_covered(pressure)

  claim is_gap(
    (warm * ratio - rated).z(pressure),
    warm.z(pressure),
    ratio,
    rated.z(pressure),
    1e-11,
  )
}

// Each three are the curves of half and half, and of its two gases.
proof fn excesses_subtract(warm: [Curve; 3], ratio: F64, rated: [Curve; 3], pressure: F64) {
  require warm[0].is_under(1.2), warm[1].is_under(1.2), warm[2].is_under(1.2)
  require rated[0].is_under(1.2), rated[1].is_under(1.2), rated[2].is_under(1.2)
  require 0.8 <= ratio <= 1.2, is_covered(pressure)

  spec gaps = [warm[0] * ratio - rated[0], warm[1] * ratio - rated[1], warm[2] * ratio - rated[2]]
  claim is_gap(
    (gaps[0] - (gaps[1] + gaps[2]) * 0.5).z(pressure),
    (warm[0] - (warm[1] + warm[2]) * 0.5).z(pressure),
    ratio,
    (rated[0] - (rated[1] + rated[2]) * 0.5).z(pressure),
    1e-11,
  )
}

proof fn mixes_subtract(gap: Isobar, warm: Isobar, ratio: F64, rated: Isobar, fractions: Gases) {
  require warm.is_bounded(), rated.is_bounded(), 0.8 <= ratio <= 1.2, fractions.is_whole()
  require gap.is_gap(warm, ratio, rated)

  claim is_gap(gap.z(fractions), warm.z(fractions), ratio, rated.z(fractions), 1e-8)
}

// Each pair is a value of Z from a curve, and the same from an isobar.
proof fn gap_is_positive(gap: [F64; 2], warm: [F64; 2], ratio: F64, rated: [F64; 2]) {
  require 0.8 <= ratio <= 1.2, is_gap(gap[1], warm[1], ratio, rated[1], 1e-8)
  require 1e-5 - 1e-7 <= gap[0] <= 2.0, 0.0 <= warm[0] <= 2.0, 0.0 <= rated[0] <= 2.0
  require (gap[0] - gap[1]).abs() <= 1e-11, (warm[0] - warm[1]).abs() <= 1e-11
  require (rated[0] - rated[1]).abs() <= 1e-11

  claim warm[0] * ratio >= rated[0]
}
