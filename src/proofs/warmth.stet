// At any pressure, the same gas takes more room when it's warmer. The build checks that for each
// tenth of a degree.
part of model

// The ratio is that of the two temperatures, in kelvins.
fn passes_swelling_test(warm: Isotherm, ratio: F64, cool: Isotherm) -> Bool {
  (warm * ratio - cool).stays_within(1e-5, 1.0)
}

spec fn swells(warm: Isotherm, ratio: F64, cool: Isotherm) -> Bool {
  opaque
  passes_swelling_test(warm, ratio, cool)
}

fn tenth_below(temperature: Temperature) -> Temperature {
  require temperature > -20

  temperature - 0.1
}

spec fn swells_up_to(warm: Temperature) -> Bool {
  if warm == -20 { return true }
  cool = tenth_below(warm)
  swells(Isotherm.at(warm), to_kelvin(warm) / to_kelvin(cool), Isotherm.at(cool))
}

fn check_swelling(warm: Temperature) -> Bool {
  claim result == swells_up_to(warm)

  if warm == -20 { return true }
  cool = tenth_below(warm)
  passes_swelling_test(Isotherm.at(warm), to_kelvin(warm) / to_kelvin(cool), Isotherm.at(cool))
}

pub proof fn kelvin_is_bounded(temperature: Temperature) {
  claim 253.0 <= to_kelvin(temperature) <= 344.0
  claim (to_kelvin(temperature) * 10.0 - (F64(temperature.units) + 2731.5)).abs() <= 1e-11
}

// The room that a fixed quantity of this mix takes.
pub spec fn bulk(temperature: Temperature, fractions: Gases, pressure: F64) -> F64 {
  opaque
  Isotherm.at(temperature).curve(fractions).z(pressure) * to_kelvin(temperature)
}

pub proof fn warm_gas_takes_more_room(
  cool: Temperature,
  warm: Temperature,
  fractions: Gases,
  pressure: F64,
) {
  require cool < warm, fractions.is_whole(), is_covered(pressure)
  decreases warm.units - cool.units

  claim bulk(warm, fractions, pressure) >= bulk(cool, fractions, pressure)

  tenth_takes_more_room(warm, fractions, pressure)
  if cool < tenth_below(warm) {
    warm_gas_takes_more_room(cool, tenth_below(warm), fractions, pressure)
  }
}

proof fn tenth_takes_more_room(warm: Temperature, fractions: Gases, pressure: F64) {
  require warm > -20, fractions.is_whole(), is_covered(pressure)

  spec cool = tenth_below(warm)
  claim bulk(warm, fractions, pressure) >= bulk(cool, fractions, pressure)

  isotherm_is_smooth(warm)
  isotherm_is_smooth(cool)
  kelvin_is_bounded(warm)
  kelvin_is_bounded(cool)
  prove (to_kelvin(warm) - to_kelvin(cool)).abs() <= 1.0
  swelling_takes_room(
    Isotherm.at(warm),
    to_kelvin(warm),
    Isotherm.at(cool),
    to_kelvin(cool),
    fractions,
    pressure,
  )
  unfold bulk(warm, fractions, pressure)
  unfold bulk(cool, fractions, pressure)
}

proof fn swelling_takes_room(
  warm: Isotherm,
  warm_kelvin: F64,
  cool: Isotherm,
  cool_kelvin: F64,
  fractions: Gases,
  pressure: F64,
) {
  require 253.0 <= cool_kelvin <= 344.0, 253.0 <= warm_kelvin <= 344.0
  require (warm_kelvin - cool_kelvin).abs() <= 1.0, fractions.is_whole(), is_covered(pressure)
  require warm.is_smooth(), cool.is_smooth(), swells(warm, warm_kelvin / cool_kelvin, cool)

  spec (warm_z, cool_z) = (warm.curve(fractions).z(pressure), cool.curve(fractions).z(pressure))
  claim warm_z * warm_kelvin >= cool_z * cool_kelvin

  ratio_is_near_one(cool_kelvin, warm_kelvin)
  swelling_mixes(warm, warm_kelvin / cool_kelvin, cool, fractions, pressure)
  ratio_multiplies_out(warm_z, warm_kelvin, cool_z, cool_kelvin)
}

proof fn ratio_is_near_one(cool: F64, warm: F64) {
  require 253.0 <= cool <= 344.0, 253.0 <= warm <= 344.0, (warm - cool).abs() <= 1.0

  claim 0.8 <= warm / cool <= 1.2
}

proof fn ratio_multiplies_out(warm_z: F64, warm: F64, cool_z: F64, cool: F64) {
  require 253.0 <= cool <= 344.0, 253.0 <= warm <= 344.0, 0.0 <= warm_z <= 2.0, 0.0 <= cool_z <= 2.0
  require warm_z * (warm / cool) >= cool_z + 1e-6

  claim warm_z * warm >= cool_z * cool
}

proof fn swelling_mixes(
  warm: Isotherm,
  ratio: F64,
  cool: Isotherm,
  fractions: Gases,
  pressure: F64,
) {
  require warm.is_smooth(), cool.is_smooth(), 0.8 <= ratio <= 1.2
  require swells(warm, ratio, cool), fractions.is_whole(), is_covered(pressure)

  spec (warm_z, cool_z) = (warm.curve(fractions).z(pressure), cool.curve(fractions).z(pressure))
  claim 0.0 <= warm_z <= 2.0 and 0.0 <= cool_z <= 2.0 and warm_z * ratio >= cool_z + 1e-6

  unfold swells(warm, ratio, cool)
  curve_is_smooth(warm, fractions)
  curve_is_smooth(cool, fractions)  // The cool curve goes the same way.
  smooth_at(warm.curve(fractions), pressure)
  smooth_at(cool.curve(fractions), pressure)
  isobar_is_bounded(warm, pressure)
  isobar_is_bounded(cool, pressure)
  gap = warm * ratio - cool
  mix_is_within(gap, fractions, pressure, 1e-5, 1.0)
  z_mixes(warm, fractions, pressure)
  z_mixes(cool, fractions, pressure)
  z_mixes(gap, fractions, pressure)
  isobars_subtract(warm, ratio, cool, pressure)
  mixes_subtract(
    gap.isobar(pressure),
    warm.isobar(pressure),
    ratio,
    cool.isobar(pressure),
    fractions,
  )
  gap_is_positive(
    [gap.curve(fractions).z(pressure), gap.isobar(pressure).z(fractions)],
    [warm.curve(fractions).z(pressure), warm.isobar(pressure).z(fractions)],
    ratio,
    [cool.curve(fractions).z(pressure), cool.isobar(pressure).z(fractions)],
  )
}

spec fn is_gap(gap: F64, warm: F64, ratio: F64, cool: F64, tolerance: F64) -> Bool {
  gap.abs() <= 50.0
    and warm.abs() <= 20.0
    and cool.abs() <= 20.0
    and (gap - (warm * ratio - cool)).abs() <= tolerance
}

spec fn Isobar.is_gap(self, warm: Isobar, ratio: F64, cool: Isobar) -> Bool {
  is_gap(@helium, warm.helium, ratio, cool.helium, 1e-11)
    and is_gap(@oxygen, warm.oxygen, ratio, cool.oxygen, 1e-11)
    and is_gap(@nitrogen, warm.nitrogen, ratio, cool.nitrogen, 1e-11)
    and is_gap(@oxygen_excess, warm.oxygen_excess, ratio, cool.oxygen_excess, 1e-11)
    and is_gap(@nitrogen_excess, warm.nitrogen_excess, ratio, cool.nitrogen_excess, 1e-11)
}

proof fn isobars_subtract(warm: Isotherm, ratio: F64, cool: Isotherm, pressure: F64) {
  require warm.is_small(), cool.is_small(), 0.8 <= ratio <= 1.2, is_covered(pressure)

  claim (warm * ratio - cool).isobar(pressure)
    .is_gap(warm.isobar(pressure), ratio, cool.isobar(pressure))

  curves_subtract(warm.helium, ratio, cool.helium, pressure)
  curves_subtract(warm.oxygen, ratio, cool.oxygen, pressure)
  curves_subtract(warm.nitrogen, ratio, cool.nitrogen, pressure)
  excesses_subtract(
    [warm.helium_oxygen, warm.helium, warm.oxygen],
    ratio,
    [cool.helium_oxygen, cool.helium, cool.oxygen],
    pressure,
  )
  excesses_subtract(
    [warm.helium_nitrogen, warm.helium, warm.nitrogen],
    ratio,
    [cool.helium_nitrogen, cool.helium, cool.nitrogen],
    pressure,
  )
}

proof fn curves_subtract(warm: Curve, ratio: F64, cool: Curve, pressure: F64) {
  require warm.is_under(1.2), cool.is_under(1.2), 0.8 <= ratio <= 1.2, is_covered(pressure)

  claim is_gap((warm * ratio - cool).z(pressure), warm.z(pressure), ratio, cool.z(pressure), 1e-11)
}

// Each three are the curves of half and half, and of its two gases.
proof fn excesses_subtract(warm: [Curve; 3], ratio: F64, cool: [Curve; 3], pressure: F64) {
  require warm[0].is_under(1.2), warm[1].is_under(1.2), warm[2].is_under(1.2)
  require cool[0].is_under(1.2), cool[1].is_under(1.2), cool[2].is_under(1.2)
  require 0.8 <= ratio <= 1.2, is_covered(pressure)

  spec gaps = [warm[0] * ratio - cool[0], warm[1] * ratio - cool[1], warm[2] * ratio - cool[2]]
  claim is_gap(
    (gaps[0] - (gaps[1] + gaps[2]) * 0.5).z(pressure),
    (warm[0] - (warm[1] + warm[2]) * 0.5).z(pressure),
    ratio,
    (cool[0] - (cool[1] + cool[2]) * 0.5).z(pressure),
    1e-11,
  )
}

proof fn mixes_subtract(gap: Isobar, warm: Isobar, ratio: F64, cool: Isobar, fractions: Gases) {
  require warm.is_bounded(), cool.is_bounded(), 0.8 <= ratio <= 1.2, fractions.is_whole()
  require gap.is_gap(warm, ratio, cool)

  claim is_gap(gap.z(fractions), warm.z(fractions), ratio, cool.z(fractions), 1e-8)
}

// Each pair is a value of Z from a curve, and the same from an isobar.
proof fn gap_is_positive(gap: [F64; 2], warm: [F64; 2], ratio: F64, cool: [F64; 2]) {
  require 0.8 <= ratio <= 1.2, is_gap(gap[1], warm[1], ratio, cool[1], 1e-8)
  require 1e-5 - 1e-7 <= gap[0] <= 2.0, 0.0 <= warm[0] <= 2.0, 0.0 <= cool[0] <= 2.0
  require (gap[0] - gap[1]).abs() <= 1e-11, (warm[0] - warm[1]).abs() <= 1e-11
  require (cool[0] - cool[1]).abs() <= 1e-11

  claim warm[0] * ratio >= cool[0] + 1e-6
}
