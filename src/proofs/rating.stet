// The rating's check refuses just the fills that would be above the rating at 15 C.
part of fill

// What the cylinder holds of this mix.
pub spec fn amount_of(gas: Mix, pressure: Pressure, temperature: Temperature) -> F64 {
  opaque

  claim 0.7 <= result <= 399.0 by {
    model.isotherm_is_smooth(temperature)
    portion_fills_cylinder(Contents { mix: gas, pressure }, Isotherm.at(temperature))
  }

  Contents { mix: gas, pressure }.amount(Isotherm.at(temperature))
}

spec fn z_of(gas: Mix, pressure: Pressure, temperature: Temperature) -> F64 {
  opaque
  Isotherm.at(temperature).curve(Gases.of(gas)).z(absolute(pressure))
}

proof fn amount_is_a_ratio(gas: Mix, pressure: Pressure, temperature: Temperature) {
  claim 0.76 <= z_of(gas, pressure, temperature) <= 1.34 and 1.01 <= absolute(pressure) <= 401.1
  claim identical(
    amount_of(gas, pressure, temperature),
    absolute(pressure) / z_of(gas, pressure, temperature),
  )

  model.isotherm_is_smooth(temperature)
  model.mix_is_whole(gas)
  model.curve_is_smooth(Isotherm.at(temperature), Gases.of(gas))
  model.smooth_at(Isotherm.at(temperature).curve(Gases.of(gas)), absolute(pressure))
}

proof fn amount_rises(gas: Mix, low: Pressure, high: Pressure, temperature: Temperature) {
  require low < high

  claim amount_of(gas, high, temperature) >= amount_of(gas, low, temperature) + 0.002

  model.isotherm_is_smooth(temperature)
  model.mix_is_whole(gas)
  model.curve_is_smooth(Isotherm.at(temperature), Gases.of(gas))
  absolute_rises(low, high)
  model.amount_rises(Isotherm.at(temperature).curve(Gases.of(gas)), absolute(low), absolute(high))
}

pub proof fn overfilling_by_amounts(request: Fill, pressure: Pressure) {
  spec (gas, temperature) = (request.target.mix, request.temperature)
  claim request.overfills_at(pressure)
    == (temperature < rated_temperature
      and amount_of(gas, pressure, temperature) / model.to_kelvin(temperature)
        > amount_of(gas, request.rating, rated_temperature) / model.to_kelvin(rated_temperature))
}

proof fn higher_target_overfills(request: Fill, low: Pressure, high: Pressure) {
  claim if low < high and request.overfills_at(low) { request.overfills_at(high) }

  if low < high {
    overfilling_by_amounts(request, low)
    overfilling_by_amounts(request, high)
    model.kelvin_is_bounded(request.temperature)
    amount_rises(request.target.mix, low, high, request.temperature)
  }
}

spec fn excess(amount: F64, kelvin: F64, rated_z: F64, rating: F64) -> F64 {
  rated_z * (amount * 288.15 / kelvin) - rating
}

proof fn excess_by_amounts(request: Fill) {
  spec (gas, temperature) = (request.target.mix, request.temperature)
  claim identical(
    request.excess_at_15(),
    excess(
      amount_of(gas, request.target.pressure, temperature),
      model.to_kelvin(temperature),
      z_of(gas, request.rating, rated_temperature),
      absolute(request.rating),
    ),
  )
}

pub proof fn check_finds_the_excess(request: Fill) {
  claim if request.allows_target(request.target.pressure) { request.keeps_to_rating() }
  claim if request.overfills_at(request.target.pressure) {
    request.temperature < 15 and request.excess_at_15() >= -1e-6
  }

  (gas, end, temperature) = (request.target.mix, request.target.pressure, request.temperature)
  overfilling_by_amounts(request, end)
  excess_by_amounts(request)
  amount_is_a_ratio(gas, request.rating, rated_temperature)
  model.kelvin_is_bounded(temperature)
  if temperature >= rated_temperature and end <= request.rating {
    warm_fill_is_less(gas, end, request.rating, temperature)
  }

  excess_has_sign(
    amount_of(gas, end, temperature),
    model.to_kelvin(temperature),
    z_of(gas, request.rating, rated_temperature),
    absolute(request.rating),
  )
}

pub proof fn unrefused_keeps_to_rating(request: Fill) {
  require request.refusal() is none

  claim request.keeps_to_rating()

  check_finds_the_excess(request)
}

proof fn excess_has_sign(amount: F64, kelvin: F64, rated_z: F64, rating: F64) {
  require 0.7 <= amount <= 399.0, 253.0 <= kelvin <= 344.0
  require 0.76 <= rated_z <= 1.34, 1.01 <= rating <= 401.1

  spec (filled, rated) = (amount / kelvin, rating / rated_z / model.to_kelvin(rated_temperature))
  claim if filled <= rated + 1e-12 { excess(amount, kelvin, rated_z, rating) <= 1e-6 }
  claim if filled > rated { excess(amount, kelvin, rated_z, rating) >= -1e-6 }
}

// So the check needn't be made at 15 C or above.
proof fn warm_fill_is_less(gas: Mix, end: Pressure, rating: Pressure, temperature: Temperature) {
  require temperature >= rated_temperature, end <= rating

  claim amount_of(gas, end, temperature) / model.to_kelvin(temperature)
    <= amount_of(gas, rating, rated_temperature) / model.to_kelvin(rated_temperature) + 1e-12

  if end < rating { amount_rises(gas, end, rating, rated_temperature) }
  warmer_is_less(gas, end, rated_temperature, temperature)
  less_carries_over(
    amount_of(gas, end, temperature) / model.to_kelvin(temperature),
    amount_of(gas, end, rated_temperature),
    amount_of(gas, rating, rated_temperature),
  )
}

proof fn less_carries_over(filled: F64, between: F64, rated: F64) {
  spec kelvin = model.to_kelvin(rated_temperature)

  require 0.7 <= between <= rated <= 399.0, filled <= between / kelvin + 1e-13

  claim filled <= rated / kelvin + 1e-12
}

proof fn warmer_is_less(gas: Mix, end: Pressure, cool: Temperature, warm: Temperature) {
  require cool <= warm

  claim amount_of(gas, end, warm) / model.to_kelvin(warm)
    <= amount_of(gas, end, cool) / model.to_kelvin(cool) + 1e-13

  model.kelvin_is_bounded(warm)
  model.kelvin_is_bounded(cool)
  if cool < warm {
    amount_is_a_ratio(gas, end, warm)
    amount_is_a_ratio(gas, end, cool)
    model.mix_is_whole(gas)
    model.warm_gas_takes_more_room(cool, warm, Gases.of(gas), absolute(end))
    roomier_is_less(
      absolute(end),
      z_of(gas, end, warm),
      model.to_kelvin(warm),
      z_of(gas, end, cool),
      model.to_kelvin(cool),
    )
  }
}

proof fn roomier_is_less(pressure: F64, warm_z: F64, warm: F64, cool_z: F64, cool: F64) {
  require 1.01 <= pressure <= 401.1, 253.0 <= warm <= 344.0, 253.0 <= cool <= 344.0
  require 0.76 <= warm_z <= 1.34, 0.76 <= cool_z <= 1.34, warm_z * warm >= cool_z * cool

  claim pressure / warm_z / warm <= pressure / cool_z / cool + 1e-13
}
