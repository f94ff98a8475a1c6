// A hot stop's equation has its answer between the target and the rating.
part of fill

// The two solvers' hot stops are within 0.01 bar, and if one has none, then neither does the other.
pub proof fn hot_stops_agree(request: Fill, hot: Temperature) {
  require request.temperature <= hot, request.target.pressure <= request.rating

  spec (newton, bisection) = (request.hot_stop(hot, :newton), request.hot_stop(hot, :bisection))
  claim (newton is none) == (bisection is none)
  claim if newton is some(a) and bisection is some(b) { -0.01 <= a - b <= 0.01 }

  if newton is some(a) and bisection is some(b) { rounds_alike(a, b, request.hot_root(hot)) }
}

// No target at or below the one that's suggested is refused for the rating or the heat, whatever
// the cylinder holds by then and whichever gases are added.
pub proof fn suggested_target_is_a_limit(request: Fill, hot: Temperature?, retry: Fill) {
  require retry.target.mix == request.target.mix, retry.rating == request.rating
  require retry.temperature == request.temperature
  require request.highest_target(hot) is some(highest) and retry.target.pressure <= highest

  claim retry.refusal() != :over_rating and retry.refusal() != :over_rating_when_warm
  claim not retry.is_too_hot(hot)
}

proof fn lower_target_has_room(request: Fill, low: Pressure, high: Pressure, hot: Temperature?) {
  claim if low < high and request.has_room_for(high, hot) { request.has_room_for(low, hot) }

  higher_target_overfills(request, low, high)
  if low < high and hot is some(warmed) { higher_target_is_more(request, low, high, warmed) }
}

proof fn higher_target_is_more(request: Fill, low: Pressure, high: Pressure, hot: Temperature) {
  require low < high

  claim request.ending_at(low).hot_amount(hot) <= request.ending_at(high).hot_amount(hot)

  (gas, cool) = (request.target.mix, request.temperature)
  model.kelvin_is_bounded(cool)
  model.kelvin_is_bounded(hot)
  amount_rises(gas, low, high, cool)
  more_stays_more(
    amount_of(gas, low, cool),
    amount_of(gas, high, cool),
    model.to_kelvin(cool),
    model.to_kelvin(hot),
  )
}

proof fn more_stays_more(less: F64, more: F64, cool: F64, hot: F64) {
  require 0.7 <= less <= 399.0, less + 0.002 <= more <= 399.0
  require 253.0 <= cool <= 344.0, 253.0 <= hot <= 344.0

  claim less / cool * hot <= more / cool * hot
}

proof fn heating_goes_by_the_rise(request: Fill) {
  spec isotherm = Isotherm.at(request.temperature)
  spec stages = request.stages(request.amounts_from(request.current.pressure, isotherm), isotherm)
  spec limit = request.target.pressure - most_without_heating

  require request.has_plan()

  claim if request.current.pressure < limit and fits_at(stages[1], absolute(limit), isotherm) {
    request.needs_much_last_gas()
  } else {
    request.needs_little_last_gas()
  }

  added_is_the_difference(request)
  stages_are_solvable(request)
  unfold request.stage(1)
  prove identical(stages[1], request.stage(1))
  miss_locates(request, 1, at_gauge(request.current.pressure))
  if request.current.pressure < limit {
    fitting_is_missing(request, 1, absolute(limit))
    miss_locates(request, 1, at_gauge(limit))
  }

  rise_is_about_the_limit(request.current.pressure, request.target.pressure, request.root(1))
}

proof fn rise_is_about_the_limit(start: Pressure, end: Pressure, root: F64) {
  spec (limit, rise) = (end - most_without_heating, at_gauge(end) - root)

  require is_covered(root), root >= absolute(start) - 0.00031

  claim if start < limit and at_gauge(limit) >= root - 0.0004 { rise >= 4.9995 }
  claim if start >= limit or at_gauge(limit) <= root + 0.0004 { rise <= 5.0005 }
}

proof fn hot_miss_is_the_residual(request: Fill, hot: Temperature, pressure: F64) {
  claim identical(
    request.hot_miss(hot, pressure),
    pressure - request.hot_curve(hot).z(pressure) * request.hot_amount(hot),
  )
}

proof fn hot_values_are_known(request: Fill, hot: Temperature) {
  spec (gas, end, cool) = (request.target.mix, request.target.pressure, request.temperature)
  claim request.hot_curve(hot).is_smooth()
  claim 1.0 <= request.hot_limit() <= 401.2
  claim identical(
    request.hot_amount(hot),
    amount_of(gas, end, cool) / model.to_kelvin(cool) * model.to_kelvin(hot),
  )

  claim 0.5 <= request.hot_amount(hot) <= 600.0

  model.isotherm_is_smooth(hot)
  model.mix_is_whole(gas)
  model.curve_is_smooth(Isotherm.at(hot), Gases.of(gas))
  model.kelvin_is_bounded(cool)
  model.kelvin_is_bounded(hot)
  warmed_is_bounded(amount_of(gas, end, cool), model.to_kelvin(cool), model.to_kelvin(hot))
}

proof fn warmed_is_bounded(amount: F64, cool: F64, hot: F64) {
  require 0.7 <= amount <= 399.0, 253.0 <= cool <= 344.0, 253.0 <= hot <= 344.0

  claim 0.5 <= amount / cool * hot <= 600.0
}

proof fn hot_check_finds_the_excess(request: Fill, hot: Temperature) {
  spec miss = request.hot_miss(hot, request.hot_limit())
  claim if request.overfills_when_hot(hot) {
    miss <= 1e-6
  } else {
    miss >= -1e-6 and request.hot_amount(hot) <= 399.0
  }

  (curve, limit) = (request.hot_curve(hot), request.hot_limit())
  hot_values_are_known(request, hot)
  hot_miss_is_the_residual(request, hot, limit)
  model.smooth_at(curve, limit)
  model.amount_is_bounded(curve, limit)
  residual_has_sign(limit, curve.z(limit), curve.amount_at(limit), request.hot_amount(hot))
}

// `fitting` is the amount that has just this pressure.
proof fn residual_has_sign(pressure: F64, z: F64, fitting: F64, amount: F64) {
  require 1.0 <= pressure <= 402.0, 0.76 <= z <= 1.34, 0.7 <= fitting <= 399.0
  require (z * fitting - pressure).abs() <= 1e-9, 0.5 <= amount <= 600.0

  claim if amount >= fitting - 1e-9 { pressure - z * amount <= 1e-6 }
  claim if amount <= fitting { pressure - z * amount >= -1e-6 }
}

proof fn heat_raises_pressure(request: Fill, hot: Temperature) {
  require request.temperature <= hot

  claim request.hot_miss(hot, absolute(request.target.pressure)) <= 1e-6

  (gas, end, cool) = (request.target.mix, request.target.pressure, request.temperature)
  (curve, low) = (request.hot_curve(hot), absolute(end))
  hot_values_are_known(request, hot)
  hot_miss_is_the_residual(request, hot, low)
  model.smooth_at(curve, low)
  model.amount_is_bounded(curve, low)
  model.kelvin_is_bounded(cool)
  model.kelvin_is_bounded(hot)
  warmer_is_less(gas, end, cool, hot)
  warmed_is_more(
    amount_of(gas, end, cool),
    model.to_kelvin(cool),
    amount_of(gas, end, hot),
    model.to_kelvin(hot),
  )
  residual_has_sign(low, curve.z(low), amount_of(gas, end, hot), request.hot_amount(hot))
}

proof fn warmed_is_more(amount: F64, cool: F64, fitting: F64, hot: F64) {
  require 0.7 <= amount <= 399.0, 0.7 <= fitting <= 399.0
  require 253.0 <= cool <= 344.0, 253.0 <= hot <= 344.0, fitting / hot <= amount / cool + 1e-13

  claim amount / cool * hot >= fitting - 1e-9
}

spec fn Fill.has_hot_equation(self, hot: Temperature) -> Bool {
  0.0 <= @hot_amount(hot) <= 400.0
    and @target.pressure <= @rating
    and @hot_equation(hot).is_solvable()
}

proof fn hot_equation_is_solvable(request: Fill, hot: Temperature) {
  require request.temperature <= hot, request.target.pressure <= request.rating
  require not request.overfills_when_hot(hot)

  claim request.has_hot_equation(hot)

  hot_values_are_known(request, hot)
  hot_check_finds_the_excess(request, hot)
  heat_raises_pressure(request, hot)
  hot_miss_is_the_equations(request, hot, absolute(request.target.pressure))
  hot_miss_is_the_equations(request, hot, request.hot_limit())
}

proof fn hot_miss_is_the_equations(request: Fill, hot: Temperature, pressure: F64) {
  require 0.0 <= request.hot_amount(hot) <= 400.0, request.target.pressure <= request.rating

  claim identical(request.hot_equation(hot).miss(pressure), request.hot_miss(hot, pressure))
}

spec fn is_hot_answer(pressure: F64, end: Pressure, rating: Pressure) -> Bool {
  absolute(end) - solvers.rounding <= pressure <= absolute(rating) + rounded_away + solvers.rounding
}

proof fn hot_answer_is_in_range(pressure: F64, end: Pressure, rating: Pressure) {
  require is_hot_answer(pressure, end, rating)

  claim 1.0 <= pressure <= 402.0
  claim every hundredths: Int {
    if is_rounded(hundredths, pressure) { end.units <= hundredths <= rating.units }
  }
}

proof fn hot_answer_rounds_to_stop(request: Fill, hot: Temperature, pressure: F64, stop: Bar) {
  require request.has_hot_equation(hot), is_rounded(stop.units, pressure)
  require request.target.pressure <= stop <= request.rating
  require (pressure - request.hot_equation(hot).root()).abs() <= 0.001

  claim request.has_hot_stop(hot, stop) and is_near(stop, request.hot_root(hot), 0.007)

  equation = request.hot_equation(hot)
  (below, above) = (at_gauge(stop) - 0.008, at_gauge(stop) + 0.008)
  rounds_near(stop, pressure, equation.root())
  surrounds_root(stop, equation.root())
  solvers.residual_locates(equation, below)
  solvers.residual_locates(equation, above)
  hot_miss_is_the_equations(request, hot, below)

  // The other side goes the same way.
  hot_miss_is_the_equations(request, hot, above)
}
