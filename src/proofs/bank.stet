// The bank's check goes by the exact stops, and the rounded ones keep to it too.
part of fill

proof fn bank_check_is_the_rule(request: Fill, bank: Pressure) {
  spec isotherm = Isotherm.at(request.temperature)
  spec amounts = request.amounts_from(request.current.pressure, isotherm)
  spec stages = request.stages(amounts, isotherm)

  require request.allows_target(request.target.pressure)

  claim request.works(bank)
    == (request.supply.can_add(amounts)
      and (request.target.pressure <= bank
        or (bank_can_add(amounts[0], stages[0], bank, isotherm)
          and bank_can_add(amounts[1], stages[1], bank, isotherm))
        or request.barely_moves_gauge(stages[1], isotherm)))

  added_is_the_difference(request)
  prove identical(amounts, request.added())
  if request.supply.can_add(amounts) {
    adding_raises_pressure(request)
    stages_are_solvable(request)

    // The code's two stages are the rule's.
    unfold request.stage(0)
    unfold request.stage(1)
    prove identical(stages[0], request.stage(0)) and identical(stages[1], request.stage(1))
    fitting_is_missing(request, 0, absolute(bank))
    fitting_is_missing(request, 1, absolute(bank))
    fitting_is_missing(request, 1, just_above(request.current.pressure))
  }
}

proof fn fitting_is_missing(request: Fill, corner: Int, pressure: F64) {
  require 0 <= corner < 2

  claim fits_at(request.stage(corner), pressure, request.isotherm())
    == (request.miss(corner, pressure) >= 0.0)
}

pub proof fn highest_bank_is_no_limit(request: Fill) {
  claim request.works(400) == (request.refusal() is none)
}

// A start is turned down for the bank only if some gas that's needed does end above it, and the
// gases before the last come to 0.01 bar.
pub proof fn bank_check_finds_the_excess(request: Fill, bank: Pressure) {
  require request.has_plan(), not request.keeps_to_bank(bank)

  claim any corner in 0..2 {
    request.added()[corner] > 0.0 and request.root(corner) >= at_gauge(bank) - 0.0005
  }

  claim request.rise_before_last() >= 0.0095

  unfold request.keeps_to_bank(bank)
  miss_locates(request, 0, at_gauge(bank))
  miss_locates(request, 1, at_gauge(bank))
  miss_locates(request, 1, just_above(request.current.pressure))
  more_than_a_trace(request.root(1), request.current.pressure)
}

proof fn more_than_a_trace(root: F64, start: Pressure) {
  require is_covered(root), just_above(start) <= root + 0.0004

  claim root - at_gauge(start) >= 0.0095
}

// A stop before the last is above the bank only if those gases all but leave the gauge alone.
proof fn only_a_trace_passes_the_bank(request: Fill, stops: [Bar; 3], bank: Pressure) {
  require request.works(bank), request.is_answered_by(stops)

  claim stops[1] <= bank
    or (bank <= request.current.pressure and request.rise_before_last() <= 0.0105)

  unfold request.keeps_to_bank(bank)
  if request.miss(1, just_above(request.current.pressure)) >= 0.0 {
    miss_locates(request, 1, just_above(request.current.pressure))
    trace_rounds_to_a_hundredth(stops[1], request.root(1), request.current.pressure)
  } else {
    banked_stops_are_within_reach(request, stops, bank)
    if stops[1] > bank {
      unmoved_stop_is_a_trace(request.root(1), request.current.pressure)
    }
  }
}

proof fn trace_rounds_to_a_hundredth(stop: Bar, root: F64, start: Pressure) {
  require is_covered(root), is_near(stop, root, 0.007)
  require just_above(start) >= root - 0.0004

  claim stop <= start + 0.01 and root - at_gauge(start) <= 0.0105
}

proof fn unmoved_stop_is_a_trace(root: F64, start: Pressure) {
  require is_covered(root), is_near(start, root, 0.007)

  claim root - at_gauge(start) <= 0.0105
}

proof fn banked_stops_are_within_reach(request: Fill, stops: [Bar; 3], bank: Pressure) {
  require request.works(bank), request.is_answered_by(stops)
  require not (request.miss(1, just_above(request.current.pressure)) >= 0.0)

  claim request.is_within_reach(stops, bank)

  unfold request.keeps_to_bank(bank)
  (start, added) = (request.current.pressure, request.added())
  if added[0] == 0.0 { no_first_gas(request) }
  if request.target.pressure > bank {
    if added[1] != 0.0 {
      stop_is_at_most(request, 1, stops[1], bank)
    } else if added[0] != 0.0 {
      second_stop_is_at_most(request, stops[1], bank)
    } else {
      second_stop_is_at_most(request, stops[1], start)
    }
  }
}

proof fn stop_is_at_most(request: Fill, corner: Int, stop: Bar, limit: Pressure) {
  require request.has_plan(), 0 <= corner < 2, is_near(stop, request.root(corner), 0.007)
  require request.miss(corner, at_gauge(limit)) >= -0.0001

  claim stop <= limit

  miss_locates(request, corner, at_gauge(limit))
  rounds_below(stop, request.root(corner), limit)
}

proof fn rounds_below(stop: Bar, root: F64, limit: Pressure) {
  require is_covered(root), is_near(stop, root, 0.007), at_gauge(limit) >= root - 0.0004

  claim stop <= limit
}

proof fn second_stop_is_at_most(request: Fill, stop: Bar, limit: Pressure) {
  require request.has_plan(), request.added()[1] == 0.0, is_near(stop, request.root(1), 0.007)
  require request.miss(0, at_gauge(limit)) >= -1e-5

  claim stop <= limit

  miss_locates(request, 0, at_gauge(limit))
  no_second_gas(request, at_gauge(limit))
  stop_is_at_most(request, 1, stop, limit)
}

// A gas of which none is needed leaves the pressure where it was.
proof fn no_first_gas(request: Fill) {
  require request.has_plan(), request.added()[0] == 0.0

  claim request.miss(0, at_gauge(request.current.pressure)) >= -1e-5

  (before, first) = (request.before(), request.stage(0))
  stages_rise(request)
  adding_none(before.gases(), request.supply.corners[0], request.added()[0])
  no_more_gas_fits(request.isotherm(), before, first, at_gauge(request.current.pressure))
}

proof fn no_more_gas_fits(isotherm: Isotherm, full: Portion, gases: Gases, pressure: F64) {
  require isotherm.is_smooth(), fills_to(isotherm, full, pressure)
  require gases.fits(), full.gases().covers(gases, 1e-8)

  claim pressure - isotherm.room(Portion.of(gases), pressure) >= -1e-5

  model.portion_has_its_gases(gases)
  model.more_gas_takes_more_room(
    isotherm,
    Portion.of(gases),
    gases,
    full,
    full.gases(),
    pressure,
    1e-8,
  )
}

proof fn no_second_gas(request: Fill, pressure: F64) {
  require request.has_plan(), request.added()[1] == 0.0, is_covered(pressure)

  claim request.miss(1, pressure) >= request.miss(0, pressure) - 2e-6

  stages_fit(request)
  unfold request.stage(0)
  unfold request.stage(1)
  adding_none(request.stage(0), request.supply.corners[1], request.added()[1])
  later_takes_more_room(request.isotherm(), request.stage(1), request.stage(0), pressure)
}

proof fn adding_none(gases: Gases, gas: Mix, amount: F64) {
  require is_within(gases, 405.0), amount == 0.0

  claim gases.covers(gases + Gases.of(gas) * amount, 1e-8)
}
