// No fill is refused if the listed gases can make it, or blamed on them if bleeding would help.
part of fill

pub proof fn possible_fill_is_accepted(request: Fill, added: [F64; 3], solver: Solver) {
  require request.is_possible_by(added)

  claim request.refusal() is none
  claim request.plain_stops(solver)[2] == request.target.pressure

  stages_are_the_rules(request, added)
  amount_is_found(request, added, 0)
  amount_is_found(request, added, 1)
  amount_is_found(request, added, 2)
  adding_raises_pressure(request)
}

// Every way to work out a fill gives Fill.refusal, so this covers them all.
pub proof fn bleeding_is_blamed_if_it_helps(request: Fill, lower: Pressure) {
  require lower < request.current.pressure, request.starting_at(lower).refusal() is none

  claim request.refusal() is none or request.refusal() == :needs_bleeding
}

spec fn Fill.added_from(self, start: Pressure) -> [F64; 3] {
  opaque
  @amounts_from(start, Isotherm.at(@temperature))
}

spec fn Fill.can_add_from(self, start: Pressure) -> Bool { @supply.can_add(@added_from(start)) }

spec fn Fill.is_blocked_at(self, start: Pressure) -> Bool {
  @supply.is_blocked_by(@current.mix, @added_from(start))
}

proof fn added_from_is_the_difference(request: Fill, start: Pressure) {
  spec (from, to) = (request.current.mix, request.target.mix)
  claim identical(request.starting_at(start).added(), request.added_from(start))
  claim identical(
    request.added_from(start),
    request.supply.differences(
      from,
      amount_of(from, start, request.temperature),
      to,
      amount_of(to, request.target.pressure, request.temperature),
    ),
  )
}

proof fn higher_start_blocks(request: Fill, low: Pressure, high: Pressure) {
  require low <= high

  claim if request.is_blocked_at(low) { request.is_blocked_at(high) }
  claim if request.can_add_from(low) { request.can_add_from(high) or request.is_blocked_at(high) }
  claim if request.supply.shares(request.target.mix)[1] < 0.0
      and request.added_from(low)[1] >= 0.0 {
    request.added_from(high)[1] >= 0.0
  }

  if low < high {
    (from, to, temperature) = (request.current.mix, request.target.mix, request.temperature)
    amount_rises(from, low, high, temperature)
    supply.larger_start_blocks(
      request.supply,
      from,
      amount_of(from, low, temperature),
      amount_of(from, high, temperature),
      to,
      amount_of(to, request.target.pressure, temperature),
    )
  }
}

proof fn search_finds_lower_start(request: Fill, clear: Int) {
  require 0 <= clear <= request.current.pressure.units
  require clear == 0 or not request.is_blocked_at(Bar.units(clear - 1))
  require clear == request.current.pressure.units or request.is_blocked_at(Bar.units(clear))

  claim request.has_lower_start() == (clear > 0 and request.can_add_from(Bar.units(clear - 1)))
  claim every lower: Pressure {
    if clear <= lower.units < request.current.pressure.units {
      not request.supply.can_add(request.starting_at(lower).added())
    }
  } by {
    higher_start_blocks(request, Bar.units(clear), lower)
  }

  if clear > 0 and request.can_add_from(Bar.units(clear - 1)) {
    added_from_is_the_difference(request, Bar.units(clear - 1))
  } else {
    prove every lower: Pressure {
      if lower < request.current.pressure {
        not request.supply.can_add(request.starting_at(lower).added())
      }
    } by {
      if lower.units < clear {
        higher_start_blocks(request, lower, Bar.units(clear - 1))
      } else {
        higher_start_blocks(request, Bar.units(clear), lower)
      }
    }
  }
}

// With the standard supply, the second corner is oxygen.
pub proof fn bleeding_leaves_surplus(request: Fill) {
  require request.supply.shares(request.target.mix)[1] < 0.0, not (request.added()[1] >= 0.0)

  claim not request.has_lower_start()

  added_from_is_the_difference(request, request.current.pressure)
  prove every lower: Pressure {
    if lower < request.current.pressure {
      not request.supply.can_add(request.starting_at(lower).added())
    }
  } by {
    higher_start_blocks(request, lower, request.current.pressure)
  }
}

proof fn amount_is_found(request: Fill, added: [F64; 3], corner: Int) {
  require 0 <= corner < 3, request.may_add(corner, added[corner])
  require 0.0 <= added[0] <= 400.0, 0.0 <= added[1] <= 400.0, 0.0 <= added[2] <= 400.0
  require request.supply.after_adding(request.before().gases(), added)[2]
    .is_near(request.after().gases(), 1e-10)

  claim request.added()[corner] >= 0.0
  claim if corner < request.supply.spares { request.added()[corner] == 0.0 }

  portion_fills_cylinder(request.current, request.isotherm())
  portion_fills_cylinder(request.target, request.isotherm())
  supply.differences_are_the_only_way(
    request.supply,
    request.current.mix,
    request.before().amount,
    request.target.mix,
    request.after().amount,
    added,
    corner,
  )
}

// So refusing a target below the current pressure never refuses a fill that could be done.
proof fn adding_raises_pressure(request: Fill) {
  require request.supply.can_add(request.added())

  claim request.current.pressure <= request.target.pressure

  (isotherm, before, after) = (request.isotherm(), request.before(), request.after())
  (start, end) = (request.current.pressure, request.target.pressure)
  if end < start {
    stages_rise(request)
    unfold are_rising(before, request.stage(0), request.stage(1), after)
    model.portion_has_its_gases(request.stage(0))
    model.curve_is_smooth(isotherm, Portion.of(request.stage(0)).fractions)
    room_is_between(isotherm, before, request.stage(0), after, absolute(start), absolute(end))
    miss_is_room(request.stage(0), isotherm, end, start, absolute(start))
    miss_is_room(request.stage(0), isotherm, end, start, absolute(end))
    absolute_rises(end, start)
    solvers.residual_rises(
      equation_for(request.stage(0), isotherm, end, start),
      absolute(end),
      absolute(start),
    )
  }
}
