// No fill is refused if the listed gases can make it, or blamed on them if bleeding would help.
part of fill

pub proof fn possible_fill_is_accepted(request: Fill, added: [F64; 3], solver: Solver) {
  require request.is_possible_by(added)

  claim request.refusal() is none
  claim request.plain_stops(solver)[2] == request.target.pressure

  stages_are_the_rules(request, added)
  amount_is_found(request, added, 0)
  amount_is_found(request, added, 1)
  amount_is_found(request, added, 2)
  adding_raises_pressure(request)
}

// Every way to work out a fill gives Fill.refusal, so this covers them all.
pub proof fn bleeding_is_blamed_if_it_helps(request: Fill, lower: Pressure) {
  require lower < request.current.pressure, request.starting_at(lower).refusal() is none

  claim request.refusal() is none or request.refusal() == :needs_bleeding
}

proof fn amount_is_found(request: Fill, added: [F64; 3], corner: Int) {
  require 0 <= corner < 3, request.may_add(corner, added[corner])
  require 0.0 <= added[0] <= 400.0, 0.0 <= added[1] <= 400.0, 0.0 <= added[2] <= 400.0
  require request.supply.after_adding(request.before().gases(), added)[2]
    .is_near(request.after().gases(), 1e-10)

  claim request.added()[corner] >= 0.0
  claim if corner < request.supply.spares { request.added()[corner] == 0.0 }

  portion_fills_cylinder(request.current, request.isotherm())
  portion_fills_cylinder(request.target, request.isotherm())
  supply.differences_are_the_only_way(
    request.supply,
    request.current.mix,
    request.before().amount,
    request.target.mix,
    request.after().amount,
    added,
    corner,
  )
}

// So refusing a target below the current pressure never refuses a fill that could be done.
proof fn adding_raises_pressure(request: Fill) {
  require request.supply.can_add(request.added())

  claim request.current.pressure <= request.target.pressure

  (isotherm, before, after) = (request.isotherm(), request.before(), request.after())
  (start, end) = (request.current.pressure, request.target.pressure)
  if end < start {
    stages_rise(request)
    unfold are_rising(before, request.stage(0), request.stage(1), after)
    model.portion_has_its_gases(request.stage(0))
    model.curve_is_smooth(isotherm, Portion.of(request.stage(0)).fractions)
    room_is_between(isotherm, before, request.stage(0), after, absolute(start), absolute(end))
    miss_is_room(request.stage(0), isotherm, end, start, absolute(start))
    miss_is_room(request.stage(0), isotherm, end, start, absolute(end))
    absolute_rises(end, start)
    solvers.residual_rises(
      equation_for(request.stage(0), isotherm, end, start),
      absolute(end),
      absolute(start),
    )
  }
}
