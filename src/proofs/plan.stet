// Each of an accepted fill's equations has its answer between the two ends of the fill.
part of fill

// Whether a portion is what a cylinder holds at this pressure.
pub spec fn fills_to(isotherm: Isotherm, portion: Portion, pressure: F64) -> Bool {
  portion.holds(portion.gases())
    and portion.fits()
    and 0.7 <= portion.amount <= 399.0
    and 1.01 <= pressure <= 401.1
    and (isotherm.room(portion, pressure) - pressure).abs() <= 1e-9
}

pub proof fn portion_fills_cylinder(contents: Contents, isotherm: Isotherm) {
  require isotherm.is_smooth()

  claim identical(contents.portion(isotherm).fractions, Gases.of(contents.mix))
  claim identical(contents.portion(isotherm).amount, contents.amount(isotherm))
  claim fills_to(isotherm, contents.portion(isotherm), absolute(contents.pressure))

  unfold contents.portion(isotherm)
  model.mix_is_whole(contents.mix)
  model.amount_fills_cylinder(isotherm, Gases.of(contents.mix), absolute(contents.pressure))
  model.portion_holds_itself(contents.portion(isotherm))
}

proof fn added_is_the_difference(request: Fill) {
  spec isotherm = Isotherm.at(request.temperature)
  claim identical(request.isotherm(), isotherm)
  claim identical(
    request.added(),
    request.supply.differences(
      request.current.mix,
      request.current.amount(isotherm),
      request.target.mix,
      request.target.amount(isotherm),
    ),
  )

  unfold request.added()
}

proof fn stages_rise(request: Fill) {
  require request.supply.can_add(request.added())

  claim fills_to(request.isotherm(), request.before(), absolute(request.current.pressure))
  claim fills_to(request.isotherm(), request.after(), absolute(request.target.pressure))
  claim request.stage(2).is_near(request.after().gases(), 1.5e-5)
  claim are_rising(request.before(), request.stage(0), request.stage(1), request.after())

  (current, target, listed) = (request.current, request.target, request.supply)
  portion_fills_cylinder(current, request.isotherm())
  portion_fills_cylinder(target, request.isotherm())
  supply.differences_add_up(
    listed,
    current.mix,
    request.before().amount,
    target.mix,
    request.after().amount,
  )
  amounts_rise(listed, request.before(), request.added(), request.after())
}

spec fn lies_between(before: Portion, gases: Gases, after: Portion) -> Bool {
  is_within(before.gases(), 405.0)
    and is_within(after.gases(), 405.0)
    and gases.fits()
    and gases.covers(before.gases(), 1e-8)
    and after.gases().covers(gases, 1.51e-5)
}

spec fn are_rising(before: Portion, first: Gases, second: Gases, after: Portion) -> Bool {
  opaque
  lies_between(before, first, after)
    and lies_between(before, second, after)
    and second.covers(first, 1e-8)
}

proof fn amounts_rise(listed: Supply, before: Portion, added: [F64; 3], after: Portion) {
  spec stages = listed.after_adding(before.gases(), added)

  require before.fits(), after.fits(), 0.7 <= before.amount <= 399.0, 0.7 <= after.amount <= 399.0
  require 0.0 <= added[0] <= 1e9, 0.0 <= added[1] <= 1e9, 0.0 <= added[2] <= 1e9
  require stages[2].is_near(after.gases(), 1.5e-5)

  claim are_rising(before, stages[0], stages[1], after)

  portion_adds_up(before)
  portion_adds_up(after)
  adding_covers(before.gases(), listed.corners[0], added[0])
  adding_covers(stages[0], listed.corners[1], added[1])
  adding_covers(stages[1], listed.corners[2], added[2])
  chain_rises(before, stages[0], stages[1], stages[2], after)
}

spec fn is_within(gases: Gases, limit: F64) -> Bool {
  0.0 <= gases.helium <= limit and 0.0 <= gases.oxygen <= limit and 0.0 <= gases.nitrogen <= limit
}

spec fn is_at_least(more: Gases, less: Gases) -> Bool {
  more.helium >= less.helium and more.oxygen >= less.oxygen and more.nitrogen >= less.nitrogen
}

proof fn portion_adds_up(portion: Portion) {
  require portion.fits()

  claim is_within(portion.gases(), 405.0)
    and (portion.gases().total() - portion.amount).abs() <= 1e-10
}

proof fn adding_covers(gases: Gases, gas: Mix, amount: F64) {
  require is_within(gases, 1e12), 0.0 <= amount <= 1e9

  claim is_at_least(gases + Gases.of(gas) * amount, gases)
}

proof fn chain_rises(before: Portion, first: Gases, second: Gases, third: Gases, after: Portion) {
  require is_within(before.gases(), 405.0), is_within(after.gases(), 405.0)
  require before.gases().total() >= 0.6, after.gases().total() <= 399.5
  require is_at_least(first, before.gases()), is_at_least(second, first), is_at_least(third, second)
  require third.is_near(after.gases(), 1.5e-5)

  claim are_rising(before, first, second, after) by {
    unfold are_rising(before, first, second, after)
  }
}

// Whether equation_for gives a solvable equation for these gases, which is about their room.
spec fn is_solvable(gases: Gases, isotherm: Isotherm, start: Pressure, end: Pressure) -> Bool {
  0.0 <= gases.total() <= 400.0
    and start <= end
    and equation_for(gases, isotherm, start, end).is_solvable()
}

proof fn stages_are_solvable(request: Fill) {
  require request.has_plan()

  spec (start, end) = (request.current.pressure, request.target.pressure)
  claim identical(request.before(), Portion {
    fractions: Gases.of(request.current.mix),
    amount: request.current.amount(request.isotherm()),
  })

  claim is_solvable(request.stage(0), request.isotherm(), start, end)
  claim is_solvable(request.stage(1), request.isotherm(), start, end)

  stages_rise(request)
  stage_is_solvable(
    request.isotherm(),
    request.before(),
    request.stage(0),
    request.after(),
    start,
    end,
  )
  stage_is_solvable(
    request.isotherm(),
    request.before(),
    request.stage(1),
    request.after(),
    start,
    end,
  )
}

proof fn stage_is_solvable(
  isotherm: Isotherm,
  before: Portion,
  gases: Gases,
  after: Portion,
  start: Pressure,
  end: Pressure,
) {
  require isotherm.is_smooth(), start <= end, lies_between(before, gases, after)
  require fills_to(isotherm, before, absolute(start)), fills_to(isotherm, after, absolute(end))

  claim is_solvable(gases, isotherm, start, end)

  model.portion_has_its_gases(gases)
  model.curve_is_smooth(isotherm, Portion.of(gases).fractions)
  room_is_between(isotherm, before, gases, after, absolute(start), absolute(end))
  miss_is_room(gases, isotherm, start, end, absolute(start))
  miss_is_room(gases, isotherm, start, end, absolute(end))
}

proof fn room_is_between(
  isotherm: Isotherm,
  before: Portion,
  gases: Gases,
  after: Portion,
  low: F64,
  high: F64,
) {
  require isotherm.is_smooth(), lies_between(before, gases, after)
  require fills_to(isotherm, before, low), fills_to(isotherm, after, high)

  claim low - isotherm.room(Portion.of(gases), low) <= solvers.bracket_slack
  claim high - isotherm.room(Portion.of(gases), high) >= -solvers.bracket_slack

  model.portion_has_its_gases(gases)
  model.more_gas_takes_more_room(
    isotherm,
    before,
    before.gases(),
    Portion.of(gases),
    gases,
    low,
    1e-8,
  )
  model.more_gas_takes_more_room(
    isotherm,
    Portion.of(gases),
    gases,
    after,
    after.gases(),
    high,
    1.51e-5,
  )
}

proof fn later_takes_more_room(isotherm: Isotherm, first: Gases, second: Gases, pressure: F64) {
  require isotherm.is_smooth(),
    first.fits(),
    second.fits(),
    second.covers(first, 1e-8),
    is_covered(pressure)

  spec rooms =
    (isotherm.room(Portion.of(first), pressure), isotherm.room(Portion.of(second), pressure))
  claim pressure - rooms.0 >= (pressure - rooms.1) - 2e-6

  model.portion_has_its_gases(first)
  model.portion_has_its_gases(second)
  model.more_gas_takes_more_room(
    isotherm,
    Portion.of(first),
    first,
    Portion.of(second),
    second,
    pressure,
    1e-8,
  )
}

proof fn miss_is_room(
  gases: Gases,
  isotherm: Isotherm,
  start: Pressure,
  end: Pressure,
  pressure: F64,
) {
  require 0.0 <= gases.total() <= 400.0, start <= end

  claim identical(
    equation_for(gases, isotherm, start, end).miss(pressure),
    pressure - isotherm.room(Portion.of(gases), pressure),
  )
}

// What the estimate's proof needs to know of the plain code's values.
pub proof fn ends_are_known(request: Fill) {
  spec (isotherm, before, after) = (request.isotherm(), request.before(), request.after())
  claim model.Expansion.at(F64(request.temperature.units)).matches(isotherm)
  claim 0.7 <= before.amount <= 399.0 and 0.7 <= after.amount <= 399.0
  claim identical(before, Portion {
    fractions: Gases.of(request.current.mix),
    amount: isotherm.curve(Gases.of(request.current.mix))
      .amount_at(absolute(request.current.pressure)),
  })

  claim identical(after, Portion {
    fractions: Gases.of(request.target.mix),
    amount: isotherm.curve(Gases.of(request.target.mix))
      .amount_at(absolute(request.target.pressure)),
  })

  model.isotherm_is_smooth(request.temperature)
  portion_fills_cylinder(request.current, isotherm)
  portion_fills_cylinder(request.target, isotherm)
}

pub proof fn stages_fit(request: Fill) {
  require request.has_plan()

  claim request.stage(0).fits() and request.stage(1).fits()

  stages_rise(request)
}
