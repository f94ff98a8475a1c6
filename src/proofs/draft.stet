// The estimate's equations have the same answers as the plain code's.
part of estimate

pub spec fn Draft.is_right(self, request: Fill) -> Bool {
  opaque
  is_verdict_on(@verdict, request)
    and if @verdict == accepted { @equations.has_roots(request.root(0), request.root(1)) }
}

pub proof fn draft_is_right(request: Fill) {
  require request.supply.is_standard

  claim Request.of(request).draft().is_right(request)

  draft = Request.of(request).draft()
  parts_of_draft(request)
  verdict_is_right(request)
  if draft.verdict == accepted { equations_are_right(request, draft.equations) }
}

spec fn stages_of(request: Fill) -> (Stage, Stage) {
  opaque
  Request.of(request).stages(ends_of(request), needs_of(request))
}

spec fn equations_of(request: Fill) -> Pair {
  opaque
  Pair {
    first: stages_of(request).0.surplus(model_of(request)),
    second: stages_of(request).1.surplus(model_of(request)),
    low: Gas.of(request.current).absolute(),
    high: Gas.of(request.target).absolute(),
  }
}

proof fn parts_of_draft(request: Fill) {
  claim Request.of(request).draft().verdict == verdict_of(request)
  claim identical(Request.of(request).draft().equations, equations_of(request))
}

proof fn equations_are_right(request: Fill, equations: Pair) {
  require request.supply.is_standard,
    request.has_plan(),
    identical(equations, equations_of(request))

  claim equations.has_roots(request.root(0), request.root(1))

  ends_are_scaled(request)
  stages_are_near(request)
  surplus_has_root(request, 0, stages_of(request).0, model_of(request))
  surplus_has_root(request, 1, stages_of(request).1, model_of(request))
  bracket_holds_root(request, 0)
  bracket_holds_root(request, 1)
  unfold equations_of(request)
}

proof fn bracket_holds_root(request: Fill, corner: Int) {
  require request.has_plan(), 0 <= corner < 2

  spec (low, high) = (Gas.of(request.current).absolute(), Gas.of(request.target).absolute())
  claim 1.0 <= low <= high <= 401.2 by { cases request.current.pressure == request.target.pressure }
  claim low - 0.00032 <= request.root(corner) <= high + 0.00032

  fill.miss_locates(request, corner, 1.0)
}

// Whether a stage is these gases, to within a millionth of a bar.
spec fn Stage.is_near(self, gases: Gases) -> Bool {
  opaque
  (@amount - gases.total()).abs() <= 5e-7
    and Portion.of(gases).fractions.has_parts(@helium, @oxygen, 1e-6 / gases.total())
}

proof fn surplus_has_root(request: Fill, corner: Int, stage: Stage, expansion: Expansion) {
  require request.has_plan(), 0 <= corner < 2, stage.is_near(request.stage(corner))
  require expansion.matches(request.isotherm())

  claim stage.surplus(expansion).has_root(request.root(corner))

  prove every p: F64 {
    if is_covered(p) {
      paired.points_to(stage.surplus(expansion).at(p), p, request.root(corner))
    }
  } by {
    if is_covered(p) { surplus_points(request, corner, stage, expansion, p) }
  }
}

proof fn surplus_points(
  request: Fill,
  corner: Int,
  stage: Stage,
  expansion: Expansion,
  pressure: F64,
) {
  require request.has_plan(), 0 <= corner < 2, stage.is_near(request.stage(corner))
  require expansion.matches(request.isotherm()), is_covered(pressure)

  claim paired.points_to(stage.surplus(expansion).at(pressure), pressure, request.root(corner))

  fill.stages_fit(request)
  surplus_is_near(stage, expansion, request.isotherm(), request.stage(corner), pressure)
  fill.miss_locates(request, corner, pressure)
  opposite_points(
    stage.surplus(expansion).at(pressure),
    request.miss(corner, pressure),
    pressure,
    request.root(corner),
  )
}

proof fn opposite_points(surplus: F64, miss: F64, pressure: F64, root: F64) {
  require miss.abs() <= 600.0, (surplus + miss).abs() <= 9e-6
  require if miss <= 0.00011 { pressure <= root + 0.0004 }
  require if miss >= -0.00011 { pressure >= root - 0.0004 }

  claim paired.points_to(surplus, pressure, root)
}

proof fn surplus_is_near(
  stage: Stage,
  expansion: Expansion,
  isotherm: Isotherm,
  gases: Gases,
  pressure: F64,
) {
  require expansion.matches(isotherm), isotherm.is_smooth(), is_covered(pressure)
  require gases.fits(), stage.is_near(gases)

  claim (
    stage.surplus(expansion).at(pressure) + (pressure - isotherm.room(Portion.of(gases), pressure))
  ).abs() <= 9e-6

  (fractions, series) = (Portion.of(gases).fractions, expansion.series(stage.helium, stage.oxygen))
  unfold stage.is_near(gases)
  unfold isotherm.room(Portion.of(gases), pressure)
  model.portion_has_its_gases(gases)
  model.series_is_near_curve(
    expansion,
    isotherm,
    fractions,
    stage.helium,
    stage.oxygen,
    1e-6 / gases.total(),
    pressure,
  )
  surplus_multiplies_out(stage.amount, series, pressure)
  rooms_are_near(
    stage.surplus(expansion).at(pressure),
    stage.amount,
    series.z(pressure),
    gases.total(),
    isotherm.curve(fractions).z(pressure),
    pressure,
  )
}

proof fn surplus_multiplies_out(amount: F64, series: Series, pressure: F64) {
  require amount.abs() <= 401.0, series.is_under(6.0), is_covered(pressure)

  claim (Surplus.of(amount, series).at(pressure) - (amount * series.z(pressure) - pressure)).abs()
    <= 1e-8
}

proof fn rooms_are_near(
  surplus: F64,
  own_amount: F64,
  own_z: F64,
  amount: F64,
  z: F64,
  pressure: F64,
) {
  require 0.5 <= amount <= 400.0, 0.76 <= z <= 1.34, is_covered(pressure)
  require (own_amount - amount).abs() <= 5e-7, (own_z - z).abs() <= 1e-10 + 4.0 * (1e-6 / amount)
  require (surplus - (own_amount * own_z - pressure)).abs() <= 1e-8

  claim (surplus + (pressure - z * amount)).abs() <= 9e-6
}

// Whether what's held is these gases, in its units.
spec fn Held.is_near(self, gases: Gases, scale: F64) -> Bool {
  gases.fits()
    and 0.5 <= scale <= 1.9
    and (@helium - gases.helium * scale * 1000.0).abs() <= 4e-4 * scale
    and (@oxygen - gases.oxygen * scale * 1000.0).abs() <= 4e-4 * scale
    and (@total - gases.total() * scale * 1000.0).abs() <= 4e-4 * scale
}

proof fn stages_are_near(request: Fill) {
  require request.supply.is_standard, request.has_plan()

  claim stages_of(request).0.is_near(request.stage(0))
    and stages_of(request).1.is_near(request.stage(1))

  (own, ends) = (Request.of(request), ends_of(request))
  (first, second) = own.held(ends, needs_of(request))
  (before, after) = (request.before().amount, request.after().amount)
  ends_are_scaled(request)
  fill.stages_fit(request)
  plain_stages_are_sums(request)
  held_are_sums(own, ends, before, after)
  held_is_near(first, sums(own, before, after).0, request.stage(0), ends.scale)

  // The second stop goes the same way.
  held_is_near(second, sums(own, before, after).1, request.stage(1), ends.scale)
  one_division_does(first, request.stage(0), second, request.stage(1), ends.scale)
}

// What's held at each stop, in bar, from the amounts at the two ends.
spec fn sums(own: Request, before: F64, after: F64) -> (Held, Held) {
  opaque
  helium = own.target.helium * after * 0.001
  oxygen = own.current.oxygen * before * 0.001
  total = own.current.not_helium() * before * 0.001 + helium
  added = (own.target.extra_oxygen() * after - own.current.extra_oxygen() * before) / 79_000.0
  (Held { helium, oxygen, total }, Held { helium, oxygen: oxygen + added, total: total + added })
}

spec fn Held.is_sum_of(self, gases: Gases) -> Bool {
  (@helium - gases.helium).abs() <= 1e-9
    and (@oxygen - gases.oxygen).abs() <= 1e-9
    and (@total - gases.total()).abs() <= 1e-9
}

spec fn Gas.is_in_range(self) -> Bool {
  0.0 <= @helium <= 1000.0
    and 0.0 <= @oxygen <= 1000.0
    and 0.0 <= @not_helium() <= 1000.0
    and -21_000.0 <= @extra_oxygen() <= 79_000.0
}

proof fn gas_is_in_range(contents: Contents) {
  spec gas = Gas.of(contents)
  claim gas.is_in_range()
  claim (gas.not_helium() - gas.oxygen - F64(contents.mix.nitrogen)).abs() <= 1e-12
}

proof fn plain_stages_are_sums(request: Fill) {
  require request.supply.is_standard

  spec own = Request.of(request)
  spec expected = sums(own, request.before().amount, request.after().amount)
  claim own.current.is_in_range() and own.target.is_in_range()
  claim expected.0.is_sum_of(request.stage(0)) and expected.1.is_sum_of(request.stage(1))

  (have, want) =
    (request.supply.shares(request.current.mix), request.supply.shares(request.target.mix))
  fill.ends_are_known(request)
  gas_is_in_range(request.current)
  gas_is_in_range(request.target)
  shares_are_units(request, request.current)
  shares_are_units(request, request.target)
  prove request.supply.corners == [mix.helium, mix.oxygen, mix.air]
  unfold request.added()
  unfold request.stage(0)
  unfold request.stage(1)
  adding_gives_sums(
    own,
    F64(request.current.mix.nitrogen),
    have,
    want,
    request.before().amount,
    request.after().amount,
  )
}

spec fn is_about(share: F64, units: F64, units_in_all: F64) -> Bool {
  share.abs() <= 2.0 and (share - units / units_in_all).abs() <= 1e-13
}

proof fn adding_gives_sums(
  own: Request,
  nitrogen: F64,
  have: [F64; 3],
  want: [F64; 3],
  before: F64,
  after: F64,
) {
  require own.current.is_in_range(),
    own.target.is_in_range(),
    0.7 <= before <= 399.0,
    0.7 <= after <= 399.0
  require (own.current.not_helium() - own.current.oxygen - nitrogen).abs() <= 1e-12,
    0.0 <= nitrogen <= 1000.0
  require supply.is_share(have[0], own.current.helium, 1000.0),
    supply.is_share(want[0], own.target.helium, 1000.0)
  require supply.is_share(have[1], own.current.extra_oxygen(), 79_000.0),
    supply.is_share(want[1], own.target.extra_oxygen(), 79_000.0)

  spec start =
    Gases { helium: own.current.helium, oxygen: own.current.oxygen, nitrogen } * 0.001 * before
  spec first = start + Gases.of(mix.helium) * (want[0] * after - have[0] * before)
  spec second = first + Gases.of(mix.oxygen) * (want[1] * after - have[1] * before)
  claim sums(own, before, after).0.is_sum_of(first)
  claim sums(own, before, after).1.is_sum_of(second)

  shares_are_about(have[0], own.current.helium, have[1], own.current.extra_oxygen())
  shares_are_about(want[0], own.target.helium, want[1], own.target.extra_oxygen())
  added_is_about(
    have[0],
    own.current.helium,
    before,
    want[0],
    own.target.helium,
    after,
    have[1],
    own.current.extra_oxygen(),
    want[1],
    own.target.extra_oxygen(),
  )
  amounts_give_sums(
    own,
    nitrogen,
    want[0] * after - have[0] * before,
    want[1] * after - have[1] * before,
    before,
    after,
  )
}

proof fn added_is_about(
  have_helium: F64,
  current_helium: F64,
  before: F64,
  want_helium: F64,
  target_helium: F64,
  after: F64,
  have_oxygen: F64,
  current_oxygen: F64,
  want_oxygen: F64,
  target_oxygen: F64,
) {
  require 0.7 <= before <= 399.0, 0.7 <= after <= 399.0
  require current_helium.abs() <= 1000.0,
    target_helium.abs() <= 1000.0,
    current_oxygen.abs() <= 8e4,
    target_oxygen.abs() <= 8e4
  require is_about(have_helium, current_helium, 1000.0),
    is_about(want_helium, target_helium, 1000.0)
  require is_about(have_oxygen, current_oxygen, 79_000.0),
    is_about(want_oxygen, target_oxygen, 79_000.0)

  claim (
    want_helium * after
      - have_helium * before
      - (target_helium * after - current_helium * before) * 0.001
  ).abs() <= 1e-10
  claim (
    want_oxygen * after
      - have_oxygen * before
      - (target_oxygen * after - current_oxygen * before) / 79_000.0
  ).abs() <= 1e-10
}

proof fn amounts_give_sums(
  own: Request,
  nitrogen: F64,
  helium: F64,
  oxygen: F64,
  before: F64,
  after: F64,
) {
  spec (current, target) = (own.current, own.target)

  require current.is_in_range(), target.is_in_range(), 0.7 <= before <= 399.0, 0.7 <= after <= 399.0
  require (current.not_helium() - current.oxygen - nitrogen).abs() <= 1e-12,
    0.0 <= nitrogen <= 1000.0
  require helium.abs() <= 1600.0, oxygen.abs() <= 1600.0
  require (helium - (target.helium * after - current.helium * before) * 0.001).abs() <= 1e-10
  require (
    oxygen - (target.extra_oxygen() * after - current.extra_oxygen() * before) / 79_000.0
  ).abs() <= 1e-10

  spec start = Gases { helium: current.helium, oxygen: current.oxygen, nitrogen } * 0.001 * before
  spec first = start + Gases.of(mix.helium) * helium
  claim sums(own, before, after).0.is_sum_of(first)
  claim sums(own, before, after).1.is_sum_of(first + Gases.of(mix.oxygen) * oxygen)

  unfold sums(own, before, after)
  prove (current.not_helium() * before - current.oxygen * before - nitrogen * before).abs() <= 6e-10
}

proof fn shares_are_about(helium_share: F64, helium: F64, oxygen_share: F64, extra_oxygen: F64) {
  require supply.is_share(helium_share, helium, 1000.0),
    supply.is_share(oxygen_share, extra_oxygen, 79_000.0)
  require helium.abs() <= 1000.0

  claim is_about(helium_share, helium, 1000.0) and is_about(oxygen_share, extra_oxygen, 79_000.0)
}

spec fn Held.is_scaled(self, sum: Held, scale: F64) -> Bool {
  (@helium - sum.helium * scale * 1000.0).abs() <= 3e-4 * scale
    and (@oxygen - sum.oxygen * scale * 1000.0).abs() <= 3e-4 * scale
    and (@total - sum.total * scale * 1000.0).abs() <= 3e-4 * scale
}

proof fn held_are_sums(own: Request, ends: Ends, before: F64, after: F64) {
  require own.current.is_in_range(), own.target.is_in_range()
  require is_scaled(ends.have, before, ends.scale), is_scaled(ends.want, after, ends.scale)

  spec (held, expected) = (own.held(ends, own.needs(ends)), sums(own, before, after))
  claim held.0.is_scaled(expected.0, ends.scale)
  claim held.1.is_scaled(expected.1, ends.scale)

  error_is_small(own.target.helium, ends.want, after, ends.scale)
  error_is_small(own.current.oxygen, ends.have, before, ends.scale)
  error_is_small(own.current.not_helium(), ends.have, before, ends.scale)
  error_is_small(own.target.extra_oxygen() / 79.0, ends.want, after, ends.scale)
  error_is_small(own.current.extra_oxygen() / 79.0, ends.have, before, ends.scale)
  unfold sums(own, before, after)
}

proof fn error_is_small(parts: F64, value: F64, amount: F64, scale: F64) {
  require is_scaled(value, amount, scale), parts.abs() <= 1001.0

  claim (parts * value - parts * amount * scale).abs() <= 6.2e-5 * scale
}

proof fn held_is_near(held: Held, sum: Held, gases: Gases, scale: F64) {
  require held.is_scaled(sum, scale), sum.is_sum_of(gases), gases.fits(), 0.5 <= scale <= 1.9

  claim held.is_near(gases, scale)
}

proof fn one_division_does(
  first: Held,
  first_gases: Gases,
  second: Held,
  second_gases: Gases,
  scale: F64,
) {
  require first.is_near(first_gases, scale), second.is_near(second_gases, scale)

  spec inverse = 1000.0 / (first.total * second.total * scale)
  spec to_bar = inverse * (first.total * second.total) * 1e-6
  claim first.stage(inverse * scale * second.total, to_bar).is_near(first_gases)
  claim second.stage(inverse * scale * first.total, to_bar).is_near(second_gases)

  total_is_in_range(first, first_gases, scale)
  inverses_are_near(first.total, second.total, scale)
  stage_is_near(first, first_gases, scale, inverse * scale * second.total, to_bar)

  // The second stop goes the same way.
  stage_is_near(second, second_gases, scale, inverse * scale * first.total, to_bar)
}

proof fn total_is_in_range(held: Held, gases: Gases, scale: F64) {
  require held.is_near(gases, scale)

  claim 200.0 <= held.total <= 1e6
}

spec fn are_inverses(total: F64, to_parts: F64, scale: F64, to_bar: F64) -> Bool {
  200.0 <= total <= 1e6
    and 0.0 <= to_parts <= 6.0
    and 0.0 <= to_bar <= 0.003
    and (to_parts * total - 1000.0).abs() <= 1e-10
    and (to_bar * scale - 0.001).abs() <= 1e-16
}

proof fn inverses_are_near(first: F64, second: F64, scale: F64) {
  require 200.0 <= first <= 1e6, 200.0 <= second <= 1e6, 0.5 <= scale <= 1.9

  spec inverse = 1000.0 / (first * second * scale)
  spec to_bar = inverse * (first * second) * 1e-6
  claim are_inverses(first, inverse * scale * second, scale, to_bar)
  claim are_inverses(second, inverse * scale * first, scale, to_bar)
}

proof fn stage_is_near(held: Held, gases: Gases, scale: F64, to_parts: F64, to_bar: F64) {
  require held.is_near(gases, scale), are_inverses(held.total, to_parts, scale, to_bar)

  claim held.stage(to_parts, to_bar).is_near(gases)

  amount_is_near(held.total, gases.total(), scale, to_bar)
  part_is_near(held.helium, gases.helium, held.total, gases.total(), scale, to_parts)
  part_is_near(held.oxygen, gases.oxygen, held.total, gases.total(), scale, to_parts)
  unfold held.stage(to_parts, to_bar).is_near(gases)
}

proof fn amount_is_near(own: F64, total: F64, scale: F64, to_bar: F64) {
  require 0.5 <= total <= 400.0, 0.5 <= scale <= 1.9, 0.0 <= to_bar <= 0.003
  require (own - total * scale * 1000.0).abs() <= 4e-4 * scale,
    (to_bar * scale - 0.001).abs() <= 1e-16

  claim (own * to_bar - total).abs() <= 5e-7

  prove (own * to_bar - total * (to_bar * scale) * 1000.0).abs() <= 4.1e-4 * (to_bar * scale)
}

proof fn part_is_near(own: F64, gas: F64, own_total: F64, total: F64, scale: F64, to_parts: F64) {
  require 0.5 <= total <= 400.0,
    0.0 <= gas <= total + 1e-9,
    0.5 <= scale <= 1.9,
    0.0 <= to_parts <= 6.0
  require (own - gas * scale * 1000.0).abs() <= 4e-4 * scale
  require (own_total - total * scale * 1000.0).abs() <= 4e-4 * scale
  require (to_parts * own_total - 1000.0).abs() <= 1e-10

  claim -1.0 <= own * to_parts <= 1020.0
  claim (own * to_parts * 0.001 - gas / total).abs() <= 1e-6 / total

  // This is about 1 / total.
  inverse = to_parts * scale
  prove (inverse * total - 1.0).abs() <= 4.01e-7 * inverse + 1e-12
  prove (own * to_parts * 0.001 - gas * inverse).abs() <= 4.01e-7 * inverse + 1e-11
  ratio_is_near(own * to_parts * 0.001, gas, total, inverse)
}

proof fn ratio_is_near(fraction: F64, gas: F64, total: F64, inverse: F64) {
  require 0.5 <= total <= 400.0, 0.0 <= gas <= total + 1e-9, 0.0 <= inverse <= 12.0
  require (inverse * total - 1.0).abs() <= 4.01e-7 * inverse + 1e-12
  require (fraction - gas * inverse).abs() <= 4.01e-7 * inverse + 1e-11

  claim -0.0005 <= fraction <= 1.01
  claim (fraction - gas / total).abs() <= 1e-6 / total

  prove inverse * total <= 1.001
  prove (fraction * total - gas * (inverse * total)).abs() <= 4.1e-7
  prove (gas * (inverse * total) - gas).abs() <= 4.1e-7
  prove (fraction * total - gas).abs() <= 8.3e-7
}
