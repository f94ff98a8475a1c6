// Unless it's too close to call, the estimate accepts and refuses the fills that the plain code
// does.
part of estimate

// The estimate leaves a target above the rating to its caller.
pub spec fn is_verdict_on(verdict: Verdict, request: Fill) -> Bool {
  (if verdict == accepted { request.has_plan() })
    and if verdict != too_close and request.target.pressure <= request.rating {
      request.refusal() == reason_for(verdict)
    }
}

spec fn reason_for(verdict: Verdict) -> Refusal? {
  if verdict == accepted {
    none
  } else if verdict == over_rating_when_warm {
    :over_rating_when_warm
  } else if verdict == needs_bleeding {
    :needs_bleeding
  } else {
    :wrong_gases
  }
}

// These name the values that Request.draft works out, so that a proof needn't look at their
// formulas.
spec fn model_of(request: Fill) -> Expansion {
  opaque
  Expansion.at(F64(request.temperature.units))
}

spec fn ends_of(request: Fill) -> Ends {
  opaque
  Request.of(request).ends(model_of(request))
}

spec fn needs_of(request: Fill) -> Needs {
  opaque
  Request.of(request).needs(ends_of(request))
}

spec fn headroom_of(request: Fill) -> Need {
  opaque
  Request.of(request).headroom(model_of(request))
}

spec fn verdict_of(request: Fill) -> Verdict {
  Request.of(request).verdict(headroom_of(request), needs_of(request))
}

// Whether a value is `scale` times an amount, apart from the series' error.
spec fn is_scaled(value: F64, amount: F64, scale: F64) -> Bool {
  0.5 <= scale <= 1.9
    and 0.7 <= amount <= 399.0
    and 0.3 <= value <= 800.0
    and (value - amount * scale).abs() <= 1.5e-10 * value
}

proof fn ends_are_scaled(request: Fill) {
  spec ends = ends_of(request)
  claim model_of(request).matches(request.isotherm())
  claim is_scaled(ends.have, request.before().amount, ends.scale)
  claim is_scaled(ends.want, request.after().amount, ends.scale)

  (isotherm, expansion) = (request.isotherm(), model_of(request))
  (current, target) = (Gas.of(request.current), Gas.of(request.target))
  fill.ends_are_known(request)
  z_is_near(request.current, expansion, isotherm)
  z_is_near(request.target, expansion, isotherm)
  amount_scales(
    fill.absolute(request.current.pressure),
    plain_z(request.current, isotherm),
    current.absolute(),
    current.z(expansion),
    target.z(expansion),
  )
  amount_scales(
    fill.absolute(request.target.pressure),
    plain_z(request.target, isotherm),
    target.absolute(),
    target.z(expansion),
    current.z(expansion),
  )
}

spec fn plain_z(contents: Contents, isotherm: Isotherm) -> F64 {
  isotherm.curve(Gases.of(contents.mix)).z(fill.absolute(contents.pressure))
}

spec fn is_same_pressure(own: F64, plain: F64) -> Bool {
  1.01 <= plain <= 401.1 and 1.01 <= own <= 401.1 and (own - plain).abs() <= 1e-15 * plain
}

proof fn pressure_is_near(contents: Contents) {
  claim is_same_pressure(Gas.of(contents).absolute(), fill.absolute(contents.pressure))
}

proof fn z_is_near(contents: Contents, expansion: Expansion, isotherm: Isotherm) {
  require expansion.matches(isotherm), isotherm.is_smooth()

  spec (own, plain) = (Gas.of(contents), plain_z(contents, isotherm))
  claim is_same_pressure(own.absolute(), fill.absolute(contents.pressure))
  claim 0.76 <= plain <= 1.34
    and 0.75 <= own.z(expansion) <= 1.35
    and (own.z(expansion) - plain).abs() <= 1.05e-10

  fractions = Gases.of(contents.mix)
  curve = isotherm.curve(fractions)
  pressure_is_near(contents)
  model.mix_is_whole(contents.mix)
  model.curve_is_smooth(isotherm, fractions)
  model.series_is_near_curve(
    expansion,
    isotherm,
    fractions,
    own.helium,
    own.oxygen,
    1e-14,
    own.absolute(),
  )
  model.z_is_steady(curve, own.absolute(), fill.absolute(contents.pressure))
  z_errors_add_up(own.z(expansion), curve.z(own.absolute()), plain)
}

proof fn z_errors_add_up(own: F64, between: F64, plain: F64) {
  require 0.76 <= plain <= 1.34,
    (own - between).abs() <= 1e-10 + 4.0 * 1e-14,
    (between - plain).abs() <= 3e-12

  claim 0.75 <= own <= 1.35 and (own - plain).abs() <= 1.05e-10
}

proof fn amount_scales(pressure: F64, z: F64, own_pressure: F64, own_z: F64, other_z: F64) {
  require is_same_pressure(own_pressure, pressure), 0.76 <= z <= 1.34, (own_z - z).abs() <= 1.05e-10
  require 0.75 <= own_z <= 1.35, 0.75 <= other_z <= 1.35, 0.7 <= pressure / z <= 399.0

  claim is_scaled(own_pressure * other_z, pressure / z, own_z * other_z)
}

// Whole numbers this small are exact as floats.
proof fn units_are_exact(contents: Contents) {
  spec (gas, parts) = (Gas.of(contents), contents.mix)
  claim gas.not_helium() == F64(1000 - parts.helium) and gas.nitrogen() == F64(parts.nitrogen)
  claim gas.extra_oxygen() == F64(79 * parts.oxygen - 21 * parts.nitrogen)

  differences_are_exact(1000, parts.helium)
  rest = 1000 - parts.helium
  differences_are_exact(rest, parts.oxygen)
  multiples_are_exact(parts.oxygen)
  multiples_are_exact(rest)
  differences_are_exact(parts.oxygen * 100, rest * 21)
}

proof fn multiples_are_exact(parts: Int) {
  require 0 <= parts <= 1000

  claim F64(parts) * 100.0 == F64(parts * 100)
  claim F64(parts) * 21.0 == F64(parts * 21)
}

proof fn differences_are_exact(a: Int, b: Int) {
  require 0 <= a <= 100_000, 0 <= b <= 100_000

  claim F64(a) - F64(b) == F64(a - b)
}

proof fn shares_are_units(request: Fill, contents: Contents) {
  require request.supply.is_standard

  spec (gas, shares) = (Gas.of(contents), request.supply.shares(contents.mix))
  claim supply.is_share(shares[0], gas.helium, 1000.0)
  claim supply.is_share(shares[1], gas.extra_oxygen(), 79_000.0)
  claim supply.is_share(shares[2], gas.nitrogen(), 790.0)

  units_are_exact(contents)
  supply.standard_shares(request.supply, contents.mix)
}

// Whether a need has the sign of the amount that the plain code adds.
spec fn Need.decides(self, added: F64) -> Bool {
  @missing.abs() <= 1e9 and if not @is_close() { (@missing >= 0.0) == (added >= 0.0) }
}

proof fn need_decides(
  ends: Ends,
  current: F64,
  target: F64,
  units_in_all: F64,
  have_share: F64,
  have_units: F64,
  want_share: F64,
  want_units: F64,
) {
  require is_scaled(ends.have, current, ends.scale), is_scaled(ends.want, target, ends.scale)
  require 790.0 <= units_in_all <= 79_000.0
  require supply.is_share(have_share, have_units, units_in_all),
    supply.is_share(want_share, want_units, units_in_all)

  claim Need.of(want_units * ends.want, have_units, ends.have)
    .decides(want_share * target - have_share * current)

  if have_units != 0.0 or want_units != 0.0 {
    (had, wanted) = (have_units * ends.have, want_units * ends.want)
    missing = (-have_units).mul_add(ends.have, wanted)
    term_scales(have_share, have_units, units_in_all, ends.have, current, ends.scale)
    term_scales(want_share, want_units, units_in_all, ends.want, target, ends.scale)
    fused_is_near(have_units, ends.have, wanted)
    signs_match(
      wanted,
      had,
      missing,
      want_share * target,
      have_share * current,
      units_in_all * ends.scale,
    )
  }
}

spec fn is_term(own: F64, plain: F64, factor: F64) -> Bool {
  300.0 <= factor <= 2e5
    and own.abs() <= 1e8
    and plain.abs() <= 800.0
    and (own - plain * factor).abs() <= 2e-10 * own.abs() + 1e-20
}

proof fn term_scales(
  share: F64,
  units: F64,
  units_in_all: F64,
  value: F64,
  amount: F64,
  scale: F64,
) {
  require is_scaled(value, amount, scale),
    790.0 <= units_in_all <= 79_000.0,
    supply.is_share(share, units, units_in_all)

  claim is_term(units * value, share * amount, units_in_all * scale)

  claim if units != 0.0 { (units * value).abs() >= 0.29 }
}

proof fn fused_is_near(units: F64, value: F64, wanted: F64) {
  require units.abs() <= 8e4, 0.3 <= value <= 800.0, wanted.abs() <= 1e8

  claim ((-units).mul_add(value, wanted) - (wanted - units * value)).abs()
      <= 1e-14 * (wanted.abs() + (units * value).abs()) + 1e-20 by {
    cases units >= 0.0, wanted >= 0.0
  }
}

proof fn signs_match(
  wanted: F64,
  had: F64,
  missing: F64,
  plain_wanted: F64,
  plain_had: F64,
  factor: F64,
) {
  require is_term(wanted, plain_wanted, factor),
    is_term(had, plain_had, factor),
    wanted.abs() >= 0.29 or had.abs() >= 0.29
  require (missing - (wanted - had)).abs() <= 1e-14 * (wanted.abs() + had.abs()) + 1e-20

  claim Need { wanted, missing }.decides(plain_wanted - plain_had)

  clear_need_decides(wanted, had, missing, plain_wanted * factor, plain_had * factor)
  order_scales(plain_wanted, plain_had, factor)
}

proof fn clear_need_decides(wanted: F64, had: F64, missing: F64, near_wanted: F64, near_had: F64) {
  require wanted.abs() <= 1e8, had.abs() <= 1e8, wanted.abs() >= 0.29 or had.abs() >= 0.29
  require near_wanted.abs() <= 2e8, near_had.abs() <= 2e8
  require (wanted - near_wanted).abs() <= 2e-10 * wanted.abs() + 1e-20
  require (had - near_had).abs() <= 2e-10 * had.abs() + 1e-20
  require (missing - (wanted - had)).abs() <= 1e-14 * (wanted.abs() + had.abs()) + 1e-20

  spec gap = 1e-11 * (near_wanted.abs() + near_had.abs()) + 1e-12
  claim missing.abs() <= 1e9
  claim if missing >= wanted.abs() * margin { near_wanted - near_had >= gap } by {
    cases wanted >= 0.0, had >= 0.0
  }

  claim if -missing >= wanted.abs() * margin { near_had - near_wanted >= gap } by {
    cases wanted >= 0.0, had >= 0.0
  }
}

proof fn order_scales(a: F64, b: F64, factor: F64) {
  require a.abs() <= 800.0, b.abs() <= 800.0, 300.0 <= factor <= 2e5

  spec gap = 1e-11 * ((a * factor).abs() + (b * factor).abs()) + 1e-12
  claim if a * factor - b * factor >= gap { a - b >= 0.0 }
  claim if b * factor - a * factor >= gap { a - b < 0.0 }
}

spec fn Needs.decide(self, added: [F64; 3]) -> Bool {
  @helium.decides(added[0]) and @oxygen.decides(added[1]) and @air.decides(added[2])
}

proof fn needs_decide(request: Fill) {
  require request.supply.is_standard

  claim needs_of(request).decide(request.added())

  (current, target, ends) = (Gas.of(request.current), Gas.of(request.target), ends_of(request))
  (have, want) =
    (request.supply.shares(request.current.mix), request.supply.shares(request.target.mix))
  (before, after) = (request.before().amount, request.after().amount)
  ends_are_scaled(request)
  shares_are_units(request, request.current)
  shares_are_units(request, request.target)
  need_decides(ends, before, after, 1000.0, have[0], current.helium, want[0], target.helium)
  need_decides(
    ends,
    before,
    after,
    79_000.0,
    have[1],
    current.extra_oxygen(),
    want[1],
    target.extra_oxygen(),
  )
  need_decides(ends, before, after, 790.0, have[2], current.nitrogen(), want[2], target.nitrogen())
}

proof fn headroom_decides(request: Fill) {
  spec headroom = headroom_of(request)
  claim if request.temperature < rated_temperature and not headroom.is_close() {
    (headroom.missing < 0.0) == request.overfills_at(request.target.pressure)
  }

  (target, rated) = (request.target, Contents { ..request.target, pressure: request.rating })
  (own_z, rated_z) = (z_at(target, request.temperature), z_at(rated, rated_temperature))
  fill.overfilling_by_amounts(request, target.pressure)
  model.kelvin_is_bounded(request.temperature)
  z_at_is_bounded(target, request.temperature)
  z_at_is_bounded(rated, rated_temperature)  // Each side is scaled by the other's Z.
  amount_is_scaled(target, request.temperature, rated_z)
  amount_is_scaled(rated, rated_temperature, own_z)
  quantities_compare(
    Gas.of(target).absolute() * rated_z,
    fill.amount_of(target.mix, target.pressure, request.temperature),
    F64(request.temperature.units) + 2731.5,
    model.to_kelvin(request.temperature),
    Gas.of(rated).absolute() * own_z,
    fill.amount_of(target.mix, request.rating, rated_temperature),
    own_z * rated_z,
  )
}

spec fn z_at(contents: Contents, temperature: Temperature) -> F64 {
  opaque
  Gas.of(contents).z(Expansion.at(F64(temperature.units)))
}

proof fn z_at_is_bounded(contents: Contents, temperature: Temperature) {
  claim 0.75 <= z_at(contents, temperature) <= 1.35

  model.isotherm_is_smooth(temperature)
  z_is_near(contents, Expansion.at(F64(temperature.units)), Isotherm.at(temperature))
}

proof fn amount_is_scaled(contents: Contents, temperature: Temperature, other_z: F64) {
  require 0.75 <= other_z <= 1.35

  spec amount = fill.amount_of(contents.mix, contents.pressure, temperature)
  claim is_scaled(
    Gas.of(contents).absolute() * other_z,
    amount,
    z_at(contents, temperature) * other_z,
  )

  isotherm = Isotherm.at(temperature)
  model.isotherm_is_smooth(temperature)
  z_is_near(contents, Expansion.at(F64(temperature.units)), isotherm)
  prove identical(amount, fill.absolute(contents.pressure) / plain_z(contents, isotherm))
  amount_scales(
    fill.absolute(contents.pressure),
    plain_z(contents, isotherm),
    Gas.of(contents).absolute(),
    z_at(contents, temperature),
    other_z,
  )
}

proof fn quantities_compare(
  own_filled: F64,
  filled: F64,
  tenths_kelvin: F64,
  kelvin: F64,
  own_rated: F64,
  rated: F64,
  scale: F64,
) {
  require is_scaled(own_filled, filled, scale), is_scaled(own_rated, rated, scale)
  require 253.0 <= kelvin <= 344.0, 2500.0 <= tenths_kelvin <= 3500.0
  require (kelvin * 10.0 - tenths_kelvin).abs() <= 1e-11

  spec headroom = Need.of(tenths_kelvin * own_rated, rated_tenths + 2731.5, own_filled)
  claim if not headroom.is_close() {
    (headroom.missing < 0.0) == (filled / kelvin > rated / model.to_kelvin(rated_temperature))
  }

  (wanted, had) = (tenths_kelvin * own_rated, (rated_tenths + 2731.5) * own_filled)
  (plain_wanted, plain_had) = (rated / model.to_kelvin(rated_temperature), filled / kelvin)
  fused_is_near(rated_tenths + 2731.5, own_filled, wanted)
  factor = scale * kelvin * 28.815
  prove is_term(wanted, plain_wanted * 100.0, factor)
  prove is_term(had, plain_had * 100.0, factor)
  clear_need_decides(
    wanted,
    had,
    headroom.missing,
    plain_wanted * 100.0 * factor,
    plain_had * 100.0 * factor,
  )
}

proof fn share_has_sign(share: F64, units: F64, units_in_all: F64) {
  require 790.0 <= units_in_all <= 79_000.0, supply.is_share(share, units, units_in_all)

  claim (share >= 0.0) == (units >= 0.0)
}

// The standard gases make any mix that has at least air's oxygen for its nitrogen.
proof fn vacuum_is_decided(request: Fill) {
  require request.supply.is_standard

  spec (gas, shares) = (Gas.of(request.target), request.supply.shares(request.target.mix))
  claim request.supply.can_add(shares) == (gas.extra_oxygen() >= 0.0)
  claim (shares[1] < 0.0) == (gas.extra_oxygen() < 0.0)

  shares_are_units(request, request.target)
  units_are_exact(request.target)
  share_has_sign(shares[1], gas.extra_oxygen(), 79_000.0)
}

proof fn verdict_is_right(request: Fill) {
  require request.supply.is_standard

  spec (needs, verdict) = (needs_of(request), verdict_of(request))
  claim is_verdict_on(verdict, request)
  claim if verdict == accepted { needs.helium.missing >= 0.0 and needs.oxygen.missing >= 0.0 }

  headroom_decides(request)
  needs_decide(request)
  prove (F64(request.temperature.units) < rated_tenths) == (request.temperature < rated_temperature)
  vacuum_is_decided(request)
  if verdict == wrong_gases { fill.bleeding_leaves_surplus(request) }
  prove (F64(request.target.pressure.units) < F64(request.current.pressure.units))
    == (request.target.pressure < request.current.pressure)
  unfold request.refusal()
}
