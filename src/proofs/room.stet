// At any pressure, more of any gas takes more room. The stops of a fill rise only because of this.
part of model

pub spec fn Portion.fits(self) -> Bool { @fractions.is_whole() and 0.5 <= @amount <= 400.0 }

// Whether there's at least as much of each gas as in `other`, or less by at most `shortfall`.
pub spec fn Gases.covers(self, other: Gases, shortfall: F64) -> Bool {
  @helium >= other.helium - shortfall
    and @oxygen >= other.oxygen - shortfall
    and @nitrogen >= other.nitrogen - shortfall
}

// Whether there's some gas, and no more than an Equation allows.
pub spec fn Gases.fits(self) -> Bool {
  0.0 <= @helium <= 401.0
    and 0.0 <= @oxygen <= 401.0
    and 0.0 <= @nitrogen <= 401.0
    and 0.5 <= @total() <= 400.0
}

// Whether a portion consists of these gases, apart from rounding.
pub spec fn Portion.holds(self, gases: Gases) -> Bool {
  opaque
  @fits() and @gases().is_near(gases, 1e-8)
}

pub proof fn portion_holds_itself(portion: Portion) {
  require portion.fits()

  claim portion.holds(portion.gases())
}

pub proof fn portion_has_its_gases(gases: Gases) {
  require gases.fits()

  claim Portion.of(gases).fits()
  claim Portion.of(gases).holds(gases)
}

// The code and the rules both use Gases.of, so a slip in it would otherwise go unseen.
pub proof fn fractions_are_parts(gas: Mix) {
  claim (Gases.of(gas).helium * 1000.0 - F64(gas.helium)).abs() <= 1e-12
  claim (Gases.of(gas).oxygen * 1000.0 - F64(gas.oxygen)).abs() <= 1e-12
  claim (Gases.of(gas).nitrogen * 1000.0 - F64(gas.nitrogen)).abs() <= 1e-12
}

pub proof fn mix_is_whole(gas: Mix) { claim Gases.of(gas).is_whole() }

pub proof fn more_gas_takes_more_room(
  isotherm: Isotherm,
  less: Portion,
  less_gases: Gases,
  more: Portion,
  more_gases: Gases,
  pressure: F64,
  shortfall: F64,
) {
  require isotherm.is_smooth(), less.holds(less_gases), more.holds(more_gases), is_covered(pressure)
  require 0.0 <= shortfall <= 0.0001, more_gases.covers(less_gases, shortfall)

  claim 0.0 <= isotherm.room(less, pressure) <= 600.0
    and 0.0 <= isotherm.room(more, pressure) <= 600.0
  claim isotherm.room(more, pressure) >= isotherm.room(less, pressure) - 5.7 * shortfall - 3e-7

  isobar = isotherm.isobar(pressure)
  portion_covers(less, less_gases, more, more_gases, shortfall)
  isobar_is_bounded(isotherm, pressure)
  room_by_isobar(isotherm, less, pressure)
  room_by_isobar(isotherm, more, pressure)
  more_gas_on_isobar(isobar, less, more, shortfall + 3e-8)
  order_carries_over(
    isotherm.room(less, pressure),
    isobar.room(less),
    isotherm.room(more, pressure),
    isobar.room(more),
    shortfall,
  )
}

proof fn order_carries_over(less: F64, near_less: F64, more: F64, near_more: F64, shortfall: F64) {
  require 0.0 <= less <= 600.0, 0.0 <= more <= 600.0, 0.0 <= shortfall <= 0.0001
  require (less - near_less).abs() <= 1e-8, (more - near_more).abs() <= 1e-8
  require near_more >= near_less - 5.7 * (shortfall + 3e-8) - 5e-8

  claim more >= less - 5.7 * shortfall - 3e-7
}

proof fn portion_covers(
  less: Portion,
  less_gases: Gases,
  more: Portion,
  more_gases: Gases,
  shortfall: F64,
) {
  require less.holds(less_gases), more.holds(more_gases)
  require 0.0 <= shortfall <= 0.0001, more_gases.covers(less_gases, shortfall)

  claim less.fits() and more.fits() and more.gases().covers(less.gases(), shortfall + 3e-8)

  unfold less.holds(less_gases)
  unfold more.holds(more_gases)
  gas_covers(
    less.gases().helium,
    less_gases.helium,
    more.gases().helium,
    more_gases.helium,
    shortfall,
  )
  gas_covers(
    less.gases().oxygen,
    less_gases.oxygen,
    more.gases().oxygen,
    more_gases.oxygen,
    shortfall,
  )
  gas_covers(
    less.gases().nitrogen,
    less_gases.nitrogen,
    more.gases().nitrogen,
    more_gases.nitrogen,
    shortfall,
  )
}

proof fn gas_covers(less: F64, near_less: F64, more: F64, near_more: F64, shortfall: F64) {
  require 0.0 <= less <= 405.0, 0.0 <= more <= 405.0, 0.0 <= shortfall <= 0.0001
  require (less - near_less).abs() <= 1e-8,
    (more - near_more).abs() <= 1e-8,
    near_more >= near_less - shortfall

  claim more >= less - (shortfall + 3e-8)
}

spec fn Isobar.is_bounded(self) -> Bool {
  0.76 <= @helium <= 1.34
    and 0.76 <= @oxygen <= 1.34
    and 0.76 <= @nitrogen <= 1.34
    and -0.002 <= @oxygen_excess <= 0.126
    and -0.002 <= @nitrogen_excess <= 0.126
}

spec fn Isobar.room(self, portion: Portion) -> F64 {
  opaque
  @z(portion.fractions) * portion.amount
}

proof fn isobar_is_bounded(isotherm: Isotherm, pressure: F64) {
  require isotherm.is_smooth(), is_covered(pressure)

  claim isotherm.is_small() and isotherm.isobar(pressure).is_bounded()

  prove isotherm.passes_survey()

  curve_is_within(isotherm.helium, 0.77, 1.33, pressure)
  curve_is_within(isotherm.oxygen, 0.77, 1.33, pressure)
  curve_is_within(isotherm.nitrogen, 0.77, 1.33, pressure)
  curve_is_within(isotherm.oxygen_excess(), -0.001, 0.125, pressure)
  curve_is_within(isotherm.nitrogen_excess(), -0.001, 0.125, pressure)
}

proof fn room_by_isobar(isotherm: Isotherm, portion: Portion, pressure: F64) {
  require isotherm.is_smooth(), isotherm.is_small(), portion.fits(), is_covered(pressure)

  claim 0.0 <= isotherm.room(portion, pressure) <= 600.0
  claim (isotherm.room(portion, pressure) - isotherm.isobar(pressure).room(portion)).abs() <= 1e-8

  curve_is_smooth(isotherm, portion.fractions)
  smooth_at(isotherm.curve(portion.fractions), pressure)
  z_mixes(isotherm, portion.fractions, pressure)
  rooms_are_near(
    isotherm.curve(portion.fractions).z(pressure),
    isotherm.isobar(pressure).z(portion.fractions),
    portion.amount,
  )
}

proof fn rooms_are_near(z: F64, other_z: F64, amount: F64) {
  require 0.76 <= z <= 1.34, (z - other_z).abs() <= 1e-11, 0.5 <= amount <= 400.0

  claim 0.0 <= z * amount <= 600.0 and (z * amount - other_z * amount).abs() <= 1e-8
}

proof fn more_gas_on_isobar(isobar: Isobar, less: Portion, more: Portion, shortfall: F64) {
  require isobar.is_bounded(), less.fits(), more.fits()
  require 0.0 <= shortfall <= 0.001, more.gases().covers(less.gases(), shortfall)

  claim isobar.room(more) >= isobar.room(less) - 5.7 * shortfall - 5e-8

  room_changes_by_rates(isobar, less, more)
  rates_are_positive(isobar, less.fractions, more.fractions.helium)
  sum_of_gains(
    isobar.rates(less.fractions, more.fractions.helium),
    more.gases() - less.gases(),
    shortfall,
  )
}

// How much room each added bar of a gas takes, on average, from one mix to another that has this
// fraction of helium.
spec fn Isobar.rates(self, from: Gases, helium: F64) -> Gases {
  opaque
  Gases {
    helium: @helium + 4.0 * (1.0 - helium) * @excess(from),
    oxygen: @oxygen + 4.0 * helium * (@oxygen_excess - @excess(from)),
    nitrogen: @nitrogen + 4.0 * helium * (@nitrogen_excess - @excess(from)),
  }
}

spec fn Gases.are_rates(self) -> Bool {
  0.0 <= @helium <= 1.88 and 0.0 <= @oxygen <= 1.88 and 0.0 <= @nitrogen <= 1.88
}

spec fn Gases.dot(self, other: Gases) -> F64 {
  opaque
  @helium * other.helium + @oxygen * other.oxygen + @nitrogen * other.nitrogen
}

proof fn room_changes_by_rates(isobar: Isobar, less: Portion, more: Portion) {
  require isobar.is_bounded(), less.fits(), more.fits()

  spec rates = isobar.rates(less.fractions, more.fractions.helium)
  claim isobar.room(more).abs() <= 1e4 and isobar.room(less).abs() <= 1e4
  claim (isobar.room(more) - isobar.room(less) - rates.dot(more.gases() - less.gases())).abs()
    <= 1e-9

  unfold isobar.room(more)
  unfold isobar.room(less)
  unfold isobar.rates(less.fractions, more.fractions.helium)
  unfold rates.dot(more.gases() - less.gases())
}

proof fn rates_are_positive(isobar: Isobar, from: Gases, helium: F64) {
  require isobar.is_bounded(), from.is_whole(), 0.0 <= helium <= 1.01

  claim isobar.rates(from, helium).are_rates()
}

proof fn sum_of_gains(rates: Gases, gains: Gases, shortfall: F64) {
  require rates.are_rates(), 0.0 <= shortfall <= 0.001
  require -shortfall - 1e-12 <= gains.helium <= 500.0, -shortfall - 1e-12 <= gains.oxygen <= 500.0
  require -shortfall - 1e-12 <= gains.nitrogen <= 500.0

  claim -5.7 * shortfall - 1e-9 <= rates.dot(gains) <= 1e4
}

pub proof fn amount_fills_cylinder(isotherm: Isotherm, fractions: Gases, pressure: F64) {
  require isotherm.is_smooth(), fractions.is_whole(), 1.0 <= pressure <= 402.0

  spec portion = Portion { fractions, amount: isotherm.curve(fractions).amount_at(pressure) }
  claim 0.7 <= portion.amount <= 399.0
  claim (isotherm.room(portion, pressure) - pressure).abs() <= 1e-9

  curve_is_smooth(isotherm, fractions)
  amount_is_bounded(isotherm.curve(fractions), pressure)
}
