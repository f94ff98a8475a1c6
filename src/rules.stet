// What a fill has to do, in the operator's terms. The lemmas that show it are in proofs/.
//
// It shares the model of Z with the code (model.stet), and the way to split a mix into the listed
// gases (supply.stet). An exact pressure is the root of an Equation (solvers.stet). Where a rule
// names one of the code's own checks, such as `overfills_at`, another says what that check means.
part of fill

// ---- Gauges and gases ----

// The absolute pressure at which the gauge shows this reading.
pub spec fn at_gauge(reading: Bar) -> F64 { F64(reading.units) * 0.01 + 1.01325 }

// Whether a stop is this near to an exact, absolute pressure.
pub spec fn is_near(stop: Bar, root: F64, tolerance: F64) -> Bool {
  0 <= stop <= 400 and (at_gauge(stop) - root).abs() <= tolerance
}

// How much of each gas a cylinder holds.
spec fn gases_in(contents: Contents, isotherm: Isotherm) -> Gases {
  (fractions, pressure) = (Gases.of(contents.mix), at_gauge(contents.pressure))
  fractions * (pressure / isotherm.curve(fractions).z(pressure))
}

// Whether a cylinder that holds these gases has a pressure within 0.008 bar of the reading.
spec fn gauge_shows(reading: Bar, gases: Gases, isotherm: Isotherm) -> Bool {
  opaque
  (below, above) = (at_gauge(reading) - 0.008, at_gauge(reading) + 0.008)
  below - isotherm.room(Portion.of(gases), below) < 0.0
    and above - isotherm.room(Portion.of(gases), above) > 0.0
}

// ---- The exact fill ----
// These name what Fill.plan works out, so that a proof needn't see the formulas.

pub spec fn Fill.isotherm(self) -> Isotherm {
  opaque

  claim result.is_smooth() by { model.isotherm_is_smooth(@temperature) }

  Isotherm.at(@temperature)
}

pub spec fn Contents.portion(self, isotherm: Isotherm) -> Portion {
  opaque
  Portion { fractions: Gases.of(@mix), amount: @amount(isotherm) }
}

// What the cylinder holds at each end of the fill.
pub spec fn Fill.before(self) -> Portion { @current.portion(@isotherm()) }
pub spec fn Fill.after(self) -> Portion { @target.portion(@isotherm()) }

// How much of each of the supply's corners turns the one into the other. It may be negative.
pub spec fn Fill.added(self) -> [F64; 3] {
  opaque
  @supply.differences(@current.mix, @before().amount, @target.mix, @after().amount)
}

// What the cylinder holds once that much of this corner is in.
pub spec fn Fill.stage(self, corner: Int) -> Gases {
  opaque

  require 0 <= corner < 3

  @supply.after_adding(@before().gases(), @added())[corner]
}

// Whether the listed gases make the target with nothing bled off. The rating plays no part.
pub spec fn Fill.has_plan(self) -> Bool {
  @current.pressure <= @target.pressure and @supply.can_add(@added())
}

// The exact pressure after the first or the second corner has been added.
pub spec fn Fill.root(self, corner: Int) -> F64 {
  opaque

  require 0 <= corner < 2
  claim is_covered(result)

  if not (0.0 <= @stage(corner).total() <= 400.0 and @has_plan()) { return 0.0 }
  equation_for(@stage(corner), @isotherm(), @current.pressure, @target.pressure).root()
}

// This is negative below that pressure, and positive above it.
pub spec fn Fill.miss(self, corner: Int, pressure: F64) -> F64 {
  opaque

  require 0 <= corner < 2

  pressure - @isotherm().room(Portion.of(@stage(corner)), pressure)
}

// ---- The stops ----

// What every way of working out a fill has to give, if it accepts the fill.
pub spec fn Fill.is_answered_by(self, stops: [Bar; 3]) -> Bool {
  opaque
  @has_plan()
    and @current.pressure <= stops[0] <= stops[1] <= stops[2]
    and stops[2] == @target.pressure
    and @target.pressure <= @rating
    and is_near(stops[0], @root(0), 0.007)
    and is_near(stops[1], @root(1), 0.007)
}

// What the cylinder holds after each of the supply's corners has had this much let in.
spec fn Fill.gases_after(self, added: [F64; 3]) -> [Gases; 3] {
  opaque
  first = gases_in(@current, Isotherm.at(@temperature)) + Gases.of(@supply.corners[0]) * added[0]
  second = first + Gases.of(@supply.corners[1]) * added[1]
  [first, second, second + Gases.of(@supply.corners[2]) * added[2]]
}

spec fn Fill.target_gases(self) -> Gases {
  opaque
  gases_in(@target, Isotherm.at(@temperature))
}

// Whether adding these amounts bleeds nothing off, uses only the listed gases, and gives the
// target, with the gauge at each stop on the way.
spec fn Fill.goes_by(self, added: [F64; 3], stops: [Bar; 3]) -> Bool {
  (every corner in 0..3 {
    if corner < @supply.spares { added[corner] == 0.0 } else { added[corner] >= 0.0 }
  })
    and gauge_shows(stops[0], @gases_after(added)[0], Isotherm.at(@temperature))
    and gauge_shows(stops[1], @gases_after(added)[1], Isotherm.at(@temperature))
    and @gases_after(added)[2].is_near(@target_gases(), 1.5e-5)
    and stops[2] == @target.pressure
}

// Whether there are any such amounts.
pub spec fn Fill.is_reached_by(self, stops: [Bar; 3]) -> Bool {
  opaque
  any added: [F64; 3] { @goes_by(added, stops) }
}

// ---- The rating ----

// How far the target's gas, brought to 15 C and the rated pressure, is from fitting in the
// cylinder. It's positive if the gauge would then read more than the rating.
pub spec fn Fill.excess_at_15(self) -> F64 {
  opaque
  (fractions, pressure) = (Gases.of(@target.mix), at_gauge(@target.pressure))
  filled = pressure / Isotherm.at(@temperature).curve(fractions).z(pressure)
  amount = filled * 288.15 / (F64(@temperature) + 273.15)
  Isotherm.at(15).room(Portion { fractions, amount }, at_gauge(@rating)) - at_gauge(@rating)
}

// Whether the filled cylinder is within its rating, both as it is and at 15 C.
pub spec fn Fill.keeps_to_rating(self) -> Bool {
  @target.pressure <= @rating and @excess_at_15() <= 1e-6
}

// Whether a target pressure passes both of the rating's checks.
pub spec fn Fill.allows_target(self, pressure: Pressure) -> Bool {
  pressure <= @rating and not @overfills_at(pressure)
}

// ---- Which fills are accepted ----

// The reason for refusing a fill, if there is one, as NOTES.md gives it.
pub spec fn Fill.refusal(self) -> Refusal? {
  opaque
  if @target.pressure > @rating { return :over_rating }
  if @overfills_at(@target.pressure) { return :over_rating_when_warm }
  if @target.pressure < @current.pressure { return :needs_bleeding }
  if @supply.can_add(@added()) { return none }
  if @supply.can_add(@supply.shares(@target.mix)) { return :needs_bleeding }
  if @has_lower_start() { :needs_bleeding } else { :wrong_gases }
}

// Whether the listed gases make the target from a lower pressure that could be typed.
pub spec fn Fill.has_lower_start(self) -> Bool {
  opaque
  any lower: Pressure {
    lower < @current.pressure and @supply.can_add(@starting_at(lower).added())
  }
}

// Whether adding these amounts is a way to do the fill.
pub spec fn Fill.is_possible_by(self, added: [F64; 3]) -> Bool {
  @allows_target(@target.pressure)
    and (every corner in 0..3 { @may_add(corner, added[corner]) })
    and @gases_after(added)[2].is_near(@target_gases(), 1e-10)
}

// This leaves out a fill that needs less than 0.001 bar of a gas, which rounding may decide, unless
// both mixes do without that gas.
spec fn Fill.may_add(self, corner: Int, amount: F64) -> Bool {
  require 0 <= corner < 3

  if @supply.does_without(corner, @current.mix) and @supply.does_without(corner, @target.mix) {
    amount == 0.0
  } else {
    corner >= @supply.spares and 0.001 <= amount <= 400.0
  }
}

// ---- The heat ----

// With --hot, the last gas has a right hot stop, unless there's too little of it to heat anything.
// Without it, there's none. The solver has no say in which it is.
pub spec fn Fill.may_end_with(self, last: LastStop, hot: Temperature?) -> Bool {
  match last {
    :ordinary => hot is none or (not @is_heated() and @needs_little_last_gas())
    :hot(pressure, temperature) => hot == temperature
      and @has_hot_stop(temperature, pressure)
      and @is_heated()
      and @needs_much_last_gas()
  }
}

// Just when a fill is refused for the heat. `overheats` says what that means, by the pressures.
pub spec fn Fill.is_too_hot(self, hot: Temperature?) -> Bool {
  hot is some(warmed) and @overfills_when_hot(warmed) and @is_heated()
}

// Whether there's enough of the last gas to heat the cylinder, and that takes it past its rating.
pub spec fn Fill.overheats(self, hot: Temperature?) -> Bool {
  opaque
  hot is some(warmed)
    and @needs_much_last_gas()
    and @hot_miss(warmed, at_gauge(@rating) + 0.0049) <= 1e-6
}

// How far the last gas raises the cool gauge, by the exact pressures.
spec fn Fill.last_rise(self) -> F64 { at_gauge(@target.pressure) - @root(1) }

// Whether that's more than 5 bar, or else no more. Within 0.0005 bar of it, both are true.
pub spec fn Fill.needs_much_last_gas(self) -> Bool {
  opaque
  @last_rise() >= 4.9995
}

pub spec fn Fill.needs_little_last_gas(self) -> Bool {
  opaque
  @last_rise() <= 5.0005
}

// Whether the target's gas has this pressure when it's hot, to within 0.008 bar, and the stop is
// neither below the target nor above the rating.
pub spec fn Fill.has_hot_stop(self, hot: Temperature, stop: Bar) -> Bool {
  opaque
  @target.pressure <= stop <= @rating
    and @hot_miss(hot, at_gauge(stop) - 0.008) < 0.0
    and @hot_miss(hot, at_gauge(stop) + 0.008) > 0.0
}

// With the target's gas at the hot temperature, this is negative below the cylinder's pressure, and
// positive above it.
pub spec fn Fill.hot_miss(self, hot: Temperature, pressure: F64) -> F64 {
  opaque
  (fractions, end) = (Gases.of(@target.mix), at_gauge(@target.pressure))
  filled = end / Isotherm.at(@temperature).curve(fractions).z(end)
  amount = filled / (F64(@temperature) + 273.15) * (F64(hot) + 273.15)
  pressure - Isotherm.at(hot).room(Portion { fractions, amount }, pressure)
}

// The exact pressure of the target's gas when it's hot.
pub spec fn Fill.hot_root(self, hot: Temperature) -> F64 {
  opaque

  claim is_covered(result)

  if not (0.0 <= @hot_amount(hot) <= 400.0 and @target.pressure <= @rating) { return 0.0 }
  @hot_equation(hot).root()
}

// Whether it passes them, and its hot pressure is within the rating too. What's in the cylinder and
// which gases are added play no part.
pub spec fn Fill.allows_hot_target(self, pressure: Pressure, hot: Temperature?) -> Bool {
  @allows_target(pressure)
    and if hot is some(warmed) { not @ending_at(pressure).overfills_when_hot(warmed) } else { true }
}

// ---- The bank ----

// Whether what's in the cylinder works as a refill's start.
pub spec fn Fill.works(self, bank: Pressure) -> Bool {
  opaque
  @refusal() is none and @keeps_to_bank(bank)
}

// Whether no gas but the last is added above the bank's pressure, or those gases together raise the
// gauge by under 0.01 bar. Both go by the exact pressures.
pub spec fn Fill.keeps_to_bank(self, bank: Pressure) -> Bool {
  opaque
  @target.pressure <= bank
    or (every corner in 0..2 {
      @added()[corner] == 0.0 or @miss(corner, at_gauge(bank)) >= 0.0
    })
    or @miss(1, just_above(@current.pressure)) >= 0.0
}

// The highest absolute pressure that counts as under 0.01 bar above this reading.
spec fn just_above(reading: Pressure) -> F64 { at_gauge(reading) + 0.009_999_999 }

// How far the gases before the last raise the gauge, by the exact pressures.
pub spec fn Fill.rise_before_last(self) -> F64 { @root(1) - at_gauge(@current.pressure) }

// Whether the operator is never told to raise the gauge past the bank's pressure, but by the last
// gas.
pub spec fn Fill.is_within_reach(self, stops: [Bar; 3], bank: Pressure) -> Bool {
  (stops[0] == @current.pressure or stops[0] <= bank) and (stops[1] == stops[0] or stops[1] <= bank)
}

// Whether these stops add only the last gas, because the bank can add nothing to this cylinder and
// the others come to 0.01 bar at most.
pub spec fn Fill.skips_to_last_gas(self, stops: [Bar; 3], bank: Pressure) -> Bool {
  opaque
  @has_plan()
    and bank <= @current.pressure
    and @rise_before_last() <= 0.0105
    and stops[0] == @current.pressure
    and stops[1] == @current.pressure
    and stops[2] == @target.pressure
}
