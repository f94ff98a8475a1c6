// Decides whether a fill can be done, and where to stop adding each gas.
//
// The amounts to add follow directly from the two ends of the fill, so both solvers accept the same
// fills. A solver is needed only for the pressures of the mixes along the way.
import ./estimate { Estimate }
import ./mix { Mix }
import ./model { Curve, Gases, Isotherm, Portion, Temperature, is_covered, rated_temperature }
import ./solvers { Equation, Solver }
import ./supply { Supply }

part bank, hot, rules
part proofs/bank, proofs/fill, proofs/hot, proofs/plan, proofs/rating, proofs/refusals, proofs/stops

pub type Bar = Decimal(2)

// A gauge pressure that the model covers.
pub type Pressure = Bar where 0 <= it <= 400, "must be from 0 to 400"

pub data Contents { mix: Mix, pressure: Pressure }

pub data Fill {
  current: Contents,
  target: Contents,
  rating: Pressure,
  temperature: Temperature,
  supply: Supply,
}

pub type Refusal = over_rating | over_rating_when_warm | needs_bleeding | wrong_gases

// A fill that has been accepted, with the equations for its first two stops. The third stop is the
// target.
pub type Plan { start: Pressure, end: Pressure, first: Equation, second: Equation }
  claim @start <= @end
  claim spans(@first, @start, @end) and spans(@second, @start, @end)
  claim @first.is_solvable() and @second.is_solvable()

spec fn spans(equation: Equation, start: Pressure, end: Pressure) -> Bool {
  equation.low == absolute(start) and equation.high == absolute(end)
}

pub const atmosphere = 1.01325

pub fn absolute(gauge: Pressure) -> F64 { F64(gauge.units) * 0.01 + atmosphere }

spec fn is_rounded(hundredths: Int, pressure: F64) -> Bool {
  -200 <= hundredths <= 40_300
    and 0.0 <= pressure <= 403.0
    and (F64(hundredths) - (pressure - atmosphere) * 100.0).abs() <= 0.501
}

// Returns the nearest hundredth of a bar.
fn gauge(pressure: F64) -> Bar {
  require 0.0 <= pressure <= 403.0

  claim is_rounded(result.units, pressure)

  Bar.units(((pressure - atmosphere) * 100.0).round().to_int() else panic("a stop is finite"))
}

pub fn Contents.amount(self, isotherm: Isotherm) -> F64 {
  isotherm.curve(Gases.of(@mix)).amount_at(absolute(@pressure))
}

// The same gas is a larger amount when it's warmer. This measure of it doesn't change.
fn Contents.amount_per_kelvin(self, temperature: Temperature) -> F64 {
  @amount(Isotherm.at(temperature)) / model.to_kelvin(temperature)
}

// Whether a cold fill to this pressure is more gas than the cylinder holds at its rating.
pub fn Fill.overfills_at(self, pressure: Pressure) -> Bool {
  (filled, rated) = (Contents { ..@target, pressure }, Contents { ..@target, pressure: @rating })
  @temperature < rated_temperature
    and filled.amount_per_kelvin(@temperature) > rated.amount_per_kelvin(rated_temperature)
}

pub fn Fill.check_rating(self) {
  if @target.pressure > @rating { fail Refusal.over_rating }
  if @overfills_at(@target.pressure) { fail Refusal.over_rating_when_warm }
}

// Returns the highest target pressure that the rating allows, even with the gas at the hot
// temperature, or none if even 0 bar is too much.
pub fn Fill.highest_target(self, hot: Temperature? = none) -> Pressure? {
  claim never panics
  claim every end: Pressure {
    @allows_hot_target(end, hot) == (result is some(highest) and end <= highest)
  }

  allowed = (@rating.units + 1).partition_point(units => @has_room_for(Bar.units(units), hot))
  prove every end: Pressure { @allows_hot_target(end, hot) == (end.units < allowed) } by {
    // The search looked only at the targets on either side of the limit.
    if allowed > 0 {
      lower_target_has_room(self, end, Bar.units(allowed - 1), hot)
    }

    if allowed <= @rating.units { lower_target_has_room(self, Bar.units(allowed), end, hot) }
  }

  Pressure.of(Bar.units(allowed - 1))
}

fn Fill.has_room_for(self, end: Pressure, hot: Temperature?) -> Bool {
  not @overfills_at(end)
    and not (hot is some(warmed) and @ending_at(end).overfills_when_hot(warmed))
}

pub fn Fill.ending_at(self, pressure: Pressure) -> Fill {
  Fill { ..self, target: Contents { ..@target, pressure } }
}

pub fn Fill.starting_at(self, pressure: Pressure) -> Fill {
  Fill { ..self, current: Contents { ..@current, pressure } }
}

// Returns how much of each of the supply's corners turns the current gas into the target.
fn Fill.amounts_to_add(self, current_amount: F64, target_amount: F64) -> [F64; 3] {
  claim if succeeds { result[0] >= 0.0 and result[1] >= 0.0 and result[2] >= 0.0 }

  amounts = @supply.differences(@current.mix, current_amount, @target.mix, target_amount)
  if @supply.can_add(amounts) { return amounts }

  // If these gases could fill an empty cylinder, then what's in this one is in the way.
  is_in_the_way = @supply.can_add(@supply.shares(@target.mix)) or @highest_lower_start() is not none
  fail if is_in_the_way { Refusal.needs_bleeding } else { Refusal.wrong_gases }
}

// Returns the highest lower pressure from which the gases make the target. It's enough to try the
// highest one that leaves nothing in the way, since below that, what's lacking only grows.
pub fn Fill.highest_lower_start(self) -> Pressure? {
  claim never panics
  claim (result is not none) == @has_lower_start()
  claim if result is some(highest) { highest < @current.pressure }
  claim every lower: Pressure {
    if lower < @current.pressure and @supply.can_add(@starting_at(lower).added()) {
      result is some(highest) and lower <= highest
    }
  }

  isotherm = Isotherm.at(@temperature)
  clear = @current.pressure.units.partition_point(units => {
    not @supply.is_blocked_by(@current.mix, @amounts_from(Bar.units(units), isotherm))
  })

  proof search_finds_lower_start(self, clear)
  highest = try Pressure.of(Bar.units(clear - 1))
  if @supply.can_add(@amounts_from(highest, isotherm)) { highest } else { none }
}

// Returns what the cylinder holds after each of these amounts has been added.
fn Fill.stages(self, amounts: [F64; 3], isotherm: Isotherm) -> [Gases; 3] {
  @supply.after_adding(Gases.of(@current.mix) * @current.amount(isotherm), amounts)
}

// Whether a cylinder that holds these gases has at most this absolute pressure.
fn fits_at(gases: Gases, pressure: F64, isotherm: Isotherm) -> Bool {
  amount = gases.total()
  pressure - isotherm.curve(gases / amount).z(pressure) * amount >= 0.0
}

fn Fill.amounts_from(self, start: Pressure, isotherm: Isotherm) -> [F64; 3] {
  left = @starting_at(start).current
  @supply.differences(left.mix, left.amount(isotherm), @target.mix, @target.amount(isotherm))
}

pub fn Fill.plan(self) -> Plan {
  claim never panics
  claim if @refusal() is some(reason) { fails reason } else { succeeds }
  claim if succeeds { @has_plan() }
  claim if succeeds {
    identical(result.first.root(), @root(0)) and identical(result.second.root(), @root(1))
  }

  proof unfold @refusal()
  (start, end) = (@current.pressure, @target.pressure)
  @check_rating()
  if end < start { fail Refusal.needs_bleeding }

  isotherm = Isotherm.at(@temperature)
  current_amount = @current.amount(isotherm)
  proof added_is_the_difference(self)
  amounts = @amounts_to_add(current_amount, @target.amount(isotherm))

  [after_first, after_second, _] =
    @supply.after_adding(Gases.of(@current.mix) * current_amount, amounts)
  proof stages_are_solvable(self)
  proof {
    unfold @root(0)
    unfold @root(1)
    unfold @stage(0)
    unfold @stage(1)
    unfold @isotherm()
  }

  Plan {
    start,
    end,
    first: equation_for(after_first, isotherm, start, end),
    second: equation_for(after_second, isotherm, start, end),
  }
}

// Adding gas always raises the pressure, so each stop lies between the two ends of the fill.
fn equation_for(gases: Gases, isotherm: Isotherm, start: Pressure, end: Pressure) -> Equation {
  proved require 0.0 <= gases.total() <= 400.0, start <= end
  claim never panics

  amount = gases.total()
  Equation {
    curve: isotherm.curve(gases / amount),
    amount,
    low: absolute(start),
    high: absolute(end),
  }
}

// Returns the gauge pressure at which to stop adding each of the supply's corners.
pub fn Plan.stops(self, solver: Solver) -> [Bar; 3] {
  claim @start <= result[0] <= result[1] <= result[2] and result[2] == @end
  claim is_near(result[0], @first.root(), 0.007)
  claim if @second.root() >= @first.root() - 0.0004 { is_near(result[1], @second.root(), 0.007) }

  first = @stop(@first, solver)
  second = @stop(@second, solver)
  proof if @second.root() >= @first.root() - 0.0004 {
    later_stop_is_near(first, second, @first.root(), @second.root())
  }

  // If the second gas adds almost nothing, a solver's error can round its stop below the first.
  [first, max(first, second), @end]
}

fn Plan.stop(self, equation: Equation, solver: Solver) -> Bar {
  proved require equation.is_solvable(), spans(equation, @start, @end)
  claim never panics
  claim @start <= result <= @end
  claim (at_gauge(result) - equation.root()).abs() <= 0.0061

  pressure = equation.solve(solver)
  proof stop_is_in_range(pressure, @start, @end)
  stop = gauge(pressure)
  proof rounds_near(stop, pressure, equation.root())
  proof rounds_within(stop.units, pressure, @start, @end)
  stop
}

// Returns the stop for each of the supply's corners, or fails with a Refusal.
pub fn Fill.plain_stops(self, solver: Solver) -> [Bar; 3] {
  claim never panics
  claim terminates
  claim if @refusal() is some(reason) { fails reason } else { succeeds }
  claim if succeeds { @is_answered_by(result) and @is_reached_by(result) }
  claim if succeeds { @keeps_to_rating() }

  stops = @plan().stops(solver)
  proof {
    roots_rise(self)
    unrefused_keeps_to_rating(self)
    answer_reaches_target(self, stops)
  }

  stops
}

// Gives the same answers as plain_stops, and sooner if the supply is the standard one.
pub fn Fill.stops(self, solver: Solver) -> [Bar; 3] {
  tested claim same as Fill.plain_stops
  claim never panics
  claim terminates
  claim if @refusal() is some(reason) { fails reason } else { succeeds }
  claim if succeeds { @is_answered_by(result) and @is_reached_by(result) }
  claim if succeeds { @keeps_to_rating() }

  if not @supply.is_standard { return @plain_stops(solver) }
  stops = @stops_from(estimate.for_fill(self, solver), solver)
  proof answer_reaches_target(self, stops)
  proof unrefused_keeps_to_rating(self)
  stops
}

// Takes the estimate's answer if it has one, and otherwise works the fill out again.
pub inline fn Fill.stops_from(self, estimated: Estimate, solver: Solver) -> [Bar; 3] {
  claim never panics
  claim terminates
  claim if estimated.is_right(self) {
    if @refusal() is some(reason) { fails reason } else { succeeds }
  }

  claim if estimated.is_right(self) and succeeds { @is_answered_by(result) }

  (start, end) = (@current.pressure, @target.pressure)
  if end > @rating { fail Refusal.over_rating }

  Estimate { verdict, first, second } = estimated
  if verdict == estimate.accepted and start.units <= first <= second <= end.units {
    return [Bar.units(first), Bar.units(second), end]
  }

  if verdict == estimate.over_rating_when_warm { fail Refusal.over_rating_when_warm }
  if verdict == estimate.needs_bleeding { fail Refusal.needs_bleeding }
  if verdict == estimate.wrong_gases { fail Refusal.wrong_gases }
  @plain_stops(solver)
}
