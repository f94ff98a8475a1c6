// Decides whether a fill can be done, and where to stop adding each gas.
//
// The amounts to add follow directly from the two ends of the fill, so both solvers accept the same
// fills. A solver is needed only for the pressures of the mixes along the way.
import ./estimate { Estimate }
import ./mix { Mix }
import ./model { Gases, Isotherm, Temperature }
import ./solvers { Equation, Solver }
import ./supply { Supply }

part proofs/fill

pub type Bar = Decimal(2)

// A gauge pressure that the model covers.
pub type Pressure = Bar where 0 <= it <= 400, "must be from 0 to 400"

pub data Contents { mix: Mix, pressure: Pressure }

pub data Fill {
  current: Contents,
  target: Contents,
  rating: Bar,
  temperature: Temperature,
  supply: Supply,
}

pub type Refusal = over_rating | needs_bleeding | wrong_gases

// A fill that has been accepted, with the equations for its first two stops. The third stop is the
// target.
pub type Plan { start: Pressure, end: Pressure, first: Equation, second: Equation }
  claim @start <= @end
  claim spans(@first, @start, @end) and spans(@second, @start, @end)

spec fn spans(equation: Equation, start: Pressure, end: Pressure) -> Bool {
  equation.low == absolute(start) and equation.high == absolute(end)
}

pub const atmosphere = 1.01325

fn absolute(gauge: Pressure) -> F64 { F64(gauge.units) * 0.01 + atmosphere }

spec fn is_rounded(hundredths: Int, pressure: F64) -> Bool {
  -200 <= hundredths <= 40_300
    and 0.0 <= pressure <= 403.0
    and (F64(hundredths) - (pressure - atmosphere) * 100.0).abs() <= 0.501
}

// Returns the nearest hundredth of a bar.
fn gauge(pressure: F64) -> Bar {
  require 0.0 <= pressure <= 403.0

  claim is_rounded(result.units, pressure)

  Bar.units(((pressure - atmosphere) * 100.0).round().to_int() else panic("a stop is finite"))
}

fn Contents.amount(self, isotherm: Isotherm) -> F64 {
  isotherm.curve(Gases.of(@mix)).amount_at(absolute(@pressure))
}

// Returns how much of each of the supply's corners turns the current gas into the target.
fn Fill.amounts_to_add(self, current_amount: F64, target_amount: F64) -> [F64; 3] {
  claim if succeeds { result[0] >= 0.0 and result[1] >= 0.0 and result[2] >= 0.0 }

  have = @supply.shares(@current.mix)
  want = @supply.shares(@target.mix)
  amounts = [
    want[0] * target_amount - have[0] * current_amount,
    want[1] * target_amount - have[1] * current_amount,
    want[2] * target_amount - have[2] * current_amount,
  ]
  if @supply.can_add(amounts) { return amounts }

  // If these gases could fill an empty cylinder, then what's in this one is in the way.
  fail if @supply.can_add(want) { Refusal.needs_bleeding } else { Refusal.wrong_gases }
}

pub fn Fill.plan(self) -> Plan {
  (start, end) = (@current.pressure, @target.pressure)
  if end > @rating { fail Refusal.over_rating }
  if end < start { fail Refusal.needs_bleeding }

  isotherm = Isotherm.at(@temperature)
  current_amount = @current.amount(isotherm)
  amounts = @amounts_to_add(current_amount, @target.amount(isotherm))

  after_first = Gases.of(@current.mix) * current_amount + Gases.of(@supply.corners[0]) * amounts[0]
  after_second = after_first + Gases.of(@supply.corners[1]) * amounts[1]
  Plan {
    start,
    end,
    first: equation_for(after_first, isotherm, start, end),
    second: equation_for(after_second, isotherm, start, end),
  }
}

// Adding gas always raises the pressure, so each stop lies between the two ends of the fill.
fn equation_for(gases: Gases, isotherm: Isotherm, start: Pressure, end: Pressure) -> Equation {
  amount = gases.total()
  Equation {
    curve: isotherm.curve(gases / amount),
    amount,
    low: absolute(start),
    high: absolute(end),
  }
}

// Returns the gauge pressure at which to stop adding each of the supply's corners.
pub fn Plan.stops(self, solver: Solver) -> [Bar; 3] {
  claim @start <= result[0] <= result[1] <= result[2] and result[2] == @end

  first = @stop(@first, solver)

  // If the second gas adds almost nothing, a solver's error can round its stop below the first.
  second = max(first, @stop(@second, solver))
  [first, second, @end]
}

fn Plan.stop(self, equation: Equation, solver: Solver) -> Bar {
  claim if spans(equation, @start, @end) { @start <= result <= @end }

  pressure = equation.solve(solver)
  stop = gauge(pressure)
  proof rounds_within(stop.units, pressure, @start, @end)
  stop
}

// Returns the stop for each of the supply's corners, or fails with a Refusal.
pub fn Fill.plain_stops(self, solver: Solver) -> [Bar; 3] {
  // The stops never fall, and end at the target, which is within the rating.
  claim if succeeds {
    @current.pressure <= result[0] <= result[1] <= result[2] <= @rating
  }

  claim if succeeds { result[2] == @target.pressure }
  claim (fails Refusal.over_rating) == (@target.pressure > @rating)
  claim if @target.pressure < @current.pressure and @target.pressure <= @rating {
    fails Refusal.needs_bleeding
  }

  @plan().stops(solver)
}

// Gives the same answers as plain_stops, and sooner if the supply is the standard one.
pub fn Fill.stops(self, solver: Solver) -> [Bar; 3] {
  tested claim same as Fill.plain_stops
  claim if succeeds {
    @current.pressure <= result[0] <= result[1] <= result[2] <= @rating
  }

  claim if succeeds { result[2] == @target.pressure }
  claim (fails Refusal.over_rating) == (@target.pressure > @rating)
  claim if @target.pressure < @current.pressure and @target.pressure <= @rating {
    fails Refusal.needs_bleeding
  }

  if not @supply.is_standard { return @plain_stops(solver) }
  @stops_from(estimate.for_fill(self, solver), solver)
}

// Takes the estimate's answer if it has one, and otherwise works the fill out again.
pub inline fn Fill.stops_from(self, estimated: Estimate, solver: Solver) -> [Bar; 3] {
  (start, end) = (@current.pressure, @target.pressure)
  if end > @rating { fail Refusal.over_rating }

  Estimate { verdict, first, second } = estimated
  if verdict == estimate.accepted and start.units <= first <= second <= end.units {
    return [Bar.units(first), Bar.units(second), end]
  }

  if verdict == estimate.needs_bleeding { fail Refusal.needs_bleeding }
  if verdict == estimate.wrong_gases { fail Refusal.wrong_gases }
  @plain_stops(solver)
}
