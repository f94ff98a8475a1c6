// Where to stop adding the last gas, if the compressor has heated the cylinder by then.
part of fill

// A last gas that raises the cool gauge by no more than this is taken to heat nothing.
const most_without_heating: Bar = 5

// A pressure that's this far above a hundredth of a bar is still sure to be rounded down to it.
const rounded_away = 0.0049

// Whether the last gas keeps its ordinary line, or stops at this reading of a hot cylinder.
pub type LastStop = ordinary | hot(pressure: Bar, temperature: Temperature)

// The last gas would have to be added to above the rating.
pub data TooHot {}

// The heat's whole rule, for a fill that's otherwise accepted: it chooses an ordinary line or a hot
// stop, or fails with TooHot. The solver only works out the hot pressure, and has no say in which.
pub fn Fill.last_stop(self, hot: Temperature?, solver: Solver) -> LastStop {
  proved require @temperature <= (hot else @temperature), @target.pressure <= @rating
  claim never panics
  claim fails == @is_too_hot(hot)
  claim if @has_plan() and succeeds { @may_end_with(result, hot) }
  claim if @has_plan() and fails { @overheats(hot) }

  temperature = hot else return :ordinary
  if not @is_heated() { return :ordinary }

  pressure = @hot_stop(temperature, solver) else fail TooHot {}
  :hot(pressure, temperature)
}

// The highest pressure that would be printed as a stop within the rating.
fn Fill.hot_limit(self) -> F64 { absolute(@rating) + rounded_away }

fn Fill.hot_amount(self, hot: Temperature) -> F64 {
  @target.amount_per_kelvin(@temperature) * model.to_kelvin(hot)
}

fn Fill.hot_curve(self, hot: Temperature) -> Curve { Isotherm.at(hot).curve(Gases.of(@target.mix)) }

// Whether the gauge would read more than the rating, with the target's gas at this temperature.
// That takes no solver, so both give the same refusal.
pub fn Fill.overfills_when_hot(self, hot: Temperature) -> Bool {
  @hot_amount(hot) > @hot_curve(hot).amount_at(@hot_limit())
}

// Returns what the gauge reads with the target's gas at the hot temperature, or none if that's
// above the rating.
pub fn Fill.hot_stop(self, hot: Temperature, solver: Solver) -> Bar? {
  proved require @temperature <= hot, @target.pressure <= @rating
  claim never panics
  claim terminates
  claim (result is none) == @overfills_when_hot(hot)
  claim if result is some(stop) {
    @has_hot_stop(hot, stop) and is_near(stop, @hot_root(hot), 0.007)
  }

  // There's no stop only if the gas does pass the rating.
  claim if result is none { @hot_miss(hot, at_gauge(@rating) + 0.0049) <= 1e-6 }

  proof hot_check_finds_the_excess(self, hot)
  if @overfills_when_hot(hot) { return none }

  proof hot_equation_is_solvable(self, hot)
  pressure = @hot_equation(hot).solve(solver)
  proof hot_answer_is_in_range(pressure, @target.pressure, @rating)
  stop = gauge(pressure)
  proof hot_answer_rounds_to_stop(self, hot, pressure, stop)
  stop
}

// Warming a cylinder never lowers its pressure.
fn Fill.hot_equation(self, hot: Temperature) -> Equation {
  proved require 0.0 <= @hot_amount(hot) <= 400.0, @target.pressure <= @rating
  claim never panics

  Equation {
    curve: @hot_curve(hot),
    amount: @hot_amount(hot),
    low: absolute(@target.pressure),
    high: @hot_limit(),
  }
}

// Whether an accepted fill has enough of its last gas to heat the cylinder. That takes no solver,
// so it doesn't depend on how a stop is rounded.
pub fn Fill.is_heated(self) -> Bool {
  claim never panics
  claim if @has_plan() {
    if result { @needs_much_last_gas() } else { @needs_little_last_gas() }
  }

  proof if @has_plan() { heating_goes_by_the_rise(self) }

  // This also settles a top-off of exactly that much, which floats could put on either side.
  if @target.pressure - @current.pressure <= most_without_heating { return false }

  isotherm = Isotherm.at(@temperature)
  before_last = @stages(@amounts_from(@current.pressure, isotherm), isotherm)[1]
  fits_at(before_last, absolute(@target.pressure - most_without_heating), isotherm)
}
