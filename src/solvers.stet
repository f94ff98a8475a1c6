// Two ways to find the pressure of a known amount of gas.
import extra/dual { Dual }
import ./model { Curve, is_covered }

part proofs/solvers

pub type Solver = newton | bisection

// Asks for the absolute pressure at which `pressure = amount * Z(pressure)`, given that it lies
// from `low` to `high`.
pub data Equation { curve: Curve, amount: F64, low: F64, high: F64 }
  where 0.0 <= low <= high <= 402.0, 0.0 <= amount <= 400.0

// Each of these leaves the answer within 0.0005 bar of the true one.
pub const bracket_tolerance = 0.001
pub const residual_tolerance = 0.0001

// Claims leave this much room for the rounding of floats.
pub const rounding = 1e-9

// Newton's method needs about three steps, and is proved to need at most six.
const max_newton_steps = 20

// If the gases that are listed are nearly alike, rounding can leave the answer just outside its
// bracket. This is how far the residual may then be from zero.
pub const bracket_slack = 9e-5

// This is negative below the answer, and positive above it.
pub fn Equation.residual<T: Float>(self, pressure: T) -> T {
  pressure - @curve.z(pressure) * @amount
}

// The residual, for proofs that needn't look at its formula.
pub spec fn Equation.miss(self, pressure: F64) -> F64 {
  opaque
  @residual(pressure)
}

// Whether there's one answer, and it's in the bracket.
pub spec fn Equation.is_solvable(self) -> Bool {
  @curve.is_smooth()
    and 1.0 <= @low
    and @high <= 401.5
    and @miss(@low) <= bracket_slack
    and @miss(@high) >= -bracket_slack
}

// The exact answer, to within a millionth of a bar.
pub spec fn Equation.root(self) -> F64 {
  opaque

  claim is_covered(result) and @low - 0.00031 <= result <= @high + 0.00031
  claim if @is_solvable() { @miss(result).abs() <= 3e-7 }

  if not @is_solvable() { return @low }
  proof root_is_bracketed(self)
  @root_between(@low - 0.0003, @high + 0.0003)
}

pub fn Equation.solve(self, solver: Solver) -> F64 {
  proved require @is_solvable()
  claim never panics
  claim terminates
  claim @low - rounding <= result <= @high + rounding
  claim (result - @root()).abs() <= 0.001

  match solver {
    :newton => @newton()
    :bisection => @bisection()
  }
}

fn Equation.bisection(self) -> F64 {
  proved require @is_solvable()
  claim terminates
  claim @low - rounding <= result <= @high + rounding
  claim (result - @root()).abs() <= 0.001

  var low = @low, high = @high
  spec var fuel = 5_000_000  // A whole number that bounds the width, to show that the loop ends.
  while high - low > bracket_tolerance {
    invariant @low <= low <= high <= @high
    invariant low - 0.00041 <= @root() <= high + 0.00041
    invariant 0 <= fuel <= 5_000_000 and high - low <= F64(fuel) * 1e-4
    decreases fuel

    middle = (low + high) * 0.5
    proof residual_locates(self, middle)
    if @residual(middle) > 0.0 { high = middle } else { low = middle }
    spec fuel -= 1
  }

  (low + high) * 0.5
}

// Starts from the ideal gas's pressure.
fn Equation.first_guess(self) -> F64 { @amount.clamp(@low, @high) }

fn Equation.residual_and_slope(self, pressure: F64) -> (F64, F64) {
  Dual { v: residual, d: [slope] } = @residual(Dual { v: pressure, d: [1.0] })
  (residual, slope)
}

// The answer is in the bracket, so moving a guess to its edge only brings it closer.
fn Equation.next_guess(self, pressure: F64) -> F64 {
  (residual, slope) = @residual_and_slope(pressure)
  (pressure - residual / slope).clamp(@low, @high)
}

fn Equation.newton(self) -> F64 {
  proved require @is_solvable()
  claim never panics
  claim @low <= result <= @high
  claim (result - @root()).abs() <= 0.001

  var pressure = @first_guess()
  proof first_guess_is_near(self)
  for steps in 0..max_newton_steps {
    invariant steps <= 6 and @low <= pressure <= @high
    invariant (pressure - @best_guess()).abs() <= newton_error(steps)

    proof residual_locates(self, pressure)
    proof near_guess_is_accepted(self, pressure)
    if @residual(pressure).abs() <= residual_tolerance { return pressure }
    proof next_guess_is_nearer(self, pressure, steps)
    pressure = @next_guess(pressure)
  }

  panic("Newton's method didn't converge")
}
