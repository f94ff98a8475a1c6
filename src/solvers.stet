// Two ways to find the pressure of a known amount of gas.
import extra/dual { Dual }
import ./model { Curve }

part proofs/solvers

pub type Solver = newton | bisection

// Asks for the absolute pressure at which `pressure = amount * Z(pressure)`, given that it lies
// from `low` to `high`. The bounds on the amount and the curve leave only one such pressure.
pub data Equation { curve: Curve, amount: F64, low: F64, high: F64 }
  where 0.0 <= low <= high <= 402.0, 0.0 <= amount <= 400.0, curve.is_gentle()

// Each of these leaves the answer within 0.0005 bar of the true one.
pub const bracket_tolerance = 0.001
pub const residual_tolerance = 0.0001

// Claims leave this much room for the rounding of floats.
pub const rounding = 1e-9

// Newton's method needs about three steps.
const max_newton_steps = 20

// This is negative below the answer, and positive above it.
fn Equation.residual<T: Float>(self, pressure: T) -> T { pressure - @curve.z(pressure) * @amount }

// Whether a pressure is in the bracket, and satisfies the equation to within the tolerance.
spec fn Equation.is_answer(self, pressure: F64) -> Bool {
  opaque
  0.0 <= pressure <= 402.0
    and @low <= pressure <= @high
    and @residual(pressure).abs() <= residual_tolerance
}

pub fn Equation.solve(self, solver: Solver) -> F64 {
  claim @low - rounding <= result <= @high + rounding

  match solver {
    :newton => @newton()
    :bisection => @bisection()
  }
}

fn Equation.bisection(self) -> F64 {
  claim @low - rounding <= result <= @high + rounding
  claim every answer: F64 {
    if @is_answer(answer) { (result - answer).abs() <= 0.003 }
  }

  var low = @low, high = @high
  while high - low > bracket_tolerance {
    invariant 0.0 <= low <= 402.0 and 0.0 <= high <= 402.0
    invariant @low <= low <= high <= @high
    invariant low == @low or @residual(low) <= 0.0
    invariant high == @high or @residual(high) > 0.0

    middle = (low + high) * 0.5
    if @residual(middle) > 0.0 { high = middle } else { low = middle }
  }

  prove every answer: F64 {
    if @is_answer(answer) { low - 0.002 <= answer <= high + 0.002 }
  } by {
    residual_rises(self, answer, low)
    residual_rises(self, high, answer)
  }

  (low + high) * 0.5
}

// Starts from the ideal gas's pressure.
fn Equation.first_guess(self) -> F64 { @amount.clamp(@low, @high) }

fn Equation.residual_and_slope(self, pressure: F64) -> (F64, F64) {
  Dual { v: residual, d: [slope] } = @residual(Dual { v: pressure, d: [1.0] })
  (residual, slope)
}

// The answer is in the bracket, so moving a guess to its edge only brings it closer.
fn Equation.next_guess(self, pressure: F64) -> F64 {
  (residual, slope) = @residual_and_slope(pressure)
  (pressure - residual / slope).clamp(@low, @high)
}

fn Equation.newton(self) -> F64 {
  claim @is_answer(result)
  claim @low <= result <= @high by { unfold @is_answer(result) }

  var pressure = @first_guess()
  for _ in 0..max_newton_steps {
    if @residual(pressure).abs() <= residual_tolerance { return pressure }
    pressure = @next_guess(pressure)
  }

  panic("Newton's method didn't converge")
}
