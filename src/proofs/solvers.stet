part of solvers

// Finds the exact answer, as nearly as floats allow, by halving far longer than a solver does.
spec fn Equation.root_between(self, low: F64, high: F64) -> F64 {
  opaque

  require @curve.is_smooth(), 0.0 <= low <= high <= 402.0
  decreases ((high - low) * 1e8).to_int_clamped(0, 1 << 40)

  claim low <= result <= high
  claim if @miss(low) <= 0.0 <= @miss(high) { @miss(result).abs() <= 3e-7 }

  if high - low <= 1e-7 {
    proof residual_rises(self, low, high)
    return low
  }

  middle = (low + high) * 0.5
  proof residual_rises(self, low, middle)
  if @miss(middle) > 0.0 { @root_between(low, middle) } else { @root_between(middle, high) }
}

proof fn root_is_bracketed(equation: Equation) {
  require equation.is_solvable()

  claim equation.miss(equation.low - 0.0003) <= 0.0
  claim equation.miss(equation.high + 0.0003) >= 0.0

  residual_rises(equation, equation.low - 0.0003, equation.low)
  residual_rises(equation, equation.high, equation.high + 0.0003)
}

pub proof fn residual_rises(equation: Equation, low: F64, high: F64) {
  require equation.curve.is_smooth(), is_covered(low), is_covered(high), low <= high

  claim equation.miss(low).abs() <= 600.0 and equation.miss(high).abs() <= 600.0
  claim equation.miss(high) - equation.miss(low) >= 0.37 * (high - low) - 1e-7
  claim equation.miss(high) - equation.miss(low) <= 1.57 * (high - low) + 1e-7

  model.smooth_at(equation.curve, low)
  model.smooth_at(equation.curve, high)
  model.z_changes_slowly(equation.curve, low, high)
  unfold equation.miss(low)
  unfold equation.miss(high)
  gap_remains(equation.amount, low, high, equation.curve.z(low), equation.curve.z(high))
}

// The same step, with the two values of Z as plain numbers.
proof fn gap_remains(amount: F64, low: F64, high: F64, z_low: F64, z_high: F64) {
  require 0.0 <= amount <= 400.0, 0.0 <= z_low <= 2.0, 0.0 <= z_high <= 2.0
  require is_covered(low), is_covered(high), low <= high
  require -0.00141 * (high - low) - 1e-10 <= z_high - z_low <= 0.00156 * (high - low) + 1e-10

  claim (high - z_high * amount) - (low - z_low * amount) >= 0.37 * (high - low) - 1e-7
  claim (high - z_high * amount) - (low - z_low * amount) <= 1.57 * (high - low) + 1e-7
}

// The residual tells on which side of the answer a pressure is, unless it's very near.
pub proof fn residual_locates(equation: Equation, pressure: F64) {
  require equation.is_solvable(), is_covered(pressure)

  claim equation.miss(pressure).abs() <= 600.0
  claim identical(equation.miss(pressure), equation.residual(pressure))
  claim if equation.miss(pressure) <= 0.00011 { pressure <= equation.root() + 0.0004 }
  claim if equation.miss(pressure) >= -0.00011 { pressure >= equation.root() - 0.0004 }

  root = equation.root()
  if pressure <= root {
    residual_rises(equation, pressure, root)
    small_rise_is_short(pressure, root, equation.miss(pressure), equation.miss(root))
  } else {
    residual_rises(equation, root, pressure)
    small_rise_is_short(root, pressure, equation.miss(root), equation.miss(pressure))
  }
}

proof fn small_rise_is_short(low: F64, high: F64, at_low: F64, at_high: F64) {
  require is_covered(low), is_covered(high), at_low.abs() <= 600.0, at_high.abs() <= 600.0
  require at_high - at_low >= 0.37 * (high - low) - 1e-7

  claim if at_low >= -0.00011 and at_high.abs() <= 3e-7 { low >= high - 0.0004 }
  claim if at_high <= 0.00011 and at_low.abs() <= 3e-7 { high <= low + 0.0004 }
}

// The pressure in the bracket that's nearest to the answer.
spec fn Equation.best_guess(self) -> F64 {
  opaque

  claim @low <= result <= @high and (result - @root()).abs() <= 0.00032

  @root().clamp(@low, @high)
}

proof fn near_guess_is_accepted(equation: Equation, guess: F64) {
  require equation.is_solvable(), equation.low <= guess <= equation.high

  claim if (guess - equation.best_guess()).abs() <= 2e-6 {
    equation.miss(guess).abs() <= residual_tolerance
  }

  (root, best) = (equation.root(), equation.best_guess())
  if root <= best {
    residual_rises(equation, root, best)
  } else {
    residual_rises(equation, best, root)
  }

  prove equation.miss(best).abs() <= 9.1e-5
  residual_is_steady(equation, guess, best)
}

proof fn residual_is_steady(equation: Equation, a: F64, b: F64) {
  require equation.curve.is_smooth(), is_covered(a), is_covered(b)

  claim equation.miss(a).abs() <= 600.0 and equation.miss(b).abs() <= 600.0
  claim if (a - b).abs() <= 2e-6 { (equation.miss(a) - equation.miss(b)).abs() <= 4e-6 }

  if a <= b { residual_rises(equation, a, b) } else { residual_rises(equation, b, a) }
}

// The furthest that Newton's guess can be from the best one, after this many steps.
spec fn newton_error(steps: Int) -> F64 {
  match steps {
    0 => 103.0
    1 => 71.0
    2 => 34.0
    3 => 8.0
    4 => 0.5
    5 => 0.002
    else => 2e-6
  }
}

proof fn first_guess_is_near(equation: Equation) {
  require equation.is_solvable()

  claim (equation.first_guess() - equation.best_guess()).abs() <= 103.0

  root = equation.root()
  model.smooth_at(equation.curve, root)
  ideal_is_near(equation.amount, equation.curve.z(root), root)
  clamping_helps(equation.amount, equation.low, equation.high, root, 103.0)
}

proof fn ideal_is_near(amount: F64, z: F64, root: F64) {
  require 0.0 <= amount <= 400.0, 0.76 <= z <= 1.34, is_covered(root)
  require (root - z * amount).abs() <= 3e-7

  claim (amount - root).abs() <= 102.5
}

// Each step squares the error.
proof fn next_guess_is_nearer(equation: Equation, guess: F64, steps: Int) {
  require equation.is_solvable(), is_covered(guess), 0 <= steps <= 5
  require (guess - equation.best_guess()).abs() <= newton_error(steps)

  claim equation.low <= equation.next_guess(guess) <= equation.high
  claim (equation.next_guess(guess) - equation.best_guess()).abs() <= newton_error(steps + 1)

  root = equation.root()
  (residual, slope) = equation.residual_and_slope(guess)
  tangent_is_near(equation, guess, root)
  step_is_nearer(guess, equation.best_guess(), root, residual, slope, steps)
  clamping_helps(
    guess - residual / slope,
    equation.low,
    equation.high,
    root,
    newton_error(steps + 1),
  )
}

proof fn clamping_helps(guess: F64, low: F64, high: F64, root: F64, error: F64) {
  require 0.0 <= low <= high <= 402.0, is_covered(root), guess.abs() <= 1e4, 0.0 <= error <= 103.0
  require (guess - root).abs() <= error - 1e-8

  claim low <= guess.clamp(low, high) <= high
    and (guess.clamp(low, high) - root.clamp(low, high)).abs() <= error
}

proof fn tangent_is_near(equation: Equation, guess: F64, root: F64) {
  require equation.curve.is_smooth(), is_covered(guess), is_covered(root)
  require equation.miss(root).abs() <= 3e-7

  spec tangent = equation.residual_and_slope(guess)
  claim is_tangent(guess - root, tangent.0, tangent.1)

  Equation { curve, amount, .. } = equation
  model.smooth_at(curve, guess)
  model.smooth_at(curve, root)
  unfold equation.miss(root)
  model.z_is_near_its_tangent(curve, guess, root)
  prove (tangent.0 - (guess - curve.z(guess) * amount)).abs() <= 1e-10
  prove (tangent.1 - (1.0 - curve.slope(guess) * amount)).abs() <= 1e-11
  tangent_of_numbers(
    amount,
    guess,
    root,
    curve.z(guess),
    curve.z(root),
    curve.slope(guess),
    tangent.0,
    tangent.1,
  )
}

// Whether a residual and its slope are what they can be, at this distance above the answer.
spec fn is_tangent(error: F64, residual: F64, slope: F64) -> Bool {
  residual.abs() <= 600.0
    and 0.377 <= slope <= 1.57
    and (residual - slope * error).abs() <= 0.00249 * error * error + 5e-7
}

proof fn tangent_of_numbers(
  amount: F64,
  guess: F64,
  root: F64,
  z: F64,
  z_root: F64,
  z_slope: F64,
  residual: F64,
  slope: F64,
) {
  require 0.0 <= amount <= 400.0,
    is_covered(guess),
    is_covered(root),
    residual.abs() <= 1e4,
    slope.abs() <= 1e4
  require 0.76 <= z <= 1.34, 0.76 <= z_root <= 1.34, -0.001406 <= z_slope <= 0.001556
  require (z_root - z - (root - guess) * z_slope).abs()
    <= 6.2e-6 * (root - guess) * (root - guess) + 1e-10
  require (root - z_root * amount).abs() <= 3e-7
  require (residual - (guess - z * amount)).abs() <= 1e-10
  require (slope - (1.0 - z_slope * amount)).abs() <= 1e-11

  claim is_tangent(guess - root, residual, slope)

  off_tangent = z_root - z - (root - guess) * z_slope
  amount_scales(amount, off_tangent, root - guess)
}

proof fn amount_scales(amount: F64, off_tangent: F64, gap: F64) {
  require 0.0 <= amount <= 400.0,
    gap.abs() <= 403.0,
    off_tangent.abs() <= 6.2e-6 * gap * gap + 1e-10

  claim (off_tangent * amount).abs() <= 0.002485 * gap * gap + 5e-8
}

proof fn step_is_nearer(guess: F64, best: F64, root: F64, residual: F64, slope: F64, steps: Int) {
  require is_covered(guess), is_covered(root), is_tangent(guess - root, residual, slope)
  require 0 <= steps <= 5, is_covered(best), (best - root).abs() <= 0.00032
  require (guess - best).abs() <= newton_error(steps)

  claim (guess - residual / slope).abs() <= 1e4
  claim (guess - residual / slope - root).abs() <= newton_error(steps + 1) - 1e-8 by { cases steps }

  prove (guess - root).abs() <= newton_error(steps) + 0.0004 by { cases steps }

  step_squares(guess - root, residual, slope)
  prove (guess - residual / slope - root - (guess - root - residual / slope)).abs() <= 1e-11
}

proof fn step_squares(error: F64, residual: F64, slope: F64) {
  require error.abs() <= 104.0, is_tangent(error, residual, slope)

  claim (error - residual / slope).abs() <= 0.00665 * error * error + 1.5e-6
}
