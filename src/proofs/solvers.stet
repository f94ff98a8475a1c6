part of solvers

// The residual can't stay within its tolerance for as much as 0.002 bar.
proof fn residual_rises(equation: Equation, low: F64, high: F64) {
  claim if 0.0 <= low <= 402.0 and 0.0 <= high <= 402.0 and high - low >= 0.0019 {
    equation.residual(high) - equation.residual(low) > 1.1 * residual_tolerance
  }

  if 0.0 <= low <= 402.0 and 0.0 <= high <= 402.0 and high - low >= 0.0019 {
    model.z_rises_slowly(equation.curve, low, high)
    gap_remains(equation.amount, low, high, equation.curve.z(low), equation.curve.z(high))
  }
}

// The same step, with the two values of Z as plain numbers.
proof fn gap_remains(amount: F64, low: F64, high: F64, z_low: F64, z_high: F64) {
  require 0.0 <= amount <= 400.0, 0.0 <= z_low <= 2.0, 0.0 <= z_high <= 2.0
  require 0.0 <= low <= 402.0, 0.0 <= high <= 402.0, high - low >= 0.0019
  require z_high - z_low <= 0.00235 * (high - low) + 1e-11

  claim (high - z_high * amount) - (low - z_low * amount) > 1.1 * residual_tolerance

  prove (z_high - z_low) * amount <= 0.9401 * (high - low)
}

pub proof fn solvers_agree(equation: Equation) {
  claim if equation.solve(:newton) returns newton {
    if equation.solve(:bisection) returns bisection { (bisection - newton).abs() <= 0.003 }
  }
}
