part of fill

// On every fill that's accepted, the two solvers' stops are within 0.01 bar, even after rounding.
pub proof fn stops_agree(request: Fill) {
  claim if request.plain_stops(:newton) returns newton {
    if request.plain_stops(:bisection) returns bisection {
      every corner in 0..3 { -0.01 <= newton[corner] - bisection[corner] <= 0.01 }
    }
  } by {
    if request.plan() returns plan {
      one_stop_agrees(plan, plan.first)
      one_stop_agrees(plan, plan.second)
    }
  }
}

proof fn one_stop_agrees(plan: Plan, equation: Equation) {
  claim if plan.stop(equation, :newton) returns newton {
    if plan.stop(equation, :bisection) returns bisection { -0.01 <= newton - bisection <= 0.01 }
  }

  solvers.solvers_agree(equation)
  if equation.solve(:newton) returns newton {
    if equation.solve(:bisection) returns bisection {
      if 0.0 <= newton <= 403.0 and 0.0 <= bisection <= 403.0 {
        rounds_alike(gauge(bisection).units, bisection, gauge(newton).units, newton)
      }
    }
  }
}

proof fn rounds_alike(a: Int, exact_a: F64, b: Int, exact_b: F64) {
  require is_rounded(a, exact_a), is_rounded(b, exact_b), (exact_a - exact_b).abs() <= 0.003

  claim -1 <= a - b <= 1
}

// The two ends of a fill are whole hundredths, so rounding doesn't take a stop past them.
proof fn rounds_within(hundredths: Int, pressure: F64, start: Pressure, end: Pressure) {
  require is_rounded(hundredths, pressure)

  claim if absolute(start) - solvers.rounding <= pressure { start.units <= hundredths }
  claim if pressure <= absolute(end) + solvers.rounding { hundredths <= end.units }
}
