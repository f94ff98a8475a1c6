part of fill

// On every fill that's accepted, the two solvers' stops are within 0.01 bar, even after rounding.
pub proof fn stops_agree(request: Fill) {
  claim if request.plain_stops(:newton) returns newton {
    if request.plain_stops(:bisection) returns bisection {
      every corner in 0..3 { -0.01 <= newton[corner] - bisection[corner] <= 0.01 }
    }
  } by {
    if request.plain_stops(:newton) returns newton {
      if request.plain_stops(:bisection) returns bisection {
        answers_agree(request, newton, bisection)
      }
    }
  }
}

// The same holds of Fill.stops, even if one solver's answer is estimated and the other's isn't.
pub proof fn quick_stops_agree(request: Fill) {
  claim if request.stops(:newton) returns newton {
    if request.stops(:bisection) returns bisection {
      every corner in 0..3 { -0.01 <= newton[corner] - bisection[corner] <= 0.01 }
    }
  } by {
    if request.stops(:newton) returns newton {
      if request.stops(:bisection) returns bisection { answers_agree(request, newton, bisection) }
    }
  }
}

// Two whole hundredths that are this near to one pressure are at most a hundredth apart.
proof fn rounds_alike(a: Bar, b: Bar, root: F64) {
  require 0 <= a <= 400, 0 <= b <= 400, is_covered(root)
  require (at_gauge(a) - root).abs() <= 0.009, (at_gauge(b) - root).abs() <= 0.009

  claim -0.01 <= a - b <= 0.01
}

// The two ends of a fill are whole hundredths, so rounding doesn't take a stop past them.
proof fn rounds_within(hundredths: Int, pressure: F64, start: Pressure, end: Pressure) {
  require is_rounded(hundredths, pressure)

  claim if absolute(start) - solvers.rounding <= pressure { start.units <= hundredths }
  claim if pressure <= absolute(end) + solvers.rounding { hundredths <= end.units }
}

proof fn absolute_rises(start: Pressure, end: Pressure) {
  claim 1.01 <= absolute(start) <= 401.1 and 1.01 <= absolute(end) <= 401.1
  claim if start <= end { absolute(start) <= absolute(end) }
  claim if start < end { absolute(end) - absolute(start) >= 0.009 }
}

proof fn stop_is_in_range(pressure: F64, start: Pressure, end: Pressure) {
  require absolute(start) - solvers.rounding <= pressure <= absolute(end) + solvers.rounding

  claim 1.0 <= pressure <= 402.0
}

proof fn rounds_near(stop: Bar, pressure: F64, root: F64) {
  require is_rounded(stop.units, pressure), is_covered(root), (pressure - root).abs() <= 0.001

  claim (at_gauge(stop) - root).abs() <= 0.0061
}
