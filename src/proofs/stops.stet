// Stops that are near the exact pressures lead to the target, and are near each other.
part of fill

pub proof fn miss_locates(request: Fill, corner: Int, pressure: F64) {
  require request.has_plan(), 0 <= corner < 2, is_covered(pressure)

  spec (miss, root) = (request.miss(corner, pressure), request.root(corner))
  claim absolute(request.current.pressure) - 0.00031
    <= root
    <= absolute(request.target.pressure) + 0.00031
  claim miss.abs() <= 600.0 and request.miss(corner, root).abs() <= 3e-7
  claim if miss <= 0.00011 { pressure <= root + 0.0004 }
  claim if miss >= -0.00011 { pressure >= root - 0.0004 }

  (start, end) = (request.current.pressure, request.target.pressure)
  stages_are_solvable(request)
  miss_is_room(request.stage(corner), request.isotherm(), start, end, pressure)
  miss_is_room(request.stage(corner), request.isotherm(), start, end, root)
  solvers.residual_locates(
    equation_for(request.stage(corner), request.isotherm(), start, end),
    pressure,
  )
}

pub proof fn roots_rise(request: Fill) {
  require request.has_plan()

  claim request.root(1) >= request.root(0) - 0.0004

  miss_locates(request, 1, request.root(1))
  miss_locates(request, 0, request.root(1))
  misses_fall(request, request.root(1))
}

proof fn misses_fall(request: Fill, pressure: F64) {
  require request.has_plan(), is_covered(pressure)

  claim request.miss(0, pressure) >= request.miss(1, pressure) - 2e-6

  stages_rise(request)
  later_takes_more_room(request.isotherm(), request.stage(0), request.stage(1), pressure)
}

// If the second gas adds almost nothing, the first stop can stand in for the second.
proof fn later_stop_is_near(first: Bar, second: Bar, first_root: F64, second_root: F64) {
  require is_covered(first_root), is_covered(second_root), second_root >= first_root - 0.0004
  require is_near(first, first_root, 0.0065), is_near(second, second_root, 0.0065)

  claim is_near(max(first, second), second_root, 0.007)
}

pub proof fn answers_agree(request: Fill, some_stops: [Bar; 3], others: [Bar; 3]) {
  require request.is_answered_by(some_stops), request.is_answered_by(others)

  claim every corner in 0..3 { -0.01 <= some_stops[corner] - others[corner] <= 0.01 }

  rounds_alike(some_stops[0], others[0], request.root(0))
  rounds_alike(some_stops[1], others[1], request.root(1))
}

pub proof fn answer_reaches_target(request: Fill, stops: [Bar; 3]) {
  require request.is_answered_by(stops)

  claim request.is_reached_by(stops)

  stages_rise(request)
  stages_are_the_rules(request, request.added())
  gauge_shows_stop(request, 0, stops[0])

  // The second stop goes the same way.
  gauge_shows_stop(request, 1, stops[1])

  // The amounts that do it are the plain code's own.
  prove request.goes_by(request.added(), stops)
}

proof fn stages_are_the_rules(request: Fill, added: [F64; 3]) {
  claim identical(request.isotherm(), Isotherm.at(request.temperature))
  claim identical(request.target_gases(), request.after().gases())
  claim identical(
    request.gases_after(added),
    request.supply.after_adding(request.before().gases(), added),
  )
}

proof fn gauge_shows_stop(request: Fill, corner: Int, stop: Bar) {
  require request.has_plan(), 0 <= corner < 2, is_near(stop, request.root(corner), 0.007)

  claim gauge_shows(stop, request.stage(corner), request.isotherm())

  (below, above) = (at_gauge(stop) - 0.008, at_gauge(stop) + 0.008)
  surrounds_root(stop, request.root(corner))
  miss_locates(request, corner, below)
  miss_locates(request, corner, above)
}

proof fn surrounds_root(stop: Bar, root: F64) {
  require is_covered(root), is_near(stop, root, 0.007)

  claim is_covered(at_gauge(stop) - 0.008) and at_gauge(stop) - 0.008 < root - 0.0004
  claim is_covered(at_gauge(stop) + 0.008) and at_gauge(stop) + 0.008 > root + 0.0004
}
