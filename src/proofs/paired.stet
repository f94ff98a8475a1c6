// A solution that has some clearance is near the exact answers, however its solver got there.
part of paired

// Whether the surplus changes sign at this pressure, and nowhere else.
pub spec fn Surplus.has_root(self, root: F64) -> Bool {
  opaque
  every p: F64 {
    if is_covered(p) { points_to(@at(p), p, root) }
  }
}

pub spec fn points_to(surplus: F64, pressure: F64, root: F64) -> Bool {
  surplus.abs() <= 1000.0
    and (if surplus >= -residual_tolerance { pressure <= root + 0.0004 })
    and (if surplus <= residual_tolerance { pressure >= root - 0.0004 })
}

pub spec fn Pair.is_in_range(self) -> Bool { 1.0 <= @low <= @high <= 401.2 }

pub spec fn Pair.has_roots(self, first: F64, second: F64) -> Bool {
  @is_in_range()
    and @first.has_root(first)
    and @second.has_root(second)
    and @low - 0.00032 <= first <= @high + 0.00032
    and @low - 0.00032 <= second <= @high + 0.00032
}

pub spec fn Solution.is_near(self, first: F64, second: F64) -> Bool {
  if @clearance > 0.0 {
    (@first - first).abs() <= 0.0014 and (@second - second).abs() <= 0.0014
  }
}

proof fn surplus_points(surplus: Surplus, root: F64, pressure: F64) {
  require surplus.has_root(root), is_covered(pressure)

  claim points_to(surplus.at(pressure), pressure, root)
}

pub proof fn newton_is_near(pair: Pair, first: F64, second: F64) {
  require pair.has_roots(first, second)

  claim pair.newton().is_near(first, second)

  found = pair.newton()
  surplus_points(pair.first, first, found.first)
  surplus_points(pair.second, second, found.second)
  if found.clearance > 0.0 {
    small_surpluses_are_near(
      pair.first.at(found.first),
      found.first,
      first,
      pair.second.at(found.second),
      found.second,
      second,
    )
  }
}

proof fn small_surpluses_are_near(
  first_surplus: F64,
  first: F64,
  first_root: F64,
  second_surplus: F64,
  second: F64,
  second_root: F64,
) {
  require is_covered(first), is_covered(second), is_covered(first_root), is_covered(second_root)
  require points_to(first_surplus, first, first_root),
    points_to(second_surplus, second, second_root)
  require residual_tolerance - greater(first_surplus.abs(), second_surplus.abs()) > 0.0

  claim (first - first_root).abs() <= 0.0014 and (second - second_root).abs() <= 0.0014
}

// Rounding may carry a bracket a little past the pair's ends. The room that's left for that grows
// at each halving, by much more than one can use up.
spec fn is_bracket(low: F64, width: F64) -> Bool {
  0.0 <= width <= 400.3 and low - 0.001 * width >= 0.5 and low + 1.001 * width <= 401.7
}

pub spec fn Brackets.are_in_range(self) -> Bool {
  is_bracket(@first, @width) and is_bracket(@second, @width)
}

pub spec fn Brackets.are_narrow(self) -> Bool { @are_in_range() and @width <= bracket_tolerance }

pub proof fn middles_are_near(pair: Pair, brackets: Brackets, first: F64, second: F64) {
  require pair.has_roots(first, second), brackets.are_narrow()

  claim pair.middles(brackets).is_near(first, second)

  middle_is_near(pair, pair.first, brackets.first, brackets.width, first)
  middle_is_near(pair, pair.second, brackets.second, brackets.width, second)
}

proof fn middle_is_near(pair: Pair, surplus: Surplus, low: F64, width: F64, root: F64) {
  require pair.is_in_range(), is_bracket(low, width), width <= bracket_tolerance
  require surplus.has_root(root), pair.low - 0.00032 <= root <= pair.high + 0.00032

  spec clearance = pair.clearance(surplus, low, width)
  claim clearance.abs() <= 1000.0
  claim if clearance > 0.0 { (width.mul_add(0.5, low) - root).abs() <= 0.0014 }

  // The surplus's signs at the two ends put the answer between them.
  surplus_points(surplus, root, low)
  surplus_points(surplus, root, low + width)
  ends_surround_root(
    pair.low,
    pair.high,
    low,
    width,
    surplus.at(low),
    surplus.at(low + width),
    root,
  )
}

proof fn ends_surround_root(
  start: F64,
  end: F64,
  low: F64,
  width: F64,
  at_low: F64,
  at_high: F64,
  root: F64,
) {
  require 1.0 <= start <= end <= 401.2, start - 0.00032 <= root <= end + 0.00032
  require is_bracket(low, width), width <= bracket_tolerance
  require points_to(at_low, low, root), points_to(at_high, low + width, root)

  claim if (low == start or at_low > 0.0) and (width.mul_add(1.5, low) >= end or at_high < 0.0) {
    (width.mul_add(0.5, low) - root).abs() <= 0.0014
  }
}
