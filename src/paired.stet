// Runs a solver on both of a fill's equations at once, in a form that can be vectorized.
//
// These take the same steps as the solvers in solvers.stet, but round differently. So each also
// says how close it came to a decision that rounding could have turned the other way.
import ./model { Series, is_covered }
import ./solvers { bracket_tolerance, residual_tolerance }

part proofs/paired

// `amount * Z(p) - p`, as a polynomial in p. It's positive below the answer, and negative above it.
pub data Surplus { amount: F64, k1: F64, k2: F64, k3: F64, k4: F64 }

pub inline fn Surplus.of(amount: F64, z: Series) -> Surplus {
  Surplus {
    amount,
    k1: z.a1.mul_add(amount, -1.0),
    k2: z.a2 * amount,
    k3: z.a3 * amount,
    k4: z.a4 * amount,
  }
}

pub inline fn Surplus.at(self, p: F64) -> F64 { @with_slope(p).0 }

// The derivative reuses the steps of Horner's rule.
inline fn Surplus.with_slope(self, p: F64) -> (F64, F64) {
  linear = @k4.mul_add(p, @k3)
  quadratic = linear.mul_add(p, @k2)
  cubic = quadratic.mul_add(p, @k1)
  (cubic.mul_add(p, @amount), @k4.mul_add(p, linear).mul_add(p, quadratic).mul_add(p, cubic))
}

// The equations for a fill's first two stops, which both lie from `low` to `high`.
pub data Pair { first: Surplus, second: Surplus, low: F64, high: F64 }

// Every decision on the way to these pressures would have been the same if the surpluses had been
// off by less than `clearance` bar. It's negative if the solver didn't finish.
pub data Solution { first: F64, second: F64, clearance: F64 }

// Each of these is one instruction, while `min` and `max` take several to pass on a NaN.
pub inline fn lesser(a: F64, b: F64) -> F64 {
  if a < b { a } else { b }
}

pub inline fn greater(a: F64, b: F64) -> F64 {
  if a > b { a } else { b }
}

inline fn Pair.within(self, pressure: F64) -> F64 {
  claim if @is_in_range() { @low <= result <= @high }

  lesser(greater(pressure, @low), @high)
}

// Two steps finish almost every fill.
pub inline fn Pair.newton(self) -> Solution {
  claim if @is_in_range() {
    @low <= result.first <= @high and @low <= result.second <= @high
  }

  ideal = Solution {
    first: @within(@first.amount),
    second: @within(@second.amount),
    clearance: 1.0,
  }

  found = @newton_step(@newton_step(ideal))
  worst = greater(@first.at(found.first).abs(), @second.at(found.second).abs())
  Solution { ..found, clearance: lesser(found.clearance, residual_tolerance - worst) }
}

// A guess that's within the tolerance stays where it is. The two steps share one division.
inline fn Pair.newton_step(self, guess: Solution) -> Solution {
  claim if @is_in_range() and @low <= guess.first <= @high and @low <= guess.second <= @high {
    @low <= result.first <= @high and @low <= result.second <= @high
  }

  (first, first_slope) = @first.with_slope(guess.first)
  (second, second_slope) = @second.with_slope(guess.second)
  inverse = -1.0 / (first_slope * second_slope)
  next_first = @within((first * second_slope).mul_add(inverse, guess.first))
  next_second = @within((second * first_slope).mul_add(inverse, guess.second))

  first_miss = first.abs() - residual_tolerance
  second_miss = second.abs() - residual_tolerance
  Solution {
    first: if first_miss <= 0.0 { guess.first } else { next_first },
    second: if second_miss <= 0.0 { guess.second } else { next_second },
    clearance: lesser(guess.clearance, lesser(first_miss.abs(), second_miss.abs())),
  }
}

// The low ends of two brackets, which always have the same width. That starts as a whole number of
// hundredths, so halving never brings it close enough to the tolerance for rounding to matter.
pub data Brackets { first: F64, second: F64, width: F64 }

pub inline fn Pair.brackets(self) -> Brackets {
  claim if @is_in_range() { result.are_in_range() }

  Brackets { first: @low, second: @low, width: @high - @low }
}

pub inline fn Pair.bisection(self) -> Solution {
  proved require @is_in_range()

  @middles(@narrow_brackets())
}

pub inline fn Pair.narrow_brackets(self) -> Brackets {
  proved require @is_in_range()
  claim terminates
  claim result.are_narrow()

  var brackets = @brackets()
  spec var fuel = 5_000_000  // A whole number that bounds the width, to show that the loops end.
  while brackets.width > 8.0 * bracket_tolerance {
    invariant brackets.are_in_range()
    invariant 0 <= fuel <= 5_000_000 and brackets.width <= F64(fuel) * 1e-4
    decreases fuel

    width = brackets.width / 16.0
    brackets = Brackets {
      first: @first.halve_four_times(brackets.first, width),
      second: @second.halve_four_times(brackets.second, width),
      width,
    }

    spec fuel -= 1
  }

  while brackets.width > bracket_tolerance {
    invariant brackets.are_in_range()
    invariant 0 <= fuel <= 5_000_000 and brackets.width <= F64(fuel) * 1e-4
    decreases fuel

    brackets = @halve(brackets)
    spec fuel -= 1
  }

  brackets
}

// Brackets that are narrow enough stay as they are.
pub inline fn Pair.halve(self, brackets: Brackets) -> Brackets {
  claim if brackets.are_in_range() {
    result.are_in_range()
      and if brackets.width > bracket_tolerance {
        result.width <= brackets.width * 0.5 + 1e-9
      } else {
        result.width <= bracket_tolerance
      }
  }

  step = if brackets.width > bracket_tolerance { brackets.width * 0.5 } else { 0.0 }
  (first, second) = (brackets.first + step, brackets.second + step)
  Brackets {
    first: if @first.at(first) >= 0.0 { first } else { brackets.first },
    second: if @second.at(second) >= 0.0 { second } else { brackets.second },
    width: brackets.width - step,
  }
}

// Returns the bracket's new low end. A halving has to wait for the one before it, so this tries all
// 15 midpoints that the next four could need, side by side, and counts those below the answer.
inline fn Surplus.halve_four_times(self, low: F64, new_width: F64) -> F64 {
  claim if is_covered(low) and 0.0 <= new_width <= 26.0 {
    low - 1e-9 <= result <= low + 15.0 * new_width + 1e-9
  }

  var below: u32 = 0
  for k in 0..16 {
    invariant below < 1 << 16

    below |= if @at(F64(k).mul_add(new_width, low)) >= 0.0 { u32(1) << k } else { 0 }
  }

  prove (below >> 1).count_ones() <= 15
  F64((below >> 1).count_ones()).mul_add(new_width, low)
}

pub inline fn Pair.middles(self, brackets: Brackets) -> Solution {
  Solution {
    first: brackets.width.mul_add(0.5, brackets.first),
    second: brackets.width.mul_add(0.5, brackets.second),
    clearance: lesser(
      @clearance(@first, brackets.first, brackets.width),
      @clearance(@second, brackets.second, brackets.width),
    ),
  }
}

// The surplus only falls, so the closest calls were at the ends of the last bracket. An end that
// never moved wasn't a decision, and is the answer whenever a gas isn't needed.
inline fn Pair.clearance(self, surplus: Surplus, low: F64, width: F64) -> F64 {
  below = if low == @low { 1.0 } else { surplus.at(low) }
  above = if width.mul_add(1.5, low) >= @high { 1.0 } else { -surplus.at(low + width) }
  lesser(below, above)
}
