// A quicker way to the answers that Fill.plain_stops gives, for the standard supply.
//
// Its arithmetic is rearranged, so its pressures differ from the plain ones by about 1e-12 bar. The
// answers are still the same, because it gives up whenever a decision is within a margin of going
// the other way. No step branches, so a loop over many fills can be vectorized.
import ./fill { Contents, Fill, atmosphere }
import ./model { Expansion }
import ./paired { Pair, Solution, Surplus, greater, lesser }
import ./solvers { Solver }

// This is in bar for a pressure, and relative for an amount.
const margin = 1e-9

// Mixes are in parts per thousand, pressures in hundredths of a bar, and the temperature in tenths.
pub data Request { current: Gas, target: Gas, temperature: F64 }
pub data Gas { helium: F64, oxygen: F64, pressure: F64 }

pub inline fn Request.of(request: Fill) -> Request {
  Request {
    current: Gas.of(request.current),
    target: Gas.of(request.target),
    temperature: F64(request.temperature.units),
  }
}

inline fn Gas.of(contents: Contents) -> Gas {
  Gas {
    helium: F64(contents.mix.helium),
    oxygen: F64(contents.mix.oxygen),
    pressure: F64(contents.pressure.units),
  }
}

inline fn Gas.absolute(self) -> F64 { @pressure.mul_add(0.01, atmosphere) }
inline fn Gas.z(self, model: Expansion) -> F64 { model.series(@helium, @oxygen).z(@absolute()) }
inline fn Gas.not_helium(self) -> F64 { 1000.0 - @helium }
inline fn Gas.nitrogen(self) -> F64 { @not_helium() - @oxygen }

// 79 times the oxygen that doesn't come with the nitrogen as air. It's a whole number, so it's
// exact.
inline fn Gas.extra_oxygen(self) -> F64 { @oxygen.mul_add(100.0, @not_helium() * -21.0) }

// These are numbers, because a loop that chooses among a variant's cases isn't vectorized.
pub type Verdict = Int where accepted <= it <= too_close
pub const accepted = 0
pub const needs_bleeding = 1
pub const wrong_gases = 2
pub const too_close = 3

// The equations mean nothing unless the fill is accepted.
pub data Draft { verdict: Verdict, equations: Pair }

// Plans the fill with helium, oxygen and air, and leaves its rating to the caller.
pub inline fn Request.draft(self) -> Draft {
  Request { current, target, temperature } = self
  model = Expansion.at(temperature)
  (current_z, target_z) = (current.z(model), target.z(model))

  // To save divisions, each amount below is `scale` times too large.
  scale = current_z * target_z
  have = current.absolute() * target_z
  want = target.absolute() * current_z
  helium = Need.of(target.helium * want, current.helium, have)
  oxygen = Need.of(target.extra_oxygen() * want, current.extra_oxygen(), have)
  air = Need.of(target.nitrogen() * want, current.nitrogen(), have)

  // These are in thousandths as well. The helium is all in by the first stop.
  first_oxygen = current.oxygen * have
  first_total = current.not_helium().mul_add(have, helium.wanted)
  second_oxygen = oxygen.missing.mul_add(1.0 / 79.0, first_oxygen)
  second_total = oxygen.missing.mul_add(1.0 / 79.0, first_total)

  // One division gives the inverses of the two totals and of the scale.
  totals = first_total * second_total
  inverse = 1000.0 / (totals * scale)
  to_bar = inverse * totals * 1e-6
  to_first_parts = inverse * scale * second_total
  to_second_parts = inverse * scale * first_total
  first = model.series(helium.wanted * to_first_parts, first_oxygen * to_first_parts)
  second = model.series(helium.wanted * to_second_parts, second_oxygen * to_second_parts)

  Draft {
    verdict: if target.pressure < current.pressure {
      needs_bleeding
    } else if helium.is_close() | oxygen.is_close() | air.is_close() {
      too_close
    } else if lesser(helium.missing, lesser(oxygen.missing, air.missing)) >= 0.0 {
      accepted
    } else if target.extra_oxygen() >= 0.0 {
      needs_bleeding
    } else {
      wrong_gases
    },
    equations: Pair {
      first: Surplus.of(first_total * to_bar, first),
      second: Surplus.of(second_total * to_bar, second),
      low: current.absolute(),
      high: target.absolute(),
    },
  }
}

// How much of one of the supply's gases the target holds, and how much of that has to be added.
data Need { wanted: F64, missing: F64 }

inline fn Need.of(wanted: F64, current_share: F64, current_amount: F64) -> Need {
  Need { wanted, missing: (-current_share).mul_add(current_amount, wanted) }
}

// If none is wanted, nothing cancels, and the sign of what's missing is certain.
inline fn Need.is_close(self) -> Bool { @missing.abs() < @wanted.abs() * margin }

// The first two stops, in whole hundredths of a bar. They mean nothing unless the fill is accepted.
pub data Estimate { verdict: Verdict, first: Int, second: Int }

pub inline fn Estimate.of(verdict: Verdict, found: Solution) -> Estimate {
  exact_first = found.first.mul_add(100.0, atmosphere * -100.0)
  exact_second = found.second.mul_add(100.0, atmosphere * -100.0)
  (first, second) = (exact_first.round_half_even(), exact_second.round_half_even())
  rounded_by = greater((exact_first - first).abs(), (exact_second - second).abs())
  is_clear = (found.clearance > margin) & (rounded_by < 0.5 - 100.0 * margin)
  Estimate {
    verdict: if (verdict == accepted) & (not is_clear) { too_close } else { verdict },
    first: whole(first),
    second: whole(greater(first, second)),
  }
}

// A refused fill's numbers can be anything, and that mustn't stop the fills beside it. No stop is
// ever at either limit.
inline fn whole(hundredths: F64) -> Int { hundredths.to_int_clamped(-1, 40_001) }

pub simd fn for_fill(request: Fill, solver: Solver) -> Estimate {
  Draft { verdict, equations } = Request.of(request).draft()
  if verdict != accepted { return Estimate { verdict, first: 0, second: 0 } }

  Estimate.of(verdict, match solver {
    :newton => equations.newton()
    :bisection => equations.bisection()
  })
}
