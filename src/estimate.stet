// A quicker way to the answers that Fill.plain_stops gives, for the standard supply.
//
// Its arithmetic is rearranged, so its pressures differ from the plain ones by about 1e-12 bar. The
// answers are still the same, because it gives up whenever a decision is within a margin of going
// the other way. No step branches, so a loop over many fills can be vectorized.
import ./fill { Bar, Contents, Fill, Refusal, atmosphere }
import ./mix { Mix }
import ./model {
  Expansion, Gases, Isotherm, Portion, Series, Temperature, is_covered, rated_temperature,
}
import ./paired { Brackets, Pair, Solution, Surplus, greater, lesser }
import ./solvers { Solver }
import ./supply

part proofs/draft, proofs/estimate, proofs/verdict

// This is in bar for a pressure, and relative for an amount.
const margin = 1e-9

// Mixes are in parts per thousand, pressures in hundredths of a bar, and the temperature in tenths.
pub data Request { current: Gas, target: Gas, rating: F64, temperature: F64 }
pub data Gas { helium: F64, oxygen: F64, pressure: F64 }

pub inline fn Request.of(request: Fill) -> Request {
  Request {
    current: Gas.of(request.current),
    target: Gas.of(request.target),
    rating: F64(request.rating.units),
    temperature: F64(request.temperature.units),
  }
}

inline fn Gas.of(contents: Contents) -> Gas {
  Gas {
    helium: F64(contents.mix.helium),
    oxygen: F64(contents.mix.oxygen),
    pressure: F64(contents.pressure.units),
  }
}

inline fn Gas.absolute(self) -> F64 { @pressure.mul_add(0.01, atmosphere) }
inline fn Gas.z(self, model: Expansion) -> F64 { model.series(@helium, @oxygen).z(@absolute()) }
inline fn Gas.not_helium(self) -> F64 { 1000.0 - @helium }
inline fn Gas.nitrogen(self) -> F64 { @not_helium() - @oxygen }

// 79 times the oxygen that doesn't come with the nitrogen as air. It's a whole number, so it's
// exact.
inline fn Gas.extra_oxygen(self) -> F64 { @oxygen * 100.0 - @not_helium() * 21.0 }

// These are numbers, because a loop that chooses among a variant's cases isn't vectorized.
pub type Verdict = Int where accepted <= it <= too_close
pub const accepted = 0
pub const over_rating_when_warm = 1
pub const needs_bleeding = 2
pub const wrong_gases = 3
pub const too_close = 4

// The equations mean nothing unless the fill is accepted.
pub data Draft { verdict: Verdict, equations: Pair }

// Plans the fill with helium, oxygen and air, and leaves a target above the rating to the caller.
pub inline fn Request.draft(self) -> Draft {
  model = Expansion.at(@temperature)
  ends = @ends(model)
  needs = @needs(ends)
  (first, second) = @stages(ends, needs)
  Draft {
    verdict: @verdict(@headroom(model), needs),
    equations: Pair {
      first: first.surplus(model),
      second: second.surplus(model),
      low: @current.absolute(),
      high: @target.absolute(),
    },
  }
}

// The amounts at the two ends of the fill. To save divisions, each is `scale` times too large.
data Ends { have: F64, want: F64, scale: F64 }

inline fn Request.ends(self, model: Expansion) -> Ends {
  (current_z, target_z) = (@current.z(model), @target.z(model))
  Ends {
    have: @current.absolute() * target_z,
    want: @target.absolute() * current_z,
    scale: current_z * target_z,
  }
}

data Needs { helium: Need, oxygen: Need, air: Need }

inline fn Request.needs(self, ends: Ends) -> Needs {
  Needs {
    helium: Need.of(@target.helium * ends.want, @current.helium, ends.have),
    oxygen: Need.of(@target.extra_oxygen() * ends.want, @current.extra_oxygen(), ends.have),
    air: Need.of(@target.nitrogen() * ends.want, @current.nitrogen(), ends.have),
  }
}

const rated_tenths = F64(rated_temperature.units)

// How much more gas than the target the cylinder holds at its rating, with the divisions multiplied
// out.
inline fn Request.headroom(self, model: Expansion) -> Need {
  rated = Gas { ..@target, pressure: @rating }
  Need.of(
    (@temperature + 2731.5) * (rated.absolute() * @target.z(model)),
    rated_tenths + 2731.5,
    @target.absolute() * rated.z(Expansion.at(rated_tenths)),
  )
}

inline fn Request.verdict(self, headroom: Need, needs: Needs) -> Verdict {
  Needs { helium, oxygen, air } = needs
  is_cold = @temperature < rated_tenths
  if is_cold & headroom.is_close() {
    too_close
  } else if is_cold & (headroom.missing < 0.0) {
    over_rating_when_warm
  } else if @target.pressure < @current.pressure {
    needs_bleeding
  } else if helium.is_close() | oxygen.is_close() | air.is_close() {
    too_close
  } else if lesser(helium.missing, lesser(oxygen.missing, air.missing)) >= 0.0 {
    accepted
  } else if @target.extra_oxygen() >= 0.0 {
    needs_bleeding
  } else if oxygen.missing < 0.0 {
    wrong_gases
  } else {
    // The cylinder's own gas is lean enough, and only a search can tell if less of it would do.
    too_close
  }
}

// What the cylinder holds at a stop, in thousandths, and `scale` times too large.
data Held { helium: F64, oxygen: F64, total: F64 }

// The helium is all in by the first stop.
inline fn Request.held(self, ends: Ends, needs: Needs) -> (Held, Held) {
  helium = needs.helium.wanted
  oxygen = @current.oxygen * ends.have
  total = @current.not_helium().mul_add(ends.have, helium)
  second = Held {
    helium,
    oxygen: needs.oxygen.missing.mul_add(1.0 / 79.0, oxygen),
    total: needs.oxygen.missing.mul_add(1.0 / 79.0, total),
  }

  (Held { helium, oxygen, total }, second)
}

// The mix at a stop in parts per thousand, and its amount in bar.
data Stage { helium: F64, oxygen: F64, amount: F64 }

inline fn Request.stages(self, ends: Ends, needs: Needs) -> (Stage, Stage) {
  (first, second) = @held(ends, needs)

  // One division gives the inverses of the two totals and of the scale.
  totals = first.total * second.total
  inverse = 1000.0 / (totals * ends.scale)
  to_bar = inverse * totals * 1e-6
  (
    first.stage(inverse * ends.scale * second.total, to_bar),
    second.stage(inverse * ends.scale * first.total, to_bar),
  )
}

inline fn Held.stage(self, to_parts: F64, to_bar: F64) -> Stage {
  Stage { helium: @helium * to_parts, oxygen: @oxygen * to_parts, amount: @total * to_bar }
}

inline fn Stage.surplus(self, model: Expansion) -> Surplus {
  Surplus.of(@amount, model.series(@helium, @oxygen))
}

// How much of a gas is wanted in the cylinder, and how much of that has to be added.
data Need { wanted: F64, missing: F64 }

inline fn Need.of(wanted: F64, current_share: F64, current_amount: F64) -> Need {
  Need { wanted, missing: (-current_share).mul_add(current_amount, wanted) }
}

// If none is wanted, nothing cancels, and the sign of what's missing is certain.
inline fn Need.is_close(self) -> Bool { @missing.abs() < @wanted.abs() * margin }

// The first two stops, in whole hundredths of a bar. They mean nothing unless the fill is accepted.
pub data Estimate { verdict: Verdict, first: Int, second: Int }

pub inline fn Estimate.of(verdict: Verdict, found: Solution) -> Estimate {
  exact_first = found.first.mul_add(100.0, atmosphere * -100.0)
  exact_second = found.second.mul_add(100.0, atmosphere * -100.0)
  (first, second) = ((exact_first + 0.5).floor(), (exact_second + 0.5).floor())
  rounded_by = greater((exact_first - first).abs(), (exact_second - second).abs())
  is_clear = (found.clearance > margin) & (rounded_by < 0.5 - 100.0 * margin)
  Estimate {
    verdict: if (verdict == accepted) & (not is_clear) { too_close } else { verdict },
    first: whole(first),
    second: whole(greater(first, second)),
  }
}

// A refused fill's numbers can be anything, and that mustn't stop the fills beside it. No stop is
// ever at either limit.
inline fn whole(hundredths: F64) -> Int { hundredths.to_int_clamped(-1, 40_001) }

pub simd fn for_fill(request: Fill, solver: Solver) -> Estimate {
  proved require request.supply.is_standard
  claim never panics
  claim terminates
  claim result.is_right(request)

  draft = Request.of(request).draft()
  proof draft_is_right(request)
  proof estimates_are_right(request, draft)
  Draft { verdict, equations } = draft
  if verdict != accepted { return Estimate { verdict, first: 0, second: 0 } }

  proof bisected_is_right(request, draft, equations.narrow_brackets())
  Estimate.of(verdict, match solver {
    :newton => equations.newton()
    :bisection => equations.bisection()
  })
}
