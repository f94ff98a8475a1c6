// Decides what has to be done to a cylinder before it can be filled.
//
// The choice of solver plays no part here, so both give the same refusal and the same preparation.
import ./fill { Bar, Contents, Fill, Pressure, Refusal }
import ./mix { Mix }
import ./model { Gases, Isotherm, Temperature }
import ./solvers { Solver }

part refill_rules, proofs/refill

// The highest pressure at which any gas but the last can be added.
pub type Bank = Bar where 20 <= it <= 400, "must be from 20 to 400"

// No target is above this, so it's the same as having no limit.
pub const unlimited: Bank = 400

// There would be a plan if the bank had no limit.
pub data LowBank {}

pub type Preparation = as_is | bleed(to: Pressure) | flush(gas: Mix)

// These leave under 0.001 bar of the old gas, so the cylinder is taken to hold only the flush gas.
pub const flush_rounds = 3
pub const flush_pressure: Pressure = 10

const lowest_target_to_flush_for: Pressure = 20

// Returns the fill that's left to do afterward.
pub fn Preparation.leaves(self, request: Fill) -> Fill {
  claim result == @start(request)

  match self {
    :as_is => request
    :bleed(to) => request.starting_at(to)
    :flush(gas) => Fill { ..request, current: Contents { mix: gas, pressure: 0 } }
  }
}

// Returns the preparation that wastes the least gas, or fails with a Refusal or a LowBank.
// It isn't told of --hot, which must never cost a bleed or a flush.
pub fn choose_preparation(request: Fill, bank: Bank) -> Preparation {
  claim never panics
  claim terminates
  claim succeeds == can_be_refilled(request, bank)
  claim if succeeds { result.is_least_for(request, bank) }
  claim (fails LowBank)
    == (not can_be_refilled(request, bank) and can_be_refilled(request, unlimited))
  claim if request.refusal() is some(reason) and reason is :over_rating | :over_rating_when_warm {
    fails Refusal(given) and given == reason
  }

  claim if not can_be_refilled(request, unlimited) {
    request.starting_at(0).refusal() is some(reason) and fails Refusal(given) and given == reason
  }

  request.check_rating()
  if least_preparation(request, bank) is some(found) { return found }
  if least_preparation(request, unlimited) is not none { fail LowBank {} }

  prove request.starting_at(0).refusal() is not none by {
    fill.highest_bank_is_no_limit(with_start(request, request.current.mix, 0))
  }

  // No start works, so this always fails, with the Refusal that `fill` would give from 0 bar.
  _ = request.starting_at(0).plan()
  panic("a fill from 0 bar is refused if no start works")
}

// Whether `refill` would print steps for these options, with no --bank, and not refuse them.
pub fn gives_steps(request: Fill, hot: Temperature?, solver: Solver) -> Bool {
  proved require request.temperature <= (hot else request.temperature)
  claim never panics
  claim result == (can_be_refilled(request, unlimited) and not is_too_hot_to_refill(request, hot))

  preparation = choose_preparation(request, unlimited) catch _ { return false }
  proof only_one_is_least(request, unlimited, preparation)
  _ = preparation.leaves(request).last_stop(hot, solver) catch _ { return false }
  true
}

// This leaves check_rating to the caller, since it's the same for every start.
fn least_preparation(request: Fill, bank: Bank) -> Preparation? {
  proved require request.allows_target(request.target.pressure)
  claim never panics
  claim (result is not none) == can_be_refilled(request, bank)
  claim if result is some(found) { found.is_least_for(request, bank) }

  isotherm = Isotherm.at(request.temperature)
  if request.can_fill_under_bank(bank, isotherm) { return :as_is }
  if bleeding_stop(request, bank, isotherm) is some(lower) { return :bleed(lower) }
  :flush(try flush_gas(request, bank, isotherm))
}

// Bleeding lowers the stops of some fills and raises those of others, so this tries each pressure.
// Unless the bank is in the way, the first one works.
fn bleeding_stop(request: Fill, bank: Bank, isotherm: Isotherm) -> Pressure? {
  proved require request.allows_target(request.target.pressure), not request.works(bank)
  proved require identical(isotherm, Isotherm.at(request.temperature))
  claim never panics
  claim if result is some(to) {
    Preparation.bleed(to).is_least_for(request, bank)
  } else {
    not works_from_at_least(request, bank, 0)
  }

  highest = try request.highest_lower_start()
  for units in reverse 0..highest.units + 1 {
    invariant not works_from_at_least(request, bank, units)

    lower: Pressure = Bar.units(units)
    if request.starting_at(lower).can_fill_under_bank(bank, isotherm) { return lower }
  }

  none
}

fn flush_gas(request: Fill, bank: Bank, isotherm: Isotherm) -> Mix? {
  proved require request.allows_target(request.target.pressure)
  proved require identical(isotherm, Isotherm.at(request.temperature))
  claim never panics
  claim if result is some(gas) {
    is_last_flush_gas(request, bank, gas)
  } else {
    every corner in 0..3 { not may_flush_with(request, bank, corner) }
  }

  if request.target.pressure < lowest_target_to_flush_for { return none }

  for corner in reverse request.supply.spares..3 {
    invariant every later in corner..3 { not may_flush_with(request, bank, later) }

    gas = request.supply.corners[corner]
    if Preparation.flush(gas).leaves(request).can_fill_under_bank(bank, isotherm) { return gas }
  }

  none
}

// Returns the mix that the amounts meant for a cylinder flushed with `gas` would give in one that
// was only bled to 0 bar. That's the target, with the old mix in place of the flush gas.
pub fn mix_without_flush(request: Fill, gas: Mix) -> Mix {
  (isotherm, wanted) = (Isotherm.at(request.temperature), request.target.mix)
  kept = request.starting_at(0).current.amount(isotherm)
  replaced = Contents { mix: gas, pressure: 0 }.amount(isotherm)
  total = request.target.amount(isotherm) - replaced + kept

  // Parts that are equally far from the target get exactly the same shift, so a tie stays a tie.
  surplus = parts_over(request.current.mix, wanted) * kept - parts_over(gas, wanted) * replaced
  shifted(wanted, surplus / total)
}

fn parts_over(gas: Mix, other: Mix) -> Gases {
  Gases {
    helium: F64(Int(gas.helium) - other.helium),
    oxygen: F64(Int(gas.oxygen) - other.oxygen),
    nitrogen: F64(Int(gas.nitrogen) - other.nitrogen),
  }
}

// Rounds each part down, and gives the missing thousandths to the largest remainders.
fn shifted(gas: Mix, by_parts: Gases) -> Mix {
  exact = [by_parts.oxygen, by_parts.helium, by_parts.nitrogen]  // Ties go in this order.
  var whole = exact.map(parts => parts.floor().to_int() else panic("a shift is finite"))
  largest_first = [0, 1, 2].sorted_by(at => exact[at].floor() - exact[at])
  missing = -whole.sum()
  for at in largest_first[..missing] { whole[at] += 1 }

  mix.from_parts(gas.helium + whole[1], gas.oxygen + whole[0], gas.nitrogen + whole[2])
    else panic("the parts make a whole")
}
