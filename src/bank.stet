// What the bank's pressure means for a refill's start. It limits every gas but the last.
part of fill

// A rise of exactly 0.01 bar is more than this, however floats round it.
const under_a_hundredth = 0.009_999_999

// Whether the gases make the target from what's in the cylinder, with none but the last added above
// the bank's pressure, unless they come to under 0.01 bar. That takes no solver, so it doesn't
// depend on how a stop is rounded.
pub fn Fill.can_fill_under_bank(self, bank: Pressure, isotherm: Isotherm) -> Bool {
  proved require identical(isotherm, Isotherm.at(@temperature)), @allows_target(@target.pressure)
  claim never panics
  claim result == @works(bank)

  proof bank_check_is_the_rule(self, bank)
  amounts = @amounts_from(@current.pressure, isotherm)
  if not @supply.can_add(amounts) { return false }

  // This also settles a stop that's exactly at both, which floats could put on either side.
  if @target.pressure <= bank { return true }

  [after_first, after_second, _] = @stages(amounts, isotherm)
  bank_reaches_both = bank_can_add(amounts[0], after_first, bank, isotherm)
    and bank_can_add(amounts[1], after_second, bank, isotherm)
  bank_reaches_both or @barely_moves_gauge(after_second, isotherm)
}

// Whether none of a gas is needed, or it leaves the cylinder within the bank's pressure.
fn bank_can_add(amount: F64, after: Gases, bank: Pressure, isotherm: Isotherm) -> Bool {
  amount == 0.0 or fits_at(after, absolute(bank), isotherm)
}

// Whether the gauge has risen by under 0.01 bar once the cylinder holds these gases.
fn Fill.barely_moves_gauge(self, after: Gases, isotherm: Isotherm) -> Bool {
  fits_at(after, absolute(@current.pressure) + under_a_hundredth, isotherm)
}

// Returns the stops to give for a start that works. If one before the last is above the bank, then
// those gases come to under 0.01 bar, and they're left out.
pub fn Fill.kept_to_bank(self, stops: [Bar; 3], bank: Pressure) -> [Bar; 3] {
  proved require @works(bank), @is_answered_by(stops)
  claim @is_within_reach(result, bank)
  claim identical(result, stops) or @skips_to_last_gas(result, bank)

  proof only_a_trace_passes_the_bank(self, stops, bank)
  if stops[1] <= bank { stops } else { [@current.pressure, @current.pressure, stops[2]] }
}
