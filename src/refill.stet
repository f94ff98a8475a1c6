// Decides what has to be done to a cylinder before it can be filled.
//
// No solver is used here, so both give the same refusal and the same preparation.
import ./fill { Contents, Fill, Pressure }
import ./mix { Mix }

pub type Preparation = as_is | bleed(to: Pressure) | flush(gas: Mix)

// These leave under 0.001 bar of the old gas, so the cylinder is taken to hold only the flush gas.
pub const flush_rounds = 3
pub const flush_pressure: Pressure = 10

const lowest_target_to_flush_for: Pressure = 20

// Returns the fill that's left to do afterward.
pub fn Preparation.leaves(self, request: Fill) -> Fill {
  match self {
    :as_is => request
    :bleed(to) => request.starting_at(to)
    :flush(gas) => Fill { ..request, current: Contents { mix: gas, pressure: 0 } }
  }
}

// Returns the preparation that wastes the least gas, or fails with a Refusal.
pub fn plan(request: Fill) -> Preparation {
  request.check_rating()
  if least_preparation(request) is some(found) { return found }

  _ = request.starting_at(0).plan()
  panic("a fill from 0 bar is refused if no start works")
}

// This leaves the rating to the caller, since it's the same for every start.
fn least_preparation(request: Fill) -> Preparation? {
  if request.can_be_blended() { return :as_is }
  if request.highest_lower_start() is some(lower) { return :bleed(lower) }
  :flush(try flush_gas(request))
}

fn flush_gas(request: Fill) -> Mix? {
  if request.target.pressure < lowest_target_to_flush_for { return none }

  for corner in reverse request.supply.spares..3 {
    gas = request.supply.corners[corner]
    if Preparation.flush(gas).leaves(request).can_be_blended() { return gas }
  }

  none
}
