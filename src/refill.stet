// Decides what has to be done to a cylinder before it can be filled.
//
// No solver is used here, so both give the same refusal and the same preparation.
import ./fill { Fill, Pressure }

pub type Preparation = as_is | bleed(to: Pressure)

// Returns the fill that's left to do afterward.
pub fn Preparation.leaves(self, request: Fill) -> Fill {
  match self {
    :as_is => request
    :bleed(to) => request.starting_at(to)
  }
}

// Returns the preparation that wastes the least gas, or fails with a Refusal.
pub fn plan(request: Fill) -> Preparation {
  request.check_rating()
  if least_preparation(request) is some(found) { return found }

  _ = request.starting_at(0).plan()
  panic("a fill from 0 bar is refused if no start works")
}

// This leaves the rating to the caller, since it's the same for every start.
fn least_preparation(request: Fill) -> Preparation? {
  if request.can_be_blended() { return :as_is }
  :bleed(try request.highest_lower_start())
}
