// What a refill has to choose, in the operator's terms. `Fill.works` is in rules.stet.
part of refill

spec fn with_start(request: Fill, gas: Mix, pressure: Pressure) -> Fill {
  Fill { ..request, current: Contents { mix: gas, pressure } }
}

// The fill that's left once the operator has prepared the cylinder.
pub spec fn Preparation.start(self, request: Fill) -> Fill {
  match self {
    :as_is => request
    :bleed(to) => with_start(request, request.current.mix, to)
    :flush(gas) => with_start(request, gas, 0)
  }
}

// Whether the current mix works from some pressure between this many hundredths and its own.
spec fn works_from_at_least(request: Fill, bank: Bank, units: Int) -> Bool {
  any pressure: Pressure {
    units <= pressure.units
      and pressure <= request.current.pressure
      and with_start(request, request.current.mix, pressure).works(bank)
  }
}

spec fn may_flush_with(request: Fill, bank: Bank, corner: Int) -> Bool {
  require 0 <= corner < 3

  request.target.pressure >= 20
    and corner >= request.supply.spares
    and with_start(request, request.supply.corners[corner], 0).works(bank)
}

spec fn is_last_flush_gas(request: Fill, bank: Bank, gas: Mix) -> Bool {
  any corner in 0..3 {
    gas == request.supply.corners[corner]
      and may_flush_with(request, bank, corner)
      and every later in corner + 1..3 { not may_flush_with(request, bank, later) }
  }
}

// Whether the cylinder works as it is, after bleeding or after a flush.
pub spec fn can_be_refilled(request: Fill, bank: Bank) -> Bool {
  works_from_at_least(request, bank, 0)
    or any corner in 0..3 { may_flush_with(request, bank, corner) }
}

// Whether this works, and nothing that wastes less gas does.
pub spec fn Preparation.is_least_for(self, request: Fill, bank: Bank) -> Bool {
  @start(request).works(bank) and match self {
    :as_is => true
    :bleed(to) =>
      to < request.current.pressure and not works_from_at_least(request, bank, to.units + 1)
    :flush(gas) =>
      not works_from_at_least(request, bank, 0) and is_last_flush_gas(request, bank, gas)
  }
}

// Whether the plan that wastes the least gas, with no bank's limit, is refused for the heat.
spec fn is_too_hot_to_refill(request: Fill, hot: Temperature?) -> Bool {
  any preparation: Preparation {
    preparation.is_least_for(request, unlimited) and preparation.start(request).is_too_hot(hot)
  }
}

// A bank never changes a bleed that leaves under 0.01 bar to add before the last gas.
pub proof fn bank_leaves_bleed_alone(request: Fill, bank: Bank, to: Pressure) {
  spec start = Preparation.bleed(to).start(request)

  require Preparation.bleed(to).is_least_for(request, unlimited), start.rise_before_last() < 0.0095

  claim Preparation.bleed(to).is_least_for(request, bank)

  if not start.keeps_to_bank(bank) { fill.bank_check_finds_the_excess(start, bank) }
}
