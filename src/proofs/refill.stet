part of refill

// The rules leave no choice of preparation.
proof fn only_one_is_least(request: Fill, bank: Bank, chosen: Preparation) {
  require chosen.is_least_for(request, bank)

  claim every other: Preparation {
    if other.is_least_for(request, bank) { other == chosen }
  }
}
