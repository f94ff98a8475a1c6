// As a cylinder starts with more gas, each corner's quantity moves only one way.
part of supply

spec fn is_ratio(share: F64) -> Bool { share == 0.0 or 9e-7 <= share.abs() <= 1.1e6 }

proof fn share_is_a_ratio(supply: Supply, gas: Mix, corner: Int) {
  require 0 <= corner < 3

  claim is_ratio(supply.shares(gas)[corner])

  weights_of_corners(supply, corner, gas)
  divisor_converts(supply.whole())
  quotient_is_a_ratio(supply.weight(corner, gas), F64(supply.whole()))
}

proof fn quotient_is_a_ratio(weight: Int, whole: F64) {
  require weight.abs() <= 1_000_000, 1.0 <= whole.abs() <= 1e6

  claim is_ratio(F64(weight) / whole)
}

// Whether a corner's quantity can go from `before` to `after` as the start grows.
spec fn moves(share: F64, before: F64, after: F64) -> Bool {
  share.abs() <= 1.1e6
    and before.abs() <= 1e9
    and after.abs() <= 1e9
    and (if share > 0.0 and before <= 0.0 { after < 0.0 })
    and (if share < 0.0 and before >= 0.0 { after > 0.0 })
    and (if share == 0.0 { after == before })
}

proof fn quantity_moves(have: F64, less: F64, more: F64, want: F64, to_amount: F64) {
  require is_ratio(have), is_ratio(want), 0.7 <= to_amount <= 399.0
  require 0.7 <= less <= 399.0, 0.7 <= more <= 399.0, more >= less + 0.002

  claim moves(have, want * to_amount - have * less, want * to_amount - have * more)

  // Either way, the change is far more than rounding can hide.
  if have > 0.0 { prove have * more - have * less >= 1e-9 }
  if have < 0.0 { prove have * less - have * more >= 1e-9 }
}

pub proof fn larger_start_blocks(
  supply: Supply,
  from: Mix,
  less: F64,
  more: F64,
  to: Mix,
  to_amount: F64,
) {
  require 0.7 <= less <= 399.0,
    0.7 <= more <= 399.0,
    more >= less + 0.002,
    0.7 <= to_amount <= 399.0

  spec before = supply.differences(from, less, to, to_amount)
  spec after = supply.differences(from, more, to, to_amount)
  claim if supply.is_blocked_by(from, before) { supply.is_blocked_by(from, after) }
  claim if supply.can_add(before) { supply.can_add(after) or supply.is_blocked_by(from, after) }

  // If the target's share of a corner is negative, a smaller start never makes up for it.
  claim if supply.shares(to)[1] < 0.0 and before[1] >= 0.0 { after[1] >= 0.0 }

  (have, want) = (supply.shares(from), supply.shares(to))
  prove every corner in 0..3 { is_ratio(have[corner]) and is_ratio(want[corner]) } by {
    share_is_a_ratio(supply, from, corner)
    share_is_a_ratio(supply, to, corner)  // The target's shares go the same way.
  }

  quantity_moves(have[0], less, more, want[0], to_amount)
  quantity_moves(have[1], less, more, want[1], to_amount)
  quantity_moves(have[2], less, more, want[2], to_amount)
  surplus_remains(have[1], less, want[1], to_amount)
}

proof fn surplus_remains(have: F64, amount: F64, want: F64, to_amount: F64) {
  require is_ratio(have), is_ratio(want), 0.7 <= to_amount <= 399.0, 0.7 <= amount <= 399.0

  claim if want < 0.0 and have >= 0.0 { want * to_amount - have * amount < 0.0 }
}
