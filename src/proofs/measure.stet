// Only one choice of amounts turns one mix into another, and Supply.differences finds it.
part of supply

spec fn Supply.whole(self) -> Int {
  opaque

  claim result != 0 and result.abs() <= 1_000_000 by {
    area_is_bounded(@corners[0], @corners[1], @corners[2])
  }

  area(@corners[0], @corners[1], @corners[2])
}

spec fn Supply.weight(self, corner: Int, gas: Mix) -> Int {
  opaque

  require 0 <= corner < 3
  claim result.abs() <= 1_000_000 by {
    area_is_bounded(gas, @corners[1], @corners[2])
    area_is_bounded(@corners[0], gas, @corners[2])
    area_is_bounded(@corners[0], @corners[1], gas)
  }

  @weights(gas)[corner]
}

// A corner's weight in any gases is their dot product with this.
spec fn Supply.normal(self, corner: Int) -> Gases {
  require 0 <= corner < 3

  Gases {
    helium: F64(@weight(corner, mix.helium)),
    oxygen: F64(@weight(corner, mix.oxygen)),
    nitrogen: F64(@weight(corner, mix.nitrogen)),
  }
}

spec fn dot(a: Gases, b: Gases) -> F64 {
  opaque
  a.helium * b.helium + a.oxygen * b.oxygen + a.nitrogen * b.nitrogen
}

spec fn is_under(gases: Gases, limit: F64) -> Bool {
  gases.helium.abs() <= limit and gases.oxygen.abs() <= limit and gases.nitrogen.abs() <= limit
}

spec fn measures(normal: Gases, fractions: Gases, weight: F64) -> Bool {
  is_under(normal, 1e6)
    and is_under(fractions, 1.01)
    and weight.abs() <= 1e6
    and (dot(normal, fractions) - weight).abs() <= 2e-8
}

proof fn weights_are_linear(supply: Supply, corner: Int, gas: Mix) {
  require 0 <= corner < 3

  claim supply.weight(corner, mix.helium) * gas.helium
      + supply.weight(corner, mix.oxygen) * gas.oxygen
      + supply.weight(corner, mix.nitrogen) * gas.nitrogen
    == supply.weight(corner, gas) * 1000
}

proof fn normal_measures(supply: Supply, corner: Int, gas: Mix) {
  require 0 <= corner < 3

  claim measures(supply.normal(corner), Gases.of(gas), F64(supply.weight(corner, gas)))

  pure = [
    supply.weight(corner, mix.helium),
    supply.weight(corner, mix.oxygen),
    supply.weight(corner, mix.nitrogen),
  ]
  weights_are_linear(supply, corner, gas)
  products_convert(pure, [gas.helium, gas.oxygen, gas.nitrogen], supply.weight(corner, gas), 1000)
  scales_to_fractions(
    supply.normal(corner),
    Gases { helium: F64(gas.helium), oxygen: F64(gas.oxygen), nitrogen: F64(gas.nitrogen) },
    F64(supply.weight(corner, gas)),
  )
}

proof fn scales_to_fractions(normal: Gases, parts: Gases, weight: F64) {
  require is_under(normal, 1e6), is_under(parts, 1000.0), weight.abs() <= 1e6
  require (
    normal.helium * parts.helium
      + normal.oxygen * parts.oxygen
      + normal.nitrogen * parts.nitrogen
      - weight * 1000.0
  ).abs() <= 6e-6

  claim measures(normal, parts * 0.001, weight)
}

proof fn weights_of_corners(supply: Supply, corner: Int, from: Mix) {
  require 0 <= corner < 3

  claim every other in 0..3 {
    supply.weight(corner, supply.corners[other]) == if other == corner { supply.whole() } else { 0 }
  }

  claim supply.does_without(corner, from) == (supply.weight(corner, from) == 0)
  claim identical(
    supply.shares(from)[corner],
    F64(supply.weight(corner, from)) / F64(supply.whole()),
  )
}

pub proof fn differences_are_the_only_way(
  supply: Supply,
  from: Mix,
  from_amount: F64,
  to: Mix,
  to_amount: F64,
  added: [F64; 3],
  corner: Int,
) {
  require 0.0 <= from_amount <= 400.0, 0.0 <= to_amount <= 400.0, 0 <= corner < 3
  require 0.0 <= added[0] <= 400.0, 0.0 <= added[1] <= 400.0, 0.0 <= added[2] <= 400.0
  require supply.after_adding(Gases.of(from) * from_amount, added)[2]
    .is_near(Gases.of(to) * to_amount, 1e-10)

  spec difference = supply.differences(from, from_amount, to, to_amount)[corner]
  claim if added[corner] >= 0.001 { difference >= 0.0 }
  claim if supply.does_without(corner, from) and supply.does_without(corner, to) {
    difference == 0.0
  }

  [a, b, c] = supply.corners
  normal_measures(supply, corner, from)
  normal_measures(supply, corner, to)
  normal_measures(supply, corner, a)
  normal_measures(supply, corner, b)
  normal_measures(supply, corner, c)
  weights_of_corners(supply, corner, from)
  weights_of_corners(supply, corner, to)
  divisor_converts(supply.whole())
  (have, want) = (F64(supply.weight(corner, from)), F64(supply.weight(corner, to)))
  own = [
    F64(supply.weight(corner, a)),
    F64(supply.weight(corner, b)),
    F64(supply.weight(corner, c)),
  ]
  weights_balance(
    supply.normal(corner),
    [Gases.of(from), Gases.of(a), Gases.of(b), Gases.of(c), Gases.of(to)],
    [have, own[0], own[1], own[2], want],
    [from_amount, added[0], added[1], added[2], to_amount],
  )
  one_corner_counts(own, added, corner, F64(supply.whole()), have, from_amount, want, to_amount)
  difference_is_near(F64(supply.whole()), added[corner], have, from_amount, want, to_amount)
}

// The five are the first mix, the three corners, and the mix that they add up to.
spec fn balance(weights: [F64; 5], amounts: [F64; 5]) -> F64 {
  opaque
  weights[0] * amounts[0]
    + weights[1] * amounts[1]
    + weights[2] * amounts[2]
    + weights[3] * amounts[3]
    - weights[4] * amounts[4]
}

spec fn are_amounts(amounts: [F64; 5]) -> Bool {
  0.0 <= amounts[0] <= 400.0
    and 0.0 <= amounts[1] <= 400.0
    and 0.0 <= amounts[2] <= 400.0
    and 0.0 <= amounts[3] <= 400.0
    and 0.0 <= amounts[4] <= 400.0
}

proof fn weights_balance(normal: Gases, mixes: [Gases; 5], weights: [F64; 5], amounts: [F64; 5]) {
  spec sum =
    mixes[0] * amounts[0] + mixes[1] * amounts[1] + mixes[2] * amounts[2] + mixes[3] * amounts[3]

  require are_amounts(amounts), sum.is_near(mixes[4] * amounts[4], 1e-10)
  require measures(normal, mixes[0], weights[0]), measures(normal, mixes[1], weights[1])
  require measures(normal, mixes[2], weights[2]), measures(normal, mixes[3], weights[3])
  require measures(normal, mixes[4], weights[4])

  claim balance(weights, amounts).abs() <= 5e-4

  dots = [
    dot(normal, mixes[0]),
    dot(normal, mixes[1]),
    dot(normal, mixes[2]),
    dot(normal, mixes[3]),
    dot(normal, mixes[4]),
  ]
  dot_distributes(normal, mixes, amounts)
  balances_are_near(dots, weights, amounts)
}

proof fn dot_distributes(normal: Gases, mixes: [Gases; 5], amounts: [F64; 5]) {
  require is_under(normal, 1e6),
    are_amounts(amounts),
    is_under(mixes[0], 1.01),
    is_under(mixes[1], 1.01)
  require is_under(mixes[2], 1.01), is_under(mixes[3], 1.01), is_under(mixes[4], 1.01)

  spec rest = mixes[0] * amounts[0]
    + mixes[1] * amounts[1]
    + mixes[2] * amounts[2]
    + mixes[3] * amounts[3]
    - mixes[4] * amounts[4]
  spec dots = [
    dot(normal, mixes[0]),
    dot(normal, mixes[1]),
    dot(normal, mixes[2]),
    dot(normal, mixes[3]),
    dot(normal, mixes[4]),
  ]
  claim (dot(normal, rest) - balance(dots, amounts)).abs() <= 8e-5
}

proof fn balances_are_near(dots: [F64; 5], weights: [F64; 5], amounts: [F64; 5]) {
  require are_amounts(amounts), balance(dots, amounts).abs() <= 4e-4
  require every i in 0..5 {
    weights[i].abs() <= 1e6 and (dots[i] - weights[i]).abs() <= 2e-8
  }

  claim balance(weights, amounts).abs() <= 5e-4

  unfold balance(dots, amounts)
  unfold balance(weights, amounts)
}

proof fn one_corner_counts(
  own: [F64; 3],
  added: [F64; 3],
  corner: Int,
  whole: F64,
  have: F64,
  from_amount: F64,
  want: F64,
  to_amount: F64,
) {
  spec weights = [have, own[0], own[1], own[2], want]
  spec amounts = [from_amount, added[0], added[1], added[2], to_amount]

  require 0 <= corner < 3,
    are_amounts(amounts),
    whole.abs() <= 1e6,
    have.abs() <= 1e6,
    want.abs() <= 1e6
  require every other in 0..3 {
    own[other] == if other == corner { whole } else { 0.0 }
  }

  require balance(weights, amounts).abs() <= 5e-4

  claim (have * from_amount + whole * added[corner] - want * to_amount).abs() <= 6e-4 by {
    cases corner
  }

  unfold balance(weights, amounts)
}

proof fn difference_is_near(
  whole: F64,
  added: F64,
  have: F64,
  from_amount: F64,
  want: F64,
  to_amount: F64,
) {
  require 1.0 <= whole.abs() <= 1e6, have.abs() <= 1e6, want.abs() <= 1e6
  require 0.0 <= added <= 400.0, 0.0 <= from_amount <= 400.0, 0.0 <= to_amount <= 400.0
  require (have * from_amount + whole * added - want * to_amount).abs() <= 6e-4

  spec difference = want / whole * to_amount - have / whole * from_amount
  claim if added >= 0.001 { difference >= 0.0 }
  claim if have == 0.0 and want == 0.0 { difference == 0.0 }
}
