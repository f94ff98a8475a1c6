// The shares of a mix add up to it, even if the corners are so alike that the shares are huge.
part of supply

// A triangle's area is at most half of the whole plane's.
proof fn area_is_bounded(a: Mix, b: Mix, c: Mix) { claim -1_000_000 <= area(a, b, c) <= 1_000_000 }

// One gas's parts in each corner, and then in the mix that they make.
proof fn shares_make_gas(weights: [Int; 3], parts: [Int; 3], wanted: Int) {
  spec whole = weights[0] + weights[1] + weights[2]

  require weights[0].abs() <= 1_000_000,
    weights[1].abs() <= 1_000_000,
    weights[2].abs() <= 1_000_000
  require 0 <= parts[0] <= 1000, 0 <= parts[1] <= 1000, 0 <= parts[2] <= 1000, 0 <= wanted <= 1000
  require whole != 0,
    whole.abs() <= 1_000_000,
    weighs_up(weights, parts[0], parts[1], parts[2], wanted)

  claim makes_fraction(
    [F64(weights[0]) / F64(whole), F64(weights[1]) / F64(whole), F64(weights[2]) / F64(whole)],
    [F64(parts[0]) * 0.001, F64(parts[1]) * 0.001, F64(parts[2]) * 0.001],
    F64(wanted) * 0.001,
  )

  [a, b, c] = weights
  products_convert(weights, parts, whole, wanted)
  divisor_converts(whole)
  divides_through(
    [F64(a), F64(b), F64(c)],
    F64(whole),
    [F64(parts[0]), F64(parts[1]), F64(parts[2])],
    F64(wanted),
  )
}

proof fn products_convert(weights: [Int; 3], parts: [Int; 3], whole: Int, wanted: Int) {
  require weights[0].abs() <= 1_000_000,
    weights[1].abs() <= 1_000_000,
    weights[2].abs() <= 1_000_000
  require 0 <= parts[0] <= 1000, 0 <= parts[1] <= 1000, 0 <= parts[2] <= 1000, 0 <= wanted <= 1000
  require whole.abs() <= 1_000_000
  require weights[0] * parts[0] + weights[1] * parts[1] + weights[2] * parts[2] == whole * wanted

  claim (
    F64(weights[0]) * F64(parts[0])
      + F64(weights[1]) * F64(parts[1])
      + F64(weights[2]) * F64(parts[2])
      - F64(whole) * F64(wanted)
  ).abs() <= 6e-6

  [a, b, c] = weights
  product_converts(a, parts[0])
  product_converts(b, parts[1])
  product_converts(c, parts[2])
  product_converts(whole, wanted)
  sum_converts(a * parts[0], b * parts[1], c * parts[2], whole * wanted)
  errors_add_up(
    [
      F64(a) * F64(parts[0]),
      F64(b) * F64(parts[1]),
      F64(c) * F64(parts[2]),
      F64(whole) * F64(wanted),
    ],
    [F64(a * parts[0]), F64(b * parts[1]), F64(c * parts[2]), F64(whole * wanted)],
  )
}

spec fn is_product(rounded: F64, exact: F64) -> Bool {
  rounded.abs() <= 1.1e9 and exact.abs() <= 1.1e9 and (rounded - exact).abs() <= 7e-7
}

proof fn errors_add_up(rounded: [F64; 4], exact: [F64; 4]) {
  require is_product(rounded[0], exact[0]), is_product(rounded[1], exact[1])
  require is_product(rounded[2], exact[2]), is_product(rounded[3], exact[3])
  require (exact[0] + exact[1] + exact[2] - exact[3]).abs() <= 1e-6

  claim (rounded[0] + rounded[1] + rounded[2] - rounded[3]).abs() <= 6e-6
}

proof fn product_converts(weight: Int, parts: Int) {
  require weight.abs() <= 1_000_000, 0 <= parts <= 1000

  claim (weight * parts).abs() <= 1_000_000_000
  claim is_product(F64(weight) * F64(parts), F64(weight * parts))
}

proof fn divisor_converts(whole: Int) {
  require whole != 0, whole.abs() <= 1_000_000

  claim 1.0 <= F64(whole).abs() <= 1e6
}

proof fn sum_converts(a: Int, b: Int, c: Int, sum: Int) {
  require a.abs() <= 1_000_000_000, b.abs() <= 1_000_000_000, c.abs() <= 1_000_000_000
  require sum.abs() <= 1_000_000_000, a + b + c == sum

  claim (F64(a) + F64(b) + F64(c) - F64(sum)).abs() <= 1e-6
}

proof fn divides_through(weights: [F64; 3], whole: F64, parts: [F64; 3], wanted: F64) {
  require weights[0].abs() <= 1e6,
    weights[1].abs() <= 1e6,
    weights[2].abs() <= 1e6,
    1.0 <= whole.abs() <= 1e6
  require 0.0 <= parts[0] <= 1e3,
    0.0 <= parts[1] <= 1e3,
    0.0 <= parts[2] <= 1e3,
    0.0 <= wanted <= 1e3
  require (
    weights[0] * parts[0] + weights[1] * parts[1] + weights[2] * parts[2] - whole * wanted
  ).abs() <= 6e-6

  claim makes_fraction(
    [weights[0] / whole, weights[1] / whole, weights[2] / whole],
    [parts[0] * 0.001, parts[1] * 0.001, parts[2] * 0.001],
    wanted * 0.001,
  )
}

// Whether these shares of three fractions add up to the one that's wanted.
spec fn makes_fraction(shares: [F64; 3], fractions: [F64; 3], wanted: F64) -> Bool {
  shares[0].abs() <= 1.1e6
    and shares[1].abs() <= 1.1e6
    and shares[2].abs() <= 1.1e6
    and (
      shares[0] * fractions[0] + shares[1] * fractions[1] + shares[2] * fractions[2] - wanted
    ).abs() <= 1.2e-8
}

pub proof fn shares_make_mix(supply: Supply, wanted: Mix) {
  claim supply.makes(supply.shares(wanted), Gases.of(wanted))

  [a, b, c] = supply.corners
  weights = supply.weights(wanted)
  area_is_bounded(wanted, b, c)
  area_is_bounded(a, wanted, c)
  area_is_bounded(a, b, wanted)
  area_is_bounded(a, b, c)
  shares_make_gas(weights, [a.helium, b.helium, c.helium], wanted.helium)
  shares_make_gas(weights, [a.oxygen, b.oxygen, c.oxygen], wanted.oxygen)
  shares_make_gas(weights, [a.nitrogen, b.nitrogen, c.nitrogen], wanted.nitrogen)
}

spec fn Supply.makes(self, shares: [F64; 3], wanted: Gases) -> Bool {
  (a, b, c) = (Gases.of(@corners[0]), Gases.of(@corners[1]), Gases.of(@corners[2]))
  makes_fraction(shares, [a.helium, b.helium, c.helium], wanted.helium)
    and makes_fraction(shares, [a.oxygen, b.oxygen, c.oxygen], wanted.oxygen)
    and makes_fraction(shares, [a.nitrogen, b.nitrogen, c.nitrogen], wanted.nitrogen)
}

// So adding the difference in each corner's amount turns one mix into another.
pub proof fn differences_add_up(
  supply: Supply,
  from: Mix,
  from_amount: F64,
  to: Mix,
  to_amount: F64,
) {
  require 0.0 <= from_amount <= 400.0, 0.0 <= to_amount <= 400.0

  spec added = supply.differences(from, from_amount, to, to_amount)
  claim added[0].abs() <= 1e9 and added[1].abs() <= 1e9 and added[2].abs() <= 1e9
  claim supply.after_adding(Gases.of(from) * from_amount, added)[2]
    .is_near(Gases.of(to) * to_amount, 1.5e-5)

  shares_make_mix(supply, from)
  shares_make_mix(supply, to)
  (have, want) = (supply.shares(from), supply.shares(to))
  (a, b, c) =
    (Gases.of(supply.corners[0]), Gases.of(supply.corners[1]), Gases.of(supply.corners[2]))
  (start, end) = (Gases.of(from), Gases.of(to))
  gas_adds_up(
    have,
    want,
    [a.helium, b.helium, c.helium],
    start.helium,
    from_amount,
    end.helium,
    to_amount,
  )
  gas_adds_up(
    have,
    want,
    [a.oxygen, b.oxygen, c.oxygen],
    start.oxygen,
    from_amount,
    end.oxygen,
    to_amount,
  )
  gas_adds_up(
    have,
    want,
    [a.nitrogen, b.nitrogen, c.nitrogen],
    start.nitrogen,
    from_amount,
    end.nitrogen,
    to_amount,
  )
}

proof fn gas_adds_up(
  have: [F64; 3],
  want: [F64; 3],
  fractions: [F64; 3],
  from: F64,
  from_amount: F64,
  to: F64,
  to_amount: F64,
) {
  require 0.0 <= fractions[0] <= 1.01, 0.0 <= fractions[1] <= 1.01, 0.0 <= fractions[2] <= 1.01
  require 0.0 <= from <= 1.01,
    0.0 <= to <= 1.01,
    0.0 <= from_amount <= 400.0,
    0.0 <= to_amount <= 400.0
  require makes_fraction(have, fractions, from), makes_fraction(want, fractions, to)

  spec a = want[0] * to_amount - have[0] * from_amount
  spec b = want[1] * to_amount - have[1] * from_amount
  spec c = want[2] * to_amount - have[2] * from_amount
  claim a.abs() <= 1e9 and b.abs() <= 1e9 and c.abs() <= 1e9
  claim (
    from * from_amount + fractions[0] * a + fractions[1] * b + fractions[2] * c - to * to_amount
  ).abs() <= 1.5e-5
}

// Whether a share is a whole number of units. A share of zero is exact.
pub spec fn is_share(share: F64, units: F64, units_in_all: F64) -> Bool {
  (share == 0.0 and units == 0.0)
    or (1.0 <= units.abs() <= 8e4
      and share.abs() <= 2.0
      and (share * units_in_all - units).abs() <= 1e-14 * units.abs())
}

pub proof fn standard_shares(supply: Supply, gas: Mix) {
  require supply.is_standard

  claim is_share(supply.shares(gas)[0], F64(gas.helium), 1000.0)
  claim is_share(supply.shares(gas)[1], F64(79 * gas.oxygen - 21 * gas.nitrogen), 79_000.0)
  claim is_share(supply.shares(gas)[2], F64(gas.nitrogen), 790.0)

  extra_oxygen = 79 * gas.oxygen - 21 * gas.nitrogen
  prove supply.weights(gas) == [790 * gas.helium, 10 * extra_oxygen, 1000 * gas.nitrogen]
  ratios_are_shares(gas.helium, extra_oxygen, gas.nitrogen)
}

proof fn ratios_are_shares(helium: Int, extra_oxygen: Int, nitrogen: Int) {
  require 0 <= helium <= 1000, -21_000 <= extra_oxygen <= 79_000, 0 <= nitrogen <= 1000

  claim is_share(F64(790 * helium) / 790_000.0, F64(helium), 1000.0) by { cases helium == 0 }
  claim is_share(F64(10 * extra_oxygen) / 790_000.0, F64(extra_oxygen), 79_000.0) by {
    cases extra_oxygen == 0, extra_oxygen > 0
  }

  claim is_share(F64(1000 * nitrogen) / 790_000.0, F64(nitrogen), 790.0) by { cases nitrogen == 0 }
}
