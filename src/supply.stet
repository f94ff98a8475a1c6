// The gases that a fill adds, and how any mix splits into them.
//
// A mix is a point in a plane, and three gases are a triangle in it. A gas's share of the mix is a
// ratio of two areas. Those are worked out in integers, so a share of zero is exactly zero.
import ./mix { Mix }
import ./model { Gases }

part proofs/blends, proofs/blocking, proofs/measure, proofs/supply

// There are always three corners. If fewer gases were listed, spare ones come first to make up the
// number, and a fill mustn't use those.
pub type Supply {
  pub readonly corners: [Mix; 3],
  pub readonly spares: SpareCount,
  pub readonly is_standard: Bool,  // Whether it's helium, oxygen and air, in that order.
}
  claim area(@corners[0], @corners[1], @corners[2]) != 0
  claim @is_standard == (@spares == 0 and @corners == [mix.helium, mix.oxygen, mix.air])

type SpareCount = u8 where it <= 2

pub const standard = Supply {
  corners: [mix.helium, mix.oxygen, mix.air],
  spares: 0,
  is_standard: true,
}

// Twice the signed area of a triangle.
fn area(a: Mix, b: Mix, c: Mix) -> Int {
  (b.helium - a.helium) * (c.oxygen - a.oxygen) - (b.oxygen - a.oxygen) * (c.helium - a.helium)
}

// Returns none unless there are one to three gases, and none can be made from the others.
// Otherwise a fill would have many answers.
pub fn Supply.of(gases: [Mix]) -> Supply? {
  claim never panics
  claim (result is not none) == are_allowed(gases)
  claim if result is some(listed) { listed.corners[listed.spares..] == gases }

  proof if gases is [a, b, c] { blends_have_no_area(a, b, c) }
  pure_pairs = [(mix.helium, mix.oxygen), (mix.oxygen, mix.nitrogen), (mix.nitrogen, mix.helium)]
  for (first_spare, second_spare) in pure_pairs {
    corners = match gases {
      [a] => [first_spare, second_spare, a]
      [a, b] => [first_spare, a, b]
      [a, b, c] => [a, b, c]
      else => return none
    }

    if area(corners[0], corners[1], corners[2]) != 0 {
      return Supply { corners, spares: u8(3 - gases.size), is_standard: gases == standard.corners }
    }
  }

  none
}

// Returns the proportions in which the corners make `wanted`. They may be negative.
fn Supply.weights(self, wanted: Mix) -> [Int; 3] {
  claim result[0] + result[1] + result[2] != 0
  claim weighs_up(result, @corners[0].helium, @corners[1].helium, @corners[2].helium, wanted.helium)
  claim weighs_up(result, @corners[0].oxygen, @corners[1].oxygen, @corners[2].oxygen, wanted.oxygen)
  claim weighs_up(
    result,
    @corners[0].nitrogen,
    @corners[1].nitrogen,
    @corners[2].nitrogen,
    wanted.nitrogen,
  )

  [a, b, c] = @corners
  [area(wanted, b, c), area(a, wanted, c), area(a, b, wanted)]
}

// Whether `mean` is the weighted mean of a, b and c.
spec fn weighs_up(weights: [Int; 3], a: Int, b: Int, c: Int, mean: Int) -> Bool {
  weights[0] * a + weights[1] * b + weights[2] * c == (weights[0] + weights[1] + weights[2]) * mean
}

// Whether a mix has none of this corner in it.
pub spec fn Supply.does_without(self, corner: Int, gas: Mix) -> Bool {
  require 0 <= corner < 3

  @weights(gas)[corner] == 0
}

// Returns the fraction of `wanted` that each corner provides.
pub fn Supply.shares(self, wanted: Mix) -> [F64; 3] {
  [a, b, c] = @weights(wanted)
  whole = F64(a + b + c)
  [F64(a) / whole, F64(b) / whole, F64(c) / whole]
}

// Returns how much more of each corner there is in an amount of one mix than in that of another.
pub fn Supply.differences(self, from: Mix, from_amount: F64, to: Mix, to_amount: F64) -> [F64; 3] {
  (have, want) = (@shares(from), @shares(to))
  [
    want[0] * to_amount - have[0] * from_amount,
    want[1] * to_amount - have[1] * from_amount,
    want[2] * to_amount - have[2] * from_amount,
  ]
}

// Returns what the cylinder holds after each corner's amount has been added.
pub fn Supply.after_adding(self, start: Gases, amounts: [F64; 3]) -> [Gases; 3] {
  first = start + Gases.of(@corners[0]) * amounts[0]
  second = first + Gases.of(@corners[1]) * amounts[1]
  [first, second, second + Gases.of(@corners[2]) * amounts[2]]
}

// Whether these quantities of the corners can be added: none is negative, and no spare is used.
pub fn Supply.can_add(self, quantities: [F64; 3]) -> Bool {
  [a, b, c] = quantities
  a >= 0.0 and b >= 0.0 and c >= 0.0 and (@spares < 1 or a == 0.0) and (@spares < 2 or b == 0.0)
}

// Whether these quantities can't be added because the cylinder starts with too much of `current`.
pub fn Supply.is_blocked_by(self, current: Mix, quantities: [F64; 3]) -> Bool {
  ([a, b, c], have) = (quantities, @shares(current))
  is_blocked(have[0], a, @spares >= 1)
    or is_blocked(have[1], b, @spares >= 2)
    or is_blocked(have[2], c, false)
}

// A larger start lowers a corner's quantity if its share is positive, and raises it if negative.
fn is_blocked(share: F64, quantity: F64, is_spare: Bool) -> Bool {
  (share > 0.0 and quantity < 0.0) or (is_spare and share < 0.0 and quantity > 0.0)
}
