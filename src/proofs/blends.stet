// Three mixes enclose no area just when one of them is a blend of the other two.
part of supply

// The lists that --add allows. This says nothing of areas, so a slip in `area` can't hide in it.
pub spec fn are_allowed(gases: [Mix]) -> Bool {
  match gases {
    [_] => true
    [a, b] => a != b
    [a, b, c] => not (is_blend(a, b, c) or is_blend(b, a, c) or is_blend(c, a, b))
    else => false
  }
}

spec fn is_blend(gas: Mix, a: Mix, b: Mix) -> Bool {
  opaque
  any of_a: Int, of_b: Int { blends_to(gas, a, of_a, b, of_b) }
}

// Whether so many measures of one mix and so many of another make `gas`.
spec fn blends_to(gas: Mix, a: Mix, of_a: Int, b: Mix, of_b: Int) -> Bool {
  of_a >= 0
    and of_b >= 0
    and of_a + of_b > 0
    and of_a * a.helium + of_b * b.helium == (of_a + of_b) * gas.helium
    and of_a * a.oxygen + of_b * b.oxygen == (of_a + of_b) * gas.oxygen
    and of_a * a.nitrogen + of_b * b.nitrogen == (of_a + of_b) * gas.nitrogen
}

proof fn blends_have_no_area(a: Mix, b: Mix, c: Mix) {
  claim (area(a, b, c) == 0) == (is_blend(a, b, c) or is_blend(b, a, c) or is_blend(c, a, b))

  // Any of the three may be the one in the middle.
  blend_is_in_line(a, b, c)
  blend_is_in_line(b, a, c)  // It may be b,
  blend_is_in_line(c, a, b)  // or c.
  if area(a, b, c) == 0 {
    middle_is_a_blend(a, b, c)
    middle_is_a_blend(b, a, c)
    middle_is_a_blend(c, a, b)
  }
}

proof fn blend_is_in_line(gas: Mix, a: Mix, b: Mix) {
  claim if is_blend(gas, a, b) { area(gas, a, b) == 0 }
}

spec fn distance(a: Int, b: Int) -> Int { (a - b).abs() }
spec fn is_between(middle: Int, a: Int, b: Int) -> Bool { min(a, b) <= middle <= max(a, b) }

// Mixes in a line are in the order of their helium, or of their oxygen if that's all the same.
proof fn middle_is_a_blend(gas: Mix, a: Mix, b: Mix) {
  require area(gas, a, b) == 0

  claim if a.helium != b.helium and is_between(gas.helium, a.helium, b.helium) {
    is_blend(gas, a, b)
  }

  claim if a.helium == gas.helium
      and b.helium == gas.helium
      and is_between(gas.oxygen, a.oxygen, b.oxygen) {
    is_blend(gas, a, b)
  }

  if a.helium != b.helium and is_between(gas.helium, a.helium, b.helium) {
    prove blends_to(gas, a, distance(b.helium, gas.helium), b, distance(gas.helium, a.helium))
  } else if gas == a {
    prove blends_to(gas, a, 1, b, 0)
  } else if a.helium == gas.helium
      and b.helium == gas.helium
      and is_between(gas.oxygen, a.oxygen, b.oxygen) {
    prove blends_to(gas, a, distance(b.oxygen, gas.oxygen), b, distance(gas.oxygen, a.oxygen))
  }
}
