import random
import ./samples { AnyMix, blend, nitrox_32, random_mixes_in_line, supply_of }

// This is 35% helium, 15% oxygen and 50% air.
const half_air = Mix { helium: 350, oxygen: 255, nitrogen: 395 }

fn can_make(gases: [Mix], wanted: Mix) -> Bool {
  supply = supply_of(gases)
  supply.can_add(supply.shares(wanted))
}

expect Supply.of([mix.helium, mix.oxygen, mix.air]) == standard
expect standard.shares(half_air) == [0.35, 0.15, 0.5]
expect standard.shares(mix.air) == [0.0, 0.0, 1.0]

test "gases that would leave a fill with many answers are rejected" {
  expect Supply.of([]) is none
  expect Supply.of([mix.air, mix.air]) is none
  expect Supply.of([mix.oxygen, nitrox_32, mix.air]) is none
  expect Supply.of([mix.helium, mix.oxygen, mix.nitrogen, mix.air]) is none
}

test "any one gas or two different ones are a supply, in the order given" (
  first: AnyMix,
  second: AnyMix,
) {
  (a, b) = (first.mix(), second.mix())
  expect Supply.of([a]) is some(one) and one.corners[one.spares..] == [a]
  if a != b {
    expect Supply.of([a, b]) is some(two) and two.corners[two.spares..] == [a, b]
  }
}

test "three gases that are only just out of line are allowed" {
  (helium, oxygen) = (each(0, 350), each(0, 210))
  var gases: List<Mix> = [
    blend(helium, oxygen),
    blend(helium + 1, oxygen + 1),
    blend(helium + each(1, 200), oxygen + each(0, 199)),
  ]
  var rng = random.new(each(0..6))
  rng.shuffle(edit gases)
  expect Supply.of(gases) is some(listed) and listed.corners == gases
}

test "three gases in a line are rejected, in any order" (seed: Int) {
  var rng = random.new(seed)
  line = random_mixes_in_line(edit rng)
  expect Supply.of(List.filled_by(3, _ => line[rng.below(line.size)])) is none
}

test "a mix can be made only from gases that surround it" {
  expect can_make([mix.air], mix.air)
  expect can_make([mix.oxygen, mix.air], nitrox_32)
  expect can_make([mix.air, mix.oxygen, mix.helium], half_air)
  expect not can_make([mix.air], nitrox_32)
  expect not can_make([mix.oxygen, mix.air], half_air)
  expect not can_make([mix.oxygen, nitrox_32], mix.air)
  expect not can_make([mix.helium, mix.oxygen, mix.air], mix.nitrogen)
}
