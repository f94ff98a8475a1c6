// Random inputs that several modules' tests share.
import random
import ./fill { Bar, Contents, Fill }
import ./mix { Mix }
import ./model { Celsius }
import ./supply

pub fn random_mix(edit rng: random.Rng) -> Mix {
  if rng.below(4) == 0 {
    return [mix.helium, mix.oxygen, mix.nitrogen, mix.air][rng.below(4)]
  }

  (a, b) = (rng.below(1001), rng.below(1001))
  Mix { helium: min(a, b), oxygen: (a - b).abs(), nitrogen: 1000 - max(a, b) }
}

pub fn random_standard_fill(edit rng: random.Rng) -> Fill {
  (wanted, end) = (random_mix(edit rng), rng.below(40_001))
  left_over = if rng.below(3) == 0 { wanted } else { random_mix(edit rng) }
  start = [0, rng.below(end / 4 + 1), rng.below(40_001), max(end - rng.below(3), 0)][rng.below(4)]
  Fill {
    current: Contents { mix: left_over, pressure: Bar.units(start) },
    target: Contents { mix: wanted, pressure: Bar.units(end) },
    rating: if rng.below(20) == 0 { 232 } else { 400 },
    temperature: Celsius.units(rng.below(901) - 200),
    supply: supply.standard,
  }
}
