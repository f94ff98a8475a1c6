// Inputs that several modules' tests share.
import random
import ./fill { Bar, Contents, Fill, Pressure }
import ./mix { Mix, Parts }
import ./model { Celsius, Temperature }
import ./supply { Supply }

pub const nitrox_32 = Mix { helium: 0, oxygen: 320, nitrogen: 680 }
pub const trimix_21_35 = Mix { helium: 350, oxygen: 210, nitrogen: 440 }
pub const heliox_10 = Mix { helium: 900, oxygen: 100, nitrogen: 0 }

// The rest is nitrogen.
pub fn blend(helium: Int, oxygen: Int) -> Mix {
  mix.from_parts(helium, oxygen, 1000 - helium - oxygen) else panic("the parts fit in a whole")
}

pub fn supply_of(gases: [Mix]) -> Supply {
  Supply.of(gases) else panic("the gases are independent")
}

pub fn fill_of(
  from: Mix,
  start: Pressure,
  to: Mix,
  end: Pressure,
  rating: Pressure = 232,
  temperature: Temperature = 20,
  gases: [Mix] = [mix.helium, mix.oxygen, mix.air],
) -> Fill {
  Fill {
    current: Contents { mix: from, pressure: start },
    target: Contents { mix: to, pressure: end },
    rating,
    temperature,
    supply: supply_of(gases),
  }
}

// Three generated parts seldom sum to 1000, so a test asks for two places to cut the whole.
pub data AnyMix { a: Parts, b: Parts }
pub data AnyContents { gas: AnyMix, pressure: Pressure }

pub fn AnyMix.mix(self) -> Mix { blend(min(@a, @b), max(@a, @b) - min(@a, @b)) }
pub fn AnyContents.contents(self) -> Contents { Contents { mix: @gas.mix(), pressure: @pressure } }

pub fn pick(edit rng: random.Rng, choices: [Str]) -> Text { choices[rng.below(choices.size)] }

pub fn random_mix(edit rng: random.Rng) -> Mix {
  if rng.below(4) == 0 {
    return [mix.helium, mix.oxygen, mix.nitrogen, mix.air][rng.below(4)]
  }

  AnyMix { a: u16(rng.below(1001)), b: u16(rng.below(1001)) }.mix()
}

// Returns up to four evenly spaced mixes. Those in the middle are exact blends of those around
// them.
pub fn random_mixes_in_line(edit rng: random.Rng) -> List<Mix> {
  (from, toward) = (random_mix(edit rng), random_mix(edit rng))
  helium_step = (Int(toward.helium) - from.helium) / 3
  oxygen_step = (Int(toward.oxygen) - from.oxygen) / 3
  [0, 1, 2, 3].filter_map(steps => {
    (helium, oxygen) = (from.helium + steps * helium_step, from.oxygen + steps * oxygen_step)
    mix.from_parts(helium, oxygen, 1000 - helium - oxygen)
  })
}

pub fn random_standard_fill(edit rng: random.Rng) -> Fill {
  (wanted, end) = (random_mix(edit rng), rng.below(40_001))
  left_over = if rng.below(3) == 0 { wanted } else { random_mix(edit rng) }
  start = [0, rng.below(end / 4 + 1), rng.below(40_001), max(end - rng.below(3), 0)][rng.below(4)]
  Fill {
    current: Contents { mix: left_over, pressure: Bar.units(start) },
    target: Contents { mix: wanted, pressure: Bar.units(end) },
    rating: if rng.below(20) == 0 { 232 } else { 400 },
    temperature: Celsius.units(rng.below(901) - 200),
    supply: supply.standard,
  }
}

// Returns a job as a station might meet it, with a target that's near the rating.
pub fn random_job(edit rng: random.Rng) -> Fill {
  usual = [mix.air, mix.nitrogen, nitrox_32, trimix_21_35, blend(250, 210), heliox_10]
  var gases = [mix.helium, mix.oxygen, mix.air]
  if rng.below(3) == 0 { rng.shuffle(edit gases) }

  rating = 4000 + rng.below(26_001)
  end = rating - rng.below(rating / 10)
  start = [rng.below(rating + 1), end - rng.below(2000)][rng.below(2)]
  wanted = usual[rng.below(usual.size)]
  left_over = if rng.below(4) == 0 { wanted } else { usual[rng.below(usual.size)] }
  Fill {
    current: Contents { mix: left_over, pressure: Bar.units(start) },
    target: Contents { mix: wanted, pressure: Bar.units(end) },
    rating: Bar.units(rating),
    temperature: Celsius.units(rng.below(401) - 50),
    supply: supply_of(gases),
  }
}

// Returns this temperature or a higher one, which is often barely higher.
pub fn random_hot(edit rng: random.Rng, cool: Temperature) -> Temperature {
  most = [min(2, 700 - cool.units), 700 - cool.units, 700 - cool.units][rng.below(3)]
  Celsius.units(cool.units + rng.below(most + 1))
}
