// The same model, rearranged so that a curve takes few operations, all of them fused. It rounds
// differently from Isotherm.curve, so its values differ in their last few bits.
part of model

// Z = 1 + a1 p + a2 p^2 + a3 p^3 + a4 p^4, for a pressure p. The terms are fields, since an array
// would keep a loop over many fills from being vectorized.
pub data Series { a1: F64, a2: F64, a3: F64, a4: F64 }

pub inline fn Series.z(self, p: F64) -> F64 {
  @a4.mul_add(p, @a3).mul_add(p, @a2).mul_add(p, @a1).mul_add(p, 1.0)
}

inline fn Series.mul_add(self, factor: F64, plus: Series) -> Series {
  Series {
    a1: @a1.mul_add(factor, plus.a1),
    a2: @a2.mul_add(factor, plus.a2),
    a3: @a3.mul_add(factor, plus.a3),
    a4: @a4.mul_add(factor, plus.a4),
  }
}

// Multiplies out `scaled`, and leaves out the value in a vacuum.
fn Curve.series(self) -> Series {
  Series {
    a1: (@c1 - 2.0 * @c2 + 3.0 * @c3 - 4.0 * @c4) / 200.0,
    a2: (@c2 - 3.0 * @c3 + 6.0 * @c4) / 200.0.powi(2),
    a3: (@c3 - 4.0 * @c4) / 200.0.powi(3),
    a4: @c4 / 200.0.powi(4),
  }
}

// The model at one temperature, as a quadratic in a mix's parts of helium and oxygen.
pub type Expansion {
  nitrogen: Series,
  per_helium: Series,
  per_oxygen: Series,
  per_helium_squared: Series,
  per_helium_oxygen: Series,
}

fn Isotherm.expansion(self) -> Expansion {
  oxygen_excess = @oxygen_excess() * 4.0
  nitrogen_excess = @nitrogen_excess() * 4.0
  Expansion {
    nitrogen: @nitrogen.series(),
    per_helium: ((@helium - @nitrogen + nitrogen_excess) * 1e-3).series(),
    per_oxygen: ((@oxygen - @nitrogen) * 1e-3).series(),
    per_helium_squared: (nitrogen_excess * -1e-6).series(),
    per_helium_oxygen: ((oxygen_excess - nitrogen_excess) * 1e-6).series(),
  }
}

inline fn Expansion.mul_add(self, factor: F64, plus: Expansion) -> Expansion {
  Expansion {
    nitrogen: @nitrogen.mul_add(factor, plus.nitrogen),
    per_helium: @per_helium.mul_add(factor, plus.per_helium),
    per_oxygen: @per_oxygen.mul_add(factor, plus.per_oxygen),
    per_helium_squared: @per_helium_squared.mul_add(factor, plus.per_helium_squared),
    per_helium_oxygen: @per_helium_oxygen.mul_add(factor, plus.per_helium_oxygen),
  }
}

// The three terms of at_kelvin's parabola in 1/T, from its values on either side of 300 K.
const spacing = 1.0 / 250.0 - 1.0 / 300.0
const colder = at_250_kelvin - at_300_kelvin
const warmer = at_kelvin(1.0 / (1.0 / 300.0 - spacing)) - at_300_kelvin
const constant_term = at_300_kelvin.expansion()
const linear_term = ((colder - warmer) / (2.0 * spacing)).expansion()
const square_term = ((colder + warmer) / (2.0 * spacing * spacing)).expansion()

pub inline fn Expansion.at(tenths_celsius: F64) -> Expansion {
  x = 10.0 / (tenths_celsius + 2731.5) - 1.0 / 300.0
  square_term.mul_add(x, linear_term).mul_add(x, constant_term)
}

// The mix is in parts per thousand, which needn't be whole.
pub inline fn Expansion.series(self, helium: F64, oxygen: F64) -> Series {
  per_helium = @per_helium_squared.mul_add(helium, @per_helium_oxygen.mul_add(oxygen, @per_helium))
  per_helium.mul_add(helium, @per_oxygen.mul_add(oxygen, @nitrogen))
}
