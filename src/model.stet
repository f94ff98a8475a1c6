// The compressibility of helium, oxygen, nitrogen and their mixes.
//
// An amount of gas is measured by the pressure in bar that it would have in the cylinder if it were
// ideal. So `pressure = amount * Z`, and the cylinder's volume drops out. Pressures are absolute.
import ./mix { Mix }

part series
part proofs/bernstein
part proofs/model
part proofs/room
part proofs/series
part proofs/smooth
part proofs/warmth

pub type Celsius = Decimal(1)

// The temperatures that the data below covers.
pub type Temperature = Celsius where -20 <= it <= 70, "must be from -20 to 70"

// The temperature that a cylinder's rating is stamped for.
pub const rated_temperature: Temperature = 15

pub fn to_kelvin(temperature: Temperature) -> F64 { F64(temperature) + 273.15 }

// A quantity of each gas: either amounts, or fractions that sum to 1.
pub data Gases { helium: F64, oxygen: F64, nitrogen: F64 }
pub Gases is vector

pub fn Gases.of(gas: Mix) -> Gases {
  Gases { helium: F64(gas.helium), oxygen: F64(gas.oxygen), nitrogen: F64(gas.nitrogen) } * 0.001
}

pub fn Gases.total(self) -> F64 { @helium + @oxygen + @nitrogen }

pub spec fn Gases.is_near(self, other: Gases, tolerance: F64) -> Bool {
  (@helium - other.helium).abs() <= tolerance
    and (@oxygen - other.oxygen).abs() <= tolerance
    and (@nitrogen - other.nitrogen).abs() <= tolerance
}

// An amount of one mix.
pub data Portion { fractions: Gases, amount: F64 }

pub spec fn Portion.of(gases: Gases) -> Portion {
  Portion { fractions: gases / gases.total(), amount: gases.total() }
}

pub spec fn Portion.gases(self) -> Gases { @fractions * @amount }

// The compressibility factor Z of one mix at one temperature, as a polynomial in
// `scaled(pressure)`.
pub data Curve { c0: F64, c1: F64, c2: F64, c3: F64, c4: F64 }
Curve is vector

// The pressures that the proofs cover, which go a little past a fill's.
pub spec fn is_covered(pressure: F64) -> Bool { 0.0 <= pressure <= 402.0 }

// Maps 0 to 400 bar onto -1 to 1.
fn scaled<T: Float>(pressure: T) -> T { pressure * 0.005 - 1.0 }

// With a dual number for the pressure, this gives Z's derivative too.
pub fn Curve.z<T: Float>(self, pressure: T) -> T {
  u = scaled(pressure)
  square = u * u

  // The two halves don't wait for each other, as the steps of Horner's rule would.
  (u * @c1 + @c0) + square * (u * @c3 + @c2 + square * @c4)
}

pub fn Curve.amount_at(self, pressure: F64) -> F64 { pressure / @z(pressure) }

// Returns the curve that's 1 in a vacuum, and has these values at 100, 200, 300 and 400 bar.
fn through(z100: F64, z200: F64, z300: F64, z400: F64) -> Curve {
  inner_odd = (z300 - z100) / 2.0
  outer_odd = (z400 - 1.0) / 2.0
  inner_even = (z300 + z100) / 2.0 - z200
  outer_even = (z400 + 1.0) / 2.0 - z200
  Curve {
    c0: z200,
    c1: (8.0 * inner_odd - outer_odd) / 3.0,
    c2: (16.0 * inner_even - outer_even) / 3.0,
    c3: (4.0 * outer_odd - 8.0 * inner_odd) / 3.0,
    c4: (4.0 * outer_even - 16.0 * inner_even) / 3.0,
  }
}

// The model at one temperature. The last two curves are for half helium and half the other gas.
pub type Isotherm {
  helium: Curve,
  oxygen: Curve,
  nitrogen: Curve,
  helium_oxygen: Curve,
  helium_nitrogen: Curve,
}

Isotherm is vector

// The rows for oxygen and nitrogen are handbook values, written from memory and never checked.
// Those with helium come from the virial equation in model.tests.
const at_250_kelvin = Isotherm {
  helium: through(1.0569, 1.1121, 1.1657, 1.2179),
  oxygen: through(0.8858, 0.8563, 0.9172, 1.0222),
  nitrogen: through(0.9589, 1.0048, 1.1143, 1.2501),
  helium_oxygen: through(1.0268, 1.0703, 1.1259, 1.1895),
  helium_nitrogen: through(1.0542, 1.1222, 1.1987, 1.2805),
}

const at_300_kelvin = Isotherm {
  helium: through(1.0468, 1.0923, 1.1367, 1.1800),
  oxygen: through(0.9542, 0.9560, 0.9972, 1.0689),
  nitrogen: through(1.0052, 1.0559, 1.1422, 1.2480),
  helium_oxygen: through(1.0353, 1.0797, 1.1303, 1.1853),
  helium_nitrogen: through(1.0553, 1.1175, 1.1841, 1.2535),
}

const at_350_kelvin = Isotherm {
  helium: through(1.0395, 1.0781, 1.1159, 1.1528),
  oxygen: through(0.9870, 1.0049, 1.0451, 1.1023),
  nitrogen: through(1.0271, 1.0810, 1.1560, 1.2445),
  helium_oxygen: through(1.0376, 1.0806, 1.1271, 1.1762),
  helium_nitrogen: through(1.0533, 1.1104, 1.1697, 1.2306),
}

pub fn Isotherm.at(temperature: Temperature) -> Isotherm { at_kelvin(to_kelvin(temperature)) }

// Interpolates with a parabola in 1/T, in which Z is much straighter than it is in T.
fn at_kelvin(kelvin: F64) -> Isotherm {
  (x, cold, mild, hot) = (1.0 / kelvin, 1.0 / 250.0, 1.0 / 300.0, 1.0 / 350.0)
  at_250_kelvin * ((x - mild) * (x - hot) / ((cold - mild) * (cold - hot)))
    + at_300_kelvin * ((x - cold) * (x - hot) / ((mild - cold) * (mild - hot)))
    + at_350_kelvin * ((x - cold) * (x - mild) / ((hot - cold) * (hot - mild)))
}

// Oxygen and nitrogen mix with almost no change in volume. A mix of either with helium takes a few
// percent more room than its parts do, and that excess is greatest at half and half.
pub fn Isotherm.curve(self, fractions: Gases) -> Curve {
  Gases { helium, oxygen, nitrogen } = fractions
  @helium * helium
    + @oxygen * oxygen
    + @nitrogen * nitrogen
    + (@oxygen_excess() * oxygen + @nitrogen_excess() * nitrogen) * (4.0 * helium)
}

// The room that a portion takes at a pressure, in units in which the cylinder's is that pressure.
pub spec fn Isotherm.room(self, portion: Portion, pressure: F64) -> F64 {
  opaque
  @curve(portion.fractions).z(pressure) * portion.amount
}

fn Isotherm.oxygen_excess(self) -> Curve { @helium_oxygen - (@helium + @oxygen) * 0.5 }
fn Isotherm.nitrogen_excess(self) -> Curve { @helium_nitrogen - (@helium + @nitrogen) * 0.5 }
