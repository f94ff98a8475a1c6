import extra/dual
import ./samples { blend }

fn z(gas: Mix, kelvin: F64, pressure: F64) -> F64 {
  at_kelvin(kelvin).curve(Gases.of(gas)).z(pressure)
}

// Every mix whose parts are multiples of 50.
fn coarse_mixes() -> List<Mix> {
  var mixes = List<Mix>()
  for helium in 0..=1000 by 50 {
    for oxygen in 0..=1000 - helium by 50 { mixes.push(blend(helium, oxygen)) }
  }

  mixes
}

test "a curve goes through its data" {
  curve = through(0.9, 0.8, 1.1, 1.3)
  for (pressure, expected) in [(0.0, 1.0), (100.0, 0.9), (200.0, 0.8), (300.0, 1.1), (400.0, 1.3)] {
    expect curve.z(pressure).is_near(expected, 1e-12)
  }
}

test "it's within 0.3% of handbook values that aren't in its data" {
  (gas, kelvin, pressure, expected) = each(
    (mix.air, 250.0, 200.0, 0.9713),
    (mix.air, 300.0, 150.0, 1.0074),
    (mix.air, 300.0, 250.0, 1.0669),
    (mix.air, 300.0, 400.0, 1.2073),
    (mix.air, 350.0, 300.0, 1.1303),
    (mix.oxygen, 250.0, 60.0, 0.9237),
    (mix.oxygen, 300.0, 40.0, 0.9771),
    (mix.nitrogen, 300.0, 60.0, 0.9973),
    (mix.nitrogen, 273.15, 101.325, 0.9846),
    (mix.nitrogen, 273.15, 202.65, 1.0365),
    (mix.nitrogen, 273.15, 303.975, 1.1335),
  )
  expect (z(gas, kelvin, pressure) / expected).is_near(1.0, 0.003)
}

expect Isotherm.at(0).curve(Gases.of(mix.nitrogen)).z(202.65).is_near(1.0365, 0.003)

// The virial equation Z = 1 + B d + C d^2 + E d^4, for a density d in mol/L. Each array has helium,
// oxygen and nitrogen. B is in cm^3/mol, and C and E are in millionths. For oxygen and nitrogen,
// C and E were fitted to the handbook values.
data Virial {
  kelvin: F64,
  b: [F64; 3],
  b_helium_oxygen: F64,
  b_helium_nitrogen: F64,
  c: [F64; 3],
  e: [F64; 3],
}

const cold = Virial {
  kelvin: 250.0,
  b: [11.98, -27.9, -16.3],
  b_helium_oxygen: 15.0,
  b_helium_nitrogen: 20.9,
  c: [112.0, 1219.0, 1527.0],
  e: [0.01, 0.91, 2.48],
}

const mild = Virial {
  kelvin: 300.0,
  b: [11.81, -15.5, -4.6],
  b_helium_oxygen: 16.7,
  b_helium_nitrogen: 21.6,
  c: [104.0, 1147.0, 1428.0],
  e: [0.01, 0.85, 2.62],
}

const hot = Virial {
  kelvin: 350.0,
  b: [11.63, -7.1, 3.4],
  b_helium_oxygen: 17.7,
  b_helium_nitrogen: 22.0,
  c: [98.0, 1099.0, 1361.0],
  e: [0.01, 0.83, 2.75],
}

fn Virial.z(self, gas: Mix, pressure: F64) -> F64 {
  Gases { helium, oxygen, nitrogen } = Gases.of(gas)
  b = helium * helium * @b[0]
    + (oxygen + nitrogen) * (oxygen * @b[1] + nitrogen * @b[2])
    + 2.0 * helium * (oxygen * @b_helium_oxygen + nitrogen * @b_helium_nitrogen)
  c = (helium * @c[0].cbrt() + oxygen * @c[1].cbrt() + nitrogen * @c[2].cbrt()).powi(3)
  e = (helium * @e[0].pow(0.2) + oxygen * @e[1].pow(0.2) + nitrogen * @e[2].pow(0.2)).powi(5)

  ideal_density = pressure / (0.0831446 * @kelvin)
  var factor = 1.0
  for _ in 0..60 {
    d = ideal_density / factor
    factor = (factor + 1.0 + b * d * 1e-3 + (c * d * d + e * d.powi(4)) * 1e-6) / 2.0
  }

  factor
}

test "the rows with helium are the virial equation's" {
  virial = each(cold, mild, hot)
  gas = each(
    mix.helium,
    Mix { helium: 500, oxygen: 500, nitrogen: 0 },
    Mix { helium: 500, oxygen: 0, nitrogen: 500 },
  )
  for pressure in [100.0, 200.0, 300.0, 400.0] {
    expect z(gas, virial.kelvin, pressure).is_near(virial.z(gas, pressure), 0.00006)
  }
}

test "every mix is near the virial equation, which mixes gases by other rules" {
  (virial, tolerance) = each((cold, 0.013), (mild, 0.006), (hot, 0.004))
  for gas in coarse_mixes() {
    for bar in 40..=400 by 40 {
      expect (z(gas, virial.kelvin, F64(bar)) / virial.z(gas, F64(bar))).is_near(1.0, tolerance)
    }
  }
}

// The stops of a fill rise only because of this.
test "at any pressure, more of any gas takes more room" {
  isotherm = Isotherm.at(each(-20, 20, 70))
  added = Gases.of(each(mix.helium, mix.oxygen, mix.nitrogen)) * 0.01
  for gas in coarse_mixes() {
    before = isotherm.curve(Gases.of(gas))
    after = isotherm.curve((Gases.of(gas) + added) / 1.01)
    for bar in 1..=401 by 20 { expect 1.01 * after.z(F64(bar)) > before.z(F64(bar)) + 0.005 }
  }
}

test "a dual number gives the slope of Z" {
  curve = Isotherm.at(20).curve(Gases.of(mix.air))
  pressure = each(1.0, 120.0, 400.0)
  slope = (curve.z(pressure + 0.01) - curve.z(pressure - 0.01)) / 0.02
  expect dual.derivative(p => curve.z(p), pressure).is_near(slope, 1e-9)
}

test "a series gives the same Z as a curve, apart from rounding" {
  for tenths in -200..=700 by 45 {
    isotherm = Isotherm.at(Celsius.units(tenths))
    expansion = Expansion.at(F64(tenths))
    for gas in coarse_mixes() {
      curve = isotherm.curve(Gases.of(gas))
      series = expansion.series(F64(gas.helium), F64(gas.oxygen))
      for bar in 1..=401 by 50 { expect series.z(F64(bar)).is_near(curve.z(F64(bar)), 1e-14) }
    }
  }
}
