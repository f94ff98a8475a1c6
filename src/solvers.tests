import ./mix
import ./model { Gases, Isotherm, Temperature }
import ./samples { blend }

fn expect_found(solver: Solver, curve: Curve, low: F64, answer: F64, high: F64) {
  equation = Equation { curve, amount: curve.amount_at(answer), low, high }
  expect equation.solve(solver).is_near(answer, 0.0005)
}

test "an ideal gas's pressure is its amount" {
  curve = Curve { c0: 1.0, c1: 0.0, c2: 0.0, c3: 0.0, c4: 0.0 }
  equation = Equation { curve, amount: 123.456, low: 1.0, high: 401.0 }
  expect equation.solve(each(Solver.all)).is_near(123.456, 0.0005)
}

test "each solver finds the pressure that an amount came from, for any gas" {
  solver = each(Solver.all)
  isotherm = Isotherm.at(each(-20, 20, 70))
  for helium in 0..=1000 by 100 {
    for oxygen in 0..=1000 - helium by 100 {
      curve = isotherm.curve(Gases.of(blend(helium, oxygen)))
      for bar in 1..=401 by 10 { expect_found(solver, curve, 1.0, F64(bar), 401.1) }
    }
  }
}

// Bisection takes 19 steps on the same bracket. slow/speed.stet compares their times.
test "Newton's method needs at most three steps, for any gas" {
  isotherm = Isotherm.at(each(-20, 20, 70))
  for helium in 0..=1000 by 100 {
    for oxygen in 0..=1000 - helium by 100 {
      curve = isotherm.curve(Gases.of(blend(helium, oxygen)))
      for bar in 1..=401 by 10 {
        equation = Equation { curve, amount: curve.amount_at(F64(bar)), low: 1.0, high: 401.1 }
        var guesses: List<F64> = [equation.first_guess()]
        for step in 0..3 { guesses.push(equation.next_guess(guesses[step])) }
        expect guesses.has(equation.solve(:newton))
      }
    }
  }
}

test "the answer may be at either end of the bracket, or both" {
  (low, high) = each((1.0, 200.0), (200.0, 401.0), (200.0, 200.0))
  curve = Isotherm.at(-20).curve(Gases.of(each(mix.helium, mix.oxygen, mix.nitrogen)))
  expect_found(each(Solver.all), curve, low, 200.0, high)
}

test "any bracket that holds the answer will do" (
  solver: Solver,
  temperature: Temperature,
  points: [u16; 3],
) {
  [low, answer, high] = points.map(point => F64(point) / 65535.0 * 401.0).sorted_by(bar => bar)
    else panic("there are three points")
  expect_found(solver, Isotherm.at(temperature).curve(Gases.of(mix.oxygen)), low, answer, high)
}

// Building an Equation that breaks its bounds panics.
fn expect_full_cylinder_solved(isotherm: Isotherm, step: Int) {
  for helium in 0..=1000 by step {
    for oxygen in 0..=1000 - helium by step {
      curve = isotherm.curve(Gases.of(blend(helium, oxygen)))
      expect_found(:newton, curve, 1.0, 401.02, 402.0)
    }
  }
}

test "a full cylinder of any mix is within an equation's bounds, at both ends of the temperatures" {
  expect_full_cylinder_solved(Isotherm.at(each(-20, 70)), 1)
}

test "a full cylinder is within an equation's bounds at every temperature" {
  for tenths in -200..=700 {
    expect_full_cylinder_solved(Isotherm.at(model.Celsius.units(tenths)), 100)
  }
}
