import ./mix { Mix }
import ./model { Celsius, Expansion, Gases, Isotherm }
import ./solvers { Equation, Solver }

const ideal = Series { a1: 0.0, a2: 0.0, a3: 0.0, a4: 0.0 }

fn Pair.solve(self, solver: Solver) -> Solution {
  if solver is :newton { @newton() } else { @bisection() }
}

// Returns one problem in both of its forms.
fn problem(gas: Mix, tenths: Int, answer: F64, low: F64, high: F64) -> (Equation, Surplus) {
  curve = Isotherm.at(Celsius.units(tenths)).curve(Gases.of(gas))
  series = Expansion.at(F64(tenths)).series(F64(gas.helium), F64(gas.oxygen))
  amount = curve.amount_at(answer)
  (Equation { curve, amount, low, high }, Surplus.of(amount, series))
}

test "a solution with some clearance is the plain solver's, apart from rounding" {
  (solver, tenths) = (each(Solver.all), each(-200, 200, 700))
  (low, high) = each((1.0, 401.0), (50.0, 200.0), (120.0, 120.01), (80.0, 80.0))
  var clear = 0
  for step in 0..=100 {
    answer = low + (high - low) * (F64(step) / 100.0).powi(3)
    (first, first_surplus) = problem(mix.helium, tenths, answer, low, high)
    (second, second_surplus) = problem(mix.oxygen, tenths, low + high - answer, low, high)
    found = Pair { first: first_surplus, second: second_surplus, low, high }.solve(solver)
    if found.clearance > 1e-9 {
      expect found.first.is_near(first.solve(solver), 1e-11)
      expect found.second.is_near(second.solve(solver), 1e-11)
      clear += 1
    }
  }

  expect clear > 0
}

test "an answer on one of bisection's midpoints has no clearance" {
  (safe, close) =
    (Surplus.of(77.7, ideal), Surplus.of(each(201.0, 101.0, 213.5) + each(-1e-12, 1e-12), ideal))
  (first, second) = each((safe, close), (close, safe))
  expect Pair { first, second, low: 1.0, high: 401.0 }.bisection().clearance < 1e-11
}

test "a guess on the edge of Newton's tolerance has no clearance" {
  // The first guess is 100 bar, where the surplus is the tolerance.
  close = Surplus.of(100.0, Series { ..ideal, a1: 1e-8 })
  safe = Surplus.of(77.7, ideal)
  (first, second) = each((safe, close), (close, safe))
  expect Pair { first, second, low: 1.0, high: 401.0 }.newton().clearance < 1e-11
}

test "an answer at either end of the bracket is clear" {
  pair = Pair {
    first: Surplus.of(51.0, ideal),
    second: Surplus.of(201.0, ideal),
    low: 51.0,
    high: 201.0,
  }

  found = pair.solve(each(Solver.all))
  expect found.first.is_near(51.0, 0.0005) and found.second.is_near(201.0, 0.0005)
  expect found.clearance > 1e-5
}

test "no fill's bracket is ever close to the tolerance" {
  for hundredths in 1..=40_000 {
    var width = F64(hundredths) * 0.01
    while width > bracket_tolerance { width *= 0.5 }
    expect 0.5 + 1e-6 < width / bracket_tolerance < 1.0 - 1e-6
  }
}
