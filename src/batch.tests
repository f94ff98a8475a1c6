import random
import ./mix { Mix, air }
import ./model { Celsius }
import ./samples { random_standard_fill }
import ./solvers
import ./supply { Supply }

const trimix = Mix { helium: 350, oxygen: 210, nitrogen: 440 }

fn plain_outcome(request: Fill, solver: Solver) -> Outcome {
  :stops(request.plain_stops(solver) catch reason { return :refused(reason) })
}

fn expect_plain_outcomes(fills: [Fill], solver: Solver) {
  var outcomes = List<Outcome>()
  each_outcome(fills, solver, outcome => outcomes.push(outcome))
  expect outcomes == fills.map(request => plain_outcome(request, solver))
}

fn trimix_fill(start: Int, end: Int, tenths: Int) -> Fill {
  Fill {
    current: Contents { mix: air, pressure: Bar.units(start) },
    target: Contents { mix: trimix, pressure: Bar.units(end) },
    rating: 400,
    temperature: Celsius.units(tenths),
    supply: supply.standard,
  }
}

test "a list of any size gets the plain answers, in order" {
  size = each(0..3 * lanes + 2)
  var rng = random.new(size)
  expect_plain_outcomes(List.filled_by(size, _ => random_standard_fill(edit rng)), each(Solver.all))
}

test "fills with other supplies get the plain answers, alone or among standard ones" {
  one_in = each(1, 2, 50)
  gases = each([mix.oxygen, mix.helium, air], [mix.helium, mix.oxygen, mix.nitrogen])
  other = Supply.of(gases) else panic("the gases are independent")
  var rng = random.new(one_in)
  fills = List.filled_by(500, _ => {
    request = random_standard_fill(edit rng)
    if rng.below(one_in) == 0 { request } else { Fill { ..request, supply: other } }
  })

  expect_plain_outcomes(fills, each(Solver.all))
}

test "the lanes answer ordinary fills themselves, however wide their brackets" {
  fills = List.filled_by(lanes, lane => trimix_fill(lane * 7, 40_000 - lane * 1200, 200))
  var block = Block {}
  block.estimate(fills, each(Solver.all))
  expect block.estimates.verdict.all(verdict => verdict == estimate.accepted)
}

test "a close call in one lane is left to the plain code" {
  (close, solver) = each(
    (trimix_fill(559, 20_111, 201), Solver.newton),
    (trimix_fill(449, 20_305, -200), Solver.newton),
    (trimix_fill(4754, 20_219, 201), Solver.bisection),
  )
  lane = each(0, 13, lanes - 1)
  var fills = List.filled(lanes, trimix_fill(0, 20_000, 200)), block = Block {}
  fills[lane] = close
  block.estimate(fills, solver)
  expect block.estimates.verdict[lane] == estimate.too_close
  expect_plain_outcomes(fills, solver)
}

expect 400.0 / 2.0.powi(max_halvings) <= solvers.bracket_tolerance
