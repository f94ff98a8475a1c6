import random
import ./mix { air }
import ./samples { fill_of, random_standard_fill, supply_of, trimix_21_35 }
import ./solvers

fn plain_outcome(request: Fill, solver: Solver) -> Outcome {
  :stops(request.plain_stops(solver) catch reason { return :refused(reason) })
}

fn expect_plain_outcomes(fills: [Fill], solver: Solver) {
  var outcomes = List<Outcome>()
  each_outcome(fills, solver, outcome => outcomes.push(outcome))
  expect outcomes == fills.map(request => plain_outcome(request, solver))
}

test "a list of any size gets the plain answers, in order" {
  size = each(0..3 * lanes + 2)
  var rng = random.new(size)
  expect_plain_outcomes(List.filled_by(size, _ => random_standard_fill(edit rng)), each(Solver.all))
}

test "fills with other supplies get the plain answers, alone or among standard ones" {
  one_in = each(1, 2, 50)
  gases = each([mix.oxygen, mix.helium, air], [mix.helium, mix.oxygen, mix.nitrogen])
  other = supply_of(gases)
  var rng = random.new(one_in)
  fills = List.filled_by(500, _ => {
    request = random_standard_fill(edit rng)
    if rng.below(one_in) == 0 { request } else { Fill { ..request, supply: other } }
  })

  expect_plain_outcomes(fills, each(Solver.all))
}

test "the lanes answer ordinary fills themselves, however wide their brackets" {
  fills = List.filled_by(lanes, lane => {
    fill_of(air, Bar.units(lane * 7), trimix_21_35, Bar.units(40_000 - lane * 1200), rating: 400)
  })

  var block = Block {}
  block.estimate(fills, each(Solver.all))
  expect block.estimates.verdict.all(verdict => verdict == estimate.accepted)
}

test "a close call in one lane is left to the plain code" {
  (close, solver) = each(
    (fill_of(air, 5.59, trimix_21_35, 201.11, rating: 400, temperature: 20.1), Solver.newton),
    (fill_of(air, 4.49, trimix_21_35, 203.05, rating: 400, temperature: -20), Solver.newton),
    (fill_of(air, 47.54, trimix_21_35, 202.19, rating: 400, temperature: 20.1), Solver.bisection),
  )
  lane = each(0, 13, lanes - 1)
  var fills = List.filled(lanes, fill_of(air, 0, trimix_21_35, 200, rating: 400)), block = Block {}
  fills[lane] = close
  block.estimate(fills, solver)
  expect block.estimates.verdict[lane] == estimate.too_close
  expect_plain_outcomes(fills, solver)
}

expect 400.0 / 2.0.powi(max_halvings) <= solvers.bracket_tolerance
