// Compares the quick answers with the plain ones, on many more fills than a test has time for.
// Build it with `stet build slow/compare.stet`, and run tmp/compare.
import parallel
import random
import /src/batch { Outcome }
import /src/estimate
import /src/fill { Bar, Contents, Fill }
import /src/mix { Mix }
import /src/model { Celsius }
import /src/solvers { Solver }
import /src/supply

const seeds = 200
const fills_per_seed = 1_000_000
const list_size = 1000

// Favors the mixes for which some gas isn't needed at all.
fn random_mix(edit rng: random.Rng) -> Mix {
  if rng.below(4) == 0 {
    return [mix.helium, mix.oxygen, mix.nitrogen, mix.air][rng.below(4)]
  }

  helium = if rng.below(4) == 0 { 0 } else { rng.below(1001) }
  nitrogen = if rng.below(8) == 0 { 0 } else { rng.below(1001 - helium) }
  mix.from_parts(helium, 1000 - helium - nitrogen, nitrogen) else panic("the parts are a whole")
}

fn random_fill(edit rng: random.Rng) -> Fill {
  claim result.supply.is_standard

  (wanted, end) = (random_mix(edit rng), rng.below(40_001))
  start = [0, rng.below(end / 4 + 1), rng.below(40_001), max(end - rng.below(3), 0)][rng.below(4)]
  left_over = if rng.below(3) == 0 { wanted } else { random_mix(edit rng) }
  Fill {
    current: Contents { mix: left_over, pressure: Bar.units(start) },
    target: Contents { mix: wanted, pressure: Bar.units(end) },
    rating: if rng.below(20) == 0 { 232 } else { 400 },
    temperature: Celsius.units(rng.below(901) - 200),
    supply: supply.standard,
  }
}

fn plain(request: Fill, solver: Solver) -> Outcome {
  :stops(request.plain_stops(solver) catch reason { return :refused(reason) })
}

fn quick(request: Fill, solver: Solver) -> Outcome {
  :stops(request.stops(solver) catch reason { return :refused(reason) })
}

data Tally { accepted: Int = 0, too_close: Int = 0, different: Int = 0 }

fn compare(seed: Int, solver: Solver) -> Tally {
  var rng = random.new(seed), tally = Tally {}
  for _ in 0..fills_per_seed / list_size {
    fills = List.filled_by(list_size, _ => random_fill(edit rng))
    var together = List<Outcome>()
    batch.each_outcome(fills, solver, outcome => together.push(outcome))
    for at, request in fills {
      expected = plain(request, solver)
      tally.accepted += Int(expected is :stops(_))
      tally.too_close += Int(estimate.for_fill(request, solver).verdict == estimate.too_close)
      tally.different += Int(quick(request, solver) != expected or together[at] != expected)
    }
  }

  tally
}

fn main() -> u8 {
  var different = 0
  for solver in Solver.all {
    tallies = parallel.filled_by(seeds, seed => compare(seed, solver))
    different += tallies.sum(tally => tally.different)
    Console.print(
      "{solver.name}: {tallies.sum(tally => tally.accepted)} of {seeds * fills_per_seed} accepted,"
        + " {tallies.sum(tally => tally.too_close)} too close to estimate"
    )
  }

  Console.print("{different} answers differ")
  if different == 0 { 0 } else { 1 }
}
