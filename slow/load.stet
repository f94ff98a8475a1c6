// Times a fill station's typical fills, each from its request to its stops, by each solver.
// Build it with `stet build slow/load.stet`, and run tmp/load.
import random
import /src/batch
import /src/fill { Bar, Contents, Fill, Pressure }
import /src/mix { Mix, Parts }
import /src/model { Celsius }
import /src/solvers { Solver }
import /src/supply { Supply }

const fill_count = 1000
const fills_per_solver = 20_000_000
const rounds = 200

// Each is oxygen and helium, in parts per thousand.
const blends: [(Parts, Parts); 11] = [
  (320, 0),
  (360, 0),
  (400, 0),
  (500, 0),
  (300, 300),
  (250, 250),
  (210, 350),
  (180, 450),
  (150, 550),
  (120, 650),
  (100, 700),
]

const target_pressures: [Pressure; 3] = [200, 232, 300]

fn random_blend(edit rng: random.Rng) -> Mix {
  (oxygen, helium) = blends[rng.below(blends.size)]
  Mix { oxygen, helium, nitrogen: 1000 - oxygen - helium }
}

fn typical_fill(edit rng: random.Rng) -> Fill {
  wanted = random_blend(edit rng)
  left_over = [mix.air, mix.air, wanted, wanted, random_blend(edit rng)][rng.below(5)]
  Fill {
    current: Contents { mix: left_over, pressure: Bar.units(100 * rng.below(101)) },
    target: Contents { mix: wanted, pressure: target_pressures[rng.below(3)] },
    rating: if rng.below(20) == 0 { 232 } else { 400 },
    temperature: Celsius.units(50 + rng.below(301)),
    supply: supply.standard,
  }
}

// Each way of working out the fills returns the sum of their stops, so that none can be skipped.
fn one_at_a_time(fills: [Fill], solver: Solver) -> Bar {
  var sum: Bar = 0
  for request in fills {
    stops = request.stops(solver) catch _ { continue }
    sum += stops[0] + stops[1] + stops[2]
  }

  sum
}

fn together(fills: [Fill], solver: Solver) -> Bar {
  var sum: Bar = 0
  batch.each_outcome(fills, solver, outcome => {
    if outcome is :stops(stops) { sum += stops[0] + stops[1] + stops[2] }
  })

  sum
}

// The best round shows what the code can do when the machine isn't busy.
fn time(name: Str, fills: [Fill], total: Int, work: fn([Fill], Solver) -> Bar) {
  for solver in Solver.all {
    var sum: Bar = 0, seconds = List<F64>()
    for _ in 0..rounds {
      start = Clock.monotonic()
      for _ in 0..total / rounds / fills.size { sum += work(fills, solver) }
      seconds.push((Clock.monotonic() - start).float_seconds())
    }

    best = (seconds.min() else panic("there are rounds")) * 1e9 / F64(total / rounds)
    times = "{seconds.sum().to_fixed(3)} s, and at best {best.to_fixed(1)} ns a fill"
    Console.print("{name}, {solver.name}: {total.with_commas()} in {times} (sum {sum})")
  }
}

fn main() {
  var rng = random.new(1)
  typical = List.filled_by(fill_count, _ => typical_fill(edit rng))
  time("together", typical, fills_per_solver, together)
  time("one at a time", typical, fills_per_solver, one_at_a_time)
  time("a list of one", typical[..1], fills_per_solver / 10, together)

  oxygen_first = Supply.of([mix.oxygen, mix.helium, mix.air]) else panic("they're independent")
  unusual = typical.map(request => Fill { ..request, supply: oxygen_first })
  time("oxygen first", unusual, fills_per_solver / 10, together)
}
