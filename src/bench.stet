// Times the two solvers over a grid of typical fills.
import extra/timing
import ./batch
import ./fill { Bar, Contents, Fill, Pressure }
import ./mix { Mix }
import ./model { Temperature }
import ./solvers { Solver }
import ./supply

const target_mixes = [
  Mix { oxygen: 320, helium: 0, nitrogen: 680 },
  Mix { oxygen: 500, helium: 0, nitrogen: 500 },
  Mix { oxygen: 300, helium: 300, nitrogen: 400 },
  Mix { oxygen: 210, helium: 350, nitrogen: 440 },
  Mix { oxygen: 180, helium: 450, nitrogen: 370 },
  Mix { oxygen: 150, helium: 550, nitrogen: 300 },
  Mix { oxygen: 120, helium: 650, nitrogen: 230 },
  Mix { oxygen: 100, helium: 700, nitrogen: 200 },
]

const start_pressures: [Pressure; 5] = [0, 10, 30, 50, 100]
const target_pressures: [Pressure; 3] = [200, 232, 300]
const temperatures: [Temperature; 4] = [5, 15, 25, 35]

// Each cylinder starts with air, or with what's left of the mix that it's being filled with. Its
// rating leaves room for the cold fills to warm up.
pub fn grid() -> List<Fill> {
  var fills = List<Fill>()
  for (current, target) in ends() {
    for temperature in temperatures {
      fills.push(Fill { current, target, rating: 400, temperature, supply: supply.standard })
    }
  }

  fills
}

fn ends() -> List<(Contents, Contents)> {
  var pairs = List<(Contents, Contents)>()
  for wanted in target_mixes {
    for left_over in [mix.air, wanted] {
      for start in start_pressures {
        for end in target_pressures {
          pairs.push(
            (Contents { mix: left_over, pressure: start }, Contents { mix: wanted, pressure: end })
          )
        }
      }
    }
  }

  pairs
}

pub fn is_accepted(request: Fill) -> Bool {
  _ = request.plan() catch _ { return false }
  true
}

// A sum depends on every stop, and takes less of the measured time than storing them would.
fn sum_one_at_a_time(fills: [Fill], solver: Solver) -> Bar {
  // main.run_fill claims that its stops come from the same function.
  claim Fill.plain_stops.calls.size == fills.size

  var sum: Bar = 0
  for request in fills {
    stops = request.plain_stops(solver) catch _ { continue }
    sum += stops[0] + stops[1] + stops[2]
  }

  sum
}

fn sum_in_a_batch(fills: [Fill], solver: Solver) -> Bar {
  var sum: Bar = 0
  batch.each_outcome(fills, solver, outcome => {
    if outcome is :stops(stops) { sum += stops[0] + stops[1] + stops[2] }
  })

  sum
}

fn largest_difference(fills: [Fill]) -> Bar {
  var largest: Bar = 0
  for request in fills {
    newton = request.stops(:newton) catch _ { continue }
    bisection = request.stops(:bisection) catch _ { panic("both solvers accept the same fills") }
    for corner in 0..3 {
      largest = max(largest, (newton[corner] - bisection[corner]).abs())
    }
  }

  largest
}

fn per_fill(case: timing.Case, count: Int) -> timing.Case {
  timing.Case {
    ..case,
    samples_ns: case.samples_ns.map(sample => sample / F64(count)),
    overhead_ns: case.overhead_ns / F64(count),
  }
}

// Returns a table that compares the solvers' times for a fill, from its request to its stops.
fn compare_solvers(fills: [Fill], work: fn([Fill], Solver) -> Bar) -> Text {
  inputs = timing.inputs([fills])
  whole = timing.run((edit bench) => {
    for solver in Solver.all { bench.time(solver.name, inputs, all => work(all, solver)) }
  })

  report = timing.Report { cases: whole.cases.map(case => per_fill(case, fills.size)) }
  report.comparison_text(Solver.bisection.name).trim_end()
}

pub fn run() -> Text {
  var fills = grid()
  grid_size = fills.size
  fills.retain(is_accepted)
  """
    Solved {fills.size} fills, and left out {grid_size - fills.size} that are refused.
    The solvers' stops differ by at most {largest_difference(fills)} bar.

    Time for each fill, one at a time, by the code that the fill command runs:
    {compare_solvers(fills, sum_one_at_a_time)}

    Time for each fill, in a batch of all {fills.size}:
    {compare_solvers(fills, sum_in_a_batch)}
    """
}

test "the only fills that the grid loses are those with too much air left" {
  for request in grid() {
    _ = request.plan() catch reason {
      expect reason == :needs_bleeding
      expect request.current.mix == mix.air and request.current.pressure >= 50
      continue
    }
  }
}

expect largest_difference(grid()) <= 0.01

test "both tables time the same work" {
  (fills, solver) = (grid(), each(Solver.all))
  expect sum_one_at_a_time(fills, solver) == sum_in_a_batch(fills, solver)
}
