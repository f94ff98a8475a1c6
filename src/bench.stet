// Times the two solvers over a grid of typical fills.
import extra/timing
import ./fill { Bar, Contents, Fill, Plan, Pressure }
import ./mix { Mix }
import ./model { Temperature }
import ./solvers { Solver }
import ./supply

const target_mixes = [
  Mix { oxygen: 320, helium: 0, nitrogen: 680 },
  Mix { oxygen: 500, helium: 0, nitrogen: 500 },
  Mix { oxygen: 300, helium: 300, nitrogen: 400 },
  Mix { oxygen: 210, helium: 350, nitrogen: 440 },
  Mix { oxygen: 180, helium: 450, nitrogen: 370 },
  Mix { oxygen: 150, helium: 550, nitrogen: 300 },
  Mix { oxygen: 120, helium: 650, nitrogen: 230 },
  Mix { oxygen: 100, helium: 700, nitrogen: 200 },
]

const start_pressures: [Pressure; 5] = [0, 10, 30, 50, 100]
const target_pressures: [Pressure; 3] = [200, 232, 300]
const temperatures: [Temperature; 4] = [5, 15, 25, 35]

// Each cylinder starts with air, or with what's left of the mix that it's being filled with.
fn grid() -> List<Fill> {
  var fills = List<Fill>()
  for (current, target) in ends() {
    for temperature in temperatures {
      fills.push(Fill { current, target, rating: 300, temperature, supply: supply.standard })
    }
  }

  fills
}

fn ends() -> List<(Contents, Contents)> {
  var pairs = List<(Contents, Contents)>()
  for wanted in target_mixes {
    for left_over in [mix.air, wanted] {
      for start in start_pressures {
        for end in target_pressures {
          pairs.push(
            (Contents { mix: left_over, pressure: start }, Contents { mix: wanted, pressure: end })
          )
        }
      }
    }
  }

  pairs
}

fn accepted_plans(fills: [Fill]) -> List<Plan> {
  var plans = List<Plan>()
  for request in fills {
    plans.push(request.plan() catch _ { continue })
  }

  plans
}

fn largest_difference(plans: [Plan]) -> Bar {
  var largest: Bar = 0
  for plan in plans {
    (newton, bisection) = (plan.stops(:newton), plan.stops(:bisection))
    for corner in 0..3 {
      largest = max(largest, (newton[corner] - bisection[corner]).abs())
    }
  }

  largest
}

// Planning is the same for both solvers, so it's done before the clock starts.
pub fn run() -> Text {
  fills = grid()
  plans = accepted_plans(fills)
  inputs = timing.inputs(plans)
  report = timing.run((edit bench) => {
    for solver in Solver.all { bench.time(solver.name, inputs, plan => plan.stops(solver)) }
  })

  """
    Solved {plans.size} fills, and left out {fills.size - plans.size} that are refused.
    The solvers' stops differ by at most {largest_difference(plans)} bar.
    Time to solve one fill:
    {report.comparison_text(Solver.bisection.name).trim_end()}
    """
}

test "the only fills that the grid loses are those with too much air left" {
  for request in grid() {
    _ = request.plan() catch reason {
      expect reason == :needs_bleeding
      expect request.current.mix == mix.air and request.current.pressure >= 50
      continue
    }
  }
}

expect largest_difference(accepted_plans(grid())) <= 0.01
