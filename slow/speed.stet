// Checks that Newton beats bisection in the code that the fill command runs, and in Fill.stops.
// Build it with `stet build slow/speed.stet`, and run tmp/speed. speed.sh checks the batch too.
import extra/timing
import /src/bench
import /src/fill { Bar, Fill }
import /src/solvers { Solver }

fn is_newton_faster<E>(title: Str, stops: fn(Fill, Solver) -> [Bar; 3] fails E) -> Bool {
  fills = timing.inputs(bench.grid().filter(bench.is_accepted))
  report = timing.run((edit timer) => {
    for solver in Solver.all {
      timer.time(solver.name, fills, request => stops(request, solver))
    }
  })

  Console.print("{title}\n{report.comparison_text(Solver.bisection.name)}")
  [newton, bisection] = report.cases else panic("there are two solvers")
  newton.compare(bisection) is :faster(_)
}

fn main() -> u8 {
  plain = is_newton_faster("Fill.plain_stops", (request, solver) => request.plain_stops(solver))
  quick = is_newton_faster("Fill.stops", (request, solver) => request.stops(solver))
  if plain and quick { 0 } else { 1 }
}
