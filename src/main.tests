// The tests in commands/ run the real main on a simulated machine, with tool.tests's helpers.
import server/scenarios { run_command }

pub fn with_tool(scene: fn()) { scenarios.run(main, autostart: false, scene) }

test "bench reports on the grid, and has a table for fill's code and one for the batch"
    with scenarios {
  with_tool(() => {
    outcome = run_command("bench")
    expect outcome.exit_code == 0
    [summary, single, together] = outcome.stdout.split_text("\n\n").map(part => part.lines())
      else panic("there are three parts")
    expect summary[0] == "Solved 906 fills, and left out 54 that are refused."
    expect summary[1] == "The solvers' stops differ by at most 0.01 bar."
    expect single[0] == "Time for each fill, one at a time, by the code that the fill command runs:"
    expect together[0] == "Time for each fill, in a batch of all 906:"
    for rows in [single, together] {
      expect rows[2].starts_with("newton ") and rows[3].starts_with("bisection ")
    }
  })
}
