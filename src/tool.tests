// Writes the tool's command lines, and what it should answer, for the tests that run it.
import random
import server/scenarios { CommandResult, run_command }
import ./fill { Fill }
import ./mix { Mix }
import ./samples { pick }

// The options that every fill or refill needs. The numbers are as they'd be typed.
pub fn job(
  from: Mix,
  start: Str,
  to: Mix,
  end: Str,
  rating: Str = "232",
  temperature: Str = "20",
) -> Text {
  "--mix {from} --pressure {start} --target-mix {to} --target-pressure {end}"
    + " --rating {rating} --temperature {temperature}"
}

// The same for a request that a test has drawn, with its gases too.
pub fn job_for(request: Fill) -> Text {
  Fill { current: from, target: to, rating, temperature, supply } = request
  job(from.mix, "{from.pressure}", to.mix, "{to.pressure}", "{rating}", "{temperature}")
    + supply.corners[supply.spares..].map(gas => " --add {gas}").join("")
}

pub fn random_command(edit rng: random.Rng) -> Text {
  pick(edit rng, ["fill", "refill", "refill", "refill --bank 150"])
}

pub fn run(command: Str, options: Str, more: Str = "") -> CommandResult {
  run_command("{command} {options} {more}")
}

pub fn printed(lines: [Str]) -> CommandResult { CommandResult { stdout: lines.join("\n") + "\n" } }

pub fn flush_with(gas: Str) -> Text {
  "Flush with {gas} 3 times: add it up to 10.00 bar, then bleed down to 0.00 bar"
}

pub fn rejected(problem: Str) -> CommandResult {
  CommandResult { exit_code: 2, stderr: "topoff: {problem} (see --help)\n" }
}

pub fn refused(reason: Str) -> CommandResult {
  CommandResult { exit_code: 1, stderr: "topoff: refused: {reason}\n" }
}

pub const over_rating = "the target pressure is above the cylinder's rating"
pub const too_full = "the cylinder would be above its rating once it warmed to 15 C"
pub const must_bleed = "gas would have to be bled off or flushed out first"
pub const must_refill = "{must_bleed}; refill gives the steps"
pub const wrong_gases = "the gases being added can't make the target mix; choose others with --add"
pub const low_bank = "the bank's pressure is too low for this fill"

pub const too_hot =
  "the cylinder would be above its rating at the --hot temperature; fill it cool without --hot"

pub fn refused_above(highest: Str) -> CommandResult {
  refused("{too_full}; at this temperature, fill to {highest} bar at most")
}

pub fn too_hot_above(highest: Str) -> CommandResult {
  refused("{too_hot}, or choose a target of {highest} bar at most")
}
