// Words the steps of a job, and the reasons for refusing one.
import ./fill { Bar, Fill, LastStop, Pressure, Refusal }
import ./mix { Mix }
import ./model { Temperature }
import ./refill { Preparation }

pub fn explain(refusal: Refusal, request: Fill, hot: Temperature?) -> LogLine {
  match refusal {
    :over_rating => "the target pressure is above the cylinder's rating"
    :over_rating_when_warm => {
      problem: LogLine = "the cylinder would be above its rating once it warmed to 15 C"
      highest = request.highest_target(hot) else return problem
      "{problem}; at this temperature, fill to {highest} bar at most"
    }
    // A cylinder at 0 bar can't be bled, but may still hold an atmosphere of the wrong gas.
    :needs_bleeding => "gas would have to be bled off or flushed out first"
    :wrong_gases => "the gases being added can't make the target mix; choose others with --add"
  }
}

pub fn point_to_refill(reason: LogLine) -> LogLine { "{reason}; refill gives the steps" }

pub fn explain_low_bank() -> LogLine { "the bank's pressure is too low for this fill" }

// `start` is the fill that's left after any bleed or flush.
pub fn explain_heat(start: Fill, hot: Temperature?) -> LogLine {
  problem: LogLine = "the cylinder would be above its rating at the --hot temperature"
  advice: LogLine = "{problem}; fill it cool without --hot"
  if start.highest_target(hot) is some(highest) and highest > start.current.pressure {
    "{advice}, or choose a target of {highest} bar at most"
  } else {
    advice
  }
}

const usual_output_bytes = 128

// Each size of allocation costs a run a page of memory, so this writes into just one Text.
pub fn instructions(request: Fill, stops: [Bar; 3], last: LastStop, steps_before: Int = 0) -> Text {
  var lines = "", before: Bar = request.current.pressure
  lines.reserve(usual_output_bytes)
  for corner in request.supply.spares..3 {
    (gas, stop) = (request.supply.corners[corner], stops[corner])
    if not lines.is_empty() { lines.push('\n') }
    lines.add("{steps_before + corner - request.supply.spares + 1}. Add ")
    if stop == before {
      lines.add("no {gas}")
    } else if corner == 2 and last is :hot(pressure, temperature) {
      lines.add("{gas} up to {pressure} bar at {temperature} C ({stop} bar once it cools)")
    } else {
      lines.add("{gas} up to {stop} bar (+{stop - before})")
    }

    before = stop
  }

  lines
}

fn bleeding_step(from: Pressure, to: Pressure) -> Text { "Bleed down to {to} bar (-{from - to})" }

fn flushing_step(gas: Mix) -> Text {
  "Flush with {gas} {refill.flush_rounds} times: "
    + "add it up to {refill.flush_pressure} bar, then bleed down to 0.00 bar"
}

fn preparing_steps(gauge: Pressure, preparation: Preparation) -> List<Text> {
  match preparation {
    :as_is => []
    :bleed(to) => [bleeding_step(gauge, to)]
    :flush(gas) if gauge == 0 => [flushing_step(gas)]
    :flush(gas) => [bleeding_step(gauge, 0), flushing_step(gas)]
  }
}

pub fn refill_instructions(
  request: Fill,
  preparation: Preparation,
  stops: [Bar; 3],
  last: LastStop,
) -> Text {
  steps = preparing_steps(request.current.pressure, preparation)
  var lines = ""
  for at, step in steps { lines.add("{at + 1}. {step}\n") }
  lines.add(instructions(preparation.leaves(request), stops, last, steps.size))
  if preparation is :flush(gas) {
    lines.add("\nSkipping the flush would give {refill.mix_without_flush(request, gas)}")
  }

  lines
}
