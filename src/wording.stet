// Words the steps of a job, and the reasons for refusing one.
import ./fill { Bar, Fill, LastStop, Pressure, Refusal }
import ./mix { Mix }
import ./model { Temperature }
import ./refill { Preparation }

pub fn explain(refusal: Refusal, request: Fill, hot: Temperature?) -> LogLine {
  match refusal {
    :over_rating => "the target pressure is above the cylinder's rating"
    :over_rating_when_warm => {
      problem: LogLine = "the cylinder would be above its rating once it warmed to 15 C"
      highest = request.highest_target(hot) else return problem
      "{problem}; at this temperature, fill to {highest} bar at most"
    }
    // A cylinder at 0 bar can't be bled, but may still hold an atmosphere of the wrong gas.
    :needs_bleeding => "gas would have to be bled off or flushed out first"
    :wrong_gases => "the gases being added can't make the target mix; choose others with --add"
  }
}

pub fn point_to_refill(reason: LogLine) -> LogLine { "{reason}; refill gives the steps" }

pub fn explain_low_bank() -> LogLine { "the bank's pressure is too low for this fill" }

// `start` is the fill that's left after any bleed or flush.
pub fn explain_heat(start: Fill, hot: Temperature?) -> LogLine {
  problem: LogLine = "the cylinder would be above its rating at the --hot temperature"
  advice: LogLine = "{problem}; fill it cool without --hot"
  if start.highest_target(hot) is some(highest) and highest > start.current.pressure {
    "{advice}, or choose a target of {highest} bar at most"
  } else {
    advice
  }
}

pub fn fill_instructions(request: Fill, stops: [Bar; 3], last: LastStop) -> Text {
  var steps = Steps.new()
  steps.add_gases(request, stops, last)
  steps.text
}

pub fn refill_instructions(
  request: Fill,
  preparation: Preparation,
  stops: [Bar; 3],
  last: LastStop,
) -> Text {
  var steps = Steps.new()
  steps.prepare(request.current.pressure, preparation)
  steps.add_gases(preparation.leaves(request), stops, last)
  if preparation is :flush(gas) {
    steps.text.add("\nSkipping the flush would give {refill.mix_without_flush(request, gas)}")
  }

  steps.text
}

// Numbered lines. Each size of allocation costs a run a page of memory, so they share one Text.
type Steps { text: Text, count: Int }

const usual_output_bytes = 128

fn Steps.new() -> Steps {
  var text = ""
  text.reserve(usual_output_bytes)
  Steps { text, count: 0 }
}

fn Steps.begin_line(edit self) {
  if @count > 0 { @text.push('\n') }
  @count += 1
  @text.add("{@count}. ")
}

fn Steps.prepare(edit self, gauge: Pressure, preparation: Preparation) {
  match preparation {
    :as_is => {}
    :bleed(to) => @bleed(gauge, to)
    :flush(gas) => {
      if gauge > 0 { @bleed(gauge, 0) }
      @flush(gas)
    }
  }
}

fn Steps.bleed(edit self, from: Pressure, to: Pressure) {
  @begin_line()
  @text.add("Bleed down to {to} bar (-{from - to})")
}

fn Steps.flush(edit self, gas: Mix) {
  @begin_line()
  @text.add("Flush with {gas} {refill.flush_rounds} times: ")
  @text.add("add it up to {refill.flush_pressure} bar, then bleed down to 0.00 bar")
}

fn Steps.add_gases(edit self, start: Fill, stops: [Bar; 3], last: LastStop) {
  var gauge: Bar = start.current.pressure
  for corner in start.supply.spares..2 {
    @add_gas(start.supply.corners[corner], gauge, stops[corner])
    gauge = stops[corner]
  }

  ([_, _, last_gas], [_, _, end]) = (start.supply.corners, stops)
  match last {
    :ordinary => @add_gas(last_gas, gauge, end)
    :hot(pressure, temperature) => {
      @begin_line()
      @text.add("Add {last_gas} up to {pressure} bar at {temperature} C ({end} bar once it cools)")
    }
  }
}

fn Steps.add_gas(edit self, gas: Mix, gauge: Bar, stop: Bar) {
  @begin_line()
  if stop == gauge {
    @text.add("Add no {gas}")
  } else {
    @text.add("Add {gas} up to {stop} bar (+{stop - gauge})")
  }
}
