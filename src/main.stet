// The command line. It exits with 1 if a fill is refused, and with 2 for a wrong option.
import cli
import io
import ./bench
import ./command_line { FillOptions, read_any_command, read_usual_fill, reject_gases }
import ./fill { Bar, Fill, LastStop, Pressure, Refusal }
import ./mix { Mix }
import ./model { Temperature }
import ./refill { Bank, LowBank, Preparation }
import ./supply

fn explain(refusal: Refusal, request: Fill, hot: Temperature?) -> LogLine {
  match refusal {
    :over_rating => "the target pressure is above the cylinder's rating"
    :over_rating_when_warm => {
      problem: LogLine = "the cylinder would be above its rating once it warmed to 15 C"
      highest = request.highest_target(hot) else return problem
      "{problem}; at this temperature, fill to {highest} bar at most"
    }
    // A cylinder at 0 bar can't be bled, but may still hold an atmosphere of the wrong gas.
    :needs_bleeding => "gas would have to be bled off or flushed out first"
    :wrong_gases => "the gases being added can't make the target mix; choose others with --add"
  }
}

// `start` is the fill that's left after any bleed or flush.
fn explain_heat(start: Fill, hot: Temperature?) -> LogLine {
  problem: LogLine = "the cylinder would be above its rating at the --hot temperature"
  advice: LogLine = "{problem}; fill it cool without --hot"
  if start.highest_target(hot) is some(highest) and highest > start.current.pressure {
    "{advice}, or choose a target of {highest} bar at most"
  } else {
    advice
  }
}

const usual_output_bytes = 128

// Each size of allocation costs a run a page of memory, so this writes into just one Text.
fn instructions(request: Fill, stops: [Bar; 3], last: LastStop, steps_before: Int = 0) -> Text {
  var lines = "", before: Bar = request.current.pressure
  lines.reserve(usual_output_bytes)
  for corner in request.supply.spares..3 {
    (gas, stop) = (request.supply.corners[corner], stops[corner])
    if not lines.is_empty() { lines.push('\n') }
    lines.add("{steps_before + corner - request.supply.spares + 1}. Add ")
    if stop == before {
      lines.add("no {gas}")
    } else if corner == 2 and last is :hot(pressure, temperature) {
      lines.add("{gas} up to {pressure} bar at {temperature} C ({stop} bar once it cools)")
    } else {
      lines.add("{gas} up to {stop} bar (+{stop - before})")
    }

    before = stop
  }

  lines
}

fn bleeding_step(from: Pressure, to: Pressure) -> Text { "Bleed down to {to} bar (-{from - to})" }

fn flushing_step(gas: Mix) -> Text {
  "Flush with {gas} {refill.flush_rounds} times: "
    + "add it up to {refill.flush_pressure} bar, then bleed down to 0.00 bar"
}

fn preparing_steps(gauge: Pressure, preparation: Preparation) -> List<Text> {
  match preparation {
    :as_is => []
    :bleed(to) => [bleeding_step(gauge, to)]
    :flush(gas) if gauge == 0 => [flushing_step(gas)]
    :flush(gas) => [bleeding_step(gauge, 0), flushing_step(gas)]
  }
}

fn refill_instructions(
  request: Fill,
  preparation: Preparation,
  stops: [Bar; 3],
  last: LastStop,
) -> Text {
  steps = preparing_steps(request.current.pressure, preparation)
  var lines = ""
  for at, step in steps { lines.add("{at + 1}. {step}\n") }
  lines.add(instructions(preparation.leaves(request), stops, last, steps.size))
  if preparation is :flush(gas) {
    lines.add("\nSkipping the flush would give {refill.mix_without_flush(request, gas)}")
  }

  lines
}

spec fn asks_for(options: FillOptions, request: Fill) -> Bool {
  listed = request.supply.corners[request.supply.spares..]
  request.current.mix == options.mix
    and request.current.pressure == options.pressure
    and request.target.mix == options.target_mix
    and request.target.pressure == options.target_pressure
    and request.rating == options.rating
    and request.temperature == options.temperature
    and if options.add.is_empty() {
      listed == [mix.helium, mix.oxygen, mix.air]
    } else {
      listed == options.add
    }
}

fn refuse(reason: LogLine) -> u8 { io.report(1, "topoff: refused: {reason}") }

fn run_fill(options: FillOptions) -> u8 {
  // The only stops that are ever written out are right ones, for the fill that was asked for.
  claim before instructions(asked, given, last, _) {
    asks_for(options, asked)
      and asked.is_answered_by(given)
      and asked.is_reached_by(given)
      and asked.keeps_to_rating()
      and asked.may_end_with(last, options.hot)
  }

  claim before Console.print(_) { instructions returned _ }
  claim before explain_heat(asked, _) { asks_for(options, asked) and asked.overheats(options.hot) }

  // They come from the code that bench's first table times.
  claim before instructions(_, _, _, _) { Fill.plain_stops returned _ }

  // The gases are rejected just when they aren't allowed.
  claim (cli.invalid called) == not (options.add.is_empty() or supply.are_allowed(options.add))

  request = options.request() else return reject_gases()

  // A run has only one fill, which takes a thousandth of its time, so it uses the plain code.
  stops = request.plain_stops(options.solver) catch refusal {
    reason = explain(refusal, request, options.hot)
    can_refill =
      refusal == :needs_bleeding and refill.has_plan(request, options.hot, options.solver)
    return refuse(if can_refill { "{reason}; refill gives the steps" } else { reason })
  }

  last = request.last_stop(options.hot, options.solver) catch _ {
    return refuse(explain_heat(request, options.hot))
  }

  Console.print(instructions(request, stops, last))
  0
}

fn run_refill(options: FillOptions, bank: Bank) -> u8 {
  // The only steps that are ever written out are right ones, for the refill that was asked for.
  claim before refill_instructions(asked, preparation, given, last) {
    asks_for(options, asked)
      and preparation.is_least_for(asked, bank)
      and (preparation.start(asked).skips_to_last_gas(given, bank)
        or (preparation.start(asked).is_answered_by(given)
          and preparation.start(asked).is_reached_by(given)))
      and preparation.start(asked).keeps_to_rating()
      and preparation.start(asked).is_within_reach(given, bank)
      and preparation.start(asked).may_end_with(last, options.hot)
  }

  claim before Console.print(_) { refill_instructions returned _ }

  // The heat is blamed only if it's in the way of the plan that there would be without --hot.
  claim before explain_heat(refused, _) {
    refused.overheats(options.hot) and any asked: Fill {
      asks_for(options, asked) and any preparation: Preparation {
        preparation.is_least_for(asked, bank) and refused == preparation.start(asked)
      }
    }
  }

  request = options.request() else return reject_gases()
  preparation = refill.plan(request, bank) catch e {
    return refuse(match e {
      Refusal(refusal) => explain(refusal, request, options.hot)
      LowBank(_) => "the bank's pressure is too low for this fill"
    })
  }

  start = preparation.leaves(request)
  last = start.last_stop(options.hot, options.solver) catch _ {
    return refuse(explain_heat(start, options.hot))
  }

  // This shows that the panic below is never reached.
  prove start.refusal() is none
  stops = start.plain_stops(options.solver) catch _ { panic("a start that works is accepted") }
  reachable = start.kept_to_bank(stops, bank)
  Console.print(refill_instructions(request, preparation, reachable, last))
  0
}

fn main() -> u8 {
  if read_usual_fill(Env.args()) is some(options) { return run_fill(options) }

  command = read_any_command() catch e { return cli.report(e) }
  match command {
    :fill(options) => run_fill(options)
    :refill(options, limit) => run_refill(options, limit.bank)
    :bench => {
      Console.print(bench.run())
      0
    }
  }
}
