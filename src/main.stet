// Runs the commands, and claims that what they print is right. They exit with 1 if a fill is
// refused, and with 2 for a wrong option.
import cli
import io
import ./bench
import ./command_line { FillOptions, read_any_command, read_usual_fill, reject_gases }
import ./fill { Fill, Refusal }
import ./mix
import ./refill { Bank, LowBank, Preparation }
import ./supply
import ./wording {
  explain, explain_heat, explain_low_bank, fill_instructions, point_to_refill, refill_instructions,
}

fn run_fill(options: FillOptions) -> u8 {
  // The only stops that are ever written out are right ones, for the fill that was asked for.
  claim before fill_instructions(asked, given, last) {
    asks_for(options, asked)
      and asked.is_answered_by(given)
      and asked.is_reached_by(given)
      and asked.keeps_to_rating()
      and asked.may_end_with(last, options.hot)
  }

  claim before Console.print(_) { fill_instructions returned _ }
  claim before explain_heat(asked, _) { asks_for(options, asked) and asked.overheats(options.hot) }

  // They come from the code that bench's first table times.
  claim before fill_instructions(_, _, _) { Fill.plain_stops returned _ }

  // The gases are rejected just when they aren't allowed.
  claim (cli.invalid called) == not (options.add.is_empty() or supply.are_allowed(options.add))

  request = options.request() else return reject_gases()

  // A run has only one fill, which takes a thousandth of its time, so it uses the plain code.
  stops = request.plain_stops(options.solver) catch refusal {
    reason = explain(refusal, request, options.hot)
    can_refill =
      refusal == :needs_bleeding and refill.gives_steps(request, options.hot, options.solver)
    return refuse(if can_refill { point_to_refill(reason) } else { reason })
  }

  last = request.last_stop(options.hot, options.solver) catch _ {
    return refuse(explain_heat(request, options.hot))
  }

  Console.print(fill_instructions(request, stops, last))
  0
}

fn run_refill(options: FillOptions, bank: Bank) -> u8 {
  // The only steps that are ever written out are right ones, for the refill that was asked for.
  claim before refill_instructions(asked, preparation, given, last) {
    asks_for(options, asked)
      and preparation.is_least_for(asked, bank)
      and (preparation.start(asked).skips_to_last_gas(given, bank)
        or (preparation.start(asked).is_answered_by(given)
          and preparation.start(asked).is_reached_by(given)))
      and preparation.start(asked).keeps_to_rating()
      and preparation.start(asked).is_within_reach(given, bank)
      and preparation.start(asked).may_end_with(last, options.hot)
  }

  claim before Console.print(_) { refill_instructions returned _ }

  // The heat is blamed only if it's in the way of the plan that there would be without --hot.
  claim before explain_heat(refused, _) {
    refused.overheats(options.hot) and any asked: Fill {
      asks_for(options, asked) and any preparation: Preparation {
        preparation.is_least_for(asked, bank) and refused == preparation.start(asked)
      }
    }
  }

  request = options.request() else return reject_gases()
  preparation = refill.choose_preparation(request, bank) catch e {
    return refuse(match e {
      Refusal(refusal) => explain(refusal, request, options.hot)
      LowBank(_) => explain_low_bank()
    })
  }

  start = preparation.leaves(request)
  last = start.last_stop(options.hot, options.solver) catch _ {
    return refuse(explain_heat(start, options.hot))
  }

  // This shows that the panic below is never reached.
  prove start.refusal() is none
  stops = start.plain_stops(options.solver) catch _ { panic("a start that works is accepted") }
  reachable = start.kept_to_bank(stops, bank)
  Console.print(refill_instructions(request, preparation, reachable, last))
  0
}

// Whether this is the fill that the options describe, with the gases in the order given.
spec fn asks_for(options: FillOptions, request: Fill) -> Bool {
  listed = request.supply.corners[request.supply.spares..]
  request.current.mix == options.mix
    and request.current.pressure == options.pressure
    and request.target.mix == options.target_mix
    and request.target.pressure == options.target_pressure
    and request.rating == options.rating
    and request.temperature == options.temperature
    and if options.add.is_empty() {
      listed == [mix.helium, mix.oxygen, mix.air]
    } else {
      listed == options.add
    }
}

fn refuse(reason: LogLine) -> u8 { io.report(1, "topoff: refused: {reason}") }

fn main() -> u8 {
  if read_usual_fill(Env.args()) is some(options) { return run_fill(options) }

  command = read_any_command() catch e { return cli.report(e) }
  match command {
    :fill(options) => run_fill(options)
    :refill(options, limit) => run_refill(options, limit.bank)
    :bench => {
      Console.print(bench.run())
      0
    }
  }
}
