// Reads the command line. The comments on commands and options are their --help.
import cli
import system { Setting }
import ./fill { Bar, Contents, Fill, Pressure }
import ./mix { Mix }
import ./model { Celsius, Temperature }
import ./refill { Bank }
import ./solvers { Solver }
import ./supply { Supply }

const default_solver: Solver = :newton

// Works out the gauge pressures at which to stop when blending helium, oxygen and nitrogen.
pub type Command =
  | fill(FillOptions)                // print the stop pressures of one fill, in order
  | refill(FillOptions, BankOption)  // print the whole job, with any bleeding or flushing first
  | bench                            // time both solvers over a grid of typical fills

Command is cli.Cli

pub fn read_any_command() -> Command { cli.read<Command>("topoff", reject_repeats: true) }

pub data BankOption {
  bank: Bank = refill.unlimited,  // the highest pressure at which any gas but the last can be added
}

BankOption is cli.Cli { bank as "--bank BAR" }

pub data FillOptions {
  // what's in the cylinder: air, helium, oxygen, nitrogen, or parts per thousand as in
  // o2=210,he=350,n2=440
  mix: Mix,
  pressure: Pressure,  // what its gauge reads now
  target_mix: Mix,  // the mix to end with
  target_pressure: Pressure,  // the gauge pressure to end with
  rating: Pressure,  // the most that the cylinder may hold
  temperature: Temperature,  // of the gas, whenever the gauge is read
  hot: Temperature?,  // of the gas by the time that the last one is in, if the compressor heats it
  add: List<Mix>,  // up to three gases, in the order of adding (default: helium, oxygen, air)
  solver: Solver = default_solver,
} where is_no_cooler(hot, temperature), "--hot can't be below --temperature"

fn is_no_cooler(hot: Temperature?, temperature: Temperature) -> Bool {
  (hot else temperature) >= temperature
}

FillOptions is cli.Cli {
  mix as "--mix MIX",
  pressure as "--pressure BAR",
  target_mix as "--target-mix MIX",
  target_pressure as "--target-pressure BAR",
  rating as "--rating BAR",
  temperature as "--temperature CELSIUS",
  hot as "--hot CELSIUS",
  add as "--add MIX",
  solver as "--solver"
}

// Reads a fill command in its usual form, where each option is followed by its value. That touches
// much less memory than std/cli does, which is most of a run's time. Returns none for anything
// else, including every mistake, and leaves it to std/cli. So it has to mirror the options above.
pub fn read_usual_fill(words: [Setting]) -> FillOptions? {
  if words.size % 2 == 0 or words[0] != "fill" { return none }

  var current: Mix? = none, target: Mix? = none, add = List<Mix>(), solver: Solver? = none
  var start: Bar? = none, end: Bar? = none, rating: Bar? = none, temperature: Celsius? = none
  var hot: Temperature? = none
  for at in 1..words.size by 2 {
    value: Str = words[at + 1]
    match words[at][..] {
      "--mix" if current is none => current = try mix.parse(value)
      "--pressure" if start is none => start = try Bar.read(value)
      "--target-mix" if target is none => target = try mix.parse(value)
      "--target-pressure" if end is none => end = try Bar.read(value)
      "--rating" if rating is none => rating = try Bar.read(value)
      "--temperature" if temperature is none => temperature = try Celsius.read(value)
      "--hot" if hot is none => hot = try Temperature.of(try Celsius.read(value))
      "--add" => add.push(try mix.parse(value))
      "--solver" if solver is none => solver = try Solver.from_name(value)
      else => return none
    }
  }

  cool = try Temperature.of(try temperature)
  if not is_no_cooler(hot, cool) { return none }

  FillOptions {
    mix: try current,
    pressure: try Pressure.of(try start),
    target_mix: try target,
    target_pressure: try Pressure.of(try end),
    rating: try Pressure.of(try rating),
    temperature: cool,
    hot,
    add,
    solver: solver else default_solver,
  }
}

// Returns none if the listed gases aren't allowed.
pub fn FillOptions.request(self) -> Fill? {
  Fill {
    current: Contents { mix: @mix, pressure: @pressure },
    target: Contents { mix: @target_mix, pressure: @target_pressure },
    rating: @rating,
    temperature: @temperature,
    supply: try chosen_supply(@add),
  }
}

fn chosen_supply(gases: [Mix]) -> Supply? {
  if gases.is_empty() { supply.standard } else { Supply.of(gases) }
}

pub fn reject_gases() -> u8 {
  cli.report(
    cli.invalid("topoff", "--add takes up to three gases, none of them a blend of the others")
  )
}
