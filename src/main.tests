// These tests run the real main on a simulated machine.
import random
import system { FakeEnv }
import server/scenarios { CommandResult, run_command }
import ./mix { air }
import ./operator { hot_reading, is_too_much_gas }
import ./samples {
  blend, heliox_10, nitrox_32, pick, random_hot, random_job, random_mix, random_standard_fill,
  trimix_21_35,
}
import ./tool {
  job, job_for, over_rating, printed, random_command, refused, refused_above, rejected, run,
  too_full, too_hot, too_hot_above,
}

pub fn with_tool(scene: fn()) { scenarios.run(main, autostart: false, scene) }

// Reads each line back as an operator would.
fn expect_lines_give(output: Str, request: Fill, stops: [Bar; 3]) {
  lines = output.lines()
  expect lines.size == 3 - request.supply.spares
  var gauge: Bar = request.current.pressure
  for at, line in lines {
    corner = request.supply.spares + at
    words = line.words().list()
    expect words[0] == "{at + 1}."
    match words[1..] {
      ["Add", "no", gas] => expect mix.parse(gas) == request.supply.corners[corner]
      ["Add", gas, "up", "to", reading, "bar", rise] => {
        stop = Bar.read(reading) else panic("a stop is a number")
        expect mix.parse(gas) == request.supply.corners[corner]
        expect stop > gauge and rise == "(+{stop - gauge})"
        gauge = stop
      }
      else => panic("a line has one of two forms")
    }

    expect gauge == stops[corner]
  }
}

test "the lines that fill prints give its stops, each with its own gas" {
  var rng = random.new(each(0..2)), checked = [0; 3]
  for _ in 0..8000 {
    drawn = random_standard_fill(edit rng)
    var gases = [drawn.target.mix, random_mix(edit rng), random_mix(edit rng)].first_items(
      1 + rng.below(3)
    ).map(gas => gas)
    rng.shuffle(edit gases)
    request = if rng.below(2) == 0 {
      drawn
    } else {
      Fill { ..drawn, supply: Supply.of(gases) else continue }
    }

    stops = request.plain_stops(Solver.all[rng.below(2)]) catch _ { continue }
    expect_lines_give(instructions(request, stops, :ordinary), request, stops)
    checked[request.supply.spares] += 1
  }

  expect checked.all(count => count > 50)
}

test "no target is suggested if even 0 bar is too much" with scenarios {
  with_tool(() => {
    expect run("fill", job(air, "0", air, "0", rating: "0", temperature: "-20"))
      == refused(too_full)
    expect run("fill", job(air, "0", air, "0", rating: "0.14", temperature: "-20"))
      == refused(too_full)
    expect run("fill", job(air, "0", air, "0", rating: "0.15", temperature: "-20"), "--add air")
      == printed(["1. Add no air"])
    expect run("fill", job(air, "50", air, "0.01", rating: "0.15", temperature: "-20"))
      == refused_above("0.00")
  })
}

test "only refill takes a bank, from 20 to 400 bar" with scenarios {
  options = job(air, "50", air, "200")
  with_tool(() => {
    for wrong in ["19.99", "400.01", "-20"] {
      expect run("refill", options, "--bank {wrong}") == rejected("--bank: must be from 20 to 400")
    }

    expect run("refill", options, "--bank 100.001")
      == rejected("--bank has to be a number with at most 2 decimal places")
    expect run("refill", options, "--bank 100 --bank 200") == rejected("--bank was given twice")
    expect run("refill", "--bank 400", options) == run("fill", options)
    expect run("fill", options, "--bank 200") == rejected("unknown option --bank")
  })
}

test "a refusal for the heat suggests no target that would only let gas out" with scenarios {
  command = each("fill", "refill")
  with_tool(() => {
    for start in ["220", "206.29"] {
      expect run(command, job(nitrox_32, start, nitrox_32, "232"), "--hot 45") == refused(too_hot)
    }

    expect run(command, job(nitrox_32, "206.28", nitrox_32, "232"), "--hot 45")
      == too_hot_above("206.29")
  })
}

test "a refill's target need only be above what's left after the bleed or flush" with scenarios {
  with_tool(() => {
    expect run("refill", job(trimix_21_35, "230", blend(250, 210), "232"), "--hot 45")
      == too_hot_above("209.64")
    expect run("refill", job(trimix_21_35, "230", nitrox_32, "232"), "--hot 45")
      == too_hot_above("206.29")

    // This is bled only to 209.35 bar.
    expect run("refill", job(blend(0, 330), "230", nitrox_32, "232"), "--hot 45")
      == refused(too_hot)
  })
}

fn suggested_target(outcome: CommandResult) -> Bar {
  [.., number, "bar", "at", "most"] = outcome.stderr.words().list() else panic("there's a target")
  Bar.read(number) else panic("a target is a number")
}

// How far the last gas's ordinary line has the gauge rise.
fn last_rise(outcome: CommandResult) -> Bar {
  line =
    outcome.stdout.lines().last_where(line => line.contains(". Add ")) else panic("there's a gas")
  (_, some(rise)) = line.cut('+') else return 0
  Bar.read(rise.trim_suffix(")")) else panic("a rise is a number")
}

test "the target that's suggested with --hot is accepted, and 0.01 bar more gets no hot stop"
    with scenarios {
  (command, from, start, to) = each(
    ("fill", air, "10", trimix_21_35),
    ("fill", heliox_10, "40", heliox_10),
    ("refill", air, "10", trimix_21_35),
    ("refill", air, "150", trimix_21_35),
    ("refill", air, "10", heliox_10),
    ("refill --bank 150", air, "150", trimix_21_35),
    ("refill", trimix_21_35, "80", nitrox_32),
  )
  with_tool(() => {
    for (cool, hot) in [(-20, -20), (-20, 10), (-20, 70), (5, 15), (5, 16), (14, 45)] {
      full = job(from, start, to, "232", temperature: "{cool}")
      highest = suggested_target(run(command, full, "--hot {hot}"))
      at_limit = job(from, start, to, "{highest}", temperature: "{cool}")
      expect run(command, at_limit, "--hot {hot}").exit_code == 0

      more = job(from, start, to, "{highest + 0.01}", temperature: "{cool}")
      (above, unheated) = (run(command, more, "--hot {hot}"), run(command, more))
      if unheated.exit_code == 0 and last_rise(unheated) <= 5 {
        expect above == unheated
      } else {
        expect above.stderr.contains("above its rating") and suggested_target(above) == highest
      }
    }
  })
}

test "a refill suggests the same target as a fill, however little of the last gas it needs"
    with scenarios {
  with_tool(() => {
    expect run("refill", job(air, "108", trimix_21_35, "232"), "--hot 45")
      == too_hot_above("210.61")
    expect run("refill", job(air, "150", trimix_21_35, "232", temperature: "5"), "--hot 35")
      == refused_above("205.17")
  })
}

test "a suggested target is the highest within the rating, and no lower one is refused for it"
    with scenarios {
  set_time_limit(120s)
  var rng = random.new(each(0..4)), suggested = 0
  with_tool(() => {
    for _ in 0..60 {
      (request, command) = (random_job(edit rng), random_command(edit rng))
      hot = random_hot(edit rng, request.temperature)
      outcome = run(command, job_for(request), "--hot {hot}")
      if not outcome.stderr.ends_with("at most\n") { continue }

      suggested += 1
      highest = suggested_target(outcome)
      (at_limit, above) = (request.ending_at(highest), request.ending_at(highest + 0.01))
      expect hot_reading(at_limit, hot) < F64(request.rating) + 0.005
      expect not is_too_much_gas(at_limit)
      expect hot_reading(above, hot) > F64(request.rating) + 0.0048 or is_too_much_gas(above)
      for less in [0, rng.below(100), rng.below(highest.units + 1)] {
        lower = job_for(request.ending_at(highest - Bar.units(less)))
        expect not run(command, lower, "--hot {hot}").stderr.contains("rating")
      }
    }
  })

  expect suggested >= 10
}

test "a cold fill's highest target is lowered only if it would be too hot" with scenarios {
  no_air = job(heliox_10, each("40", "200"), heliox_10, "232", temperature: "-20")
  with_tool(() => {
    expect run("fill", job(air, "50", air, "232", temperature: "-20"), "--hot 10")
      == refused_above("189.17")
    expect run("fill", job(air, "50", air, "232", temperature: "-20"), "--hot 40")
      == refused_above("168.85")
    expect run("fill", no_air) == refused_above("203.67")
    expect run("fill", no_air, "--hot 40") == refused_above("187.35")
  })
}

test "no target is suggested if even 0 bar would be too hot" with scenarios {
  cold = job(air, "0", air, "0.17", rating: "0.17", temperature: "-20")
  with_tool(() => {
    expect run("fill", cold) == refused_above("0.02")
    expect run("fill", cold, "--hot 70") == refused(too_full)
  })
}

// What the gauge reads once any bleed or flush in these steps is done.
fn gauge_before_adding(request: Fill, steps: Str) -> Bar {
  ["1.", "Bleed", "down", "to", reading, ..] =
    steps.words().list() else return request.current.pressure
  Bar.read(reading) else panic("a bleed ends at a number")
}

test "a refusal for the heat suggests a target just when one is above where I'd begin adding"
    with scenarios {
  set_time_limit(120s)
  var rng = random.new(each(8..12)), with_target = 0, without = 0
  with_tool(() => {
    for _ in 0..600 {
      request = random_job(edit rng)
      (command, options) = (random_command(edit rng), job_for(request))
      hot = random_hot(edit rng, request.temperature)
      outcome = run(command, options, "--hot {hot}")
      if not outcome.stderr.contains(too_hot) { continue }

      cool = run(command, options)
      expect cool.exit_code == 0
      begin = gauge_before_adding(request, cool.stdout)
      if outcome.stderr.ends_with("at most\n") {
        expect suggested_target(outcome) > begin
        with_target += 1
      } else {
        expect hot_reading(request.ending_at(begin + 0.01), hot) > F64(request.rating) + 0.0048
        without += 1
      }
    }
  })

  expect with_target >= 3 and without >= 3
}

test "--hot is a temperature, and no lower than --temperature" with scenarios {
  (command, options) = (each("fill", "refill"), job(air, "10", trimix_21_35, "200"))
  with_tool(() => {
    expect run(command, options, "--hot 19.9") == rejected("--hot can't be below --temperature")
    expect run(command, options, "--hot 70.1") == rejected("--hot: must be from -20 to 70")
    expect run(command, options, "--hot 45.05")
      == rejected("--hot has to be a number with at most 1 decimal places")
    expect run(command, options, "--hot 45 --hot 45") == rejected("--hot was given twice")
  })
}

test "a wrong option is rejected" with scenarios {
  with_tool(() => {
    expect run("fill", job(air, "-1", trimix_21_35, "200"))
      == rejected("--pressure: must be from 0 to 400")
    expect run("fill", job(air, "0", trimix_21_35, "400.01"))
      == rejected("--target-pressure: must be from 0 to 400")
    expect run("fill", job(air, "nan", trimix_21_35, "200"))
      == rejected("--pressure has to be a number with at most 2 decimal places")
    expect run("fill", job(air, "0", trimix_21_35, "200", temperature: "70.1"))
      == rejected("--temperature: must be from -20 to 70")
    expect run("fill", job(air, "0", trimix_21_35, "200"), "--rating 300")
      == rejected("--rating was given twice")
    expect run("fill", job(air, "0", trimix_21_35, "200"), "--add air --add air")
      == rejected("--add takes up to three gases, none of them a blend of the others")
    expect run("fill", job(air, "0", trimix_21_35, "200"), "--add o2=21,n2=79") == rejected(
      "--add must be air, helium, oxygen, nitrogen, or whole parts that sum to 1000,"
        + " as in o2=210,he=350,n2=440"
    )
  })
}

test "a rating is from 0 to 400 bar, like any other pressure" with scenarios {
  top_off = "fill --mix air --pressure 0 --target-mix air --target-pressure 300 --temperature 20"
  rating = each("--rating ", "--rating=")  // Each of these goes to a different reader.
  with_tool(() => {
    // A cylinder that's stamped 3000 psi may hold only 207 bar.
    for wrong in ["3000", "400.01", "-0.01"] {
      expect run_command("{top_off} {rating}{wrong}") == rejected("--rating: must be from 0 to 400")
    }

    expect run_command("{top_off} {rating}400 --add air")
      == printed(["1. Add air up to 300.00 bar (+300.00)"])
    expect run_command("{top_off} {rating}0") == refused(over_rating)
  })
}

test "bench reports on the grid, and has a table for fill's code and one for the batch"
    with scenarios {
  with_tool(() => {
    outcome = run_command("bench")
    expect outcome.exit_code == 0
    [summary, single, together] = outcome.stdout.split_text("\n\n").map(part => part.lines())
      else panic("there are three parts")
    expect summary[0] == "Solved 906 fills, and left out 54 that are refused."
    expect summary[1] == "The solvers' stops differ by at most 0.01 bar."
    expect single[0] == "Time for each fill, one at a time, by the code that the fill command runs:"
    expect together[0] == "Time for each fill, in a batch of all 906:"
    for rows in [single, together] {
      expect rows[2].starts_with("newton ") and rows[3].starts_with("bisection ")
    }
  })
}

test "the usual form of a fill is read without std/cli" {
  words: [Setting] = [
    "fill", "--mix", "air", "--pressure", "10.5", "--target-mix", "o2=320,n2=680",
    "--target-pressure", "200", "--rating", "232", "--temperature", "-5",
    "--add", "oxygen", "--add", "air", "--solver", "bisection", "--hot", "30",
  ]
  expect read_usual_fill(words)
    == cli.parse<FillOptions>("topoff", words[1..].map(word => word[..]))
  expect read_usual_fill(words[..words.size - 1]) is none
  expect read_usual_fill([]) is none
}

const usual_options = [
  ("--mix", "air"),
  ("--pressure", "10"),
  ("--target-mix", "{trimix_21_35}"),
  ("--target-pressure", "200"),
  ("--rating", "232"),
  ("--temperature", "20"),
  ("--solver", "bisection"),
]

const odd_values = [
  "0", "-0", "+5", "-5", ".5", "-.5", "5.", "20.500", "20.55", "20.555", "1e2", "-1e1", "400",
  "400.01", "70.1", "99999999999999999999", "0x10", "nan", "-", "--", "--help", "-h", "oxygen",
  "Air", "he=1000", "o2=21,n2=79", "newton", "Newton",
]

// An option that's joined to its value isn't in the usual form, so std/cli reads that whole line.
fn expect_read_alike(options: Str) {
  expect run_command("fill --add helium {options} --add oxygen --add air")
    == run_command("fill --add=helium {options} --add oxygen --add air")
}

test "both readers treat any value alike, and a missing or repeated option" with scenarios {
  changed = each(0..usual_options.size)
  (name, usual) = usual_options[changed]
  others = usual_options
    .filter(option => option.0 != name)
    .map(((key, value)) => "{key} {value}")
    .join(" ")
  with_tool(() => {
    for value in odd_values { expect_read_alike("{name} {value} {others}") }
    expect_read_alike(others)
    expect_read_alike("{others} {name} {usual}")
    expect_read_alike("{name} {usual} {others} {name} {usual}")
    expect_read_alike("{name} {usual} {others} --unknown 1")
  })
}

test "both readers treat any value of --hot alike" with scenarios {
  others = job(air, "10", trimix_21_35, "200", temperature: each("-5", "20"))
  with_tool(() => {
    for value in odd_values { expect_read_alike("--hot {value} {others}") }
  })
}

fn random_value(edit rng: random.Rng, option: Str) -> Text {
  match option {
    "--mix" | "--target-mix" | "--add" => "{random_mix(edit rng)}"
    "--solver" => pick(edit rng, ["newton", "bisection"])
    "--temperature" | "--hot" => "{Celsius.units(rng.below(921) - 210)}"
    else => "{Bar.units(rng.below(40_601) - 300)}"
  }
}

// Puts a character in, takes one out, or does both.
fn mistyped(edit rng: random.Rng, word: Str) -> Text {
  at = rng.below(word.size + 1)
  typed = pick(edit rng, ["", "", "0", "5", ".", ",", "-", "+", "=", "_", " ", "e", "A", "é"])
  "{word[..at]}{typed}{word[min(at + rng.below(2), word.size)..]}"
}

// The options come in any order, with up to five gases. Some lines lack an option, repeat one, or
// have a slip in one word.
fn random_fill_line(edit rng: random.Rng) -> List<Text> {
  var options = usual_options.map(option => option.0)
  if rng.below(2) == 0 { options.push("--hot") }
  if rng.below(4) == 0 { options.remove(rng.below(options.size)) }
  if rng.below(8) == 0 { options.push(options[rng.below(options.size)]) }
  options.grow_by(rng.below(6), "--add")
  rng.shuffle(edit options)

  var words: List<Text> = ["fill"]
  for option in options {
    words.push(option)
    words.push(random_value(edit rng, option))
  }

  if rng.below(2) == 0 {
    at = rng.below(words.size)
    words[at] = mistyped(edit rng, words[at])
  }

  words
}

test "whatever the quick reader takes, std/cli reads as the same options" (seed: Int)
    with Env = FakeEnv { trusts_arguments: true } {
  var rng = random.new(seed), taken_by_gas_count = [0; 6]
  for _ in 0..600 {
    Env.arguments = random_fill_line(edit rng)
    options = read_usual_fill(Env.args()) else continue
    expect read_any_command() == :fill(options)
    taken_by_gas_count[options.add.size] += 1
  }

  expect taken_by_gas_count.all(taken => taken > 0)
}

test "both readers give the same fill, for any number of gases" with scenarios {
  gases = ["oxygen", "air", "helium", "nitrogen"][..each(0..=4)].map(gas => " --add {gas}").join("")
  solver = each("", " --solver newton", " --solver bisection")
  options = job(air, "10", nitrox_32, "200") + gases + solver
  with_tool(() => {
    expect run("fill", options) == run("fill", options.replace("--mix air", "--mix=air"))
  })
}
