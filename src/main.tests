// These tests run the real main on a simulated machine.
import random
import system { FakeEnv }
import server/scenarios { run_command }
import ./mix { air }
import ./samples { nitrox_32, pick, random_mix, random_standard_fill, trimix_21_35 }
import ./tool { job, over_rating, printed, refused, rejected, run }

pub fn with_tool(scene: fn()) { scenarios.run(main, autostart: false, scene) }

// Reads each line back as an operator would.
fn expect_lines_give(output: Str, request: Fill, stops: [Bar; 3]) {
  lines = output.lines()
  expect lines.size == 3 - request.supply.spares
  var gauge: Bar = request.current.pressure
  for at, line in lines {
    corner = request.supply.spares + at
    words = line.words().list()
    expect words[0] == "{at + 1}."
    match words[1..] {
      ["Add", "no", gas] => expect mix.parse(gas) == request.supply.corners[corner]
      ["Add", gas, "up", "to", reading, "bar", rise] => {
        stop = Bar.read(reading) else panic("a stop is a number")
        expect mix.parse(gas) == request.supply.corners[corner]
        expect stop > gauge and rise == "(+{stop - gauge})"
        gauge = stop
      }
      else => panic("a line has one of two forms")
    }

    expect gauge == stops[corner]
  }
}

test "the lines that fill prints give its stops, each with its own gas" {
  var rng = random.new(each(0..2)), checked = [0; 3]
  for _ in 0..8000 {
    drawn = random_standard_fill(edit rng)
    var gases = [drawn.target.mix, random_mix(edit rng), random_mix(edit rng)].first_items(
      1 + rng.below(3)
    ).map(gas => gas)
    rng.shuffle(edit gases)
    request = if rng.below(2) == 0 {
      drawn
    } else {
      Fill { ..drawn, supply: Supply.of(gases) else continue }
    }

    stops = request.plain_stops(Solver.all[rng.below(2)]) catch _ { continue }
    expect_lines_give(instructions(request, stops, :ordinary), request, stops)
    checked[request.supply.spares] += 1
  }

  expect checked.all(count => count > 50)
}

test "only refill takes a bank, from 20 to 400 bar" with scenarios {
  options = job(air, "50", air, "200")
  with_tool(() => {
    for wrong in ["19.99", "400.01", "-20"] {
      expect run("refill", options, "--bank {wrong}") == rejected("--bank: must be from 20 to 400")
    }

    expect run("refill", options, "--bank 100.001")
      == rejected("--bank has to be a number with at most 2 decimal places")
    expect run("refill", options, "--bank 100 --bank 200") == rejected("--bank was given twice")
    expect run("refill", "--bank 400", options) == run("fill", options)
    expect run("fill", options, "--bank 200") == rejected("unknown option --bank")
  })
}

test "--hot is a temperature, and no lower than --temperature" with scenarios {
  (command, options) = (each("fill", "refill"), job(air, "10", trimix_21_35, "200"))
  with_tool(() => {
    expect run(command, options, "--hot 19.9") == rejected("--hot can't be below --temperature")
    expect run(command, options, "--hot 70.1") == rejected("--hot: must be from -20 to 70")
    expect run(command, options, "--hot 45.05")
      == rejected("--hot has to be a number with at most 1 decimal places")
    expect run(command, options, "--hot 45 --hot 45") == rejected("--hot was given twice")
  })
}

test "a wrong option is rejected" with scenarios {
  with_tool(() => {
    expect run("fill", job(air, "-1", trimix_21_35, "200"))
      == rejected("--pressure: must be from 0 to 400")
    expect run("fill", job(air, "0", trimix_21_35, "400.01"))
      == rejected("--target-pressure: must be from 0 to 400")
    expect run("fill", job(air, "nan", trimix_21_35, "200"))
      == rejected("--pressure has to be a number with at most 2 decimal places")
    expect run("fill", job(air, "0", trimix_21_35, "200", temperature: "70.1"))
      == rejected("--temperature: must be from -20 to 70")
    expect run("fill", job(air, "0", trimix_21_35, "200"), "--rating 300")
      == rejected("--rating was given twice")
    expect run("fill", job(air, "0", trimix_21_35, "200"), "--add air --add air")
      == rejected("--add takes up to three gases, none of them a blend of the others")
    expect run("fill", job(air, "0", trimix_21_35, "200"), "--add o2=21,n2=79") == rejected(
      "--add must be air, helium, oxygen, nitrogen, or whole parts that sum to 1000,"
        + " as in o2=210,he=350,n2=440"
    )
  })
}

test "a rating is from 0 to 400 bar, like any other pressure" with scenarios {
  top_off = "fill --mix air --pressure 0 --target-mix air --target-pressure 300 --temperature 20"
  rating = each("--rating ", "--rating=")  // Each of these goes to a different reader.
  with_tool(() => {
    // A cylinder that's stamped 3000 psi may hold only 207 bar.
    for wrong in ["3000", "400.01", "-0.01"] {
      expect run_command("{top_off} {rating}{wrong}") == rejected("--rating: must be from 0 to 400")
    }

    expect run_command("{top_off} {rating}400 --add air")
      == printed(["1. Add air up to 300.00 bar (+300.00)"])
    expect run_command("{top_off} {rating}0") == refused(over_rating)
  })
}

test "bench reports on the grid, and has a table for fill's code and one for the batch"
    with scenarios {
  with_tool(() => {
    outcome = run_command("bench")
    expect outcome.exit_code == 0
    [summary, single, together] = outcome.stdout.split_text("\n\n").map(part => part.lines())
      else panic("there are three parts")
    expect summary[0] == "Solved 906 fills, and left out 54 that are refused."
    expect summary[1] == "The solvers' stops differ by at most 0.01 bar."
    expect single[0] == "Time for each fill, one at a time, by the code that the fill command runs:"
    expect together[0] == "Time for each fill, in a batch of all 906:"
    for rows in [single, together] {
      expect rows[2].starts_with("newton ") and rows[3].starts_with("bisection ")
    }
  })
}

test "the usual form of a fill is read without std/cli" {
  words: [Setting] = [
    "fill", "--mix", "air", "--pressure", "10.5", "--target-mix", "o2=320,n2=680",
    "--target-pressure", "200", "--rating", "232", "--temperature", "-5",
    "--add", "oxygen", "--add", "air", "--solver", "bisection", "--hot", "30",
  ]
  expect read_usual_fill(words)
    == cli.parse<FillOptions>("topoff", words[1..].map(word => word[..]))
  expect read_usual_fill(words[..words.size - 1]) is none
  expect read_usual_fill([]) is none
}

const usual_options = [
  ("--mix", "air"),
  ("--pressure", "10"),
  ("--target-mix", "{trimix_21_35}"),
  ("--target-pressure", "200"),
  ("--rating", "232"),
  ("--temperature", "20"),
  ("--solver", "bisection"),
]

const odd_values = [
  "0", "-0", "+5", "-5", ".5", "-.5", "5.", "20.500", "20.55", "20.555", "1e2", "-1e1", "400",
  "400.01", "70.1", "99999999999999999999", "0x10", "nan", "-", "--", "--help", "-h", "oxygen",
  "Air", "he=1000", "o2=21,n2=79", "newton", "Newton",
]

// An option that's joined to its value isn't in the usual form, so std/cli reads that whole line.
fn expect_read_alike(options: Str) {
  expect run_command("fill --add helium {options} --add oxygen --add air")
    == run_command("fill --add=helium {options} --add oxygen --add air")
}

test "both readers treat any value alike, and a missing or repeated option" with scenarios {
  changed = each(0..usual_options.size)
  (name, usual) = usual_options[changed]
  others = usual_options
    .filter(option => option.0 != name)
    .map(((key, value)) => "{key} {value}")
    .join(" ")
  with_tool(() => {
    for value in odd_values { expect_read_alike("{name} {value} {others}") }
    expect_read_alike(others)
    expect_read_alike("{others} {name} {usual}")
    expect_read_alike("{name} {usual} {others} {name} {usual}")
    expect_read_alike("{name} {usual} {others} --unknown 1")
  })
}

test "both readers treat any value of --hot alike" with scenarios {
  others = job(air, "10", trimix_21_35, "200", temperature: each("-5", "20"))
  with_tool(() => {
    for value in odd_values { expect_read_alike("--hot {value} {others}") }
  })
}

fn random_value(edit rng: random.Rng, option: Str) -> Text {
  match option {
    "--mix" | "--target-mix" | "--add" => "{random_mix(edit rng)}"
    "--solver" => pick(edit rng, ["newton", "bisection"])
    "--temperature" | "--hot" => "{Celsius.units(rng.below(921) - 210)}"
    else => "{Bar.units(rng.below(40_601) - 300)}"
  }
}

// Puts a character in, takes one out, or does both.
fn mistyped(edit rng: random.Rng, word: Str) -> Text {
  at = rng.below(word.size + 1)
  typed = pick(edit rng, ["", "", "0", "5", ".", ",", "-", "+", "=", "_", " ", "e", "A", "é"])
  "{word[..at]}{typed}{word[min(at + rng.below(2), word.size)..]}"
}

// The options come in any order, with up to five gases. Some lines lack an option, repeat one, or
// have a slip in one word.
fn random_fill_line(edit rng: random.Rng) -> List<Text> {
  var options = usual_options.map(option => option.0)
  if rng.below(2) == 0 { options.push("--hot") }
  if rng.below(4) == 0 { options.remove(rng.below(options.size)) }
  if rng.below(8) == 0 { options.push(options[rng.below(options.size)]) }
  options.grow_by(rng.below(6), "--add")
  rng.shuffle(edit options)

  var words: List<Text> = ["fill"]
  for option in options {
    words.push(option)
    words.push(random_value(edit rng, option))
  }

  if rng.below(2) == 0 {
    at = rng.below(words.size)
    words[at] = mistyped(edit rng, words[at])
  }

  words
}

test "whatever the quick reader takes, std/cli reads as the same options" (seed: Int)
    with Env = FakeEnv { trusts_arguments: true } {
  var rng = random.new(seed), taken_by_gas_count = [0; 6]
  for _ in 0..600 {
    Env.arguments = random_fill_line(edit rng)
    options = read_usual_fill(Env.args()) else continue
    expect read_any_command() == :fill(options)
    taken_by_gas_count[options.add.size] += 1
  }

  expect taken_by_gas_count.all(taken => taken > 0)
}

test "both readers give the same fill, for any number of gases" with scenarios {
  gases = ["oxygen", "air", "helium", "nitrogen"][..each(0..=4)].map(gas => " --add {gas}").join("")
  solver = each("", " --solver newton", " --solver bisection")
  options = job(air, "10", nitrox_32, "200") + gases + solver
  with_tool(() => {
    expect run("fill", options) == run("fill", options.replace("--mix air", "--mix=air"))
  })
}
