// These tests run the real main on a simulated machine.
import random
import system { FakeEnv }
import server/scenarios { CommandResult, run_command }
import ./operator { hot_reading, is_heated, is_too_much_gas }
import ./samples { random_hot, random_job, random_mix, random_standard_fill }

const trimix = "o2=210,he=350,n2=440"

fn with_tool(scene: fn()) { scenarios.run(main, autostart: false, scene) }

fn run_trimix(start: Str, end: Str, more: Str = "--temperature 20") -> CommandResult {
  ends = "--mix air --pressure {start} --target-mix {trimix} --target-pressure {end}"
  run_command("fill {ends} --rating 232 {more}")
}

fn printed(lines: [Str]) -> CommandResult { CommandResult { stdout: lines.join("\n") + "\n" } }

fn refused(reason: Str) -> CommandResult {
  CommandResult { exit_code: 1, stderr: "topoff: refused: {reason}\n" }
}

fn rejected(problem: Str) -> CommandResult {
  CommandResult { exit_code: 2, stderr: "topoff: {problem} (see --help)\n" }
}

test "fill prints the stops in order" with scenarios {
  with_tool(() => {
    expect run_trimix("0", "200") == printed([
      "1. Add helium up to 66.73 bar (+66.73)",
      "2. Add oxygen up to 85.37 bar (+18.64)",
      "3. Add air up to 200.00 bar (+114.63)",
    ])

    // The first stop is very near 66.725, so the solvers round it differently.
    expect run_trimix("0", "200", "--temperature 20 --solver bisection") == printed([
      "1. Add helium up to 66.72 bar (+66.72)",
      "2. Add oxygen up to 85.37 bar (+18.65)",
      "3. Add air up to 200.00 bar (+114.63)",
    ])

    expect run_trimix("0", "200", "--temperature -5 --add oxygen --add helium --add air")
      == printed([
        "1. Add oxygen up to 16.91 bar (+16.91)",
        "2. Add helium up to 86.15 bar (+69.24)",
        "3. Add air up to 200.00 bar (+113.85)",
      ])
  })
}

test "fill has a line for each listed gas, and no others" with scenarios {
  top_off = "fill --mix air --pressure 50.5 --target-mix air --target-pressure 300 --rating 300"
  with_tool(() => {
    expect run_command("{top_off} --temperature 20")
      == printed(["1. Add no helium", "2. Add no oxygen", "3. Add air up to 300.00 bar (+249.50)"])
    expect run_command("{top_off} --temperature 20 --add air")
      == printed(["1. Add air up to 300.00 bar (+249.50)"])
  })
}

test "a station can blend from banked gases that are much alike" with scenarios {
  target = "--target-mix o2=200,he=300,n2=500 --target-pressure 180 --rating 232"
  banks = "--add o2=180,he=450,n2=370 --add {trimix} --add air"
  with_tool(() => {
    expect run_command("fill --mix air --pressure 0 {target} --temperature 20 {banks}") == printed([
      "1. Add o2=180,he=450,n2=370 up to 57.63 bar (+57.63)",
      "2. Add o2=210,he=350,n2=440 up to 136.15 bar (+78.52)",
      "3. Add air up to 180.00 bar (+43.85)",
    ])
  })
}

// Reads each line back as an operator would.
fn expect_lines_give(output: Str, request: Fill, stops: [Bar; 3]) {
  lines = output.lines()
  expect lines.size == 3 - request.supply.spares
  var gauge: Bar = request.current.pressure
  for at, line in lines {
    corner = request.supply.spares + at
    words = line.words().list()
    expect words[0] == "{at + 1}."
    match words[1..] {
      ["Add", "no", gas] => expect mix.parse(gas) == request.supply.corners[corner]
      ["Add", gas, "up", "to", reading, "bar", rise] => {
        stop = Bar.read(reading) else panic("a stop is a number")
        expect mix.parse(gas) == request.supply.corners[corner]
        expect stop > gauge and rise == "(+{stop - gauge})"
        gauge = stop
      }
      else => panic("a line has one of two forms")
    }

    expect gauge == stops[corner]
  }
}

test "the lines that fill prints give its stops, each with its own gas" {
  var rng = random.new(each(0..2)), checked = [0; 3]
  for _ in 0..8000 {
    drawn = random_standard_fill(edit rng)
    var gases = [drawn.target.mix, random_mix(edit rng), random_mix(edit rng)].first_items(
      1 + rng.below(3)
    ).map(gas => gas)
    rng.shuffle(edit gases)
    request = if rng.below(2) == 0 {
      drawn
    } else {
      Fill { ..drawn, supply: Supply.of(gases) else continue }
    }

    stops = request.plain_stops(Solver.all[rng.below(2)]) catch _ { continue }
    expect_lines_give(instructions(request, stops, :ordinary), request, stops)
    checked[request.supply.spares] += 1
  }

  expect checked.all(count => count > 50)
}

const must_bleed = "gas would have to be bled off or flushed out first"

test "a refused fill prints a reason and no stops" with scenarios {
  with_tool(() => {
    expect run_trimix("0", "232.01")
      == refused("the target pressure is above the cylinder's rating")
    expect run_trimix("150", "200") == refused("{must_bleed}; refill gives the steps")
    expect run_trimix("0", "200", "--temperature 20 --add air")
      == refused("the gases being added can't make the target mix; choose others with --add")
  })
}

const too_full = "the cylinder would be above its rating once it warmed to 15 C"

fn refused_above(highest: Str) -> CommandResult {
  refused("{too_full}; at this temperature, fill to {highest} bar at most")
}

fn run_air(end: Str, more: Str) -> CommandResult {
  run_command("fill --mix air --pressure 50 --target-mix air --target-pressure {end} {more}")
}

test "a cold fill is refused if it would pass the rating at 15 C" with scenarios {
  rest = "--rating 232 --solver {each(Solver.all).name} --temperature"
  with_tool(() => {
    expect run_air("232", "{rest} -20") == refused_above("189.17")
    expect run_air("189.18", "{rest} -20") == refused_above("189.17")
    expect run_air("189.17", "{rest} -20 --add air")
      == printed(["1. Add air up to 189.17 bar (+139.17)"])
    expect run_air("219.8", "{rest} 5 --add air")
      == printed(["1. Add air up to 219.80 bar (+169.80)"])
    expect run_air("232", "{rest} 15 --add air")
      == printed(["1. Add air up to 232.00 bar (+182.00)"])
  })
}

test "that comes after a target above the rating, and before any other refusal" with scenarios {
  with_tool(() => {
    expect run_trimix("0", "232.01", "--temperature 5")
      == refused("the target pressure is above the cylinder's rating")
    expect run_trimix("150", "222.21", "--temperature 5") == refused_above("222.20")
    expect run_trimix("230", "222.21", "--temperature 5") == refused_above("222.20")
    expect run_trimix("0", "222.21", "--temperature 5 --add air") == refused_above("222.20")
  })
}

test "no target is suggested if even 0 bar is too much" with scenarios {
  empty = "fill --mix air --pressure 0 --target-mix air --target-pressure 0 --temperature -20"
  with_tool(() => {
    expect run_command("{empty} --rating 0") == refused(too_full)
    expect run_command("{empty} --rating 0.14") == refused(too_full)
    expect run_command("{empty} --rating 0.15 --add air") == printed(["1. Add no air"])
    expect run_air("0.01", "--temperature -20 --rating 0.15") == refused_above("0.00")
  })
}

fn run_lean(start: Str, more: Str = "") -> CommandResult {
  target = "--target-mix o2=100,n2=900 --target-pressure 200"
  run_command("fill --mix nitrogen --pressure {start} {target} --rating 232 --temperature 20{more}")
}

test "bleeding is blamed if a lower pressure would do, and otherwise the gases" with scenarios {
  bleed = refused("{must_bleed}; refill gives the steps")
  choose = refused("the gases being added can't make the target mix; choose others with --add")
  with_tool(() => {
    expect run_lean("150").exit_code == 0
    expect run_lean("190") == bleed
    expect run_lean("190", " --add oxygen --add air") == bleed
    expect run_lean("50") == choose

    // Oxygen alone would need a starting pressure that's between two hundredths.
    expect run_lean("190", " --add oxygen") == choose
    nitrox = "--target-mix o2=320,n2=680 --target-pressure 115 --rating 232 --temperature 20"
    expect run_command("fill --mix air --pressure 100 {nitrox} --add oxygen") == choose
  })
}

const usual_cylinder = "--rating 232 --temperature 20"

fn change(from: Str, start: Str, to: Str, end: Str, more: Str = usual_cylinder) -> Text {
  "--mix {from} --pressure {start} --target-mix {to} --target-pressure {end} {more}"
}

fn run_refill_with(options: Str) -> CommandResult { run_command("refill {options}") }

test "refill prints just what fill does if the cylinder works as it is" with scenarios {
  options = change("air", each("0", "100.63"), trimix, "200") + each("", " --solver bisection")
  with_tool(() => {
    expect run_refill_with(options).exit_code == 0
    expect run_refill_with(options) == run_command("fill {options}")
  })
}

test "refill bleeds to the highest pressure that works" with scenarios {
  with_tool(() => {
    expect run_refill_with(change("air", "150", trimix, "200")) == printed([
      "1. Bleed down to 100.63 bar (-49.37)",
      "2. Add helium up to 181.08 bar (+80.45)",
      "3. Add oxygen up to 199.99 bar (+18.91)",
      "4. Add air up to 200.00 bar (+0.01)",
    ])

    expect run_refill_with(change("air", "100.64", trimix, "200")).stdout
      .starts_with("1. Bleed down to 100.63 bar (-0.01)\n")

    // This one doesn't work from 0 bar.
    expect run_refill_with(change("nitrogen", "190", "o2=100,n2=900", "200")) == printed([
      "1. Bleed down to 179.27 bar (-10.73)",
      "2. Add no helium",
      "3. Add oxygen up to 199.99 bar (+20.72)",
      "4. Add air up to 200.00 bar (+0.01)",
    ])
  })
}

fn flush_with(gas: Str) -> Text {
  "Flush with {gas} 3 times: add it up to 10.00 bar, then bleed down to 0.00 bar"
}

test "refill flushes with the last listed gas that works, if bleeding won't do" with scenarios {
  with_tool(() => {
    expect run_refill_with(change(trimix, "80", "o2=320,n2=680", "230")) == printed([
      "1. Bleed down to 0.00 bar (-80.00)",
      "2. {flush_with("air")}",
      "3. Add no helium",
      "4. Add oxygen up to 30.33 bar (+30.33)",
      "5. Add air up to 230.00 bar (+199.67)",
      "Skipping the flush would give o2=320,he=2,n2=678",
    ])

    // The gauge already reads 0.
    expect run_refill_with(change("air", "0", "o2=100,he=900", "190")) == printed([
      "1. {flush_with("oxygen")}",
      "2. Add helium up to 169.65 bar (+169.65)",
      "3. Add oxygen up to 190.00 bar (+20.35)",
      "4. Add no air",
      "Skipping the flush would give o2=95,he=900,n2=5",
    ])

    // This is the lowest target that's flushed for.
    expect run_refill_with(change("air", "0.01", "helium", "20") + " --add helium") == printed([
      "1. Bleed down to 0.00 bar (-0.01)",
      "2. {flush_with("helium")}",
      "3. Add helium up to 20.00 bar (+20.00)",
      "Skipping the flush would give o2=10,he=951,n2=39",
    ])

    expect run_refill_with(change("o2=210,he=1,n2=789", "50", "air", "200")).stdout
      .ends_with("\nSkipping the flush would give air\n")
  })
}

test "refill checks the target against the rating first, but may bleed from above it"
    with scenarios {
  with_tool(() => {
    expect run_refill_with(change("air", "150", trimix, "232.01"))
      == refused("the target pressure is above the cylinder's rating")
    expect run_refill_with(change("air", "150", trimix, "222.21", "--rating 232 --temperature 5"))
      == refused_above("222.20")
    expect run_refill_with(change("air", "400", "air", "232") + " --add air")
      == printed(["1. Bleed down to 232.00 bar (-168.00)", "2. Add no air"])
  })
}

test "a refill with no plan is refused as a fill from 0 bar would be" with scenarios {
  with_tool(() => {
    // From 250 bar, fill itself blames bleeding.
    expect run_refill_with(change("air", "250", trimix, "200") + " --add air")
      == refused("the gases being added can't make the target mix; choose others with --add")
    expect run_refill_with(change("air", "50", "oxygen", "19.99")) == refused(must_bleed)
    expect run_refill_with(change("air", "50", "air", "200") + " --add air --add air")
      == rejected("--add takes up to three gases, none of them a blend of the others")
  })
}

test "fill points to refill just when that has a plan" with scenarios {
  with_tool(() => {
    for (options, has_plan) in [
      (change("air", "150", trimix, "200"), true),
      (change("air", "250", "air", "200"), true),
      (change("air", "50", "oxygen", "20"), true),
      (change("air", "50", "oxygen", "19.99"), false),
      (change("air", "250", trimix, "200") + " --add air", false),
    ] {
      expect (run_refill_with(options).exit_code == 0) == has_plan
      expect run_command("fill {options}")
        == refused(if has_plan { "{must_bleed}; refill gives the steps" } else { must_bleed })
    }
  })
}

const low_bank = "the bank's pressure is too low for this fill"

test "refill adds no gas but the last above the bank's pressure" with scenarios {
  with_tool(() => {
    expect run_refill_with(change("air", "80", trimix, "200") + " --bank 140") == printed([
      "1. Bleed down to 48.76 bar (-31.24)",
      "2. Add helium up to 121.61 bar (+72.85)",
      "3. Add oxygen up to 140.00 bar (+18.39)",
      "4. Add air up to 200.00 bar (+60.00)",
    ])

    // From here the oxygen's stop rounds to the bank's pressure, but is really above it.
    expect run_trimix("51.40", "200").stdout.contains("Add oxygen up to 143.00 bar")
    expect run_refill_with(change("air", "51.40", trimix, "200") + " --bank 143").stdout
      .starts_with("1. Bleed down to 51.39 bar (-0.01)\n")

    expect run_refill_with(change("air", "30", "oxygen", "200") + " --bank 150")
      == refused(low_bank)
    expect run_refill_with(change("air", "30", "oxygen", "200") + " --bank 150 --add air")
      == refused("the gases being added can't make the target mix; choose others with --add")
  })
}

test "a gas that isn't needed at all doesn't count against the bank" with scenarios {
  with_tool(() => {
    expect run_refill_with(change(trimix, "250", trimix, "200") + " --bank 150") == printed([
      "1. Bleed down to 200.00 bar (-50.00)",
      "2. Add no helium",
      "3. Add no oxygen",
      "4. Add no air",
    ])

    expect run_refill_with(change("air", "150", "air", "200") + " --bank 20")
      == printed(["1. Add no helium", "2. Add no oxygen", "3. Add air up to 200.00 bar (+50.00)"])

    // Nor does under 0.01 bar of oxygen, but a little more than that does.
    lean = "o2=211,n2=789"
    expect run_refill_with(change(lean, "199", lean, "200") + " --bank 150")
      == printed(["1. Add no helium", "2. Add no oxygen", "3. Add air up to 200.00 bar (+1.00)"])
    expect run_refill_with(change(lean, "185", lean, "200") + " --bank 150").stdout
      .starts_with("1. Bleed down to 149.")
  })
}

test "the bank doesn't change a job that needs only the compressor" with scenarios {
  solver = " --solver {each(Solver.all).name}"
  thinned = change(trimix, "180", "o2=210,he=250,n2=540", "200") + solver
  with_tool(() => {
    for bank in ["", " --bank 100", " --bank 50"] {
      expect run_refill_with(thinned + bank) == printed([
        "1. Bleed down to 139.71 bar (-40.29)",
        "2. Add no helium",
        "3. Add no oxygen",
        "4. Add air up to 200.00 bar (+60.29)",
      ])
    }

    // This oxygen rounds up to 0.01 bar, so it's left out just if that's above the bank.
    rich = change("oxygen", "170", "o2=800,n2=200", "210") + solver
    expect run_refill_with(rich).stdout.contains("3. Add oxygen up to 151.70 bar (+0.01)")
    expect run_refill_with("{rich} --bank 151.70") == run_refill_with(rich)
    for bank in ["120", "151.69"] {
      expect run_refill_with("{rich} --bank {bank}") == printed([
        "1. Bleed down to 151.69 bar (-18.31)",
        "2. Add no helium",
        "3. Add no oxygen",
        "4. Add air up to 210.00 bar (+58.31)",
      ])
    }
  })
}

test "exactly 0.01 bar before the last gas still counts against the bank" with scenarios {
  with_tool(() => {
    for gas in ["o2=100,he=900", "oxygen"] {
      for units in 2001..=23_200 by 499 {
        end = Bar.units(units)
        expect run_refill_with(change(gas, "{end - 0.01}", gas, "{end}") + " --bank 20")
          == refused(low_bank)
      }
    }
  })
}

test "a gas may be added right up to the bank's pressure" with scenarios {
  heliox = "o2=100,he=900"
  with_tool(() => {
    for units in 2001..=23_200 by 997 {
      end = Bar.units(units)
      options = change(heliox, "10", heliox, "{end}")
      expect run_refill_with("{options} --bank {end}") == run_command("fill {options}")
      expect run_refill_with("{options} --bank {end - 0.01}") == refused(low_bank)
    }
  })
}

test "only refill takes a bank, from 20 to 400 bar" with scenarios {
  options = change("air", "50", "air", "200")
  with_tool(() => {
    for wrong in ["19.99", "400.01", "-20"] {
      expect run_refill_with("{options} --bank {wrong}")
        == rejected("--bank: must be from 20 to 400")
    }

    expect run_refill_with("{options} --bank 100.001")
      == rejected("--bank has to be a number with at most 2 decimal places")
    expect run_refill_with("{options} --bank 100 --bank 200") == rejected("--bank was given twice")
    expect run_refill_with("--bank 400 {options}") == run_command("fill {options}")
    expect run_command("fill {options} --bank 200") == rejected("unknown option --bank")
  })
}

const nitrox_32 = "o2=320,n2=680"

const too_hot =
  "the cylinder would be above its rating at the --hot temperature; fill it cool without --hot"

fn too_hot_above(highest: Str) -> CommandResult {
  refused("{too_hot}, or choose a target of {highest} bar at most")
}

test "with --hot, fill gives the last stop for the hot cylinder" with scenarios {
  with_tool(() => {
    expect run_trimix("10", "200", "--temperature 20 --hot 45") == printed([
      "1. Add helium up to 77.90 bar (+67.90)",
      "2. Add oxygen up to 96.44 bar (+18.54)",
      "3. Add air up to 220.21 bar at 45.0 C (200.00 bar once it cools)",
    ])

    expect run_trimix("10", "200", "--temperature 20 --hot 20") == printed([
      "1. Add helium up to 77.90 bar (+67.90)",
      "2. Add oxygen up to 96.44 bar (+18.54)",
      "3. Add air up to 200.00 bar at 20.0 C (200.00 bar once it cools)",
    ])

    top_off = change(nitrox_32, "50", nitrox_32, "223", "--rating 300 --temperature 18.5")
    expect run_command("fill {top_off} --add oxygen --add air --solver bisection --hot 52.5")
      == printed([
        "1. Add oxygen up to 71.90 bar (+21.90)",
        "2. Add air up to 261.79 bar at 52.5 C (223.00 bar once it cools)",
      ])

    cold = change("air", "30", "air", "180", "--rating 232 --temperature -10")
    expect run_command("fill {cold} --add air --hot -2")
      == printed(["1. Add air up to 188.49 bar at -2.0 C (180.00 bar once it cools)"])
    expect run_command("fill {cold} --add air --hot -0.5").stdout.contains(" bar at -0.5 C (")
  })
}

test "so does refill" with scenarios {
  with_tool(() => {
    expect run_refill_with(change("air", "80", trimix, "185") + " --bank 140 --hot 35") == printed([
      "1. Bleed down to 54.41 bar (-25.59)",
      "2. Add helium up to 122.96 bar (+68.55)",
      "3. Add oxygen up to 139.99 bar (+17.03)",
      "4. Add air up to 196.14 bar at 35.0 C (185.00 bar once it cools)",
    ])

    expect run_refill_with(
      change(trimix, "80", nitrox_32, "215", "--rating 300 --temperature 20 --hot 45")
    )
      == printed([
        "1. Bleed down to 0.00 bar (-80.00)",
        "2. {flush_with("air")}",
        "3. Add no helium",
        "4. Add oxygen up to 28.66 bar (+28.66)",
        "5. Add air up to 242.04 bar at 45.0 C (215.00 bar once it cools)",
        "Skipping the flush would give o2=320,he=2,n2=678",
      ])
  })
}

test "--hot changes nothing if the last gas isn't added, even at the rating" with scenarios {
  heliox = "o2=100,he=900"
  cylinder = "--rating {each(300, 200)} --temperature 20 --hot 40"
  with_tool(() => {
    expect run_command("fill {change(heliox, "40", heliox, "200", cylinder)}") == printed([
      "1. Add helium up to 182.18 bar (+142.18)",
      "2. Add oxygen up to 200.00 bar (+17.82)",
      "3. Add no air",
    ])

    expect run_refill_with(change("air", "250", "air", "200", cylinder) + " --add air")
      == printed(["1. Bleed down to 200.00 bar (-50.00)", "2. Add no air"])
  })
}

test "a last gas of 5 bar or less keeps its ordinary line, and is never refused for the heat"
    with scenarios {
  solver = "--solver {each(Solver.all).name}"
  with_tool(() => {
    expect run_refill_with(change("air", "150", trimix, "200") + " --hot 45") == printed([
      "1. Bleed down to 100.63 bar (-49.37)",
      "2. Add helium up to 181.08 bar (+80.45)",
      "3. Add oxygen up to 199.99 bar (+18.91)",
      "4. Add air up to 200.00 bar (+0.01)",
    ])

    for end in ["200", "207", "230", "231"] {
      options = "{change("air", "150", trimix, end)} {solver}"
      expect run_refill_with(options).exit_code == 0
      expect run_refill_with("{options} --hot 45") == run_refill_with(options)
    }

    for command in ["fill", "refill"] {
      top_off = "{command} {solver} --add air --hot 45"
      expect run_command("{top_off} {change("air", "227", "air", "232")}")
        == printed(["1. Add air up to 232.00 bar (+5.00)"])
      expect run_command("{top_off} {change("air", "226.99", "air", "232")}") == refused(too_hot)
      expect run_command("{top_off} {change("air", "194.99", "air", "200")}")
        == printed(["1. Add air up to 224.53 bar at 45.0 C (200.00 bar once it cools)"])
    }
  })
}

test "a refusal for the heat suggests no target that would only let gas out" with scenarios {
  command = "{each("fill", "refill")} --hot 45"
  with_tool(() => {
    for start in ["220", "206.29"] {
      expect run_command("{command} {change(nitrox_32, start, nitrox_32, "232")}")
        == refused(too_hot)
    }

    expect run_command("{command} {change(nitrox_32, "206.28", nitrox_32, "232")}")
      == too_hot_above("206.29")
  })
}

test "a refill's target need only be above what's left after the bleed or flush" with scenarios {
  with_tool(() => {
    expect run_refill_with(change(trimix, "230", "o2=210,he=250,n2=540", "232") + " --hot 45")
      == too_hot_above("209.64")
    expect run_refill_with(change(trimix, "230", nitrox_32, "232") + " --hot 45")
      == too_hot_above("206.29")

    // This is bled only to 209.35 bar.
    expect run_refill_with(change("o2=330,n2=670", "230", nitrox_32, "232") + " --hot 45")
      == refused(too_hot)
  })
}

test "a hot stop may reach the rating, but a fill whose stop would pass it is refused"
    with scenarios {
  options = change("air", "10", trimix, "200", "--temperature 20 --hot 45")
  command = "{each("fill", "refill")} {options} --solver {each(Solver.all).name}"
  with_tool(() => {
    expect run_command("{command} --rating 220.21").stdout.contains("Add air up to 220.21 bar at")
    expect run_command("{command} --rating 220.20") == too_hot_above("199.99")
  })
}

fn suggested_target(outcome: CommandResult) -> Bar {
  [.., number, "bar", "at", "most"] = outcome.stderr.words().list() else panic("there's a target")
  Bar.read(number) else panic("a target is a number")
}

// How far the last gas's ordinary line has the gauge rise.
fn last_rise(outcome: CommandResult) -> Bar {
  line =
    outcome.stdout.lines().last_where(line => line.contains(". Add ")) else panic("there's a gas")
  (_, some(rise)) = line.cut('+') else return 0
  Bar.read(rise.trim_suffix(")")) else panic("a rise is a number")
}

test "the target that's suggested with --hot is accepted, and 0.01 bar more gets no hot stop"
    with scenarios {
  heliox = "o2=100,he=900"
  (command, from, start, to) = each(
    ("fill", "air", "10", trimix),
    ("fill", heliox, "40", heliox),
    ("refill", "air", "10", trimix),
    ("refill", "air", "150", trimix),
    ("refill", "air", "10", heliox),
    ("refill --bank 150", "air", "150", trimix),
    ("refill", trimix, "80", nitrox_32),
  )
  with_tool(() => {
    for (cool, hot) in [(-20, -20), (-20, 10), (-20, 70), (5, 15), (5, 16), (14, 45)] {
      cylinder = "--rating 232 --temperature {cool} --hot {hot}"
      highest =
        suggested_target(run_command("{command} {change(from, start, to, "232", cylinder)}"))
      at_limit = run_command("{command} {change(from, start, to, "{highest}", cylinder)}")
      expect at_limit.exit_code == 0

      more = change(from, start, to, "{highest + 0.01}", "--rating 232 --temperature {cool}")
      (above, unheated) =
        (run_command("{command} {more} --hot {hot}"), run_command("{command} {more}"))
      if unheated.exit_code == 0 and last_rise(unheated) <= 5 {
        expect above == unheated
      } else {
        expect above.stderr.contains("above its rating") and suggested_target(above) == highest
      }
    }
  })
}

test "a refill suggests the same target as a fill, however little of the last gas it needs"
    with scenarios {
  cold = "--rating 232 --temperature 5 --hot 35"
  with_tool(() => {
    expect run_refill_with(change("air", "108", trimix, "232") + " --hot 45")
      == too_hot_above("210.61")
    expect run_refill_with(change("air", "150", trimix, "232", cold)) == refused_above("205.17")
  })
}

fn options_for(request: Fill) -> Text {
  Fill { current, target, rating, temperature, supply: listed } = request
  gases = listed.corners[listed.spares..].map(gas => " --add {gas}").join("")
  cylinder = "--rating {rating} --temperature {temperature}{gases}"
  change("{current.mix}", "{current.pressure}", "{target.mix}", "{target.pressure}", cylinder)
}

fn random_command(edit rng: random.Rng) -> Text {
  pick(edit rng, ["fill", "refill", "refill", "refill --bank 150"])
}

test "a suggested target is the highest within the rating, and no lower one is refused for it"
    with scenarios {
  set_time_limit(120s)
  var rng = random.new(each(0..4)), suggested = 0
  with_tool(() => {
    for _ in 0..60 {
      (request, command) = (random_job(edit rng), random_command(edit rng))
      hot = random_hot(edit rng, request.temperature)
      outcome = run_command("{command} {options_for(request)} --hot {hot}")
      if not outcome.stderr.ends_with("at most\n") { continue }

      suggested += 1
      highest = suggested_target(outcome)
      (at_limit, above) = (request.ending_at(highest), request.ending_at(highest + 0.01))
      expect hot_reading(at_limit, hot) < F64(request.rating) + 0.005
      expect not is_too_much_gas(at_limit)
      expect hot_reading(above, hot) > F64(request.rating) + 0.0048 or is_too_much_gas(above)
      for less in [0, rng.below(100), rng.below(highest.units + 1)] {
        lower = options_for(request.ending_at(highest - Bar.units(less)))
        expect not run_command("{command} {lower} --hot {hot}").stderr.contains("rating")
      }
    }
  })

  expect suggested >= 10
}

test "a cold fill's highest target is lowered only if it would be too hot" with scenarios {
  heliox = "o2=100,he=900"
  no_air =
    "fill {change(heliox, each("40", "200"), heliox, "232", "--rating 232 --temperature -20")}"
  with_tool(() => {
    expect run_air("232", "--rating 232 --temperature -20 --hot 10") == refused_above("189.17")
    expect run_air("232", "--rating 232 --temperature -20 --hot 40") == refused_above("168.85")
    expect run_command(no_air) == refused_above("203.67")
    expect run_command("{no_air} --hot 40") == refused_above("187.35")
  })
}

test "no target is suggested if even 0 bar would be too hot" with scenarios {
  cold = "fill {change("air", "0", "air", "0.17", "--rating 0.17 --temperature -20")}"
  mild =
    "fill {change("air", "0", each("air", nitrox_32), "0.17", "--rating 0.17 --temperature 15")}"
  with_tool(() => {
    expect run_command(cold) == refused_above("0.02")
    expect run_command("{cold} --hot 70") == refused(too_full)

    // A cylinder that's rated this low never takes enough gas to heat it.
    expect run_command(mild).exit_code == 0 and run_command("{mild} --hot 70") == run_command(mild)
  })
}

test "neither solver refuses it, even if only one would add any of the last gas" with scenarios {
  set_time_limit(120s)
  with_tool(() => {
    var split = 0
    for units in 3000..3100 {
      options = change("air", "20", trimix, "{Bar.units(units)}", "--rating 31 --temperature 20")
      lines = Solver.all.map(solver => "{options} --solver {solver.name}")
      skips = lines.count(line => run_refill_with(line).stdout.contains("Add no air"))
      if skips == 1 { split += 1 }
      for line in lines {
        outcome = run_refill_with("{line} --hot 45")
        expect outcome.exit_code == 0 and outcome == run_refill_with(line)
      }
    }

    expect split > 0
  })
}

test "--hot leaves the other refusals alone, but fill points only to a refill that isn't too hot"
    with scenarios {
  with_tool(() => {
    expect run_trimix("0", "232.01", "--temperature 20 --hot 45")
      == refused("the target pressure is above the cylinder's rating")
    expect run_trimix("0", "232", "--temperature 20 --hot 45 --add air")
      == refused("the gases being added can't make the target mix; choose others with --add")
    expect run_refill_with(change("air", "30", "oxygen", "232") + " --bank 150 --hot 45")
      == refused(low_bank)

    flushed = change(trimix, "80", nitrox_32, "230")
    expect run_command("fill {flushed} --hot 21") == refused("{must_bleed}; refill gives the steps")
    expect run_refill_with("{flushed} --hot 21").exit_code == 0
    expect run_command("fill {flushed} --hot 45") == refused(must_bleed)
    expect run_refill_with("{flushed} --hot 45") == too_hot_above("206.29")
  })
}

test "a refill that's too hot is refused, though a flush would do without the last gas"
    with scenarios {
  options = change("nitrogen", "100", "air", "232") + " --add helium --add air --add oxygen"
  with_tool(() => {
    expect run_refill_with(options).stdout.starts_with("1. Add no helium\n")
    expect run_refill_with("{options} --hot 45") == too_hot_above("206.50")
  })
}

// What the gauge reads once any bleed or flush in these steps is done.
fn gauge_before_adding(request: Fill, steps: Str) -> Bar {
  ["1.", "Bleed", "down", "to", reading, ..] =
    steps.words().list() else return request.current.pressure
  Bar.read(reading) else panic("a bleed ends at a number")
}

test "a refusal for the heat suggests a target just when one is above where I'd begin adding"
    with scenarios {
  set_time_limit(120s)
  var rng = random.new(each(8..12)), with_target = 0, without = 0
  with_tool(() => {
    for _ in 0..600 {
      request = random_job(edit rng)
      command = "{random_command(edit rng)} {options_for(request)}"
      hot = random_hot(edit rng, request.temperature)
      outcome = run_command("{command} --hot {hot}")
      if not outcome.stderr.contains(too_hot) { continue }

      cool = run_command(command)
      expect cool.exit_code == 0
      begin = gauge_before_adding(request, cool.stdout)
      if outcome.stderr.ends_with("at most\n") {
        expect suggested_target(outcome) > begin
        with_target += 1
      } else {
        expect hot_reading(request.ending_at(begin + 0.01), hot) > F64(request.rating) + 0.0048
        without += 1
      }
    }
  })

  expect with_target >= 3 and without >= 3
}

test "both solvers count the heat just when the last gas raises the gauge by over 5 bar"
    with scenarios {
  set_time_limit(120s)
  var rng = random.new(each(12..16)), seen = Map<Text, Int>()
  with_tool(() => {
    for _ in 0..150 {
      drawn = random_job(edit rng)
      (preparation, hot) = (
        refill.plan(drawn, refill.unlimited) catch _ { continue },
        random_hot(edit rng, drawn.temperature),
      )

      // These starts are around the one from which the last gas is 5 bar.
      highest = preparation.leaves(drawn)
      edge = highest.current.pressure.units.partition_point(units => {
        is_heated(highest.starting_at(Bar.units(units)))
      })

      request = highest.starting_at(Bar.units(max(edge + [-100, -1, 0, 100][rng.below(4)], 0)))
      _ = request.plan() catch _ { continue }
      name = pick(edit rng, ["fill", "refill"])
      for solver in Solver.all {
        command = "{name} {options_for(request)} --solver {solver.name}"
        outcome = run_command("{command} --hot {hot}")
        if not is_heated(request) {
          expect outcome == run_command(command)
          seen.increment("ordinary")
        } else if hot_reading(request, hot) > F64(request.rating) + 0.005 {
          expect outcome.stderr.contains(too_hot)
          seen.increment("refused")
        } else {
          expect outcome.stdout.ends_with("bar once it cools)\n")
          seen.increment("hot stop")
        }
      }
    }
  })

  expect seen.size == 3 and seen.all((_, count) => count >= 10)
}

fn without_last_gas(outcome: CommandResult) -> List<Text> {
  var lines = outcome.stdout.lines().map(line => "{line}")
  if lines.find_last_where(line => line.contains(". Add ")) is some(at) { lines.remove(at) }
  lines
}

test "--hot changes only the last gas's line, or refuses the whole plan" with scenarios {
  set_time_limit(120s)
  var rng = random.new(each(4..8)), kept = 0, refused = 0
  with_tool(() => {
    for _ in 0..100 {
      request = random_job(edit rng)
      command = "{random_command(edit rng)} {options_for(request)}"
      unheated = run_command(command)
      heated = run_command("{command} --hot {random_hot(edit rng, request.temperature)}")
      if heated.stderr.contains(too_hot) {
        expect unheated.exit_code == 0 and heated.exit_code == 1 and heated.stdout == ""
        refused += 1
      } else {
        expect heated.exit_code == unheated.exit_code
        expect without_last_gas(heated) == without_last_gas(unheated)
        if heated.exit_code == 0 { kept += 1 }
      }
    }
  })

  expect kept >= 10 and refused >= 3
}

test "--hot is a temperature, and no lower than --temperature" with scenarios {
  command = "{each("fill", "refill")} {change("air", "10", trimix, "200")}"
  with_tool(() => {
    expect run_command("{command} --hot 19.9") == rejected("--hot can't be below --temperature")
    expect run_command("{command} --hot 70.1") == rejected("--hot: must be from -20 to 70")
    expect run_command("{command} --hot 45.05")
      == rejected("--hot has to be a number with at most 1 decimal places")
    expect run_command("{command} --hot 45 --hot 45") == rejected("--hot was given twice")
  })
}

test "a wrong option is rejected" with scenarios {
  with_tool(() => {
    expect run_trimix("-1", "200") == rejected("--pressure: must be from 0 to 400")
    expect run_trimix("0", "400.01") == rejected("--target-pressure: must be from 0 to 400")
    expect run_trimix("nan", "200")
      == rejected("--pressure has to be a number with at most 2 decimal places")
    expect run_trimix("0", "200", "--temperature 70.1")
      == rejected("--temperature: must be from -20 to 70")
    expect run_trimix("0", "200", "--temperature 20 --rating 300")
      == rejected("--rating was given twice")
    expect run_trimix("0", "200", "--temperature 20 --add air --add air")
      == rejected("--add takes up to three gases, none of them a blend of the others")
    expect run_trimix("0", "200", "--temperature 20 --add o2=21,n2=79") == rejected(
      "--add must be air, helium, oxygen, nitrogen, or whole parts that sum to 1000, as in {trimix}"
    )
  })
}

test "a rating is from 0 to 400 bar, like any other pressure" with scenarios {
  top_off = "fill --mix air --pressure 0 --target-mix air --target-pressure 300 --temperature 20"
  rating = each("--rating ", "--rating=")  // Each of these goes to a different reader.
  with_tool(() => {
    // A cylinder that's stamped 3000 psi may hold only 207 bar.
    for wrong in ["3000", "400.01", "-0.01"] {
      expect run_command("{top_off} {rating}{wrong}") == rejected("--rating: must be from 0 to 400")
    }

    expect run_command("{top_off} {rating}400 --add air")
      == printed(["1. Add air up to 300.00 bar (+300.00)"])
    expect run_command("{top_off} {rating}0")
      == refused("the target pressure is above the cylinder's rating")
  })
}

test "bench reports on the grid, and has a table for fill's code and one for the batch"
    with scenarios {
  with_tool(() => {
    outcome = run_command("bench")
    expect outcome.exit_code == 0
    [summary, single, together] = outcome.stdout.split_text("\n\n").map(part => part.lines())
      else panic("there are three parts")
    expect summary[0] == "Solved 906 fills, and left out 54 that are refused."
    expect summary[1] == "The solvers' stops differ by at most 0.01 bar."
    expect single[0] == "Time for each fill, one at a time, by the code that the fill command runs:"
    expect together[0] == "Time for each fill, in a batch of all 906:"
    for rows in [single, together] {
      expect rows[2].starts_with("newton ") and rows[3].starts_with("bisection ")
    }
  })
}

test "the usual form of a fill is read without std/cli" {
  words: [Setting] = [
    "fill", "--mix", "air", "--pressure", "10.5", "--target-mix", "o2=320,n2=680",
    "--target-pressure", "200", "--rating", "232", "--temperature", "-5",
    "--add", "oxygen", "--add", "air", "--solver", "bisection", "--hot", "30",
  ]
  expect read_usual_fill(words)
    == cli.parse<FillOptions>("topoff", words[1..].map(word => word[..]))
  expect read_usual_fill(words[..words.size - 1]) is none
  expect read_usual_fill([]) is none
}

const usual_options = [
  ("--mix", "air"),
  ("--pressure", "10"),
  ("--target-mix", trimix),
  ("--target-pressure", "200"),
  ("--rating", "232"),
  ("--temperature", "20"),
  ("--solver", "bisection"),
]

const odd_values = [
  "0", "-0", "+5", "-5", ".5", "-.5", "5.", "20.500", "20.55", "20.555", "1e2", "-1e1", "400",
  "400.01", "70.1", "99999999999999999999", "0x10", "nan", "-", "--", "--help", "-h", "oxygen",
  "Air", "he=1000", "o2=21,n2=79", "newton", "Newton",
]

// An option that's joined to its value isn't in the usual form, so std/cli reads that whole line.
fn expect_read_alike(options: Str) {
  expect run_command("fill --add helium {options} --add oxygen --add air")
    == run_command("fill --add=helium {options} --add oxygen --add air")
}

test "both readers treat any value alike, and a missing or repeated option" with scenarios {
  changed = each(0..usual_options.size)
  (name, usual) = usual_options[changed]
  others = usual_options
    .filter(option => option.0 != name)
    .map(((key, value)) => "{key} {value}")
    .join(" ")
  with_tool(() => {
    for value in odd_values { expect_read_alike("{name} {value} {others}") }
    expect_read_alike(others)
    expect_read_alike("{others} {name} {usual}")
    expect_read_alike("{name} {usual} {others} {name} {usual}")
    expect_read_alike("{name} {usual} {others} --unknown 1")
  })
}

test "both readers treat any value of --hot alike" with scenarios {
  others = change("air", "10", trimix, "200", "--rating 232 --temperature {each("-5", "20")}")
  with_tool(() => {
    for value in odd_values { expect_read_alike("--hot {value} {others}") }
  })
}

fn pick(edit rng: random.Rng, choices: [Str]) -> Text { choices[rng.below(choices.size)] }

fn random_value(edit rng: random.Rng, option: Str) -> Text {
  match option {
    "--mix" | "--target-mix" | "--add" => "{random_mix(edit rng)}"
    "--solver" => pick(edit rng, ["newton", "bisection"])
    "--temperature" | "--hot" => "{Celsius.units(rng.below(921) - 210)}"
    else => "{Bar.units(rng.below(40_601) - 300)}"
  }
}

// Puts a character in, takes one out, or does both.
fn mistyped(edit rng: random.Rng, word: Str) -> Text {
  at = rng.below(word.size + 1)
  typed = pick(edit rng, ["", "", "0", "5", ".", ",", "-", "+", "=", "_", " ", "e", "A", "é"])
  "{word[..at]}{typed}{word[min(at + rng.below(2), word.size)..]}"
}

// The options come in any order, with up to five gases. Some lines lack an option, repeat one, or
// have a slip in one word.
fn random_fill_line(edit rng: random.Rng) -> List<Text> {
  var options = usual_options.map(option => option.0)
  if rng.below(2) == 0 { options.push("--hot") }
  if rng.below(4) == 0 { options.remove(rng.below(options.size)) }
  if rng.below(8) == 0 { options.push(options[rng.below(options.size)]) }
  options.grow_by(rng.below(6), "--add")
  rng.shuffle(edit options)

  var words: List<Text> = ["fill"]
  for option in options {
    words.push(option)
    words.push(random_value(edit rng, option))
  }

  if rng.below(2) == 0 {
    at = rng.below(words.size)
    words[at] = mistyped(edit rng, words[at])
  }

  words
}

test "whatever the quick reader takes, std/cli reads as the same options" (seed: Int)
    with Env = FakeEnv { trusts_arguments: true } {
  var rng = random.new(seed), taken_by_gas_count = [0; 6]
  for _ in 0..600 {
    Env.arguments = random_fill_line(edit rng)
    options = read_usual_fill(Env.args()) else continue
    expect read_any_command() == :fill(options)
    taken_by_gas_count[options.add.size] += 1
  }

  expect taken_by_gas_count.all(taken => taken > 0)
}

test "both readers give the same fill, for any number of gases" with scenarios {
  gases = ["oxygen", "air", "helium", "nitrogen"][..each(0..=4)].map(gas => " --add {gas}").join("")
  solver = each("", " --solver newton", " --solver bisection")
  rest = "--pressure 10 --target-mix o2=320,n2=680 --target-pressure 200 --rating 232"
  with_tool(() => {
    expect run_command("fill --mix air {rest} --temperature 20{gases}{solver}")
      == run_command("fill --mix=air {rest} --temperature 20{gases}{solver}")
  })
}
