// When --hot gives an ordinary line, a hot stop or a refusal.
import random
import server/scenarios { CommandResult }
import /src/fill { Bar }
import /src/main { with_tool }
import /src/mix { air, nitrogen, oxygen }
import /src/operator { hot_reading, is_heated }
import /src/refill
import /src/samples { heliox_10, nitrox_32, pick, random_hot, random_job, trimix_21_35 }
import /src/solvers { Solver }
import /src/tool {
  flush_with, job, job_for, low_bank, must_bleed, must_refill, over_rating, printed, random_command,
  refused, run, too_hot, too_hot_above, wrong_gases,
}

test "with --hot, fill gives the last stop for the hot cylinder" with scenarios {
  with_tool(() => {
    expect run("fill", job(air, "10", trimix_21_35, "200"), "--hot 45") == printed([
      "1. Add helium up to 77.90 bar (+67.90)",
      "2. Add oxygen up to 96.44 bar (+18.54)",
      "3. Add air up to 220.21 bar at 45.0 C (200.00 bar once it cools)",
    ])

    expect run("fill", job(air, "10", trimix_21_35, "200"), "--hot 20") == printed([
      "1. Add helium up to 77.90 bar (+67.90)",
      "2. Add oxygen up to 96.44 bar (+18.54)",
      "3. Add air up to 200.00 bar at 20.0 C (200.00 bar once it cools)",
    ])

    top_off = job(nitrox_32, "50", nitrox_32, "223", rating: "300", temperature: "18.5")
    expect run("fill", top_off, "--add oxygen --add air --solver bisection --hot 52.5") == printed([
      "1. Add oxygen up to 71.90 bar (+21.90)",
      "2. Add air up to 261.79 bar at 52.5 C (223.00 bar once it cools)",
    ])

    cold = job(air, "30", air, "180", temperature: "-10")
    expect run("fill", cold, "--add air --hot -2")
      == printed(["1. Add air up to 188.49 bar at -2.0 C (180.00 bar once it cools)"])
    expect run("fill", cold, "--add air --hot -0.5").stdout.contains(" bar at -0.5 C (")
  })
}

test "with --hot, refill gives the last stop for the hot cylinder" with scenarios {
  with_tool(() => {
    expect run("refill", job(air, "80", trimix_21_35, "185"), "--bank 140 --hot 35") == printed([
      "1. Bleed down to 54.41 bar (-25.59)",
      "2. Add helium up to 122.96 bar (+68.55)",
      "3. Add oxygen up to 139.99 bar (+17.03)",
      "4. Add air up to 196.14 bar at 35.0 C (185.00 bar once it cools)",
    ])

    expect run("refill", job(trimix_21_35, "80", nitrox_32, "215", rating: "300"), "--hot 45")
      == printed([
        "1. Bleed down to 0.00 bar (-80.00)",
        "2. {flush_with("air")}",
        "3. Add no helium",
        "4. Add oxygen up to 28.66 bar (+28.66)",
        "5. Add air up to 242.04 bar at 45.0 C (215.00 bar once it cools)",
        "Skipping the flush would give o2=320,he=2,n2=678",
      ])
  })
}

test "--hot changes nothing if the last gas isn't added, even at the rating" with scenarios {
  rating = each("300", "200")
  with_tool(() => {
    expect run("fill", job(heliox_10, "40", heliox_10, "200", rating), "--hot 40") == printed([
      "1. Add helium up to 182.18 bar (+142.18)",
      "2. Add oxygen up to 200.00 bar (+17.82)",
      "3. Add no air",
    ])

    expect run("refill", job(air, "250", air, "200", rating), "--hot 40 --add air")
      == printed(["1. Bleed down to 200.00 bar (-50.00)", "2. Add no air"])
  })
}

test "--hot changes nothing for a cylinder that's rated too low to take 5 bar" with scenarios {
  tiny = job(air, "0", each(air, nitrox_32), "0.17", rating: "0.17", temperature: "15")
  with_tool(() => {
    expect run("fill", tiny).exit_code == 0 and run("fill", tiny, "--hot 70") == run("fill", tiny)
  })
}

test "a last gas of 5 bar or less keeps its ordinary line, and is never refused for the heat"
    with scenarios {
  solver = "--solver {each(Solver.all).name}"
  with_tool(() => {
    expect run("refill", job(air, "150", trimix_21_35, "200"), "--hot 45") == printed([
      "1. Bleed down to 100.63 bar (-49.37)",
      "2. Add helium up to 181.08 bar (+80.45)",
      "3. Add oxygen up to 199.99 bar (+18.91)",
      "4. Add air up to 200.00 bar (+0.01)",
    ])

    for end in ["200", "207", "230", "231"] {
      options = job(air, "150", trimix_21_35, end) + " {solver}"
      expect run("refill", options).exit_code == 0
      expect run("refill", options, "--hot 45") == run("refill", options)
    }

    for command in ["fill", "refill"] {
      top_off = "{solver} --add air --hot 45"
      expect run(command, job(air, "227", air, "232"), top_off)
        == printed(["1. Add air up to 232.00 bar (+5.00)"])
      expect run(command, job(air, "226.99", air, "232"), top_off) == refused(too_hot)
      expect run(command, job(air, "194.99", air, "200"), top_off)
        == printed(["1. Add air up to 224.53 bar at 45.0 C (200.00 bar once it cools)"])
    }
  })
}

test "neither solver refuses a refill for the heat if only one would add any of the last gas"
    with scenarios {
  set_time_limit(120s)
  with_tool(() => {
    var split = 0
    for units in 3000..3100 {
      options = job(air, "20", trimix_21_35, "{Bar.units(units)}", rating: "31")
      lines = Solver.all.map(solver => "{options} --solver {solver.name}")
      skips = lines.count(line => run("refill", line).stdout.contains("Add no air"))
      if skips == 1 { split += 1 }
      for line in lines {
        outcome = run("refill", line, "--hot 45")
        expect outcome.exit_code == 0 and outcome == run("refill", line)
      }
    }

    expect split > 0
  })
}

test "a hot stop may reach the rating, but a fill whose stop would pass it is refused"
    with scenarios {
  (command, hot) = (each("fill", "refill"), "--hot 45 --solver {each(Solver.all).name}")
  with_tool(() => {
    expect run(command, job(air, "10", trimix_21_35, "200", rating: "220.21"), hot).stdout
      .contains("Add air up to 220.21 bar at")
    expect run(command, job(air, "10", trimix_21_35, "200", rating: "220.20"), hot)
      == too_hot_above("199.99")
  })
}

test "a refill that's too hot is refused, though a flush would do without the last gas"
    with scenarios {
  options = job(nitrogen, "100", air, "232") + " --add helium --add air --add oxygen"
  with_tool(() => {
    expect run("refill", options).stdout.starts_with("1. Add no helium\n")
    expect run("refill", options, "--hot 45") == too_hot_above("206.50")
  })
}

test "--hot leaves the other refusals alone, but fill points only to a refill that isn't too hot"
    with scenarios {
  with_tool(() => {
    expect run("fill", job(air, "0", trimix_21_35, "232.01"), "--hot 45") == refused(over_rating)
    expect run("fill", job(air, "0", trimix_21_35, "232"), "--hot 45 --add air")
      == refused(wrong_gases)
    expect run("refill", job(air, "30", oxygen, "232"), "--bank 150 --hot 45") == refused(low_bank)

    flushed = job(trimix_21_35, "80", nitrox_32, "230")
    expect run("fill", flushed, "--hot 21") == refused(must_refill)
    expect run("refill", flushed, "--hot 21").exit_code == 0
    expect run("fill", flushed, "--hot 45") == refused(must_bleed)
    expect run("refill", flushed, "--hot 45") == too_hot_above("206.29")
  })
}

test "both solvers count the heat just when the last gas raises the gauge by over 5 bar"
    with scenarios {
  set_time_limit(120s)
  var rng = random.new(each(12..16)), seen = Map<Text, Int>()
  with_tool(() => {
    for _ in 0..150 {
      drawn = random_job(edit rng)
      (preparation, hot) = (
        refill.choose_preparation(drawn, refill.unlimited) catch _ { continue },
        random_hot(edit rng, drawn.temperature),
      )

      // These starts are around the one from which the last gas is 5 bar.
      highest = preparation.leaves(drawn)
      edge = highest.current.pressure.units.partition_point(units => {
        is_heated(highest.starting_at(Bar.units(units)))
      })

      request = highest.starting_at(Bar.units(max(edge + [-100, -1, 0, 100][rng.below(4)], 0)))
      _ = request.plan() catch _ { continue }
      command = pick(edit rng, ["fill", "refill"])
      for solver in Solver.all {
        options = "{job_for(request)} --solver {solver.name}"
        outcome = run(command, options, "--hot {hot}")
        if not is_heated(request) {
          expect outcome == run(command, options)
          seen.increment("ordinary")
        } else if hot_reading(request, hot) > F64(request.rating) + 0.005 {
          expect outcome.stderr.contains(too_hot)
          seen.increment("refused")
        } else {
          expect outcome.stdout.ends_with("bar once it cools)\n")
          seen.increment("hot stop")
        }
      }
    }
  })

  expect seen.size == 3 and seen.all((_, count) => count >= 10)
}

fn without_last_gas(outcome: CommandResult) -> List<Text> {
  var lines = outcome.stdout.lines().map(line => "{line}")
  if lines.find_last_where(line => line.contains(". Add ")) is some(at) { lines.remove(at) }
  lines
}

test "--hot changes only the last gas's line, or refuses the whole plan" with scenarios {
  set_time_limit(120s)
  var rng = random.new(each(4..8)), kept = 0, refused = 0
  with_tool(() => {
    for _ in 0..100 {
      request = random_job(edit rng)
      (command, options) = (random_command(edit rng), job_for(request))
      unheated = run(command, options)
      heated = run(command, options, "--hot {random_hot(edit rng, request.temperature)}")
      if heated.stderr.contains(too_hot) {
        expect unheated.exit_code == 0 and heated.exit_code == 1 and heated.stdout == ""
        refused += 1
      } else {
        expect heated.exit_code == unheated.exit_code
        expect without_last_gas(heated) == without_last_gas(unheated)
        if heated.exit_code == 0 { kept += 1 }
      }
    }
  })

  expect kept >= 10 and refused >= 3
}
