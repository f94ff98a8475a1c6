// The highest target that a refusal for the rating or the heat suggests.
import random
import server/scenarios { CommandResult }
import /src/fill { Bar, Fill }
import /src/main { with_tool }
import /src/mix { air }
import /src/operator { hot_reading, is_too_much_gas }
import /src/samples { blend, heliox_10, nitrox_32, random_hot, random_job, trimix_21_35 }
import /src/tool {
  job, job_for, printed, random_command, refused, refused_above, run, too_full, too_hot,
  too_hot_above,
}

fn suggested_target(outcome: CommandResult) -> Bar {
  [.., number, "bar", "at", "most"] = outcome.stderr.words().list() else panic("there's a target")
  Bar.read(number) else panic("a target is a number")
}

// How far the last gas's ordinary line has the gauge rise.
fn last_rise(outcome: CommandResult) -> Bar {
  line =
    outcome.stdout.lines().last_where(line => line.contains(". Add ")) else panic("there's a gas")
  (_, some(rise)) = line.cut('+') else return 0
  Bar.read(rise.trim_suffix(")")) else panic("a rise is a number")
}

// What the gauge reads once any bleed or flush in these steps is done.
fn gauge_before_adding(request: Fill, steps: Str) -> Bar {
  ["1.", "Bleed", "down", "to", reading, ..] =
    steps.words().list() else return request.current.pressure
  Bar.read(reading) else panic("a bleed ends at a number")
}

test "no target is suggested if even 0 bar is too much" with scenarios {
  with_tool(() => {
    expect run("fill", job(air, "0", air, "0", rating: "0", temperature: "-20"))
      == refused(too_full)
    expect run("fill", job(air, "0", air, "0", rating: "0.14", temperature: "-20"))
      == refused(too_full)
    expect run("fill", job(air, "0", air, "0", rating: "0.15", temperature: "-20"), "--add air")
      == printed(["1. Add no air"])
    expect run("fill", job(air, "50", air, "0.01", rating: "0.15", temperature: "-20"))
      == refused_above("0.00")
  })
}

test "no target is suggested if even 0 bar would be too hot" with scenarios {
  cold = job(air, "0", air, "0.17", rating: "0.17", temperature: "-20")
  with_tool(() => {
    expect run("fill", cold) == refused_above("0.02")
    expect run("fill", cold, "--hot 70") == refused(too_full)
  })
}

test "a cold fill's highest target is lowered only if it would be too hot" with scenarios {
  no_air = job(heliox_10, each("40", "200"), heliox_10, "232", temperature: "-20")
  with_tool(() => {
    expect run("fill", job(air, "50", air, "232", temperature: "-20"), "--hot 10")
      == refused_above("189.17")
    expect run("fill", job(air, "50", air, "232", temperature: "-20"), "--hot 40")
      == refused_above("168.85")
    expect run("fill", job(air, "30", nitrox_32, "232", temperature: "5"), "--hot 40")
      == refused_above("194.93")
    expect run("fill", no_air) == refused_above("203.67")
    expect run("fill", no_air, "--hot 40") == refused_above("187.35")
  })
}

test "a refill suggests the same target as a fill, however little of the last gas it needs"
    with scenarios {
  with_tool(() => {
    expect run("refill", job(air, "108", trimix_21_35, "232"), "--hot 45")
      == too_hot_above("210.61")
    expect run("refill", job(air, "150", trimix_21_35, "232", temperature: "5"), "--hot 35")
      == refused_above("205.17")
  })
}

test "a refusal for the heat suggests no target that would only let gas out" with scenarios {
  command = each("fill", "refill")
  with_tool(() => {
    for start in ["220", "206.29"] {
      expect run(command, job(nitrox_32, start, nitrox_32, "232"), "--hot 45") == refused(too_hot)
    }

    expect run(command, job(nitrox_32, "206.28", nitrox_32, "232"), "--hot 45")
      == too_hot_above("206.29")
  })
}

test "a refill's suggested target need only be above what's left after the bleed or flush"
    with scenarios {
  with_tool(() => {
    expect run("refill", job(trimix_21_35, "230", blend(250, 210), "232"), "--hot 45")
      == too_hot_above("209.64")
    expect run("refill", job(trimix_21_35, "230", nitrox_32, "232"), "--hot 45")
      == too_hot_above("206.29")

    // This is bled only to 209.35 bar.
    expect run("refill", job(blend(0, 330), "230", nitrox_32, "232"), "--hot 45")
      == refused(too_hot)
  })
}

test "the target that's suggested with --hot is accepted, and 0.01 bar more gets no hot stop"
    with scenarios {
  (command, from, start, to) = each(
    ("fill", air, "10", trimix_21_35),
    ("fill", heliox_10, "40", heliox_10),
    ("refill", air, "10", trimix_21_35),
    ("refill", air, "150", trimix_21_35),
    ("refill", air, "10", heliox_10),
    ("refill --bank 150", air, "150", trimix_21_35),
    ("refill", trimix_21_35, "80", nitrox_32),
  )
  with_tool(() => {
    for (cool, hot) in [(-20, -20), (-20, 10), (-20, 70), (5, 15), (5, 16), (14, 45)] {
      full = job(from, start, to, "232", temperature: "{cool}")
      highest = suggested_target(run(command, full, "--hot {hot}"))
      at_limit = job(from, start, to, "{highest}", temperature: "{cool}")
      expect run(command, at_limit, "--hot {hot}").exit_code == 0

      more = job(from, start, to, "{highest + 0.01}", temperature: "{cool}")
      (above, unheated) = (run(command, more, "--hot {hot}"), run(command, more))
      if unheated.exit_code == 0 and last_rise(unheated) <= 5 {
        expect above == unheated
      } else {
        expect above.stderr.contains("above its rating") and suggested_target(above) == highest
      }
    }
  })
}

test "a suggested target is the highest within the rating, and no lower one is refused for it"
    with scenarios {
  set_time_limit(120s)
  var rng = random.new(each(0..4)), suggested = 0
  with_tool(() => {
    for _ in 0..60 {
      (request, command) = (random_job(edit rng), random_command(edit rng))
      hot = random_hot(edit rng, request.temperature)
      outcome = run(command, job_for(request), "--hot {hot}")
      if not outcome.stderr.ends_with("at most\n") { continue }

      suggested += 1
      highest = suggested_target(outcome)
      (at_limit, above) = (request.ending_at(highest), request.ending_at(highest + 0.01))
      expect hot_reading(at_limit, hot) < F64(request.rating) + 0.005
      expect not is_too_much_gas(at_limit)
      expect hot_reading(above, hot) > F64(request.rating) + 0.0048 or is_too_much_gas(above)
      for less in [0, rng.below(100), rng.below(highest.units + 1)] {
        lower = job_for(request.ending_at(highest - Bar.units(less)))
        expect not run(command, lower, "--hot {hot}").stderr.contains("rating")
      }
    }
  })

  expect suggested >= 10
}

test "a refusal for the heat suggests a target just when one is above where I'd begin adding"
    with scenarios {
  set_time_limit(120s)
  var rng = random.new(each(8..12)), with_target = 0, without = 0
  with_tool(() => {
    for _ in 0..600 {
      request = random_job(edit rng)
      (command, options) = (random_command(edit rng), job_for(request))
      hot = random_hot(edit rng, request.temperature)
      outcome = run(command, options, "--hot {hot}")
      if not outcome.stderr.contains(too_hot) { continue }

      cool = run(command, options)
      expect cool.exit_code == 0
      begin = gauge_before_adding(request, cool.stdout)
      if outcome.stderr.ends_with("at most\n") {
        expect suggested_target(outcome) > begin
        with_target += 1
      } else {
        expect hot_reading(request.ending_at(begin + 0.01), hot) > F64(request.rating) + 0.0048
        without += 1
      }
    }
  })

  expect with_target >= 3 and without >= 3
}
