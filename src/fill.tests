import random
import ./mix { air }
import ./operator {
  add_until, brought, expect_stops_agree, expected_reason, follow_stops, held, hot_reading,
  is_possible, is_too_much_gas, largest_error, reading, reading_at_15,
}
import ./samples {
  AnyContents, AnyMix, blend, fill_of, heliox_10, nitrox_32, random_hot, random_mix,
  random_mixes_in_line, random_standard_fill, supply_of, trimix_21_35,
}

const trimix_10_50 = Mix { helium: 500, oxygen: 100, nitrogen: 400 }

test "a gas that isn't needed leaves the pressure where it was" {
  solver = each(Solver.all)
  expect fill_of(air, 50, air, 200).stops(solver) == [50, 50, 200]
  expect fill_of(trimix_21_35, 80.07, trimix_21_35, 80.07).stops(solver) == [80.07, 80.07, 80.07]
  expect fill_of(heliox_10, 30, heliox_10, 200).stops(solver)[1] == 200
  expect fill_of(nitrox_32, 50, nitrox_32, 200, gases: [nitrox_32]).stops(solver) == [50, 50, 200]
}

test "the rating may be reached, but not passed" {
  expect fill_of(air, 0, air, 232).stops(:newton)[2] == 232
  expect fill_of(air, 0, air, 232.01).plan() fails :over_rating
  expect fill_of(air, 250, air, 250).plan() fails :over_rating
}

test "a fill that has to lose some gas is refused" {
  expect fill_of(air, 200, air, 199.99).plan() fails :needs_bleeding
  expect fill_of(air, 200, nitrox_32, 200).plan() fails :needs_bleeding
  expect fill_of(air, 150, trimix_21_35, 200).plan() fails :needs_bleeding
  expect fill_of(trimix_21_35, 10, nitrox_32, 200).plan() fails :needs_bleeding

  // The gauge reads zero, but an atmosphere of air is still there.
  expect fill_of(air, 0, heliox_10, 200).plan() fails :needs_bleeding

  // Each gas's amount would rise, but air brings too much oxygen with its nitrogen.
  expect fill_of(nitrox_32, 50, air, 200).plan() fails :needs_bleeding
}

test "a fill that bleeding wouldn't help is refused for its gases" {
  expect fill_of(air, 0, trimix_10_50, 200).plan() fails :wrong_gases
  expect fill_of(air, 0, trimix_21_35, 200, gases: [mix.oxygen, air]).plan() fails :wrong_gases
}

test "one lower pressure that would do is enough to blame bleeding, if it can be typed" {
  lean = fill_of(mix.nitrogen, 1, blend(0, 100), 1)

  // These gases work from about 0.041 to 0.055 bar.
  one = Fill { ..lean, supply: supply_of([mix.helium, air, blend(0, 213)]) }
  expect one.starting_at(0.04).plan() fails :wrong_gases
  expect one.starting_at(0.05).stops(:newton)[2] == 1
  expect one.starting_at(each(0.06, 1)).plan() fails :needs_bleeding

  // These work only up to 0.046 bar.
  between = Fill { ..lean, supply: supply_of([mix.helium, air, blend(0, 211)]) }
  expect between.plan() fails :wrong_gases
}

// Checks the rules on one fill, and returns whether it was accepted.
fn check_fill(request: Fill) -> Bool {
  plan = request.plan() catch reason {
    expect reason == expected_reason(request)
    expect reason is :over_rating | :over_rating_when_warm or is_possible(request) != true
    return false
  }

  expect is_possible(request) != false
  isotherm = Isotherm.at(request.temperature)
  for solver in Solver.all {
    stops = plan.stops(solver)
    expect request.current.pressure <= stops[0] <= stops[1] <= stops[2] <= request.rating
    expect_stops_agree(stops, plan.stops(:newton))

    // Two stops are each rounded by up to 0.005 bar.
    filled = follow_stops(request, held(request.current, isotherm), stops)
    expect largest_error(filled, request.target, isotherm) <= 0.015
  }

  true
}

test "following the stops gives the target, and only impossible fills are refused" {
  var rng = random.new(each(0..4)), accepted = 0
  for _ in 0..5000 {
    gases = [random_mix(edit rng), random_mix(edit rng), random_mix(edit rng)]
    end = rng.below(40_001)
    request = Fill {
      current: Contents { mix: random_mix(edit rng), pressure: Bar.units(rng.below(end + 1)) },
      target: Contents { mix: random_mix(edit rng), pressure: Bar.units(end) },
      rating: 400,
      temperature: model.Celsius.units(rng.below(901) - 200),
      supply: if rng.below(2) == 0 { supply.standard } else { Supply.of(gases) else continue },
    }

    if check_fill(request) { accepted += 1 }
  }

  expect accepted > 500
}

// A random mix can almost never be made from one or two gases, so the mixes here are in line with
// two of them: between them, beyond them, or one of them.
test "with one or two gases too, exactly the impossible fills are refused" {
  var rng = random.new(each(0..4)), accepted = 0, refused = 0
  gas_count = each(1, 2)
  for _ in 0..2000 {
    line = random_mixes_in_line(edit rng)
    [from, to, first, second] =
      List.filled_by(4, _ => line[rng.below(line.size)]) else panic("there are four mixes")
    end = rng.below(40_001)
    request = Fill {
      current: Contents { mix: from, pressure: Bar.units(rng.below(end + 1)) },
      target: Contents { mix: to, pressure: Bar.units(end) },
      rating: 400,
      temperature: model.Celsius.units(rng.below(901) - 200),
      supply: Supply.of([first, second][..gas_count]) else continue,
    }

    expect is_possible(request) is not none
    if check_fill(request) { accepted += 1 } else { refused += 1 }
  }

  expect accepted > 50 and refused > 50
}

// The pressures are low, so that every lower one can be tried, and often only a few of them work.
test "the gases are blamed only if no lower pressure is accepted" {
  var rng = random.new(each(0..4)), blamed = 0
  for _ in 0..1500 {
    gases = List.filled_by(3, _ => random_mix(edit rng))
    end = rng.below(60)
    drawn = fill_of(random_mix(edit rng), Bar.units(end), random_mix(edit rng), Bar.units(end * 3))
    request = if rng.below(2) == 0 {
      drawn
    } else {
      Fill { ..drawn, supply: Supply.of(gases) else continue }
    }

    _ = request.stops(:newton) catch reason {
      if reason != :wrong_gases { continue }
      for lower in 0..end {
        expect request.starting_at(Bar.units(lower)).plan() fails :wrong_gases
      }

      blamed += 1
      continue
    }
  }

  expect blamed > 100
}

test "nitrox can be made from two gases, in either order" {
  gases = each([mix.oxygen, air], [air, mix.oxygen], [mix.nitrogen, mix.oxygen])
  expect check_fill(fill_of(air, each(0, 100), nitrox_32, 232, gases: gases))
}

test "a fill may go to the limits of the model" {
  gases = each([mix.oxygen, mix.nitrogen, mix.helium], [mix.nitrogen, mix.helium, mix.oxygen])
  gas = each(mix.oxygen, mix.nitrogen, mix.helium, air, trimix_10_50)
  full = fill_of(gas, 0, gas, 400, rating: 400, temperature: each(-20, 15, 70), gases: gases)
  expect check_fill(full) == (full.temperature >= 15)

  end = full.highest_target() else panic("the rating allows some gas")
  start = each(0, end - 0.01, end)
  expect check_fill(Fill { ..full.ending_at(end), current: Contents { mix: gas, pressure: start } })
}

// At the highest target, the cylinder is as full as it can ever be.
test "the highest target is accepted, and 0.01 bar more is refused" {
  var rng = random.new(each(0..4)), accepted = 0
  for _ in 0..1000 {
    rating = Bar.units(rng.below([30, 40_001, 40_001][rng.below(3)]))
    drawn = Fill { ..random_standard_fill(edit rng), rating }
    highest = drawn.highest_target()
    if highest is some(end) {
      expect end <= rating and not is_too_much_gas(drawn.ending_at(end))
      if check_fill(drawn.ending_at(end)) { accepted += 1 }
      expect_same_answers(drawn.ending_at(end), :newton)
      if end == rating { continue }
    }

    too_high = drawn.ending_at(highest.map(end => end + 0.01) else 0)
    expect is_too_much_gas(too_high)
    expect too_high.plan() fails :over_rating_when_warm
    expect_same_answers(too_high, :newton)
  }

  expect accepted > 100
}

test "the rules hold for generated fills" (
  from: AnyContents,
  to: AnyContents,
  rating: Pressure,
  temperature: Temperature,
  added: List<AnyMix>,
) {
  (current, target, gases) = (from.contents(), to.contents(), added.map(gas => gas.mix()))
  listed = Supply.of(gases.first_items(3)) else supply.standard
  _ = check_fill(Fill { current, target, rating, temperature, supply: listed })
}

test "a hot stop may reach the rating, but not pass it" {
  (request, solver) = (fill_of(air, 10, trimix_21_35, 200), each(Solver.all))
  expect request.hot_stop(45, solver) == 220.21
  expect Fill { ..request, rating: 220.21 }.hot_stop(45, solver) == 220.21
  expect Fill { ..request, rating: 220.20 }.hot_stop(45, solver) is none
}

test "the last gas gets an ordinary line, a hot stop or a refusal" {
  (top_off, solver) = (fill_of(air, 194.99, air, 200), each(Solver.all))
  expect top_off.last_stop(none, solver) == :ordinary
  expect top_off.last_stop(45, solver) == :hot(224.53, 45)

  at_rating = Fill { ..top_off, rating: 200 }
  expect at_rating.last_stop(45, solver) fails TooHot {}
  expect at_rating.starting_at(195).last_stop(45, solver) == :ordinary
}

test "a cylinder that hasn't warmed stops at its target, even at the rating" {
  var rng = random.new(1)
  for _ in 0..3000 {
    drawn = random_standard_fill(edit rng)
    request = Fill { ..drawn, rating: drawn.target.pressure }
    for solver in Solver.all {
      expect request.hot_stop(request.temperature, solver) == request.target.pressure
    }
  }
}

// Follows the stops with the last gas hot, and lets the cylinder cool. Returns whether there were
// any to follow.
fn check_hot_fill(request: Fill, hot: Temperature, solver: Solver) -> Bool {
  stops = request.plain_stops(solver) catch _ { return false }
  exact = hot_reading(request, hot)
  stop = request.hot_stop(hot, solver) else {
    expect exact > F64(request.rating) + 0.0048
    return false
  }

  // Half a hundredth is for rounding, and the rest is the solver's error.
  expect F64(stop).is_near(exact, 0.0055) and stops[2] <= stop <= request.rating
  expect request.hot_stop(hot, :newton) is some(other) and (stop - other).abs() <= 0.01

  (cool, isotherm) = (request.temperature, Isotherm.at(request.temperature))
  gases = follow_stops(request, held(request.current, isotherm), stops[..2])
  filled = add_until(brought(gases, cool, hot), request.supply.corners[2], stop, Isotherm.at(hot))
  cooled = brought(filled, hot, cool)
  expect largest_error(cooled, request.target, isotherm) <= 0.015
  expect reading(cooled, isotherm).is_near(F64(request.target.pressure), 0.01)
  expect reading_at_15(cooled, cool) <= F64(request.rating) + 0.01
  true
}

test "a cylinder that's stopped at the hot pressure cools to the target" {
  var rng = random.new(each(0..4)), followed = 0
  for _ in 0..3000 {
    drawn = random_standard_fill(edit rng)
    gases = List.filled_by(3, _ => random_mix(edit rng))
    request = if rng.below(2) == 0 {
      drawn
    } else {
      Fill { ..drawn, supply: Supply.of(gases) else continue }
    }

    hot = random_hot(edit rng, request.temperature)
    for solver in Solver.all {
      if check_hot_fill(request, hot, solver) { followed += 1 }
    }
  }

  expect followed > 500
}

test "a hot fill may go to the limits of the model, and is turned down past them" {
  (gas, solver) = (each(mix.oxygen, mix.nitrogen, mix.helium, trimix_10_50), each(Solver.all))
  full = fill_of(gas, 0, gas, 400, rating: 400, temperature: each(-20, 15, 69.9), gases: [gas])
  expect full.hot_stop(70, solver) is none

  fitting =
    40_001.partition_point(units => not full.ending_at(Bar.units(units)).overfills_when_hot(70))
  for end in [0, 1, fitting - 1] {
    expect check_hot_fill(full.ending_at(Bar.units(end)), 70, solver)
  }

  expect not check_hot_fill(full.ending_at(Bar.units(fitting)), 70, solver)
}

// The rest of this file compares the quick answers with the plain ones.
fn expect_same_answers(request: Fill, solver: Solver) {
  expected = request.plain_stops(solver) catch reason {
    _ = request.stops(solver) catch quick_reason {
      expect quick_reason == reason
      return
    }

    panic("only the plain code refused it")
  }

  expect request.stops(solver) == expected
}

test "the quick answers are the plain ones, on random fills" {
  var rng = random.new(each(0..4))
  solver = each(Solver.all)
  for _ in 0..5000 { expect_same_answers(random_standard_fill(edit rng), solver) }
}

test "the quick answers are the plain ones, on generated fills" (
  from: AnyContents,
  to: AnyContents,
  rating: Pressure,
  temperature: Temperature,
  added: List<AnyMix>,
  solver: Solver,
) {
  (current, target, gases) = (from.contents(), to.contents(), added.map(gas => gas.mix()))
  request = Fill { current, target, rating, temperature, supply: supply.standard }
  expect_same_answers(request, solver)
  expect_same_answers(Fill { ..request, rating: 400 }, solver)
  listed = Supply.of(gases.first_items(3)) else return
  expect_same_answers(Fill { ..request, rating: 400, supply: listed }, solver)
}

test "the estimate's equations are within a hundredth of its margin of the plain ones" {
  var rng = random.new(5)
  for _ in 0..20_000 {
    request = random_standard_fill(edit rng)
    plan = request.plan() catch _ { continue }
    drafted = estimate.Request.of(request).draft().equations
    for (plain, quick) in [(plan.first, drafted.first), (plan.second, drafted.second)] {
      for p in [plain.low, (plain.low + plain.high) / 2.0, plain.high] {
        expect quick.at(p).is_near(plain.curve.z(p) * plain.amount - p, 1e-11)
      }
    }
  }
}

test "the estimate answers ordinary fills itself" {
  request = fill_of(each(air, nitrox_32), each(0, 10, 30.5), each(nitrox_32, trimix_21_35), 232)
  expect estimate.for_fill(request, each(Solver.all)).verdict == estimate.accepted
  expect Supply.of([mix.helium, mix.oxygen, air])?.is_standard == true
}

test "a fill that rounding could change is left to the plain code" {
  (request, temperature, solver) = each(
    // A stop is within 1e-9 bar of halfway between two hundredths.
    (fill_of(air, 5.59, trimix_21_35, 201.11), model.Celsius.units(201), Solver.newton),
    (fill_of(air, 12.30, trimix_21_35, 200.56), model.Celsius.units(202), Solver.newton),
    // A guess is on the edge of the tolerance.
    (fill_of(air, 4.49, trimix_21_35, 203.05), model.Celsius.units(-200), Solver.newton),
    // A stop is on a midpoint.
    (fill_of(air, 47.54, trimix_21_35, 202.19), model.Celsius.units(201), Solver.bisection),
    // What's wanted and what's there cancel.
    (fill_of(trimix_21_35, 80, trimix_21_35, 80), model.Celsius.units(200), Solver.bisection),
  )
  close = Fill { ..request, rating: 400, temperature }
  expect estimate.for_fill(close, solver).verdict == estimate.too_close
  expect_same_answers(close, solver)
}

test "a cold fill that's within a billionth of what the rating allows is left to the plain code" {
  (end, rating, temperature): (Pressure, Pressure, Temperature) =
    each((219.58, 234.13, 3.2), (224.27, 232.58, 8.2))
  close = fill_of(air, 0, air, end, rating, temperature)
  expect estimate.for_fill(close, :newton).verdict == estimate.too_close
  expect_same_answers(close, :newton)
}
