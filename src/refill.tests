import random
import ./fill { Refusal }
import ./operator {
  add_until, amounts_needed, expect_stops_agree, expected_reason, follow_stops, held, hot_reading,
  is_heated, is_possible, is_too_much_gas, largest_error, reading, reading_at_15,
  reading_before_last,
}
import ./samples {
  AnyContents, AnyMix, blend, fill_of, random_hot, random_mix, random_mixes_in_line,
  random_standard_fill, trimix_21_35,
}
import ./supply { Supply }

type Outcome = planned(Preparation) | refused(Refusal) | too_hot | low_bank

fn outcome(request: Fill, bank: Bank, hot: Temperature? = none) -> Outcome {
  preparation = choose_preparation(request, bank) catch e {
    return match e {
      Refusal(reason) => :refused(reason)
      LowBank(_) => :low_bank
    }
  }

  _ = preparation.leaves(request).last_stop(hot, :newton) catch _ { return :too_hot }
  :planned(preparation)
}

// The margin is for the error of a reading.
fn needs_only_last_gas(start: Fill) -> Bool {
  reading_before_last(start) - F64(start.current.pressure) < 0.01 - 1e-8
}

// Adds each gas in turn, and looks at the gauge.
fn operator_can_fill(start: Fill, bank: Bank?) -> Bool {
  if not (is_possible(start) else panic("a random fill isn't too close to call")) { return false }

  limit = bank else return true
  if needs_only_last_gas(start) { return true }

  (isotherm, amounts) = (Isotherm.at(start.temperature), amounts_needed(start))
  var gases = held(start.current, isotherm)
  for corner in start.supply.spares..2 {
    gases = gases + Gases.of(start.supply.corners[corner]) * amounts[corner]
    if amounts[corner] != 0.0 and reading(gases, isotherm) > F64(limit) + 1e-9 { return false }
  }

  true
}

// Tries the cylinder as it is, then each lower pressure in turn, and then each flush.
fn expected_cool_outcome(request: Fill, bank: Bank?) -> Outcome {
  if request.target.pressure > request.rating { return :refused(:over_rating) }
  if is_too_much_gas(request) { return :refused(:over_rating_when_warm) }

  if operator_can_fill(request, bank) { return :planned(:as_is) }
  for units in reverse 0..request.current.pressure.units {
    lower = Bar.units(units)
    if operator_can_fill(request.starting_at(lower), bank) { return :planned(:bleed(lower)) }
  }

  for gas in request.supply.corners[request.supply.spares..].reversed() {
    flushed = Fill { ..request, current: Contents { mix: gas, pressure: 0 } }
    if request.target.pressure >= 20 and operator_can_fill(flushed, bank) {
      return :planned(:flush(gas))
    }
  }

  if bank is not none and expected_cool_outcome(request, none) is :planned(_) { return :low_bank }
  :refused(expected_reason(request.starting_at(0)))
}

fn expected_outcome(request: Fill, bank: Bank?, hot: Temperature?) -> Outcome {
  cool = expected_cool_outcome(request, bank)
  (:planned(preparation), some(warmed)) = (cool, hot) else return cool
  is_over_rating = hot_reading(request, warmed) > F64(request.rating) + 0.005
  if is_over_rating and is_heated(preparation.leaves(request)) { :too_hot } else { cool }
}

fn bled_to(gases: Gases, gauge: Pressure, isotherm: Isotherm) -> Gases {
  (fractions, pressure) = (gases / gases.total(), F64(gauge) + 1.01325)
  fractions * (pressure / isotherm.curve(fractions).z(pressure))
}

// Does each step to the gas that's really in the cylinder.
fn follow_refill(request: Fill, bank: Bank, preparation: Preparation, solver: Solver) {
  (isotherm, start) = (Isotherm.at(request.temperature), preparation.leaves(request))
  var gases = bled_to(held(request.current, isotherm), start.current.pressure, isotherm)
  if preparation is :flush(gas) {
    for _ in 0..flush_rounds {
      gases = add_until(gases, gas, flush_pressure, isotherm)
      expect reading_at_15(gases, request.temperature) <= F64(request.rating)
      gases = bled_to(gases, 0, isotherm)
    }

    expect largest_error(gases, start.current, isotherm) < 0.001
  }

  stops = start.kept_to_bank(start.plain_stops(solver), bank)
  expect_stops_agree(stops, start.kept_to_bank(start.plain_stops(:newton), bank))
  expect stops[0] == start.current.pressure or stops[0] <= bank
  expect stops[1] == stops[0] or stops[1] <= bank

  // A stop is rounded by up to 0.005 bar, but a gas that's left out for the bank can be twice that.
  allowed = if stops == start.plain_stops(solver) { 0.015 } else { 0.02 }
  expect largest_error(follow_stops(start, gases, stops), request.target, isotherm) <= allowed
}

fn check_refill(request: Fill, bank: Bank?, hot: Temperature? = none) -> Outcome {
  found = outcome(request, bank else unlimited, hot)
  expect found == expected_outcome(request, bank, hot)
  for solver in Solver.all {
    expect gives_steps(request, none, solver) == (found is :planned(_) | :too_hot | :low_bank)
    if bank is none {
      expect gives_steps(request, hot, solver) == (found is :planned(_))
    }
  }

  if found is :planned(preparation) {
    for solver in Solver.all {
      follow_refill(request, bank else unlimited, preparation, solver)
      if hot is some(warmed) and is_heated(preparation.leaves(request)) {
        expect request.hot_stop(warmed, solver) is some(stop) and stop <= request.rating
      }
    }
  }

  if found is :planned(:flush(gas)) {
    expect mix_without_flush(request, gas) == expected_without_flush(request, gas)
  }

  found
}

// Most pressures are low, since the model tries every one below them.
fn random_refill(edit rng: random.Rng) -> Fill {
  drawn = random_standard_fill(edit rng)
  line = random_mixes_in_line(edit rng)
  [from, to, first, second] =
    List.filled_by(4, _ => line[rng.below(line.size)]) else panic("there are four mixes")
  (current, target, gases) = match rng.below(4) {
    0 => (from, to, [first, second][..1 + rng.below(2)].map(gas => gas))
    1 => (drawn.current.mix, drawn.target.mix, List.filled_by(3, _ => random_mix(edit rng)))
    else => (drawn.current.mix, drawn.target.mix, List<Mix>())
  }

  highest = if rng.below(20) == 0 { 40_000 } else { 4000 }
  Fill {
    ..drawn,
    current: Contents { mix: current, pressure: Bar.units(rng.below(highest + 1)) },
    target: Contents { mix: target, pressure: Bar.units(rng.below(highest + 1)) },
    supply: Supply.of(gases) else supply.standard,
  }
}

fn kind(found: Outcome) -> Text {
  match found {
    :planned(:as_is) => "as is"
    :planned(:bleed(_)) => "bleed"
    :planned(:flush(_)) => "flush"
    :refused(reason) => reason.name
    :too_hot => "too hot"
    :low_bank => "low bank"
  }
}

test "a refill takes the first plan that works, and following it gives the target" {
  set_time_limit(120s)
  var rng = random.new(each(0..4)), seen = Map<Text, Int>()
  for _ in 0..300 {
    seen.increment(kind(check_refill(random_refill(edit rng), none)))
  }

  for common in ["as is", "bleed", "flush", "needs_bleeding", "wrong_gases"] {
    expect (seen.get(common) else 0) >= 5
  }
}

test "a bank's limit can call for more bleeding, a flush or a refusal" {
  set_time_limit(120s)
  var rng = random.new(each(4..8)), changed_to = Map<Text, Int>()
  for _ in 0..400 {
    drawn = random_refill(edit rng)
    end: Pressure = min(drawn.target.pressure + 40, 400)

    // A flush gains the most when there's little left to bleed.
    start = if rng.below(2) == 0 { drawn.current.pressure } else { Bar.units(rng.below(50)) }
    request = Fill {
      ..drawn.starting_at(start),
      target: Contents { ..drawn.target, pressure: end },
    }

    without_bank = outcome(request, unlimited)

    // The bank matters most near the last stop that it has to reach.
    near: Bar = if without_bank is :planned(preparation) {
      preparation.leaves(request).plain_stops(:newton)[1]
    } else {
      request.target.pressure
    }

    bank = Bank.of(near - Bar.units(rng.below([2, 100, 1000][rng.below(3)]))) else continue
    found = check_refill(request, bank)
    if found != without_bank { changed_to.increment(kind(found)) }
  }

  for common in ["bleed", "flush", "low bank"] { expect (changed_to.get(common) else 0) >= 3 }
}

test "no bank changes a bleed that leaves under 0.01 bar to add before the last gas" {
  set_time_limit(120s)
  var rng = random.new(each(12..16)), above_bank = 0
  for _ in 0..1500 {
    // The target lies between the current mix and the last gas, so it's that mix thinned.
    [from, to, _, last] = random_mixes_in_line(edit rng) else continue
    drawn = random_standard_fill(edit rng)
    request = Fill {
      ..drawn,
      current: Contents { mix: from, pressure: 400 },
      target: Contents { ..drawn.target, mix: to },
      supply: Supply.of([random_mix(edit rng), random_mix(edit rng), last]) else continue,
    }

    :planned(:bleed(lower)) = outcome(request, unlimited) else continue
    if not needs_only_last_gas(request.starting_at(lower)) { continue }

    near = [lower, lower + 0.01, Bar.units(rng.below(lower.units + 1))][rng.below(3)]
    bank = Bank.of(near) else continue
    expect outcome(request, bank) == :planned(:bleed(lower))
    for solver in Solver.all { follow_refill(request, bank, :bleed(lower), solver) }
    if lower >= bank { above_bank += 1 }
  }

  expect above_bank >= 50
}

// Cold oxygen is the densest gas that can take helium's place, so this ends 0.0157 bar over.
test "leaving out nearly 0.01 bar of a gas for the bank still gives the target" {
  gases = [mix.nitrogen, mix.helium, mix.oxygen]
  request =
    fill_of(mix.helium, 30, blend(81, 919), 240.55, rating: 400, temperature: -20, gases: gases)
  expect check_refill(request, 20) == :planned(:bleed(20.35))
}

test "a refill that would pass the rating when it's hot is refused if its last gas heats it" {
  set_time_limit(120s)
  var rng = random.new(each(8..12)), over_rating = Map<Text, Int>()
  for _ in 0..400 {
    drawn = random_refill(edit rng)

    // Half of the targets are raised, so that they often take over 5 bar of the last gas.
    end: Pressure = min(drawn.target.pressure + Bar.units(6000 * rng.below(2)), 400)
    request = Fill { ..drawn.ending_at(end), rating: min(end + Bar.units(rng.below(500)), 400) }
    hot = random_hot(edit rng, request.temperature)
    bank = Bank.of(request.target.pressure - Bar.units(rng.below(1000)))
    found = check_refill(request, bank, hot)
    if request.overfills_when_hot(hot) { over_rating.increment(kind(found)) }
  }

  for common in ["bleed", "too hot"] { expect (over_rating.get(common) else 0) >= 3 }
}

test "a refill wastes no more gas than a cool one would, even to keep to the rating" {
  oxygen_last = [mix.helium, mix.air, mix.oxygen]
  to_air = fill_of(mix.nitrogen, 50, mix.air, 200, rating: 200, gases: oxygen_last)
  expect check_refill(to_air, none) == :planned(:as_is)
  expect check_refill(to_air, none, 45) == :too_hot

  to_lean = fill_of(mix.nitrogen, 150, blend(0, 100), 200, rating: 200, gases: oxygen_last)
  expect check_refill(to_lean, none) == :planned(:as_is)
  expect check_refill(to_lean, none, 45) == :too_hot
}

test "the rules hold for generated refills" (
  from: AnyContents,
  to: AnyContents,
  rating: Pressure,
  bank: Bank?,
  temperature: Temperature,
  added: List<AnyMix>,
) {
  set_time_limit(120s)
  (current, target, gases) = (from.contents(), to.contents(), added.map(gas => gas.mix()))
  listed = Supply.of(gases.first_items(3)) else supply.standard
  _ = check_refill(Fill { current, target, rating, temperature, supply: listed }, bank)
}

// Hands out a thousandth at a time, to the part that lacks the most.
fn expected_without_flush(request: Fill, gas: Mix) -> Mix {
  isotherm = Isotherm.at(request.temperature)
  added = held(request.target, isotherm) - held(Contents { mix: gas, pressure: 0 }, isotherm)
  gases = held(Contents { mix: request.current.mix, pressure: 0 }, isotherm) + added
  exact = [gases.oxygen, gases.helium, gases.nitrogen].map(part => 1000.0 * part / gases.total())
  var parts = [0; 3]
  for _ in 0..1000 {
    var next = 0
    for at in 1..3 {
      if exact[at] - F64(parts[at]) > exact[next] - F64(parts[next]) + 1e-10 { next = at }
    }

    parts[next] += 1
  }

  blend(parts[1], parts[0])
}

test "without the flush, a tied remainder goes to oxygen, then helium" {
  wanted = trimix_21_35

  // Two parts are each 0.40 over the target, and the third is 0.80 under.
  for (from, expected) in [
    (blend(450, 310), blend(350, 211)),
    (blend(150, 310), blend(349, 211)),
    (blend(450, 10), blend(351, 209)),
  ] {
    top_off = fill_of(from, 50, wanted, 300, rating: 400, gases: [wanted])
    expect mix_without_flush(top_off, wanted) == expected
    for end in 2000..=40_000 by 97 {
      request = top_off.ending_at(Bar.units(end))
      expect mix_without_flush(request, wanted) == expected_without_flush(request, wanted)
    }
  }
}
