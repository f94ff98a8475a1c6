// Plays the operator, for other tests. It shares the model of Z with the code, and no more.
import ./fill { Bar, Contents, Fill, Refusal }
import ./mix { Mix }
import ./model { Gases, Isotherm, Temperature }
import ./supply { Supply }

pub fn held(contents: Contents, isotherm: Isotherm) -> Gases {
  pressure = F64(contents.pressure) + 1.01325
  fractions = Gases.of(contents.mix)
  fractions * (pressure / isotherm.curve(fractions).z(pressure))
}

// Lets gas in, in ever smaller puffs, until the gauge reads `stop`.
pub fn add_until(before: Gases, gas: Mix, stop: Bar, isotherm: Isotherm) -> Gases {
  pressure = F64(stop) + 1.01325
  var now = before, puff = 256.0
  while puff > 1e-7 {
    next = now + Gases.of(gas) * puff
    if next.total() * isotherm.curve(next / next.total()).z(pressure) <= pressure { now = next }
    puff /= 2.0
  }

  now
}

// What the gauge reads. The model ends at 400 bar, so this stops a little above that.
pub fn reading(gases: Gases, isotherm: Isotherm) -> F64 {
  curve = isotherm.curve(gases / gases.total())
  var pressure = 0.0, step = 202.0
  while step > 1e-9 {
    if gases.total() * curve.z(pressure + step) >= pressure + step { pressure += step }
    step /= 2.0
  }

  pressure - 1.01325
}

// The amounts of the same gases, as they'd be measured at another temperature.
pub fn brought(gases: Gases, from: Temperature, to: Temperature) -> Gases {
  gases * ((F64(to) + 273.15) / (F64(from) + 273.15))
}

// What the gauge would read at 15 C, for gases that were measured at another temperature.
pub fn reading_at_15(gases: Gases, temperature: Temperature) -> F64 {
  reading(brought(gases, temperature, 15), Isotherm.at(15))
}

// Lets each listed gas in up to its stop, and checks the cylinder after each one. With only two
// stops, it leaves out the last gas.
pub fn follow_stops(request: Fill, before: Gases, stops: [Bar]) -> Gases {
  isotherm = Isotherm.at(request.temperature)
  var gases = before, gauge: Bar = request.current.pressure
  for corner in request.supply.spares..stops.size {
    expect gauge <= stops[corner] <= request.rating
    gauge = stops[corner]
    gases = add_until(gases, request.supply.corners[corner], gauge, isotherm)

    // A stop is rounded by up to 0.005 bar, which can leave that much more gas in the cylinder.
    expect reading_at_15(gases, request.temperature) <= F64(request.rating) + 0.01
  }

  gases
}

// The most by which any one gas is over or under its amount in `wanted`.
pub fn largest_error(gases: Gases, wanted: Contents, isotherm: Isotherm) -> F64 {
  missing = held(wanted, isotherm) - gases
  max(missing.helium.abs(), max(missing.oxygen.abs(), missing.nitrogen.abs()))
}

pub fn expect_stops_agree(stops: [Bar; 3], others: [Bar; 3]) {
  for corner in 0..3 { expect (stops[corner] - others[corner]).abs() <= 0.01 }
}

// What the gauge would read with the finished fill's gas at the hot temperature.
pub fn hot_reading(request: Fill, hot: Temperature) -> F64 {
  gases = held(request.target, Isotherm.at(request.temperature))
  reading(brought(gases, request.temperature, hot), Isotherm.at(hot))
}

// A direction among the amounts of helium, oxygen and nitrogen. It's in whole numbers, so a mix
// that has nothing along it has exactly nothing.
type Direction = [Int; 3]

fn direction(gas: Mix) -> Direction { [Int(gas.helium), Int(gas.oxygen), Int(gas.nitrogen)] }
fn dot(a: Direction, b: Direction) -> Int { a[0] * b[0] + a[1] * b[1] + a[2] * b[2] }

fn cross(a: Direction, b: Direction) -> Direction {
  [a[1] * b[2] - a[2] * b[1], a[2] * b[0] - a[0] * b[2], a[0] * b[1] - a[1] * b[0]]
}

// Adding the listed gases can change the cylinder in just those ways that lose nothing along any of
// these directions. The spares play no part.
fn one_way_directions(listed: Supply) -> List<Direction> {
  match listed.corners[listed.spares..].map(direction) {
    [a] => {
      axes: [Direction; 3] = [[1, 0, 0], [0, 1, 0], [0, 0, 1]]
      axes.map(axis => cross(a, axis)) + axes.map(axis => cross(axis, a)) + [a]
    }
    [a, b] => [cross(a, b), cross(b, a), cross(b, cross(a, b)), cross(cross(a, b), a)]
    [a, b, c] if dot(a, cross(b, c)) > 0 => [cross(b, c), cross(c, a), cross(a, b)]
    [a, b, c] => [cross(c, b), cross(a, c), cross(b, a)]
    else => panic("there are one to three gases")
  }
}

// How much of each listed gas a possible fill takes, by Cramer's rule. A spare's amount is zero.
pub fn amounts_needed(request: Fill) -> List<F64> {
  isotherm = Isotherm.at(request.temperature)
  (have, want) = (held(request.current, isotherm).total(), held(request.target, isotherm).total())
  corners = request.supply.corners.map(direction)
  [0, 1, 2].map(at => {
    normal = cross(corners[(at + 1) % 3], corners[(at + 2) % 3])
    wanted = F64(dot(normal, direction(request.target.mix))) * want
    (wanted - F64(dot(normal, direction(request.current.mix))) * have)
      / F64(dot(normal, corners[at]))
  })
}

// What the gauge reads when a possible fill has all but its last gas in.
pub fn reading_before_last(request: Fill) -> F64 {
  (isotherm, amounts) = (Isotherm.at(request.temperature), amounts_needed(request))
  [first, second, _] = request.supply.corners
  others = Gases.of(first) * amounts[0] + Gases.of(second) * amounts[1]
  reading(held(request.current, isotherm) + others, isotherm)
}

// Whether the last gas raises the gauge by more than 5 bar. The margin is for `reading`'s error.
pub fn is_heated(request: Fill) -> Bool {
  F64(request.target.pressure) - reading_before_last(request) > 5.0 + 1e-8
}

// Whether the current gas and the listed ones can add up to the target. Returns none if it's too
// close to call.
pub fn is_possible(request: Fill) -> Bool? {
  if request.current == request.target { return true }

  isotherm = Isotherm.at(request.temperature)
  var verdict: Bool? = true
  for along in one_way_directions(request.supply) {
    want = F64(dot(along, direction(request.target.mix))) * held(request.target, isotherm).total()
    have = F64(dot(along, direction(request.current.mix))) * held(request.current, isotherm).total()
    if (want - have).abs() < 1e-12 * want.abs() {
      verdict = none
    } else if want < have {
      return false
    }
  }

  verdict
}

pub fn is_too_much_gas(request: Fill) -> Bool {
  gases = held(request.target, Isotherm.at(request.temperature))
  request.temperature < 15 and reading_at_15(gases, request.temperature) > F64(request.rating)
}

// Each direction limits how much of the current gas may stay. So if any lower pressure would do,
// then one that's just under a limit would, or else the next one down.
fn is_possible_from_lower(request: Fill) -> Bool {
  (isotherm, start) = (Isotherm.at(request.temperature), request.current.pressure.units)
  limits = one_way_directions(request.supply).filter_map(along => {
    want = F64(dot(along, direction(request.target.mix))) * held(request.target, isotherm).total()
    have = F64(dot(along, direction(request.current.mix)))
    if want <= 0.0 or have <= 0.0 { return none }
    (reading(Gases.of(request.current.mix) * (want / have), isotherm) * 100.0).floor().to_int()
  })

  (limits + [start - 1]).any(lower => {
    0 <= lower < start and is_possible(request.starting_at(Bar.units(lower))) == true
  })
}

// The reason that NOTES.md gives for a fill that's refused.
pub fn expected_reason(request: Fill) -> Refusal {
  if request.target.pressure > request.rating { return :over_rating }
  if is_too_much_gas(request) { return :over_rating_when_warm }
  if request.target.pressure < request.current.pressure { return :needs_bleeding }

  wanted = direction(request.target.mix)
  in_a_vacuum = one_way_directions(request.supply).all(along => dot(along, wanted) >= 0)
  if in_a_vacuum or is_possible_from_lower(request) { :needs_bleeding } else { :wrong_gases }
}
