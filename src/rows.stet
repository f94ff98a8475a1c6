// Each type here holds a record for every lane, with an array for each field, which is the layout
// that vector instructions need.
part of batch

type Lane = Int where 0 <= it < lanes
type Ints = [Int; lanes]
type Floats = [F64; lanes]

const zeros: Floats = [0.0; lanes]

// The numbers stay whole until they're read, when one instruction converts several.
type RequestRows {
  current: GasRows = GasRows {},
  target: GasRows = GasRows {},
  rating: Ints = [0; lanes],
  temperature: Ints = [0; lanes],
}

inline fn RequestRows.set(edit self, lane: Lane, request: Fill) {
  @current.set(lane, request.current)
  @target.set(lane, request.target)
  @rating[lane] = request.rating.units
  @temperature[lane] = request.temperature.units
}

inline fn RequestRows.get(self, lane: Lane) -> Request {
  Request {
    current: @current.get(lane),
    target: @target.get(lane),
    rating: F64(@rating[lane]),
    temperature: F64(@temperature[lane]),
  }
}

type GasRows { helium: Ints = [0; lanes], oxygen: Ints = [0; lanes], pressure: Ints = [0; lanes] }

inline fn GasRows.set(edit self, lane: Lane, contents: Contents) {
  @helium[lane] = contents.mix.helium
  @oxygen[lane] = contents.mix.oxygen
  @pressure[lane] = contents.pressure.units
}

inline fn GasRows.get(self, lane: Lane) -> Gas {
  Gas { helium: F64(@helium[lane]), oxygen: F64(@oxygen[lane]), pressure: F64(@pressure[lane]) }
}

type SurplusRows {
  amount: Floats = zeros,
  k1: Floats = zeros,
  k2: Floats = zeros,
  k3: Floats = zeros,
  k4: Floats = zeros,
}

inline fn SurplusRows.set(edit self, lane: Lane, surplus: Surplus) {
  @amount[lane] = surplus.amount
  @k1[lane] = surplus.k1
  @k2[lane] = surplus.k2
  @k3[lane] = surplus.k3
  @k4[lane] = surplus.k4
}

inline fn SurplusRows.get(self, lane: Lane) -> Surplus {
  Surplus { amount: @amount[lane], k1: @k1[lane], k2: @k2[lane], k3: @k3[lane], k4: @k4[lane] }
}

type PairRows {
  first: SurplusRows = SurplusRows {},
  second: SurplusRows = SurplusRows {},
  low: Floats = zeros,
  high: Floats = zeros,
}

inline fn PairRows.set(edit self, lane: Lane, pair: Pair) {
  @first.set(lane, pair.first)
  @second.set(lane, pair.second)
  @low[lane] = pair.low
  @high[lane] = pair.high
}

inline fn PairRows.get(self, lane: Lane) -> Pair {
  Pair { first: @first.get(lane), second: @second.get(lane), low: @low[lane], high: @high[lane] }
}

type BracketsRows { first: Floats = zeros, second: Floats = zeros, width: Floats = zeros }

inline fn BracketsRows.set(edit self, lane: Lane, brackets: Brackets) {
  @first[lane] = brackets.first
  @second[lane] = brackets.second
  @width[lane] = brackets.width
}

inline fn BracketsRows.get(self, lane: Lane) -> Brackets {
  Brackets { first: @first[lane], second: @second[lane], width: @width[lane] }
}

type SolutionRows { first: Floats = zeros, second: Floats = zeros, clearance: Floats = zeros }

inline fn SolutionRows.set(edit self, lane: Lane, found: Solution) {
  @first[lane] = found.first
  @second[lane] = found.second
  @clearance[lane] = found.clearance
}

inline fn SolutionRows.get(self, lane: Lane) -> Solution {
  Solution { first: @first[lane], second: @second[lane], clearance: @clearance[lane] }
}

type EstimateRows {
  verdict: [Verdict; lanes] = [estimate.too_close; lanes],
  first: Ints = [0; lanes],
  second: Ints = [0; lanes],
}

inline fn EstimateRows.set(edit self, lane: Lane, estimated: Estimate) {
  @verdict[lane] = estimated.verdict
  @first[lane] = estimated.first
  @second[lane] = estimated.second
}

inline fn EstimateRows.get(self, lane: Lane) -> Estimate {
  Estimate { verdict: @verdict[lane], first: @first[lane], second: @second[lane] }
}
