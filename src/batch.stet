// Works out many fills side by side, one in each lane of a vector.
import cpu/simd512
import ./estimate { Estimate, Gas, Request, Verdict }
import ./fill { Bar, Contents, Fill, Refusal }
import ./paired { Brackets, Pair, Solution, Surplus }
import ./solvers { Solver }

part rows

pub type Outcome = stops([Bar; 3]) | refused(Refusal)

// A halving waits for the one before it, and it takes this many lanes to keep a core busy
// meanwhile.
const lanes = 32

// Fewer fills than this are quicker one at a time.
const min_batch_size = 6

// The widest bracket is 400 bar, and 400 / 2^19 is within the tolerance.
const max_halvings = 19

// Calls `handle` with what Fill.stops gives for each fill, in order.
pub inline fn each_outcome(fills: [Fill], solver: Solver, handle: fn(Outcome)) {
  if fills.size >= min_batch_size {
    each_in_lanes(fills, solver, handle)
  } else {
    for request in fills { handle(outcome_of(request, solver)) }
  }
}

fn outcome_of(request: Fill, solver: Solver) -> Outcome {
  :stops(request.stops(solver) catch reason { return :refused(reason) })
}

simd fn each_in_lanes(fills: [Fill], solver: Solver, handle: fn(Outcome)) {
  simd512.enable()
  var block = Block {}
  for at in 0..fills.size by lanes {
    group = fills[at..].first_items(lanes)
    if group.any(request => request.supply.is_standard) { block.estimate(group, solver) }

    for lane, request in group {
      if not request.supply.is_standard {
        handle(outcome_of(request, solver))
        continue
      }

      stops = request.stops_from(block.estimates.get(lane), solver) catch reason {
        handle(:refused(reason))
        continue
      }

      handle(:stops(stops))
    }
  }
}

// The values that pass between the stages of the work.
type Block {
  requests: RequestRows = RequestRows {},
  pairs: PairRows = PairRows {},
  brackets: BracketsRows = BracketsRows {},
  solutions: SolutionRows = SolutionRows {},
  estimates: EstimateRows = EstimateRows {},
}

// Lanes past the end of a short group work on whatever they held before.
inline fn Block.estimate(edit self, group: [Fill], solver: Solver) {
  require group.size <= lanes

  for lane, request in group { @requests.set(lane, request) }
  for lane in 0..lanes {
    draft = @requests.get(lane).draft()
    @estimates.verdict[lane] = draft.verdict
    @pairs.set(lane, draft.equations)
  }

  match solver {
    :newton => for lane in 0..lanes { @solutions.set(lane, @pairs.get(lane).newton()) }
    :bisection => @bisect()
  }

  for lane in 0..lanes {
    @estimates.set(lane, Estimate.of(@estimates.verdict[lane], @solutions.get(lane)))
  }
}

inline fn Block.bisect(edit self) {
  for lane in 0..lanes { @brackets.set(lane, @pairs.get(lane).brackets()) }
  for _ in 0..max_halvings {
    for lane in 0..lanes {
      @brackets.set(lane, @pairs.get(lane).halve(@brackets.get(lane)))
    }
  }

  for lane in 0..lanes {
    @solutions.set(lane, @pairs.get(lane).middles(@brackets.get(lane)))
  }
}
