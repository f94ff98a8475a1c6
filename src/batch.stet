// Works out many fills side by side, one in each lane of a vector.
import cpu/simd512
import ./estimate { Draft, Estimate, Gas, Request, Verdict }
import ./fill { Bar, Contents, Fill, Refusal }
import ./paired { Brackets, Pair, Solution, Surplus }
import ./solvers { Solver, bracket_tolerance }

part rows, proofs/batch

pub type Outcome = stops([Bar; 3]) | refused(Refusal)

// A halving waits for the one before it, and it takes this many lanes to keep a core busy
// meanwhile.
const lanes = 32

// Fewer fills than this are quicker one at a time.
const min_batch_size = 6

// The widest bracket is 400 bar, and 400 / 2^19 is within the tolerance.
const max_halvings = 19

// Whether a fill is refused just as the plain code refuses it, or else has stops that are right.
pub spec fn Outcome.is_right(self, request: Fill) -> Bool {
  opaque
  match self {
    :stops(stops) => request.refusal() is none and request.is_answered_by(stops)
    :refused(reason) => request.refusal() == reason
  }
}

// Calls `handle` with what Fill.stops gives for each fill, in order.
pub inline fn each_outcome(fills: [Fill], solver: Solver, handle: fn(Outcome)) {
  claim before report(request, outcome, _) {
    is_next(fills, report.calls.size, request) and outcome.is_right(request)
  }

  claim report.calls.size == fills.size

  if fills.size >= min_batch_size {
    each_in_lanes(fills, solver, handle)
  } else {
    for request in fills { report(request, outcome_of(request, solver), handle) }
  }
}

spec fn is_next(fills: [Fill], at: Int, request: Fill) -> Bool {
  0 <= at < fills.size and identical(request, fills[at])
}

// `handle` is only called through this, so that claims can speak of its calls.
inline fn report(request: Fill, outcome: Outcome, handle: fn(Outcome)) {
  proved require outcome.is_right(request)

  handle(outcome)
}

fn outcome_of(request: Fill, solver: Solver) -> Outcome {
  claim never panics
  claim result.is_right(request)

  :stops(request.stops(solver) catch reason { return :refused(reason) })
}

simd fn each_in_lanes(fills: [Fill], solver: Solver, handle: fn(Outcome)) {
  claim before report(request, _, _) { is_next(fills, report.calls.size, request) }
  claim report.calls.size == fills.size

  simd512.enable()
  var block = Block {}
  for at in 0..fills.size by lanes {
    invariant report.calls.size == at

    group = fills[at..].first_items(lanes)
    if group.any(request => request.supply.is_standard) { block.estimate(group, solver) }

    for lane, request in group {
      invariant report.calls.size == at + lane

      if not request.supply.is_standard {
        report(request, outcome_of(request, solver), handle)
        continue
      }

      stops = request.stops_from(block.estimates.get(lane), solver) catch reason {
        report(request, :refused(reason), handle)
        continue
      }

      report(request, :stops(stops), handle)
    }
  }
}

// The values that pass between the stages of the work.
type Block {
  requests: RequestRows = RequestRows {},
  verdicts: [Verdict; lanes] = [estimate.too_close; lanes],
  pairs: PairRows = PairRows {},
  brackets: BracketsRows = BracketsRows {},
  solutions: SolutionRows = SolutionRows {},
  estimates: EstimateRows = EstimateRows {},
}

// Lanes past the end of a short group work on whatever they held before.
inline fn Block.estimate(edit self, group: [Fill], solver: Solver) {
  require group.size <= lanes

  claim never panics
  claim every lane, request in group {
    if request.supply.is_standard { @estimates.get(lane).is_right(request) }
  } by {
    if group[lane].supply.is_standard { lane_is_right(self, lane, group[lane], solver) }
  }

  @load(group)
  @draft()
  match solver {
    :newton => @newton()
    :bisection => @bisect()
  }

  @round()
}

inline fn Block.load(edit self, group: [Fill]) {
  require group.size <= lanes

  claim every lane, request in group { identical(@requests.get(lane), Request.of(request)) }

  for lane, request in group { @requests.set(lane, request) }
}

inline fn Block.draft(edit self) {
  claim every lane in 0..lanes {
    is_draft(@requests.get(lane), @verdicts[lane], @pairs.get(lane))
  }

  for lane in 0..lanes {
    draft = @requests.get(lane).draft()
    @verdicts[lane] = draft.verdict
    @pairs.set(lane, draft.equations)
  }
}

inline fn Block.newton(edit self) {
  claim every lane in 0..lanes { is_by_newton(@pairs.get(lane), @solutions.get(lane)) }

  for lane in 0..lanes { @solutions.set(lane, @pairs.get(lane).newton()) }
}

inline fn Block.bisect(edit self) {
  claim every lane in 0..lanes {
    is_halved(@pairs.get(lane), @brackets.get(lane), max_halvings)
      and is_middles(@pairs.get(lane), @brackets.get(lane), @solutions.get(lane))
  }

  for lane in 0..lanes { @brackets.set(lane, @pairs.get(lane).brackets()) }

  for halvings in 0..max_halvings {
    invariant every each_lane in 0..lanes {
      is_halved(@pairs.get(each_lane), @brackets.get(each_lane), halvings)
    }

    for lane in 0..lanes {
      invariant every done in 0..lane {
        is_halved(@pairs.get(done), @brackets.get(done), halvings + 1)
      }

      // The lanes that are still to come have had one halving fewer.
      invariant every left in lane..lanes {
        is_halved(@pairs.get(left), @brackets.get(left), halvings)
      }

      proof halving_narrows(@pairs.get(lane), @brackets.get(lane), halvings)
      @brackets.set(lane, @pairs.get(lane).halve(@brackets.get(lane)))
    }
  }

  for lane in 0..lanes {
    @solutions.set(lane, @pairs.get(lane).middles(@brackets.get(lane)))
  }
}

inline fn Block.round(edit self) {
  claim every lane in 0..lanes {
    is_rounded(@verdicts[lane], @solutions.get(lane), @estimates.get(lane))
  }

  for lane in 0..lanes {
    @estimates.set(lane, Estimate.of(@verdicts[lane], @solutions.get(lane)))
  }
}
