// Each lane takes the steps of one estimate, so it gets a right answer.
part of batch

// These say what each stage leaves in a lane, so that a loop's proof needn't look at its formula.
spec fn is_draft(request: Request, verdict: Verdict, equations: Pair) -> Bool {
  opaque
  identical(Draft { verdict, equations }, request.draft())
}

spec fn is_by_newton(pair: Pair, found: Solution) -> Bool {
  opaque
  identical(found, pair.newton())
}

spec fn is_middles(pair: Pair, brackets: Brackets, found: Solution) -> Bool {
  opaque
  identical(found, pair.middles(brackets))
}

spec fn is_rounded(verdict: Verdict, found: Solution, estimated: Estimate) -> Bool {
  opaque
  estimated == Estimate.of(verdict, found)
}

spec fn is_halved(pair: Pair, brackets: Brackets, halvings: Int) -> Bool {
  opaque

  require 0 <= halvings <= max_halvings

  if pair.is_in_range() {
    brackets.are_in_range()
      and (brackets.width <= bracket_tolerance or brackets.width <= widest(halvings))
  }
}

spec fn widest(halvings: Int) -> F64 {
  require 0 <= halvings <= max_halvings

  F64(1 << (max_halvings - halvings)) * 0.00077 + 1e-6
}

proof fn halving_narrows(pair: Pair, brackets: Brackets, halvings: Int) {
  require 0 <= halvings < max_halvings, is_halved(pair, brackets, halvings)

  claim is_halved(pair, pair.halve(brackets), halvings + 1)
}

spec fn Block.has_worked_out(self, lane: Lane, request: Fill, solver: Solver) -> Bool {
  (pair, brackets, found) = (@pairs.get(lane), @brackets.get(lane), @solutions.get(lane))
  is_draft(Request.of(request), @verdicts[lane], pair)
    and is_rounded(@verdicts[lane], found, @estimates.get(lane))
    and match solver {
      :newton => is_by_newton(pair, found)
      :bisection => is_halved(pair, brackets, max_halvings) and is_middles(pair, brackets, found)
    }
}

proof fn lane_is_right(block: Block, lane: Lane, request: Fill, solver: Solver) {
  require request.supply.is_standard, block.has_worked_out(lane, request, solver)

  claim block.estimates.get(lane).is_right(request)

  (pair, brackets, found) =
    (block.pairs.get(lane), block.brackets.get(lane), block.solutions.get(lane))
  draft = Draft { verdict: block.verdicts[lane], equations: pair }
  estimate.draft_is_right(request)
  estimate.estimates_are_right(request, draft)
  unfold is_rounded(draft.verdict, found, block.estimates.get(lane))
  if solver is :bisection { estimate.bisected_is_right(request, draft, brackets) }
}

// So the solvers agree on each fill of a list, and its stops lead to its target.
pub proof fn right_outcomes_agree(request: Fill, newton: Outcome, bisection: Outcome) {
  require newton.is_right(request), bisection.is_right(request)

  claim if newton is :refused(_) { bisection == newton }
  claim if newton is :stops(stops) {
    request.is_reached_by(stops)
      and request.keeps_to_rating()
      and request.current.pressure <= stops[0] <= stops[1] <= stops[2] <= request.rating
      and bisection is :stops(others)
      and every corner in 0..3 { -0.01 <= stops[corner] - others[corner] <= 0.01 }
  }

  if newton is :stops(stops) and bisection is :stops(others) {
    fill.answer_reaches_target(request, stops)
    fill.unrefused_keeps_to_rating(request)
    fill.answers_agree(request, stops, others)
  }
}
