// An estimate's stops are as near to the exact pressures as the plain code's have to be.
part of estimate

pub spec fn Estimate.is_right(self, request: Fill) -> Bool {
  opaque
  is_verdict_on(@verdict, request)
    and if @verdict == accepted {
      is_near(@first, request.root(0)) and is_near(@second, request.root(1))
    }
}

pub spec fn is_near(hundredths: Int, root: F64) -> Bool {
  -1 <= hundredths <= 40_001 and (F64(hundredths) * 0.01 + 1.01325 - root).abs() <= 0.007
}

pub proof fn estimates_are_right(request: Fill, draft: Draft) {
  require draft.is_right(request)

  claim if draft.verdict == accepted {
    draft.equations.is_in_range()
  } else {
    Estimate { verdict: draft.verdict, first: 0, second: 0 }.is_right(request)
  }

  claim Estimate.of(draft.verdict, draft.equations.newton()).is_right(request)

  if draft.verdict == accepted {
    paired.newton_is_near(draft.equations, request.root(0), request.root(1))
  }

  rounded_is_right(request, draft, draft.equations.newton())
}

pub proof fn bisected_is_right(request: Fill, draft: Draft, brackets: Brackets) {
  require draft.is_right(request), if draft.verdict == accepted { brackets.are_narrow() }

  claim Estimate.of(draft.verdict, draft.equations.middles(brackets)).is_right(request)

  if draft.verdict == accepted {
    paired.middles_are_near(draft.equations, brackets, request.root(0), request.root(1))
  }

  rounded_is_right(request, draft, draft.equations.middles(brackets))
}

proof fn rounded_is_right(request: Fill, draft: Draft, found: Solution) {
  require is_verdict_on(draft.verdict, request)
  require if draft.verdict == accepted { found.is_near(request.root(0), request.root(1)) }

  claim Estimate.of(draft.verdict, found).is_right(request)

  estimated = Estimate.of(draft.verdict, found)
  if estimated.verdict == accepted {
    fill.roots_rise(request)
    root_is_in_range(request, 0)
    stops_are_near(found, request.root(0), request.root(1))
  }
}

proof fn root_is_in_range(request: Fill, corner: Int) {
  require request.has_plan(), 0 <= corner < 2

  claim 1.012 <= request.root(corner) <= 401.014

  fill.miss_locates(request, corner, 1.0)
}

proof fn stops_are_near(found: Solution, first_root: F64, second_root: F64) {
  require 1.012 <= first_root <= 401.014,
    1.012 <= second_root <= 401.014,
    second_root >= first_root - 0.0004
  require (found.first - first_root).abs() <= 0.0014, (found.second - second_root).abs() <= 0.0014

  claim is_near(Estimate.of(accepted, found).first, first_root)
  claim is_near(Estimate.of(accepted, found).second, second_root)

  first = (found.first.mul_add(100.0, atmosphere * -100.0) + 0.5).floor()
  second = (found.second.mul_add(100.0, atmosphere * -100.0) + 0.5).floor()
  rounds_near(found.first, first_root)
  rounds_near(found.second, second_root)
  greater_is_near(first, second, first_root, second_root)
}

spec fn is_rounded(hundredths: F64, root: F64) -> Bool {
  -0.7 <= hundredths <= 40_000.8
    and (hundredths * 0.01 + 1.01325 - root).abs() <= 0.0065
    and (F64(whole(hundredths)) - hundredths).abs() <= 1e-6
}

proof fn rounds_near(pressure: F64, root: F64) {
  require 1.012 <= root <= 401.014, (pressure - root).abs() <= 0.0014

  claim is_rounded((pressure.mul_add(100.0, atmosphere * -100.0) + 0.5).floor(), root)
}

proof fn greater_is_near(first: F64, second: F64, first_root: F64, second_root: F64) {
  require is_covered(first_root), is_covered(second_root), second_root >= first_root - 0.0004
  require is_rounded(first, first_root), is_rounded(second, second_root)

  claim is_near(whole(first), first_root)
  claim is_near(whole(greater(first, second)), second_root) by { cases first > second }
}
