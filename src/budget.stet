// Finds the precision that a fixed amount of money buys.
import ./allocation { Allocation }
import ./precision
import ./scaling { Scale }
import ./survey { Cents, Survey }

// `scaled` is the survey with its limits at that scale, and `found` is its plan.
pub data Fit { scale: Scale, scaled: Survey, found: Allocation }

pub fn Fit.spent(self) -> Cents { @scaled.cost(@found.plan) }

// `needed` is the least budget that wouldn't be refused.
pub data TooSmall { needed: Cents }

// The limits are the survey's at that scale, and the plan is the one they'd get without a budget.
spec fn Fit.is_plan_for(self, survey: Survey) -> Bool {
  scaling.is_scaled(@scaled, survey, @scale)
    and allocation.allocate(@scaled) returns plain
    and identical(plain, @found)
    and @scaled.allows(@found.plan)
    and precision.meets_all(@scaled, @found.plan)
}

spec fn Fit.widens_nothing(self, survey: Survey) -> Bool {
  @scaled.targets.size == survey.targets.size
    and every at, target in survey.targets { @scaled.targets[at].limit <= target.limit }
}

spec fn is_too_tight(survey: Survey, available: Cents, scale: Int) -> Bool {
  if 1 <= scale <= scaling.widest
      and plan_at(survey, scale) returns tried
      and tried.spent() returns cost {
    cost > available
  }
}

// `plain` is the plan without a budget, so no target is out of reach as it was written.
pub fn fit(survey: Survey, plain: Allocation, available: Cents) -> Fit {
  proved require allocation.allocate(survey) returns found and identical(found, plain)
  proved require survey.allows(plain.plan), precision.meets_all(survey, plain.plan)
  proved require scaling.is_reachable(survey)

  // The plan is allowed, so it keeps the minimum, and it never costs more than the budget.
  claim if succeeds {
    survey.allows(result.found.plan)
      and survey.cost(result.found.plan) == result.spent()
      and result.spent() <= available
  }

  // A firm target is met as it was written, and every other at its scaled limit.
  claim if succeeds { precision.meets_all(result.scaled, result.found.plan) }
  claim if succeeds {
    every target in survey.targets {
      if target.is_firm and precision.meets(survey, target, result.found.plan) returns is_met {
        is_met
      }
    }
  } by {
    scaling.plan_carries_over(result.scaled, survey, result.scale, result.found.plan)
  }

  // If the plan without a budget is affordable, it isn't refused and no limit is widened.
  claim if survey.cost(plain.plan) <= available {
    succeeds and result.scale <= 100 and result.widens_nothing(survey)
  }

  // The plan is its scale's, and the next tighter scale doesn't fit.
  claim if succeeds { result.is_plan_for(survey) }
  claim if succeeds {
    if survey.targets.all(target => target.is_firm) {
      result.scale == 100
    } else {
      is_too_tight(survey, available, result.scale - 1)
    }
  }

  // A budget is refused exactly when it's below the amount that the refusal names.
  claim if plan_at(survey, scaling.widest) returns widest {
    spec least = min(survey.cost(plain.plan), widest.spent())
    if available < least { fails TooSmall(refusal) and refusal.needed == least } else { succeeds }
  }

  // No refusal of a scaled limit is hidden. It would be a bug, so it panics.
  claim if succeeds or fails { allocation.allocate never failed allocation.Unreachable }

  asked = Fit { scale: scaling.as_asked, scaled: survey, found: plain }
  if asked.spent() <= available {
    if survey.targets.all(target => target.is_firm) { return asked }
    return tighten(survey, available, asked, 0)
  }

  widest = plan_at(survey, scaling.widest)
  if widest.spent() > available { fail TooSmall { needed: min(asked.spent(), widest.spent()) } }
  tighten(survey, available, widest, scaling.as_asked)
}

// Bisects between a plan that fits and a `floor`, which is 0 or a scale that doesn't fit. A wider
// scale can cost more, but the two ends still close in on a scale that fits above one that doesn't.
fn tighten(survey: Survey, available: Cents, start: Fit, floor: Int) -> Fit {
  proved require start.is_plan_for(survey), start.spent() <= available
  proved require 0 <= floor < start.scale, is_too_tight(survey, available, floor)
  proved require scaling.is_reachable(survey)
  claim result.is_plan_for(survey) and result.spent() <= available
  claim result.scale <= start.scale and is_too_tight(survey, available, result.scale - 1)
  claim if start.scale <= 100 and start.widens_nothing(survey) { result.widens_nothing(survey) }
  claim if succeeds { allocation.allocate never failed allocation.Unreachable }

  var best = start, too_tight = floor
  while too_tight + 1 < best.scale {
    // One end always fits.
    invariant best.is_plan_for(survey) and best.spent() <= available

    // The other never does.
    invariant is_too_tight(survey, available, too_tight)
    invariant 0 <= too_tight < best.scale <= start.scale
    invariant if start.scale <= 100 and start.widens_nothing(survey) { best.widens_nothing(survey) }

    tried = plan_at(survey, next_scale(too_tight, best.scale))
    if tried.spent() <= available { best = tried } else { too_tight = tried.scale }
  }

  best
}

// Each try takes a whole plan, and the widest scale is seldom near, so a scale at most doubles.
fn next_scale(too_tight: Int, fitting: Scale) -> Scale {
  middle = (too_tight + fitting) / 2
  if too_tight == 0 { middle } else { min(middle, 2 * too_tight) }
}

fn plan_at(survey: Survey, scale: Scale) -> Fit {
  claim result.scale == scale and result.is_plan_for(survey)

  scaled = scaling.apply(survey, scale)
  found = allocation.allocate(scaled) catch _ {
    panic("no limit is scaled below its best possible margin")
  }

  Fit { scale, scaled, found }
}
