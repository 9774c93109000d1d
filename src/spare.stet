// Removes the last villages and households that the targets don't need. Trimming goes by estimates,
// which can overlook some when a margin is within a rounding error of its limit.
import ./precision
import ./survey { Sample, Survey, plan_is_within }

// No smaller plan that keeps the minimum and meets the targets takes anything from this region.
pub spec fn is_all_needed(survey: Survey, plan: [Sample], at: Int) -> Bool {
  every smaller: List<Sample> {
    if 0 <= at < plan.size
        and plan_is_within(smaller, plan)
        and survey.keeps_minimum(smaller)
        and precision.meets_all(survey, smaller) returns true {
      smaller[at] == plan[at]
    }
  }
}

pub fn remove(survey: Survey, plan: [Sample]) -> List<Sample> {
  proved require survey.allows(plan), precision.meets_all(survey, plan)
  claim survey.allows(result) and precision.meets_all(survey, result)
  claim plan_is_within(result, plan)
  claim every at in 0..plan.size { is_all_needed(survey, result, at) }

  var lean = copy plan, has_cut = true
  while has_cut {
    has_cut = false
    for at in 0..plan.size {
      while long_cut(survey, lean, at) is some(smaller) { (lean, has_cut) = (smaller, true) }
    }
  }

  lean
}

// The step doubles for as long as the targets stay met, since millions may be spare.
fn long_cut(survey: Survey, plan: [Sample], at: Size) -> List<Sample>? {
  proved require survey.allows(plan), at < plan.size
  claim match result {
    some(smaller) => plan_is_within(smaller, plan)
      and survey.keeps_minimum(smaller)
      and precision.meets_all(survey, smaller)
    none => is_all_needed(survey, plan, at)
  }

  var smaller = try cut_by(survey, plan, at, 1), step = 2
  while cut_by(survey, plan, at, step) is some(smallest) { (smaller, step) = (smallest, 2 * step) }
  smaller
}

// The plan with `step` fewer villages in a region, or that many fewer households in each, if it
// still keeps the minimum and meets the targets.
fn cut_by(survey: Survey, plan: [Sample], at: Size, step: Int) -> List<Sample>? {
  proved require survey.allows(plan), at < plan.size, step >= 1
  claim match result {
    some(smaller) => plan_is_within(smaller, plan)
      and survey.keeps_minimum(smaller)
      and precision.meets_all(survey, smaller)
    none => step > 1 or is_all_needed(survey, plan, at)
  }

  if plan[at].villages - step >= survey.regions[at].smallest_sample(survey.min_villages).villages {
    var fewer_villages = copy plan
    fewer_villages[at].villages -= step
    if precision.meets_all(survey, fewer_villages) { return fewer_villages }

    // So no plan with still fewer villages here meets them.
    proof smaller_plans_miss(survey, fewer_villages)
  }

  if plan[at].per_village - step >= 1 {
    var fewer_households = copy plan
    fewer_households[at].per_village -= step
    if precision.meets_all(survey, fewer_households) { return fewer_households }

    // So no plan with still fewer households here meets them.
    proof smaller_plans_miss(survey, fewer_households)
  }

  none
}

proof fn smaller_plans_miss(survey: Survey, plan: [Sample]) {
  require survey.allows(plan)
  claim every smaller: List<Sample> {
    if plan_is_within(smaller, plan)
        and precision.meets_all(survey, smaller) returns true
        and precision.meets_all(survey, plan) returns is_met {
      is_met
    }
  } by {
    if plan_is_within(smaller, plan) { precision.larger_plan_meets_all(survey, smaller, plan) }
  }
}
