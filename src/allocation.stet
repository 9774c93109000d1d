// From a survey to its plan: refuse what can't be met, solve in fractions, search among whole
// numbers, and remove what's spare. A search rounds, repairs, trims and trades, and a raised
// minimum may get a second one.
import ./draft
import ./precision
import ./relaxation { FractionalSample, Relaxation }
import ./rounding
import ./spare
import ./survey { Cents, Sample, Survey, Target, absolute_min_villages, plan_is_within }
import ./trade

// The bound and the pulls come from the fractional plan.
pub data Allocation { plan: List<Sample>, lower_bound: Cents, pulls: List<relaxation.Pull> }

// The targets that even the largest allowed sample misses.
pub data Unreachable { targets: List<Target> }

pub fn allocate(survey: Survey) -> Allocation {
  claim if succeeds {
    survey.allows(result.plan) and precision.meets_all(survey, result.plan)
  }

  claim succeeds == precision.meets_all(survey, survey.largest_plan())
  claim if fails Unreachable(refusal) {
    every target: Target {
      refusal.targets.has(target)
        == (survey.targets.has(target)
          and not precision.meets(survey, target, survey.largest_plan()))
    }
  }

  // No margin that's printed is above its limit.
  claim if succeeds {
    every target in survey.targets {
      if precision.margin(survey, target.indicator, target.area, result.plan) returns printed {
        printed <= target.limit
      }
    }
  }

  // A target is refused exactly when its limit is below the best possible margin that's printed.
  claim every target in survey.targets {
    if precision.margin(survey, target.indicator, target.area, survey.largest_plan()) returns best {
      (fails Unreachable(refusal) and refusal.targets.has(target)) == (target.limit < best)
    }
  }

  // The next three claims spell out `survey.allows` on purpose. The code and the first claim both
  // go by its definition, so they'd still agree after a slip there.

  // No team is sent to a village or a household that doesn't exist.
  claim if succeeds {
    every at, region in survey.regions {
      2 <= result.plan[at].villages <= region.villages
        and result.plan[at].villages * result.plan[at].per_village <= region.households
    }
  }

  // The caps hold, and no village is asked for more households than the average one has.
  claim if succeeds {
    every at, region in survey.regions {
      result.plan[at].per_village * region.villages <= region.households
        and (if region.max_villages is some(cap) { result.plan[at].villages <= cap })
        and (if region.max_per_village is some(cap) { result.plan[at].per_village <= cap })
    }
  }

  // A region gets fewer villages than the minimum only if it has no more, or its cap allows no
  // more.
  claim if succeeds {
    every at, region in survey.regions {
      result.plan[at].villages >= survey.min_villages
        or result.plan[at].villages == region.villages
        or result.plan[at].villages == region.max_villages
    }
  }

  // Nothing is spare: take away any villages beyond the minimum, or any households, in any regions,
  // and a target is missed.
  claim if succeeds {
    every smaller: List<Sample> {
      if plan_is_within(smaller, result.plan)
          and survey.keeps_minimum(smaller)
          and precision.meets_all(survey, smaller) returns true {
        smaller == result.plan
      }
    }
  }

  refuse_unreachable(survey)
  ideal = relaxation.solve(survey)
  searched = search(survey, ideal)
  plan = spare.remove(survey, searched)
  Allocation { plan, lower_bound: ideal.lower_bound, pulls: ideal.pulls }
}

fn refuse_unreachable(survey: Survey) {
  largest = survey.largest_plan()
  if precision.meets_all(survey, largest) { return }
  fail Unreachable {
    targets: survey.targets.filter(target => not precision.meets(survey, target, largest)),
  }
}

// A region that's held at a raised minimum can only take coarse steps, so the search gets stuck
// more often. It then has a second start, which rounds households per village up.
fn search(survey: Survey, ideal: Relaxation) -> List<Sample> {
  proved require precision.meets_all(survey, survey.largest_plan())
  claim survey.allows(result) and precision.meets_all(survey, result)

  first = search_from(survey, ideal.samples, ideal.lower_bound)
  has_raised_minimum = survey.min_villages > absolute_min_villages
  if not has_raised_minimum or trade.is_close(survey.cost(first), ideal.lower_bound) {
    return first
  }

  second = search_from(survey, ideal.samples.map(rounding.in_fewer_villages), ideal.lower_bound)
  if survey.cost(second) < survey.cost(first) { second } else { first }
}

fn search_from(survey: Survey, start: [FractionalSample], lower_bound: Cents) -> List<Sample> {
  proved require precision.meets_all(survey, survey.largest_plan())
  claim survey.allows(result) and precision.meets_all(survey, result)

  rounded = List.filled_by(
    survey.regions.size,
    at => rounding.round(survey.regions[at], survey.min_villages, start[at]),
  )
  trade.improve(survey, draft.trim(survey, draft.repair(survey, rounded)), lower_bound)
}
