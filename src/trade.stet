// One costly step up in a region can pay for many small cuts in the others, but trimming pairs it
// with only one. So this takes such a step, trims around it, and keeps the result if it's cheaper.
import ./draft
import ./precision
import ./rounding
import ./survey { Cents, Sample, Survey }

// Each try trims the whole plan, so only the costliest steps get one.
const max_tries = 12

pub fn is_close(cost: Cents, lower_bound: Cents) -> Bool { cost * 100 <= lower_bound * 101 }

// Stops within 1% of the lower bound, or when no step saves a thousandth of the cost.
pub fn improve(survey: Survey, plan: [Sample], lower_bound: Cents) -> List<Sample> {
  proved require survey.allows(plan), precision.meets_all(survey, plan)
  claim survey.allows(result) and precision.meets_all(survey, result)
  claim survey.cost(result) <= survey.cost(plan)

  var best = copy plan
  while not is_close(survey.cost(best), lower_bound) {
    best = cheaper_after_step(survey, best) else break
  }

  best
}

fn cheaper_after_step(survey: Survey, plan: [Sample]) -> List<Sample>? {
  proved require survey.allows(plan), precision.meets_all(survey, plan)
  claim if result is some(cheaper) {
    survey.allows(cheaper)
      and precision.meets_all(survey, cheaper)
      and survey.cost(cheaper) < survey.cost(plan)
  }

  cost = survey.cost(plan)
  for step in costliest_steps(survey, plan).first_items(max_tries) {
    var raised = copy plan
    raised[step.region] = step.sample
    if not precision.meets_all(survey, raised) { panic("a larger plan meets the same targets") }

    trimmed = draft.trim(survey, draft.trim(survey, raised, kept: step.region))
    if survey.cost(trimmed) < cost - cost / 1000 { return trimmed }
  }

  none
}

data Step { region: Size, sample: Sample, extra_cost: Cents }

fn costliest_steps(survey: Survey, plan: [Sample]) -> List<Step> {
  proved require survey.allows(plan)
  claim every step in result {
    step.region < plan.size
      and survey.regions[step.region].has_room_for(step.sample)
      and plan[step.region].is_within(step.sample)
  }

  var steps = List<Step>()
  for at, region in survey.regions {
    for sample in rounding.steps_up(region, plan[at]) {
      steps.push(Step {
        region: at,
        sample,
        extra_cost: region.cost(sample) - region.cost(plan[at]),
      })
    }
  }

  steps.sort_by(step => -step.extra_cost)
  steps
}
