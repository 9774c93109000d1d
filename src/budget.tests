import random
import ./fixtures {
  country, extreme_survey, random_survey, region, survey_of, tiny, with_firm_targets, with_minimum,
}
import ./model
import ./precision
import ./survey { Percent, Target }

// A plain model of the rules for scaling, which shares no code with src/scaling.stet.
fn edited_by_hand(survey: Survey, percent: Int) -> Survey {
  var targets = copy survey.targets
  for edit target in targets {
    if target.is_firm { continue }
    var units = target.limit.units * percent / 100
    if units * 100 < target.limit.units * percent { units += 1 }
    best = precision.margin(survey, target.indicator, target.area, survey.largest_plan())
    if units < best.units { units = best.units }
    if units > 9999 { units = 9999 }
    target.limit = Percent.units(units)
  }

  Survey { ..survey, targets }
}

fn fit_to(survey: Survey, available: Cents) -> Fit {
  fit(survey, allocation.allocate(survey), available)
}

fn cost_of(survey: Survey) -> Cents { survey.cost(allocation.allocate(survey).plan) }

fn least_budget(survey: Survey) -> Cents {
  targets =
    survey.targets.map(each => if each.is_firm { each } else { Target { ..each, limit: 99.99 } })
  min(cost_of(survey), cost_of(Survey { ..survey, targets }))
}

// Checks each rule for a budget that isn't refused, and returns its scale.
fn checked_scale(survey: Survey, available: Cents) -> Int {
  fitted = fit_to(survey, available)
  expect fitted.scaled == edited_by_hand(survey, fitted.scale)
  expect fitted.found == allocation.allocate(fitted.scaled)
  expect 0 < fitted.found.lower_bound <= survey.cost(fitted.found.plan) <= available
  for target in fitted.scaled.targets + survey.targets.filter(each => each.is_firm) {
    margin = model.margin(survey, target.indicator, target.area, fitted.found.plan)
    expect margin <= F64(target.limit) + 1e-9
  }

  for at, place in survey.regions {
    expect fitted.found.plan[at].villages >= model.fewest_villages(place, survey.min_villages)
  }

  if cost_of(survey) <= available { expect fitted.scale <= 100 }
  if survey.targets.all(target => target.is_firm) {
    expect fitted.scale == 100
  } else {
    expect fitted.scale == 1 or cost_of(edited_by_hand(survey, fitted.scale - 1)) > available
  }

  fitted.scale
}

// Tries the budgets at each edge of the rules, and some between.
fn check_budgets(survey: Survey, seed: Int) {
  asked = cost_of(survey) catch _ { return }
  least = least_budget(survey)
  expect fit_to(survey, least - 1) fails TooSmall { needed } and needed == least

  var rng = random.new(seed)
  between = least + (asked - least) * rng.below(100) / 100
  budgets = [least, between, max(least, asked - 1), asked, 3 * asked, 1 << 100]
  scales = budgets.map(available => checked_scale(survey, available))

  // More money never buys less precision.
  expect scales.reversed().is_sorted()
}

test "a budget's scale, plan or refusal follows the rules" {
  seed = each(0..60)
  check_budgets(with_firm_targets(random_survey(seed, each(tiny, country)), seed), seed)
}

test "the rules hold for huge samples and lopsided prices" {
  seed = each(0..30)
  check_budgets(with_firm_targets(extreme_survey(seed), seed), seed)
}

// Each survey is planned dozens of times, so a raised minimum is tried apart, on fewer seeds.
test "the rules hold with a minimum of villages" {
  seed = each(0..20)
  survey = each(random_survey(seed, tiny), random_survey(seed, country), extreme_survey(seed))
  check_budgets(with_minimum(with_firm_targets(survey, seed), :raised, seed), seed)
}

test "the tightest limit can be widened until two households are enough" {
  target = Target { indicator: 0, area: :national, limit: 0.01 }
  fitted = fit_to(survey_of([region(100, 9000)], 0.5, 0.0, [target]), 64_000)
  expect fitted.spent() == 64_000 and fitted.scaled.targets[0].limit == 69.29
  expect fitted.scale == 692_801
}
