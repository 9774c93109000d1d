// These tests read the figures back from the report's text.
import ./fixtures {
  Minimum, Ranges, country, random_survey, region, survey_of, tiny, with_lopsided_prices,
  with_minimum,
}
import ./model
import ./printed { hundredths }
import ./survey { Price, Region }

// The figure is true of the cheapest plan, and it's the least that the lower bound supports.
fn check_excess(survey: Survey, found: Allocation, cheapest: Cents) {
  figure = cost_bound(survey, found).words().get(4) else panic("the sentence has a figure")
  cost = survey.cost(found.plan)
  expect cost * 10_000 <= cheapest * (10_000 + hundredths(figure))
  expect cost * 10_000 > found.lower_bound * (10_000 + hundredths(figure) - 1)
  expect found.lower_bound <= cheapest
}

test "the excess that's printed holds against every plan of a tiny survey" {
  minimum = each(Minimum.all)
  var beaten = 0
  for seed in 0..600 {
    ordinary = with_minimum(random_survey(seed, tiny), minimum, seed)
    good = model.every_plan(ordinary.regions, ordinary.min_villages)
      .filter(plan => model.meets_all(ordinary, plan))
    if good.is_empty() { continue }
    for survey in [ordinary, with_lopsided_prices(ordinary, seed)] {
      found = allocation.allocate(survey)
      cheapest = try good.map(plan => survey.cost(plan)).min()
      check_excess(survey, found, cheapest)
      if survey.cost(found.plan) > cheapest { beaten += 1 }
    }
  }

  // A figure of 0.00% would pass if every plan were the cheapest.
  expect beaten > 0
}

test "the excess that's printed holds in a single region of a real size" {
  seed = each(0..100)
  ordinary = random_survey(seed, Ranges { ..country, regions: 1 })
  priced = each(ordinary, with_lopsided_prices(ordinary, seed))
  survey = with_minimum(priced, each(Minimum.all), seed)
  cheapest = model.cheapest(survey) else return
  check_excess(survey, allocation.allocate(survey), cheapest)
}

test "costs show decimals if any one price has them" {
  whole = region(10, 100)
  other = each(Region { ..whole, village_cost: 300.05 }, Region { ..whole, household_cost: 20.05 })
  expect money(survey_of([whole, other], 0.5, 0.1), 123_405) == "1,234.05"
  expect money(survey_of([whole, whole], 0.5, 0.1), 123_400) == "1,234"
}

// The row under Budget, for two villages at 300 with one household in each.
fn budget_row(available: Cents, household_cost: Price, scale: Int) -> Text {
  scaled = survey_of([Region { ..region(10, 100), household_cost }], 0.5, 0.1)
  fitted = Fit { scale, scaled, found: allocation.allocate(scaled) }
  printed.rows_under(fitted_plan(scaled, available, fitted, 95), "Budget")[0].join(" ")
}

test "the budget's amounts show decimals if it or any price has them" {
  expect budget_row(200_000, 20, 1250) == "2,000 640 1,360 1,250%"
  expect budget_row(200_005, 20, 100) == "2,000.05 640.00 1,360.05 100%"
  expect budget_row(64_100, 20.5, 1) == "641.00 641.00 0.00 1%"
}

test "what a refused budget needs is written as a cost is" {
  whole = region(10, 100)
  too_small = TooSmall { needed: 123_400 }
  expect shortfall(survey_of([whole], 0.5, 0.1), too_small).ends_with(" needs 1,234.")
  expect shortfall(survey_of([Region { ..whole, household_cost: 20.5 }], 0.5, 0.1), too_small)
    .ends_with(" needs 1,234.00.")
}

test max_excess {
  100, 100 => 0
  101, 100 => 100
  300, 100 => 20_000
  1_000_000_000_000_000_001, 1_000_000_000_000_000_000 => 1
}
