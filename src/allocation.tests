import ./fixtures { Scale, country, random_survey, region, sample, survey_of, tiny }
import ./model
import ./survey { Region }

test "tiny surveys agree with trying every plan" {
  var planned = 0, refused = 0, beaten = 0
  for seed in 0..400 {
    survey = random_survey(seed, tiny)
    plans = model.every_plan(survey.regions)
    found = allocate(survey) catch e {
      expect not e.targets.is_empty()
      expect e.targets
        == survey.targets.filter(target => not plans.any(plan => model.meets(survey, target, plan)))
      refused += 1
      continue
    }

    good = plans.filter(plan => model.meets_all(survey, plan))
    cheapest = try good.map(plan => survey.cost(plan)).min()
    expect good.has(found.plan)
    expect found.lower_bound <= F64(cheapest)
    expect survey.cost(found.plan) * 100 <= cheapest * 105
    if survey.cost(found.plan) > cheapest { beaten += 1 }
    planned += 1
  }

  expect planned > 200 and refused > 20
  expect beaten * 100 <= planned
}

test "a plan of a real size meets its targets, with no village or interview to spare" {
  survey = random_survey(each(0..200), country)
  found = allocate(survey) catch _ {
    expect not model.meets_all(survey, survey.largest_plan())
    return
  }

  expect model.meets_all(survey, found.plan)
  expect found.lower_bound <= F64(survey.cost(found.plan)) <= found.lower_bound * 1.05
  for smaller in model.one_step_smaller(found.plan) { expect not model.meets_all(survey, smaller) }
}

// The search is local, so a distant sample that happens to round well can be a little cheaper.
test "in a single region of a real size, no sample that's 1% cheaper meets the targets" {
  survey = random_survey(each(0..300), Scale { ..country, regions: 1 })
  found = allocate(survey) catch _ { return }
  largest = survey.regions[0].largest_sample()
  for m in 1..=largest.per_village {
    affordable = Int(survey.cost(found.plan) * 99 / 100 / (survey.cost([sample(2, m)]) / 2))
    if affordable >= 2 {
      expect not model.meets_all(survey, [sample(min(affordable, largest.villages), m)])
    }
  }
}

test "a limit that only the largest sample meets gets it, and a tighter one is refused" {
  regions = [Region { ..region(10, 100), nonresponse: 50 }]
  met = Target { indicator: 0, area: :national, limit: 9.81 }
  missed = Target { indicator: 0, area: :region(0), limit: 9.79 }
  expect allocate(survey_of(regions, 0.5, 0.0, [met])).plan == [sample(10, 10)]
  expect allocate(survey_of(regions, 0.5, 0.0, [met, missed])) fails Unreachable {
    targets: [Target { area: :region(0), .. }],
  }
}

test "the repair succeeds from the smallest plan" {
  survey = survey_of([region(900, 90_000), region(50, 4000)], 0.5, 0.1, [
    Target { indicator: 0, area: :national, limit: 2 },
  ])
  expect model.meets_all(survey, draft.repair(survey, [sample(2, 1), sample(2, 1)]))
}

// With no fee for a move, this takes tens of millions of them.
test "a huge sample is repaired and trimmed in long steps" {
  vast = Region { ..region(1_000_000_000, 1_000_000_000), nonresponse: 50 }
  survey = survey_of([vast, Region { ..vast, village_cost: 900 }], 0.5, 0.1, [
    Target { indicator: 0, area: :national, limit: 0.01 },
  ])
  plan = draft.trim(survey, draft.repair(survey, [sample(2, 1), sample(900_000_000, 1)]))
  expect model.meets_all(survey, plan)
  expect F64(survey.cost(plan)) <= allocate(survey).lower_bound * 1.01
}

test "the plan is still cheap when nearly all of the room goes to a region that's fully visited" {
  regions = [region(50, 1_000_000), region(10_000, 10_000)]
  survey = survey_of(regions, 0.5, 1.0, [Target { indicator: 0, area: :national, limit: 0.05 }])
  found = allocate(survey)
  expect found.plan[0] == sample(50, 1)
  expect F64(survey.cost(found.plan)) <= found.lower_bound * 1.005
}
