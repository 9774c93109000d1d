import ./fixtures {
  Minimum, Ranges, country, extreme_survey, random_survey, region, sample, short_of_villages,
  survey_of, tiny, with_minimum,
}
import ./model
import ./survey { Expectation, Indicator, Region }

test "tiny surveys agree with trying every plan" {
  minimum = each(Minimum.all)
  var planned = 0, refused = 0, beaten = 0
  for seed in 0..400 {
    survey = with_minimum(random_survey(seed, tiny), minimum, seed)
    plans = model.every_plan(survey.regions, survey.min_villages)
    found = allocate(survey) catch e {
      expect not e.targets.is_empty()
      expect e.targets
        == survey.targets.filter(target => not plans.any(plan => model.meets(survey, target, plan)))
      refused += 1
      continue
    }

    good = plans.filter(plan => model.meets_all(survey, plan))
    cheapest = try good.map(plan => survey.cost(plan)).min()
    expect good.has(found.plan)
    expect found.lower_bound <= cheapest
    expect survey.cost(found.plan) * 100 <= cheapest * 105
    if survey.cost(found.plan) > cheapest { beaten += 1 }
    planned += 1
  }

  expect planned > 200 and refused > 20
  expect beaten * 100 <= planned
}

test "a plan of a real size meets its targets, with no village or interview to spare" {
  seed = each(0..200)
  plain = random_survey(seed, country)
  survey = with_minimum(plain, each(Minimum.all), seed)
  found = allocate(survey) catch _ {
    expect not model.meets_all(survey, survey.largest_plan())
    return
  }

  expect model.meets_all(survey, found.plan)
  expect found.lower_bound <= survey.cost(found.plan) <= found.lower_bound * 105 / 100
  for smaller in model.one_step_smaller(survey, found.plan) {
    expect not model.meets_all(survey, smaller)
  }
}

// One village in a billion can change a margin by less than the model's rounding differs from the
// program's, so the program's own formula says what's spare.
fn check_extreme(survey: Survey) {
  found = allocate(survey)
  expect 0 < found.lower_bound <= survey.cost(found.plan)
  for target in survey.targets {
    margin = model.margin(survey, target.indicator, target.area, found.plan)
    expect margin <= F64(target.limit) + 1e-9
  }

  for smaller in model.one_step_smaller(survey, found.plan) {
    expect not precision.meets_all(survey, smaller)
  }
}

test "huge samples and lopsided prices meet their targets, with nothing to spare" (seed: u32) {
  for offset in 0..5 { check_extreme(extreme_survey(5 * Int(seed) + offset)) }
}

test "nothing is spare beyond a minimum of up to a billion villages" (seed: u32) {
  check_extreme(with_minimum(extreme_survey(seed), each(Minimum.all), seed))
}

test "nothing is spare in the surveys where trimming alone left something" {
  check_extreme(extreme_survey(each(506, 1598, 1780, 11387, 16276, 18928, 20367)))
}

// Trimming alone left 20 villages in the first region.
test "nothing is spare in a region that barely affects the national margin" {
  regions = [
    Region {
      ..region(958_744, 958_750),
      village_cost: 49.83,
      household_cost: 0.01,
      nonresponse: 0.11,
    },
    Region {
      ..region(564_695_805, 564_695_887),
      village_cost: 1_000_000_000_000,
      household_cost: 193_909_000_108.32,
      nonresponse: 99.99,
    },
    Region {
      ..region(3_323_126, 1_000_000_000),
      village_cost: 14_390.90,
      household_cost: 59_519_969.56,
      nonresponse: 0.04,
      max_villages: 2,
    },
  ]
  by_region: List<Expectation> = [
    Expectation { rate: 0.0048, icc: 0.000007 },
    Expectation { rate: 0.2484, icc: 0.0 },
    Expectation { rate: 0.3667, icc: 1.0 },
  ]
  check_extreme(Survey {
    regions,
    indicators: [Indicator { name: "nets", by_region }],
    targets: [
      Target { indicator: 0, area: :region(2), limit: 69.03 },
      Target { indicator: 0, area: :national, limit: 42.66 },
    ],
    z_score: 1.96,
  })
}

// The search is local, so a distant sample that happens to round well can be a little cheaper.
test "in a single region of a real size, no sample that's 1% cheaper meets the targets" {
  seed = each(0..300)
  plain = random_survey(seed, Ranges { ..country, regions: 1 })
  survey = with_minimum(plain, each(Minimum.all), seed)
  found = allocate(survey) catch _ { return }
  largest = survey.regions[0].largest_sample()
  for m in 1..=largest.per_village {
    affordable = Int(survey.cost(found.plan) * 99 / 100 / (survey.cost([sample(2, m)]) / 2))
    if affordable >= model.fewest_villages(survey.regions[0], survey.min_villages) {
      expect not model.meets_all(survey, [sample(min(affordable, largest.villages), m)])
    }
  }
}

test "when a region is short of villages, no plan that's 2% cheaper meets the targets" {
  seed = each(0..200)
  survey = with_minimum(short_of_villages(seed), each(Minimum.all), seed)
  cheapest = model.cheapest(survey) else panic("the limit can be met")
  expect survey.cost(allocate(survey).plan) * 100 <= cheapest * 102
}

test "a limit that only the largest sample meets gets it, and a tighter one is refused" {
  regions = [Region { ..region(10, 100), nonresponse: 50 }]
  met = Target { indicator: 0, area: :national, limit: 9.81 }
  missed = Target { indicator: 0, area: :region(0), limit: 9.79 }
  expect allocate(survey_of(regions, 0.5, 0.0, [met])).plan == [sample(10, 10)]
  expect allocate(survey_of(regions, 0.5, 0.0, [met, missed])) fails Unreachable {
    targets: [Target { area: :region(0), .. }],
  }
}

test "the repair succeeds from the smallest plan" {
  survey = survey_of([region(900, 90_000), region(50, 4000)], 0.5, 0.1, [
    Target { indicator: 0, area: :national, limit: 2 },
  ])
  expect model.meets_all(survey, draft.repair(survey, [sample(2, 1), sample(2, 1)]))
}

// With no fee for a move, this takes tens of millions of them.
test "a huge sample is repaired and trimmed in long steps" {
  vast = Region { ..region(1_000_000_000, 1_000_000_000), nonresponse: 50 }
  survey = survey_of(
    [vast, Region { ..vast, village_cost: each(0, 100, 600, 900, 1500, 2400, 9000) }],
    0.5,
    0.1,
    [Target { indicator: 0, area: :national, limit: 0.01 }],
  )
  plan = draft.trim(survey, draft.repair(survey, [sample(2, 1), sample(900_000_000, 1)]))
  expect model.meets_all(survey, plan)
  expect survey.cost(plan) <= allocate(survey).lower_bound * 101 / 100
}

test "the plan is still cheap when nearly all of the room goes to a region that's fully visited" {
  regions = [region(50, 1_000_000), region(10_000, 10_000)]
  survey = survey_of(regions, 0.5, 1.0, [Target { indicator: 0, area: :national, limit: 0.05 }])
  found = allocate(survey)
  expect found.plan[0] == sample(50, 1)
  expect survey.cost(found.plan) <= found.lower_bound * 1005 / 1000
}

// 10 points take 96 unrelated answers, and neighbors who answer alike can only raise that.
test "a village where nobody responds adds no precision" {
  place = Region { ..region(1_000_000, 90_000_000), nonresponse: each(50, 99) }
  survey = survey_of([place], 0.5, 1.0, [Target { indicator: 0, area: :region(0), limit: 10 }])
  expect place.expected_responses(allocate(survey).plan[0]) >= 96
}

// In fractions, the second region gets all of its villages, with between 2 and 3 households.
test "rounding one region's households down isn't made up for at great cost in another" {
  survey = Survey {
    regions: [
      Region {
        ..region(97, 21_146),
        village_cost: 1_314_000,
        household_cost: 57_000,
        nonresponse: 35,
        max_villages: 30,
      },
      Region {
        ..region(640, 87_040),
        village_cost: 48_000,
        household_cost: 60_000,
        nonresponse: 21,
      },
    ],
    indicators: [
      Indicator {
        name: "nets",
        by_region: [Expectation { rate: 0.88, icc: 0.09 }, Expectation { rate: 0.25, icc: 0.2 }],
      },
    ],
    targets: [Target { indicator: 0, area: :national, limit: 2.09 }],
    z_score: 1.96,
  }

  known = [sample(17, 19), sample(576, 3)]
  expect model.meets_all(survey, known)
  expect survey.cost(allocate(survey).plan) <= survey.cost(known)
}

test "the villages that a minimum adds in one region save interviews in another" {
  regions = [region(3000, 300_000), Region { ..region(3000, 300_000), village_cost: 30_000 }]
  plain = survey_of(regions, 0.5, 0.1, [Target { indicator: 0, area: :national, limit: 5 }])
  before = allocate(plain).plan
  after = allocate(Survey { ..plain, min_villages: 25 }).plan
  expect before[1].villages < 25 and after[1].villages == 25
  expect after[0].households() < before[0].households()
}
