import ./fixtures { country, random_survey, region, survey_of, tiny }

fn drivers_of(region_count: Int, targets: [Target]) -> Drivers {
  survey = survey_of(List.filled(region_count, region(10_000_000, 100_000_000)), 0.5, 1.0, targets)
  find(survey, allocation.allocate(survey))
}

fn regional(at: Size, limit: Limit) -> Target { Target { indicator: 0, area: :region(at), limit } }

// 5 points take 385 villages and 5.5 take 318. 10 points take 97 and 11 take 80.
test "the tightest target comes first, and one that's met anyway isn't listed" {
  found = drivers_of(2, [
    Target { indicator: 0, area: :national, limit: 20 },
    regional(0, 10),
    regional(1, 5),
  ])
  expect found.largest.map(driver => driver.target) == [regional(1, 5), regional(0, 10)]
  expect found.largest[0].share.is_near(383.0 / 482.0, 1e-6)
  expect found.largest[0].wider_limit == 5.5 and found.largest[0].saving == 67 * 32_000
  expect found.largest[1].wider_limit == 11 and found.largest[1].saving == 17 * 32_000
  expect found.minimum_share.is_near(4.0 / 482.0, 1e-9)
}

test "targets that tie share the cost, and loosening just one saves nothing" {
  found = drivers_of(1, [Target { indicator: 0, area: :national, limit: 5 }, regional(0, 5)])
  expect found.largest.size == 2
  expect found.largest.all(driver => driver.share.is_near(0.5, 0.01) and driver.saving == 0)
}

test "no target drives a budget that the smallest sample sets" {
  expect drivers_of(1, [regional(0, 99)])
    == Drivers { largest: [], others_share: 0.0, minimum_share: 1.0 }
}

test "drivers past the tenth are added together" {
  found = drivers_of(12, List.filled_by(12, at => regional(at, 10)))
  expect found.largest.size == 10 and found.others_share.is_near(2.0 / 12.0 * 95.0 / 97.0, 1e-9)
}

test "the narrowest and the widest limits can be widened" {
  expect widen(0.01) == 0.02 and widen(95) == 99.99
}

test "the shares add up to the whole budget" {
  survey = random_survey(each(0..30), each(tiny, country))
  found = find(survey, allocation.allocate(survey) catch _ { return })
  total = found.largest.sum(driver => driver.share) + found.others_share + found.minimum_share
  expect total.is_near(1.0, 1e-9)
}
