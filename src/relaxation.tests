import ./fixtures { five_points, region, survey_of }

fn huge() -> Region { region(1_000_000, 1_000_000_000) }

test "one target gives the textbook cluster size" {
  found = solve(survey_of([huge()], 0.5, 0.1, [five_points]))
  per_village = (300.0 / 20.0 * 0.9 / 0.1).sqrt()
  villages = 384.16 * (1.0 + (per_village - 1.0) * 0.1) / per_village
  expect found.samples[0].per_village.is_near(per_village, 1e-6)
  expect found.samples[0].villages.is_near(villages, 0.01)
  expect (F64(found.lower_bound) / cost(huge(), found.samples[0])).is_near(1.0, 1e-6)
}

test "a national target takes half as many villages where they cost four times as much" {
  dear = Region { ..huge(), village_cost: 1200, household_cost: 80 }
  found = solve(survey_of([huge(), dear], 0.5, 0.1, [Target { ..five_points, area: :national }]))
  expect (found.samples[0].villages / found.samples[1].villages).is_near(2.0, 1e-6)
}

test "when villages run out, each gets more households" {
  found = solve(survey_of([Region { ..huge(), max_villages: 50 }], 0.5, 0.1, [five_points]))
  expect found.samples[0].villages == 50.0
  expect found.samples[0].per_village.is_near(0.9 / (50.0 / 384.16 - 0.1), 0.01)
}

test "a region that no target needs gets the smallest sample" {
  found = solve(survey_of([huge(), huge()], 0.5, 0.1, [five_points]))
  expect found.samples[1] == FractionalSample { villages: 2.0, per_village: 1.0 }
}

test "free travel, or neighbors who all answer alike, give one household to a village" {
  free = solve(survey_of([Region { ..huge(), village_cost: 0 }], 0.5, each(0.0, 0.1, 1.0), [
    five_points,
  ]))
  alike = solve(survey_of([huge()], 0.5, 1.0, [five_points]))
  for found in [free, alike] {
    expect found.samples[0].per_village.is_near(1.0, 1e-9)
    expect found.samples[0].villages.is_near(384.1, 0.1)
  }
}

test "if half of the households don't respond, twice as many are approached" {
  found = solve(survey_of([Region { ..huge(), nonresponse: 50 }], 0.5, 0.0, [five_points]))
  expect (found.samples[0].villages * found.samples[0].per_village).is_near(2.0 * 384.16, 0.01)
}

test "the bound is the smallest plan's cost when that plan is enough" {
  cheap = Region { ..huge(), village_cost: 0, household_cost: 0.01 }
  expect solve(survey_of([cheap], 0.5, 0.1, [Target { ..five_points, limit: 99 }])).lower_bound == 2
}

test "a bound is rounded up to whole cents, however large it is" {
  expect whole_cents(0.0) == 0 and whole_cents(7.0) == 7 and whole_cents(7.01) == 8
  expect whole_cents(1e15 + 0.5) == 1_000_000_000_000_001
  expect "{whole_cents(1e23)}" == "99999999999999991611392"
}
