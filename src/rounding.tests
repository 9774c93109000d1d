import ./fixtures { region, sample }

test "rounding the households leaves the cost about the same" {
  free_travel = Region { ..region(10_000, 1_000_000), village_cost: 0 }
  expect round(free_travel, 2, FractionalSample { villages: 100.0, per_village: 1.4 })
    == sample(140, 1)
}

test "the neighbors include each single step, and a trade at the same cost" {
  found = neighbors(region(100, 10_000), 2, sample(20, 5))
  expect found.has(each(sample(19, 5), sample(21, 5), sample(20, 4), sample(20, 6), sample(18, 7)))
}
