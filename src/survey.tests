import ./fixtures { region, sample, survey_of }

test "the largest sample is every village, at the average size rounded down" {
  expect region(10, 259).largest_sample() == sample(10, 25)
  expect region(2, 2).largest_sample() == sample(2, 1)
}

test "a cap can lower the largest sample, and can't raise it" {
  low = Region { ..region(10, 250), max_villages: 4, max_per_village: 20 }
  high = Region { ..region(10, 250), max_villages: 11, max_per_village: 26 }
  expect low.largest_sample() == sample(4, 20)
  expect high.largest_sample() == sample(10, 25)
}

test "the smallest sample is the minimum, unless fewer villages exist or are allowed" {
  expect region(20, 500).smallest_sample(12) == sample(12, 1)
  expect region(10, 500).smallest_sample(12) == sample(10, 1)
  expect Region { ..region(20, 500), max_villages: 4 }.smallest_sample(12) == sample(4, 1)
}

test "each village is paid for once, and so is each household" {
  survey = survey_of([region(10, 250), region(10, 250)], 0.5, 0.1)
  expect survey.cost([sample(3, 10), sample(2, 1)]) == (5 * 300 + 32 * 20) * 100
}

test "the largest counts and prices have an exact cost" {
  dear = Region { ..region(1_000_000_000, 1_000_000_000), household_cost: 1_000_000_000_000 }
  expect "{dear.cost(dear.largest_sample())}" == "100000000030000000000000"
}
