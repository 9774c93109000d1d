import random
import ./fixtures { region, sample, survey_of }

test "z scores match the printed tables" {
  expect z_score(90).is_near(1.644854, 1e-6)
  expect z_score(95).is_near(1.959964, 1e-6)
  expect z_score(99.99).is_near(3.890592, 1e-6)
}

test "in a huge region, the variance is the textbook one with Kish's design effect" {
  huge = Region { ..region(10_000_000, 1_000_000_000), nonresponse: 20 }
  found = region_variance(huge, Expectation { rate: 0.3, icc: 0.1 }, sample(30, 25))
  expect found.is_near(0.3 * 0.7 / 600.0 * (1.0 + 19.0 * 0.1), 1e-8)
}

test "385 unrelated households give 5 points, and 384 just miss" {
  target = Target { indicator: 0, area: :region(0), limit: 5 }
  survey = survey_of([region(10_000_000, 1_000_000_000)], 0.5, 0.0)
  expect meets(survey, target, [sample(385, 1)]) and not meets(survey, target, [sample(384, 1)])
  expect margin(survey, 0, :region(0), [sample(385, 1)]) == 5
  expect margin(survey, 0, :region(0), [sample(384, 1)]) == 5.01
}

test "a census has no error, unless some households don't respond" {
  everyone = survey_of([region(10, 100)], 0.5, 0.0)
  half = survey_of([Region { ..region(10, 100), nonresponse: 50 }], 0.5, 0.0)
  expect margin(everyone, 0, :national, [sample(10, 10)]) == 0
  expect variance(half, 0, :national, [sample(10, 10)]).is_near(0.0025, 1e-12)
}

test "the national variance weights each region by its share of households, squared" {
  survey = survey_of([region(100, 1000), region(100, 3000)], 0.5, 1.0)
  expected = 0.0625 * 0.25 * 0.09 + 0.5625 * 0.25 * 0.04
  expect variance(survey, 0, :national, [sample(10, 1), sample(20, 1)]).is_near(expected, 1e-12)
}

// Each household copies its village's answer half of the time, so the correlation is a quarter. All
// villages and households are made alike, so the first few are as good as a random sample.
test "the variance matches the errors of simulated surveys" {
  var rng = random.new(1), squared_errors = 0.0
  for _ in 0..20_000 {
    var in_region = 0.0, in_sample = 0.0
    for village in 0..8 {
      village_answer = rng.float() < 0.3
      for household in 0..6 {
        answer = if rng.float() < 0.5 { village_answer } else { rng.float() < 0.3 }
        if answer { in_region += 1.0 }
        if answer and village < 5 and household < 4 { in_sample += 1.0 }
      }
    }

    squared_errors += (in_sample / 20.0 - in_region / 48.0).powi(2)
  }

  predicted = region_variance(region(8, 48), Expectation { rate: 0.3, icc: 0.25 }, sample(5, 4))
  expect (squared_errors / 20_000.0 / predicted).is_near(1.0, 0.03)
}
