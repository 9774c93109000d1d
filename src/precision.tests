import random
import ./fixtures { extreme_survey, five_points, region, sample, survey_of }

test "z scores match the printed tables" {
  expect z_score(90).is_near(1.644854, 1e-6)
  expect z_score(95).is_near(1.959964, 1e-6)
  expect z_score(99.99).is_near(3.890592, 1e-6)
}

// Of the 24 others who are approached in a respondent's village, 19.2 are expected to respond.
test "in a huge region, the variance is the textbook one with Kish's design effect" {
  huge = Region { ..region(10_000_000, 1_000_000_000), nonresponse: 20 }
  found = region_variance(huge, Expectation { rate: 0.3, icc: 0.1 }, sample(30, 25))
  expect found.is_near(0.3 * 0.7 / 600.0 * (1.0 + 19.2 * 0.1), 1e-8)
}

test "385 unrelated households give 5 points, and 384 just miss" {
  survey = survey_of([region(10_000_000, 1_000_000_000)], 0.5, 0.0)
  expect meets(survey, five_points, [sample(385, 1)])
    and not meets(survey, five_points, [sample(384, 1)])
  expect margin(survey, 0, :region(0), [sample(385, 1)]) == 5
  expect margin(survey, 0, :region(0), [sample(384, 1)]) == 5.01
}

test "a census has no error, unless some households don't respond" {
  everyone = survey_of([region(10, 100)], 0.5, 0.0)
  half = survey_of([Region { ..region(10, 100), nonresponse: 50 }], 0.5, 0.0)
  expect margin(everyone, 0, :national, [sample(10, 10)]) == 0
  expect variance(half, 0, :national, [sample(10, 10)]).is_near(0.0025, 1e-12)
}

test "the national variance weights each region by its share of households, squared" {
  survey = survey_of([region(100, 1000), region(100, 3000)], 0.5, 1.0)
  expected = 0.0625 * 0.25 * 0.09 + 0.5625 * 0.25 * 0.04
  expect variance(survey, 0, :national, [sample(10, 1), sample(20, 1)]).is_near(expected, 1e-12)
}

// One survey's error. Two households that both copy their village's answer are alike, so each does
// with a chance of the correlation's root. All villages and households are made alike, so the first
// few are as good as a random sample.
fn simulated_error(
  edit rng: random.Rng,
  place: Region,
  expected: Expectation,
  chosen: Sample,
) -> F64 {
  var in_region = 0.0, in_sample = 0.0, responses = 0.0
  for village in 0..place.villages {
    village_answer = rng.float() < expected.rate
    for household in 0..place.households / place.villages {
      answer = if rng.float() < expected.icc.sqrt() {
        village_answer
      } else {
        rng.float() < expected.rate
      }

      if answer { in_region += 1.0 }
      is_approached = village < chosen.villages and household < chosen.per_village
      if is_approached and rng.below(10_000) >= place.nonresponse.units {
        responses += 1.0
        if answer { in_sample += 1.0 }
      }
    }
  }

  in_sample / responses - in_region / F64(place.households)
}

fn simulated_over_predicted(place: Region, icc: F64, chosen: Sample, surveys: Int) -> F64 {
  expected = Expectation { rate: 0.3, icc }
  var rng = random.new(1), squared_errors = 0.0
  for _ in 0..surveys {
    squared_errors += simulated_error(edit rng, place, expected, chosen).powi(2)
  }

  squared_errors / F64(surveys) / region_variance(place, expected, chosen)
}

test "the variance matches the errors of simulated surveys" {
  expect simulated_over_predicted(region(8, 48), 0.25, sample(5, 4), 20_000).is_near(1.0, 0.03)
}

test "the variance matches the errors of simulated surveys in which some don't respond" {
  place = Region { ..region(200, 800), nonresponse: each(20, 60) }
  chosen = sample(each(150, 200), each(1, 2, 4))
  expect simulated_over_predicted(place, each(0.0, 0.5, 1.0), chosen, 3000).is_near(1.0, 0.1)
}

test "responses are never worth more than as many from separate villages" (
  seed: u32,
  n: u16,
  m: u8,
) {
  survey = extreme_survey(Int(seed))
  for at, place in survey.regions {
    expected = survey.indicators[0].by_region[at]
    largest = place.largest_sample()
    chosen = sample(min(2 + Int(n), largest.villages), min(1 + Int(m), largest.per_village))
    responses = F64(chosen.villages * chosen.per_village) * (1.0 - F64(place.nonresponse) / 100.0)
    census = expected.icc / F64(place.villages) + (1.0 - expected.icc) / F64(place.households)
    spread = expected.rate * (1.0 - expected.rate)
    worth = 1.0 / (region_variance(place, expected, chosen) / spread + census)
    expect worth <= responses * (1.0 + 1e-9)
  }
}
