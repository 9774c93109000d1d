import ./fixtures { five_points, region, sample, survey_of }
import ./survey { Target }

// One step at a time, this would take a billion of them.
test "all that's spare in the largest sample is removed, in long steps" {
  regions = [region(1_000_000_000, 1_000_000_000), region(2, 1_000_000_000)]
  survey = survey_of(regions, 0.5, 0.0, [five_points])
  expect remove(survey, survey.largest_plan()) == [sample(385, 1), sample(2, 1)]
}

test "a plan with nothing spare is left alone" {
  survey = survey_of([region(1000, 1_000_000_000)], 0.5, 0.0, [five_points])
  expect remove(survey, [sample(35, 11)]) == [sample(35, 11)]
}

test "the minimum's villages aren't spare, but their interviews can be" {
  regions = [region(1000, 1_000_000_000), region(1000, 1_000_000_000)]
  survey = Survey { ..survey_of(regions, 0.5, 0.0, [five_points]), min_villages: 35 }
  expect remove(survey, survey.largest_plan()) == [sample(35, 11), sample(35, 1)]
}
