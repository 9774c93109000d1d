import ./fixtures { region, survey_of }
import ./survey { Region }

test scaled_limit {
  12, 112, 0           => 13.44
  2.5, 101, 0          => 2.53
  2.51, 101, 0         => 2.54
  0.01, 1, 0           => 0.01
  0.01, 101, 0         => 0.02
  12, 73, 9.2          => 9.2
  12, 77, 9.2          => 9.24
  50, 199, 0           => 99.5
  50, 200, 0           => 99.99
  0.01, widest, 0      => 99.99
  99.99, widest, 99.99 => 99.99
}

// Half of 100 households respond, so the best possible margin is 9.80 at a z of just under 1.96.
test "a firm limit stays, and each of the others stops at its own best margin or at 99.99" {
  regions = [Region { ..region(10, 100), nonresponse: 50 }, region(100, 9000)]
  targets = [
    Target { indicator: 0, area: :national, limit: 5, is_firm: true },
    Target { indicator: 0, area: :region(0), limit: 20 },
    Target { indicator: 0, area: :region(1), limit: 10 },
  ]
  survey = Survey { ..survey_of(regions, 0.5, 0.0, targets), z_score: precision.z_score(95) }
  expect limits_at(survey, 1) == [5, 9.8, 0.1]
  expect limits_at(survey, 50) == [5, 10, 5]
  expect limits_at(survey, 100) == [5, 20, 10]
  expect limits_at(survey, 600) == [5, 99.99, 60]
}

fn limits_at(survey: Survey, scale: Scale) -> List<Limit> {
  apply(survey, scale).targets.map(target => target.limit)
}
