// Why a larger sample never has a larger variance, even with the rounding of floats.
part of precision

proof fn scaling_keeps_order(scale: F64, low: F64, high: F64) {
  require 0.0 <= scale <= 1e6, 0.0 <= low <= high <= 1e30
  claim 0.0 <= scale * low <= scale * high
  claim if scale <= 1.0 and high <= 5e6 { scale * high <= 1e7 }
}

spec fn are_in_order(low: F64, high: F64, bound: F64) -> Bool { 0.0 <= low <= high <= bound }

proof fn stage_falls(spread: F64, fewer: F64, more: F64, existing: F64) {
  require 0.0 <= spread <= 1.0, 1e-5 <= fewer <= more <= existing <= 1e9
  claim are_in_order(
    spread * sampling_factor(more, existing),
    spread * sampling_factor(fewer, existing),
    2e6,
  )

  prove 0.0 <= sampling_factor(more, existing) <= sampling_factor(fewer, existing) <= 1e6
}

proof fn responses_rise(fewer: Int, more: Int, existing: Int, rate: F64) {
  require 1 <= fewer <= more <= existing <= 1_000_000_000, 5e-5 <= rate <= 1.0
  claim 1e-5 <= F64(fewer) * rate <= F64(more) * rate <= F64(existing) <= 1e9

  prove 1.0 <= F64(fewer) <= F64(more) <= F64(existing) <= 1e9
}

proof fn stages_add_up(low: F64, high: F64, less: F64, more: F64) {
  require are_in_order(low, high, 2e6), are_in_order(less, more, 2e6)
  claim are_in_order(low + less, high + more, 4.5e6)
}

proof fn unevenness_falls(low: F64, high: F64, spread: F64, fewer: F64, more: F64) {
  require are_in_order(low, high, 4.5e6), 0.0 <= spread <= 1.0, 1e-5 <= fewer <= more <= 1e9
  claim are_in_order(low + spread / more, high + spread / fewer, 5e6)
}

proof fn region_variance_falls(
  region: Region,
  expected: Expectation,
  smaller: Sample,
  larger: Sample,
) {
  require smaller.is_within(larger), region.has_room_for(larger)
  claim are_in_order(
    region_variance(region, expected, larger),
    region_variance(region, expected, smaller),
    5e6,
  )

  between = between_villages(expected)
  within = within_villages(expected)
  fewer = F64(smaller.households()) * region.response_rate()
  more = F64(larger.households()) * region.response_rate()
  responses_rise(
    smaller.households(),
    larger.households(),
    region.households,
    region.response_rate(),
  )
  stage_falls(between, F64(smaller.villages), F64(larger.villages), F64(region.villages))
  stage_falls(within, fewer, more, F64(region.households))
  stages_add_up(
    between * sampling_factor(F64(larger.villages), F64(region.villages)),
    between * sampling_factor(F64(smaller.villages), F64(region.villages)),
    within * sampling_factor(more, F64(region.households)),
    within * sampling_factor(fewer, F64(region.households)),
  )
  unevenness_falls(
    between * sampling_factor(F64(larger.villages), F64(region.villages))
      + within * sampling_factor(more, F64(region.households)),
    between * sampling_factor(F64(smaller.villages), F64(region.villages))
      + within * sampling_factor(fewer, F64(region.households)),
    uneven_response(region, expected),
    fewer,
    more,
  )
}

proof fn adding_keeps_order(low: F64, high: F64, less: F64, more: F64, count: Int) {
  require 1 <= count <= 1 << 48
  require 0.0 <= low <= high <= F64(count - 1) * 1e8, 0.0 <= less <= more <= 1e7
  claim 0.0 <= low + less <= high + more <= F64(count) * 1e8
}

proof fn sum_keeps_order(factors: [Fraction], low: [F64], high: [F64], count: Int) {
  require 0 <= count <= low.size, low.size == high.size, factors.size == low.size, count <= 1 << 48
  require every at in 0..low.size { are_in_order(low[at], high[at], 5e6) }
  claim are_in_order(
    sum_of_first(factors, low, count),
    sum_of_first(factors, high, count),
    F64(count) * 1e8,
  )

  if count > 0 {
    at = count - 1
    sum_keeps_order(factors, low, high, at)
    scaling_keeps_order(factors[at], low[at], high[at])
    adding_keeps_order(
      sum_of_first(factors, low, at),
      sum_of_first(factors, high, at),
      factors[at] * low[at],
      factors[at] * high[at],
      count,
    )
  }
}

spec fn sum_of_first(factors: [Fraction], terms: [F64], count: Int) -> F64 {
  if count <= 0 or count > terms.size or count > factors.size { return 0.0 }
  sum_of_first(factors, terms, count - 1) + factors[count - 1] * terms[count - 1]
}

proof fn root_keeps_order(low: F64, high: F64) {
  require 0.0 <= low <= high
  claim low.sqrt() <= high.sqrt()
}

proof fn margin_keeps_order(z_score: F64, low: F64, high: F64) {
  require 0.0 <= z_score <= 10.0, 0.0 <= low <= high <= 1e30
  claim 10_000.0 * z_score * low.sqrt() <= 10_000.0 * z_score * high.sqrt()

  root_keeps_order(low, high)
}

proof fn each_variance_falls(
  survey: Survey,
  expected: [Expectation],
  smaller: [Sample],
  larger: [Sample],
  low: [F64],
  high: [F64],
) {
  require survey.allows(larger), smaller.size == larger.size, expected.size == larger.size
  require low.size == larger.size, high.size == larger.size
  require every at, sample in smaller { sample.is_within(larger[at]) }
  require every at, term in low {
    identical(term, region_variance(survey.regions[at], expected[at], larger[at]))
  }

  require every at, term in high {
    identical(term, region_variance(survey.regions[at], expected[at], smaller[at]))
  }

  claim every at in 0..low.size { are_in_order(low[at], high[at], 5e6) } by {
    region_variance_falls(survey.regions[at], expected[at], smaller[at], larger[at])
  }
}

proof fn larger_plan_meets(survey: Survey, target: Target, smaller: [Sample], larger: [Sample]) {
  require survey.targets.has(target), survey.allows(larger), smaller.size == larger.size
  require every at, sample in smaller { sample.is_within(larger[at]) }
  claim if meets(survey, target, smaller) returns true
      and meets(survey, target, larger) returns is_met {
    is_met
  }

  expected = survey.indicators[target.indicator].by_region
  if target.area is :region(at) {
    region = survey.regions[at]
    region_variance_falls(region, expected[at], smaller[at], larger[at])
    margin_keeps_order(
      survey.z_score,
      region_variance(region, expected[at], larger[at]),
      region_variance(region, expected[at], smaller[at]),
    )
  } else if national_weights(survey) returns factors
      and region_variances(survey.regions, expected, larger) returns low
      and region_variances(survey.regions, expected, smaller) returns high {
    each_variance_falls(survey, expected, smaller, larger, low, high)
    sum_keeps_order(factors, low, high, larger.size)
    margin_keeps_order(
      survey.z_score,
      sum_of_first(factors, low, larger.size),
      sum_of_first(factors, high, larger.size),
    )
  }
}
