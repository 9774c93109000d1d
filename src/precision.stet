// The margins of error that a plan of whole numbers gives. This alone decides whether a target is
// met.
part proofs/precision

import ./survey {
  Area, Expectation, Fraction, Limit, Percent, Region, Sample, Survey, Target, ZScore,
  plan_is_within,
}

pub type Confidence = Percent where 50 <= it < 100, "must be a percentage from 50 to 99.99"

// Inverts the normal distribution by bisection.
pub fn z_score(confidence: Confidence) -> ZScore {
  wanted = F64(confidence.units) / 10_000.0
  var low = 0.0, high = 10.0
  for _ in 0..60 {
    middle = (low + high) / 2.0
    if (middle / F64(2).sqrt()).erf() < wanted { low = middle } else { high = middle }
  }

  high
}

// One household's variance has a part that its village shares, and a part that's its own.
pub fn between_villages(expected: Expectation) -> Fraction {
  expected.rate * (1.0 - expected.rate) * expected.icc
}

pub fn within_villages(expected: Expectation) -> Fraction {
  expected.rate * (1.0 - expected.rate) * (1.0 - expected.icc)
}

// By chance, some villages give more responses than others, and some may give none. That adds this
// much to each response's variance.
pub fn uneven_response(region: Region, expected: Expectation) -> Fraction {
  between_villages(expected) * (1.0 - region.response_rate())
}

// The variance of a rate from a two-stage sample, drawn without replacement at both stages.
pub fn region_variance(region: Region, expected: Expectation, sample: Sample) -> F64 {
  responses = F64(sample.households()) * region.response_rate()
  between_villages(expected) * sampling_factor(F64(sample.villages), F64(region.villages))
    + within_villages(expected) * sampling_factor(responses, F64(region.households))
    + uneven_response(region, expected) / responses
}

fn sampling_factor(sampled: F64, existing: F64) -> F64 { 1.0 / sampled - 1.0 / existing }

fn national_weights(survey: Survey) -> List<Fraction> {
  claim result.size == survey.regions.size

  all_households = F64(survey.households())
  survey.regions.map(region => {
    share = F64(region.households) / all_households
    share * share
  })
}

// The regions that make up an area, and how much of each one's variance goes into the area's.
pub fn weights(survey: Survey, area: Area) -> List<(Size, F64)> {
  if area is :region(at) { return [(at, 1.0)] }
  var found = List<(Size, F64)>()
  for at, weight in national_weights(survey) { found.push((at, weight)) }
  found
}

fn region_variances(regions: [Region], expected: [Expectation], plan: [Sample]) -> List<F64> {
  claim result.size == regions.size
  claim every at, each in result {
    identical(each, region_variance(regions[at], expected[at], plan[at]))
  }

  List.filled_by(regions.size, at => region_variance(regions[at], expected[at], plan[at]))
}

fn weighted_sum(factors: [Fraction], terms: [F64]) -> F64 {
  claim identical(result, sum_of_first(factors, terms, terms.size))

  var total = 0.0
  for at, term in terms { total += factors[at] * term }

  total
}

pub fn variance(survey: Survey, indicator: Size, area: Area, plan: [Sample]) -> F64 {
  expected = survey.indicators[indicator].by_region
  match area {
    :national =>
      weighted_sum(national_weights(survey), region_variances(survey.regions, expected, plan))
    :region(at) => region_variance(survey.regions[at], expected[at], plan[at])
  }
}

// The margin in hundredths of a percentage point, which are a Percent's units.
fn unrounded_margin(survey: Survey, indicator: Size, area: Area, plan: [Sample]) -> F64 {
  10_000.0 * survey.z_score * variance(survey, indicator, area, plan).sqrt()
}

// The margin that's printed.
pub fn margin(survey: Survey, indicator: Size, area: Area, plan: [Sample]) -> Percent {
  // It's rounded up, so a limit is met exactly when this is within it.
  claim every limit: Limit {
    meets(survey, Target { indicator, area, limit }, plan) == (result <= limit)
  }

  Percent.units(round_up(unrounded_margin(survey, indicator, area, plan)))
}

// Each target's margin with the largest allowed plan. They're worked out together, since making
// that plan visits every region.
pub fn best_possible_margins(survey: Survey, targets: [Target]) -> List<Percent> {
  largest = survey.largest_plan()
  targets.map(target => margin(survey, target.indicator, target.area, largest))
}

fn round_up(units: F64) -> Int {
  claim every limit in 1..10_000 { (units <= F64(limit)) == (result <= limit) }

  whole = units.to_int() else panic("an allowed plan has a finite margin")
  if units <= F64(whole) { whole } else { whole + 1 }
}

pub fn meets(survey: Survey, target: Target, plan: [Sample]) -> Bool {
  unrounded_margin(survey, target.indicator, target.area, plan) <= F64(target.limit.units)
}

pub fn meets_all(survey: Survey, plan: [Sample]) -> Bool {
  claim result == every target in survey.targets { meets(survey, target, plan) }

  survey.targets.all(target => meets(survey, target, plan))
}

// The variance at which a target's margin reaches its limit.
pub fn max_variance(survey: Survey, target: Target) -> F64 {
  (F64(target.limit.units) / (10_000.0 * survey.z_score)).powi(2)
}

// A target's variance over the most that it may have. It's above 1 when the target is missed.
pub fn load(survey: Survey, target: Target, plan: [Sample]) -> F64 {
  (unrounded_margin(survey, target.indicator, target.area, plan) / F64(target.limit.units)).powi(2)
}

// If any allowed plan meets a target then so does the largest, so no target is wrongly refused.
pub proof fn largest_plan_is_best(survey: Survey, target: Target, plan: [Sample]) {
  require survey.targets.has(target), survey.allows(plan)
  claim if meets(survey, target, plan) returns true
      and meets(survey, target, survey.largest_plan()) returns is_met {
    is_met
  }

  larger_plan_meets(survey, target, plan, survey.largest_plan())
}

// No allowed plan meets a limit that's below what a refusal prints as the best possible margin.
pub proof fn best_margin_is_unbeaten(survey: Survey, target: Target, plan: [Sample]) {
  require survey.targets.has(target), survey.allows(plan)
  claim if meets(survey, target, plan) returns true
      and margin(survey, target.indicator, target.area, survey.largest_plan()) returns best {
    best <= target.limit
  }

  largest_plan_is_best(survey, target, plan)
}

// Adding villages or households never makes a plan miss a target.
pub proof fn larger_plan_meets_all(survey: Survey, smaller: [Sample], larger: [Sample]) {
  require survey.allows(larger), plan_is_within(smaller, larger)
  claim if meets_all(survey, smaller) returns true and meets_all(survey, larger) returns is_met {
    is_met
  }

  prove every target in survey.targets {
    if meets(survey, target, smaller) returns true
        and meets(survey, target, larger) returns is_met {
      is_met
    }
  } by {
    larger_plan_meets(survey, target, smaller, larger)
  }
}
