// A plain model for the other modules' tests. Of the program's code, it calls only the proved cost.
import ./fixtures { sample }
import ./survey { Area, Region, Sample, Survey, Target }

// In percentage points, and not rounded. The variance is in Cochran's form, from the variance of
// village means and the variance inside a village. Each village counts by its responses, which are
// binomial, and their relative variance inflates the part that neighbors share.
pub fn margin(survey: Survey, indicator: Int, area: Area, plan: [Sample]) -> F64 {
  var households = 0.0, variance_of_total = 0.0
  for at, place in survey.regions {
    if area is :region(other) and other != at { continue }
    expected = survey.indicators[indicator].by_region[at]
    size = F64(place.households) / F64(place.villages)
    inside = expected.rate * (1.0 - expected.rate) * (1.0 - expected.icc)
    shared = expected.rate * (1.0 - expected.rate) * expected.icc
    of_means = shared + inside / size
    n = F64(plan[at].villages)
    m = F64(plan[at].per_village) * (1.0 - F64(place.nonresponse.units) / 10_000.0)
    relative_variance = F64(place.nonresponse.units) / 10_000.0 / m
    variance = (1.0 - n / F64(place.villages)) * of_means / n
      + (1.0 - m / size) * inside / (n * m)
      + relative_variance * shared / n
    households += F64(place.households)
    variance_of_total += F64(place.households).powi(2) * variance
  }

  100.0 * survey.z_score * variance_of_total.sqrt() / households
}

pub fn meets(survey: Survey, target: Target, plan: [Sample]) -> Bool {
  margin(survey, target.indicator, target.area, plan) <= F64(target.limit)
}

pub fn meets_all(survey: Survey, plan: [Sample]) -> Bool {
  survey.targets.all(target => meets(survey, target, plan))
}

pub fn fewest_villages(place: Region, min_villages: Int) -> Int {
  min(min(min_villages, place.villages), place.max_villages else min_villages)
}

pub fn every_plan(regions: [Region], min_villages: Int) -> List<List<Sample>> {
  last = regions.last() else return [[]]
  var plans = List<List<Sample>>()
  for start in every_plan(regions[..regions.size - 1], min_villages) {
    for n in fewest_villages(last, min_villages)..=last.villages {
      for m in 1..=last.households / last.villages {
        if n <= (last.max_villages else n) and m <= (last.max_per_village else m) {
          plans.push(start + [sample(n, m)])
        }
      }
    }
  }

  plans
}

// The cost of the cheapest plan that meets the targets. It tries everything but the last region's
// villages, which it finds by bisection.
pub fn cheapest(survey: Survey) -> i128? {
  others = survey.regions[..survey.regions.size - 1]
  last = survey.regions[others.size]
  most_villages = min(Int(last.villages), last.max_villages else last.villages)
  most_households = min(last.households / last.villages, last.max_per_village else last.households)
  var costs = List<i128>()
  for start in every_plan(others, survey.min_villages) {
    for m in 1..=most_households {
      var too_few = fewest_villages(last, survey.min_villages) - 1, enough = most_villages
      if not meets_all(survey, start + [sample(enough, m)]) { continue }
      while too_few + 1 < enough {
        n = (too_few + enough) / 2
        if meets_all(survey, start + [sample(n, m)]) { enough = n } else { too_few = n }
      }

      costs.push(survey.cost(start + [sample(enough, m)]))
    }
  }

  costs.min()
}

// The plans that have one village fewer in one region, or one household fewer in each village, and
// that keep the minimum.
pub fn one_step_smaller(survey: Survey, plan: [Sample]) -> List<List<Sample>> {
  var plans = List<List<Sample>>()
  for at, chosen in plan {
    for (n, m) in [
      (chosen.villages - 1, Int(chosen.per_village)),
      (Int(chosen.villages), chosen.per_village - 1),
    ] {
      if n < fewest_villages(survey.regions[at], survey.min_villages) or m < 1 { continue }
      var smaller = copy plan
      smaller[at] = sample(n, m)
      plans.push(smaller)
    }
  }

  plans
}
