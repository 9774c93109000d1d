// Surveys for the other modules' tests.
import random
import ./precision
import ./survey {
  Amount, Area, Expectation, Indicator, Limit, Percent, Region, Sample, Survey, Target,
}

// The columns that each file has to have.
pub const regions_header = "region,villages,households,village_cost,household_cost,nonresponse"
pub const rates_header = "indicator,region,rate,icc"
pub const targets_header = "indicator,region,margin"

pub fn sample(villages: Int, per_village: Int) -> Sample { Sample { villages, per_village } }

pub fn region(villages: Int, households: Int) -> Region {
  Region {
    name: "Teso",
    villages,
    households,
    village_cost: 300,
    household_cost: 20,
    nonresponse: 0,
  }
}

pub const five_points = Target { indicator: 0, area: :region(0), limit: 5 }

// A survey of one indicator, which is expected to be the same in every region.
pub fn survey_of(regions: [Region], rate: F64, icc: F64, targets: [Target] = []) -> Survey {
  by_region = List.filled(regions.size, Expectation { rate, icc })
  Survey { regions, indicators: [Indicator { name: "nets", by_region }], targets, z_score: 1.96 }
}

// The ranges from which a random survey is drawn. Limits are in hundredths of a point.
pub data Ranges { regions: Int, villages: Int, village_size: Int, min_limit: Int, max_limit: Int }

// Small enough to try every plan.
pub const tiny = Ranges {
  regions: 3,
  villages: 8,
  village_size: 6,
  min_limit: 1000,
  max_limit: 4500,
}

pub const country = Ranges {
  regions: 8,
  villages: 9000,
  village_size: 200,
  min_limit: 100,
  max_limit: 800,
}

pub fn random_survey(seed: Int, ranges: Ranges) -> Survey {
  var rng = random.new(seed)
  regions = List.filled_by(1 + rng.below(ranges.regions), _ => random_region(edit rng, ranges))
  var indicators = List<Indicator>(), targets = List<Target>()
  for indicator in 0..1 + rng.below(3) {
    by_region = regions.map(_ => random_expectation(edit rng))
    indicators.push(Indicator { name: "indicator {indicator}", by_region })
    for at in 0..=regions.size {
      units = ranges.min_limit + rng.below(ranges.max_limit - ranges.min_limit)
      if at == regions.size {
        targets.push(Target { indicator, area: :national, limit: Percent.units(units) })
      } else if rng.below(2) == 0 {
        targets.push(Target { indicator, area: :region(at), limit: Percent.units(2 * units) })
      }
    }
  }

  Survey { regions, indicators, targets, z_score: 1.96 }
}

fn random_region(edit rng: random.Rng, ranges: Ranges) -> Region {
  villages = 2 + rng.below(ranges.villages - 1)
  Region {
    ..region(villages, villages + rng.below(villages * ranges.village_size)),
    village_cost: if rng.below(10) == 0 { 0 } else { Amount.units(rng.below(60_000)) },
    household_cost: Amount.units(1 + rng.below(4000)),
    nonresponse: Percent.units(rng.below(4) * 1000),
    max_villages: if rng.below(4) == 0 { 2 + rng.below(ranges.villages) } else { none },
    max_per_village: if rng.below(4) == 0 { 1 + rng.below(ranges.village_size) } else { none },
  }
}

fn random_expectation(edit rng: random.Rng) -> Expectation {
  icc = match rng.below(12) {
    0 => 0.0
    1 => 1.0
    else => rng.float() * 0.5
  }

  Expectation { rate: 0.01 + 0.98 * rng.float(), icc }
}

// One region has most of the households, and its villages run out at a few households in each. Any
// shortfall there has to be made up by the other region.
pub fn short_of_villages(seed: Int) -> Survey {
  var rng = random.new(seed)
  minor = Region {
    ..region(30, 3000 + rng.below(20_000)),
    village_cost: Amount.units(rng.below(60_000)),
    max_per_village: 30,
  }

  major = Region {
    ..region(50 + rng.below(250), 60_000),
    village_cost: Amount.units(rng.below(3000)),
    max_per_village: 6,
  }

  bare = survey_of([minor, major], 0.5, 0.3 * rng.float())
  edge =
    precision.margin(bare, 0, :national, [sample(30, 30), sample(major.villages, 1 + rng.below(4))])
  limit = Percent.units(edge.units + rng.below(edge.units / 10))
  Survey { ..bare, targets: [Target { indicator: 0, area: :national, limit }] }
}

// A national target needs every village of the larger region, and a regional one needs interviews
// there.
pub fn all_villages_needed(seed: Int) -> Survey {
  var rng = random.new(seed)
  regions = [region(5 + rng.below(30), 500_000), region(5000, 20_000 + rng.below(200_000))]
  indicators = [0.3 + 0.7 * rng.float(), 0.05 * rng.float()].map(icc => Indicator {
    name: "icc {icc}",
    by_region: List.filled(2, Expectation { rate: 0.5, icc }),
  })

  bare = Survey { regions, indicators, targets: [], z_score: 1.96 }
  plan = [sample(regions[0].villages, 10 + rng.below(200)), sample(10 + rng.below(100), 3)]
  targets = [
    Target { indicator: 0, area: :national, limit: precision.margin(bare, 0, :national, plan) },
    Target { indicator: 1, area: :region(0), limit: precision.margin(bare, 1, :region(0), plan) },
  ]
  Survey { ..bare, targets }
}

// Samples are small, and one plan only just meets every limit, so whole numbers often decide which
// target matters.
pub fn close_limits(seed: Int) -> Survey {
  var rng = random.new(-1 - seed)
  survey = random_survey(seed, Ranges { ..tiny, villages: 25, village_size: 30 })
  plan = survey.largest_plan().map(most => sample(most.villages, 1 + rng.below(most.per_village)))
  targets = survey.targets.map(target => {
    margin = precision.margin(survey, target.indicator, target.area, plan)
    Target { ..target, limit: Percent.units(min(margin.units + 1 + rng.below(100), 9999)) }
  })

  Survey { ..survey, targets }
}

// Counts, prices and rates come from the whole range that the input allows, so samples can be huge
// and prices lopsided. Each limit can be met, and many by the largest sample alone.
pub fn extreme_survey(seed: Int) -> Survey {
  var rng = random.new(seed)
  regions = List.filled_by(1 + rng.below(5), _ => extreme_region(edit rng))
  indicators = List.filled_by(1 + rng.below(3), at => Indicator {
    name: "indicator {at}",
    by_region: regions.map(_ => extreme_expectation(edit rng)),
  })

  bare = Survey { regions, indicators, targets: [], z_score: 1.96 }
  var targets = List<Target>()
  for indicator in 0..indicators.size {
    for at in 0..=regions.size {
      area: Area = if at == regions.size { :national } else { :region(at) }
      best = precision.margin(bare, indicator, area, bare.largest_plan())
      limit = Percent.units(max(best.units + any_magnitude(edit rng, 0, 3000), 1))
      if limit < 100 and (area is :national or rng.below(3) == 0) {
        targets.push(Target { indicator, area, limit })
      }
    }
  }

  Survey { ..bare, targets }
}

// The same survey, with another limit for the target at one position.
pub fn with_limit(survey: Survey, at: Size, limit: Limit) -> Survey {
  var targets = copy survey.targets
  targets[at].limit = limit
  Survey { ..survey, targets }
}

// The same survey, at prices from a cent to a trillion.
pub fn with_lopsided_prices(survey: Survey, seed: Int) -> Survey {
  var rng = random.new(seed)
  regions = survey.regions.map(place => {
    other = extreme_region(edit rng)
    Region { ..place, village_cost: other.village_cost, household_cost: other.household_cost }
  })

  Survey { ..survey, regions }
}

// The same survey, with none, some or all of its targets firm.
pub fn with_firm_targets(survey: Survey, seed: Int) -> Survey {
  var rng = random.new(seed)
  targets = survey.targets.map(target => Target { ..target, is_firm: rng.below(4) < seed % 5 })
  Survey { ..survey, targets }
}

// A test that gives generated surveys a minimum tries `each(Minimum.all)`, or says why it doesn't.
pub type Minimum = two | raised

// The same survey, with that minimum. A raised one may be more villages than some regions have.
pub fn with_minimum(survey: Survey, minimum: Minimum, seed: Int) -> Survey {
  if minimum is :two { return Survey { ..survey, min_villages: 2 } }
  var rng = random.new(-1 - seed)
  villages = survey.regions[seed % survey.regions.size].villages
  Survey { ..survey, min_villages: any_magnitude(edit rng, 3, max(villages, 3)) }
}

// Each number of digits is as likely as another, and the two ends are common.
fn any_magnitude(edit rng: random.Rng, low: Int, high: Int) -> Int {
  match rng.below(8) {
    0 => low
    1 => high
    else => low + F64(high - low + 1).pow(rng.float()).to_int_clamped() - 1
  }
}

fn extreme_region(edit rng: random.Rng) -> Region {
  villages = any_magnitude(edit rng, 2, 1_000_000_000)
  Region {
    ..region(villages, any_magnitude(edit rng, villages, 1_000_000_000)),
    village_cost: Amount.units(any_magnitude(edit rng, 0, 100_000_000_000_000)),
    household_cost: Amount.units(any_magnitude(edit rng, 1, 100_000_000_000_000)),
    nonresponse: Percent.units(any_magnitude(edit rng, 0, 9999)),
    max_villages: if rng.below(5) == 0 { any_magnitude(edit rng, 2, 1_000_000_000) } else { none },
    max_per_village: if rng.below(5) == 0 { any_magnitude(edit rng, 1, 1_000_000) } else { none },
  }
}

fn extreme_expectation(edit rng: random.Rng) -> Expectation {
  Expectation {
    rate: F64(any_magnitude(edit rng, 1, 9999)) / 10_000.0,
    icc: F64(any_magnitude(edit rng, 0, 1_000_000)) / 1e6,
  }
}
