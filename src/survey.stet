// What is known before the survey: the regions, what's expected in them, and the error limits.

// No region ever gets fewer villages than this. `--min-villages` can only raise it.
pub const absolute_min_villages = 2

pub type Count = Int where 1 <= it <= 1_000_000_000
pub type VillageCount = Count where it >= absolute_min_villages
pub type Fraction = F64 where 0.0 <= it <= 1.0
pub type Percent = Decimal(2)
pub type Nonresponse = Percent where 0 <= it < 100
pub type Limit = Percent where 0 < it < 100

pub const widest_limit: Limit = 99.99

pub type Amount = Decimal(2)
pub type Price = Amount where 0 <= it <= 1_000_000_000_000

// A cost in hundredths of the currency. A count times a price may not fit in an Int.
pub type Cents = i128

// `per_village` is how many households are approached in each village, whether or not they respond.
pub data Sample { villages: VillageCount, per_village: Count }

pub fn Sample.households(self) -> Int { @villages * @per_village }

pub fn Sample.is_within(self, other: Sample) -> Bool {
  @villages <= other.villages and @per_village <= other.per_village
}

pub data Region {
  name: Text,
  villages: VillageCount,
  households: Count,
  village_cost: Price,
  household_cost: Price,
  nonresponse: Nonresponse,
  max_villages: VillageCount? = none,
  max_per_village: Count? = none,
} where villages <= households, household_cost > 0

// The sample takes no more than exists, and no more than the caps.
pub fn Region.has_room_for(self, sample: Sample) -> Bool {
  sample.villages <= @villages
    and sample.households() <= @households
    and sample.villages <= (@max_villages else @villages)
    and sample.per_village <= (@max_per_village else @households)
    and sample.per_village * @villages <= @households
}

pub fn Region.largest_sample(self) -> Sample {
  claim every sample: Sample { @has_room_for(sample) == sample.is_within(result) }

  // Only a cap or what exists keeps it from being larger, so no target is refused for less.
  claim result.villages == @villages or result.villages == @max_villages
  claim (result.per_village + 1) * @villages > @households or result.per_village == @max_per_village

  village_size = @households / @villages
  Sample {
    villages: min(@villages, @max_villages else @villages),
    per_village: min(village_size, @max_per_village else village_size),
  }
}

// The sample has that many villages, or else all that exist or that the user allowed.
pub spec fn Region.keeps_minimum(self, sample: Sample, min_villages: VillageCount) -> Bool {
  sample.villages >= min_villages
    or sample.villages >= @villages
    or sample.villages >= (@max_villages else @villages)
}

pub fn Region.smallest_sample(self, min_villages: VillageCount) -> Sample {
  claim @has_room_for(result)
  claim every sample: Sample {
    @keeps_minimum(sample, min_villages) == result.is_within(sample)
  }

  Sample { villages: min(min_villages, @largest_sample().villages), per_village: 1 }
}

pub fn Region.travel_cost(self, sample: Sample) -> Cents {
  i128(@village_cost.units) * sample.villages
}

pub fn Region.interview_cost(self, sample: Sample) -> Cents {
  i128(@household_cost.units) * sample.households()
}

pub fn Region.cost(self, sample: Sample) -> Cents {
  claim result
    == sample.villages * (@village_cost.units + sample.per_village * @household_cost.units)

  @travel_cost(sample) + @interview_cost(sample)
}

pub fn Region.response_rate(self) -> F64 { F64(10_000 - @nonresponse.units) / 10_000.0 }

// This is rounded down for display. Margins use the exact response rate.
pub fn Region.expected_responses(self, sample: Sample) -> Int {
  sample.households() * (10_000 - @nonresponse.units) / 10_000
}

// What's expected of one indicator in one region. `icc` is the intracluster correlation, which is 0
// if neighbors are no more alike than strangers, and 1 if a whole village gives the same answer.
pub data Expectation { rate: Fraction, icc: Fraction }

pub data Indicator { name: Text, by_region: List<Expectation> }

// A region or an indicator is identified by its position in the Survey.
pub type Area = national | region(Size)

// A budget never moves the limit of a firm target.
pub data Target { indicator: Size, area: Area, limit: Limit, is_firm: Bool = false }

// How many standard errors make a margin, such as 1.96 for 95% confidence.
pub type ZScore = F64 where 0.0 <= it <= 10.0

pub data Survey {
  regions: List<Region>,
  indicators: List<Indicator>,
  targets: List<Target>,
  z_score: ZScore,
  min_villages: VillageCount = absolute_min_villages,
}
  where indicators.all(indicator => indicator.by_region.size == regions.size),
    targets.all(target => target.indicator < indicators.size),
    targets.all(target => target.area.exists_among(regions.size))

fn Area.exists_among(self, region_count: Int) -> Bool {
  match self {
    :national => true
    :region(at) => at < region_count
  }
}

pub fn Survey.households(self) -> Int { @regions.sum(region => region.households) }

// A sample is allowed if its region has room for it, and it keeps the minimum.
pub spec fn Survey.allows_in(self, at: Size, sample: Sample) -> Bool {
  at < @regions.size
    and @regions[at].has_room_for(sample)
    and @regions[at].keeps_minimum(sample, @min_villages)
}

// A plan has a sample for each region, in the regions' order.
pub spec fn Survey.allows(self, plan: [Sample]) -> Bool {
  plan.size == @regions.size and every at, sample in plan { @allows_in(at, sample) }
}

pub spec fn Survey.keeps_minimum(self, plan: [Sample]) -> Bool {
  plan.size == @regions.size
    and every at, sample in plan { @regions[at].keeps_minimum(sample, @min_villages) }
}

// The plan has no more villages than the other in any region, and no more households in each.
pub spec fn plan_is_within(plan: [Sample], other: [Sample]) -> Bool {
  plan.size == other.size and every at, sample in plan {
    sample.villages <= other[at].villages and sample.per_village <= other[at].per_village
  }
}

pub fn Survey.smallest_plan(self) -> List<Sample> {
  @regions.map(region => region.smallest_sample(@min_villages))
}

pub fn Survey.largest_plan(self) -> List<Sample> {
  claim @allows(result)

  @regions.map(region => region.largest_sample())
}

pub fn Survey.cost(self, plan: [Sample]) -> Cents {
  require plan.size == @regions.size
  claim result == range_list(0, plan.size).sum(at => @regions[at].cost(plan[at]))

  var total: Cents = 0
  for at, region in @regions { total += region.cost(plan[at]) }
  total
}
