// Finds the cheapest plan when villages and households may be fractions, by Chromy's method.
//
// Each target puts a price on its variance, and each region takes the sample for which cost plus
// priced variance is least. Prices then rise for the targets that are missed, and fall for the
// rest, until they settle. The problem is convex, so they settle at its optimum.
import ./precision
import ./survey { Cents, Region, Sample, Survey, Target, VillageCount, absolute_min_villages }

const tolerance = 1e-10

// Targets that nearly tie settle slowly. Stopping early only leaves more for the repair to do.
const max_rounds = 5000

// A price that reached zero could never rise again.
const min_price = 1e-30

pub data FractionalSample { villages: F64, per_village: F64 }

// How hard a target pushes a region's sample up: the price of the variance that's left there,
// as far as it's paid for.
pub data Pull { target: Size, region: Size, strength: F64 }

pub data Relaxation {
  samples: List<FractionalSample>,
  pulls: List<Pull>,
  lower_bound: Cents,  // No allowed plan that meets the targets costs less than this.
}

// A variance, or its price, as a function of a region's sample.
data Curve { between: F64 = 0.0, within: F64 = 0.0 }

fn Curve.at(self, sample: FractionalSample) -> F64 {
  (@between + @within / sample.per_village) / sample.villages
}

// A target, scaled so that it's met when its load is at most 1.
data Constraint { terms: List<(Size, Curve)> }

fn Constraint.new(survey: Survey, target: Target) -> Constraint {
  var terms = List<(Size, Curve)>(), room = precision.max_variance(survey, target)
  for (at, weight) in precision.weights(survey, target.area) {
    region = survey.regions[at]
    expected = survey.indicators[target.indicator].by_region[at]
    between = weight * precision.between_villages(expected)
    within = weight * precision.within_villages(expected)
    per_response = within + weight * precision.uneven_response(region, expected)
    terms.push((at, Curve { between, within: per_response / region.response_rate() }))

    // The correction for a finite population is the same for any sample.
    room += between / F64(region.villages) + within / F64(region.households)
  }

  Constraint {
    terms: terms.map(
      ((at, curve)) => (at, Curve { between: curve.between / room, within: curve.within / room })
    ),
  }
}

fn Constraint.load(self, samples: [FractionalSample]) -> F64 {
  @terms.sum(((at, curve)) => curve.at(samples[at]))
}

pub fn cost(region: Region, sample: FractionalSample) -> F64 {
  interviews = F64(region.household_cost.units) * sample.per_village
  sample.villages * (F64(region.village_cost.units) + interviews)
}

// The x from low to high for which falling / x + rising * x is least. Either factor may be zero.
fn balance(falling: F64, rising: F64, low: F64, high: F64) -> F64 {
  if falling <= rising * low * low { return low }
  if falling >= rising * high * high { return high }
  (falling / rising).sqrt()
}

fn best_sample(region: Region, min_villages: VillageCount, priced: Curve) -> FractionalSample {
  travel = F64(region.village_cost.units)
  interview = F64(region.household_cost.units)
  largest = region.largest_sample()

  ideal = balance(travel * priced.within, interview * priced.between, 1.0, F64(largest.per_village))
  villages = balance(
    priced.between + priced.within / ideal,
    travel + interview * ideal,
    F64(region.smallest_sample(min_villages).villages),
    F64(largest.villages),
  )

  // This differs from the ideal only if the villages reached a bound.
  per_village =
    balance(priced.within / villages, interview * villages, 1.0, F64(largest.per_village))
  FractionalSample { villages, per_village }
}

// The price of each region's variance, over all of the targets.
fn priced_curves(region_count: Size, constraints: [Constraint], prices: [F64]) -> List<Curve> {
  var priced = List.filled(region_count, Curve {})
  for target, constraint in constraints {
    for (at, curve) in constraint.terms {
      priced[at].between += prices[target] * curve.between
      priced[at].within += prices[target] * curve.within
    }
  }

  priced
}

// Once a region's villages run out, the pull for more can grow without buying anything. This is the
// fraction of it that's paid for: the travel, or all of the cost that the pull for interviews
// leaves.
fn paid_fraction(region: Region, priced: Curve, sample: FractionalSample) -> F64 {
  for_villages = priced.between / sample.villages
  for_interviews = priced.within / (sample.villages * sample.per_village)
  travel = sample.villages * F64(region.village_cost.units)
  paid = max(travel, cost(region, sample) - for_interviews)
  if for_villages <= paid { 1.0 } else { paid / for_villages }
}

// The villages that a minimum adds to the fixed two, and one household in each, are bought whatever
// the targets are. This leaves out their part of a pull.
fn Curve.beyond(self, smallest: Sample, sample: FractionalSample) -> Curve {
  added = F64(smallest.villages - absolute_min_villages)
  Curve {
    between: @between * (1.0 - added / sample.villages),
    within: @within * (1.0 - added / (sample.villages * sample.per_village)),
  }
}

fn pulls_of(
  survey: Survey,
  constraints: [Constraint],
  prices: [F64],
  samples: [FractionalSample],
) -> List<Pull> {
  priced = priced_curves(survey.regions.size, constraints, prices)
  smallest = survey.smallest_plan()
  var pulls = List<Pull>()
  for target, constraint in constraints {
    for (at, curve) in constraint.terms {
      between = curve.between * paid_fraction(survey.regions[at], priced[at], samples[at])
      paid = Curve { ..curve, between }.beyond(smallest[at], samples[at])
      strength = prices[target] * paid.at(samples[at])
      pulls.push(Pull { target, region: at, strength })
    }
  }

  pulls
}

// Chromy multiplies a price by its load squared. That crawls if most of the load comes from regions
// that can grow no more, so the exponent rises for as long as the price moves in one direction.
type Stride { exponent: F64 = 2.0, is_rising: Bool = true }

fn Stride.next_factor(edit self, load: F64) -> F64 {
  is_rising = load > 1.0
  @exponent = if is_rising == @is_rising {
    min(@exponent * 1.2, 1e10)
  } else {
    max(@exponent / 4.0, 2.0)
  }

  @is_rising = is_rising
  load.pow(@exponent).clamp(0.25, 4.0)
}

// Rounds up. A float only converts to an Int, which a cost may not fit in, so this takes two parts.
fn whole_cents(amount: F64) -> Cents {
  unit = 1 << 40
  high = (amount / F64(unit)).to_int() else panic("a bound is no more than a plan's cost")
  low = (amount - F64(high) * F64(unit)).ceil().to_int() else panic("the rest is under a unit")
  i128(high) * unit + low
}

// The largest plan has to meet every target, or else prices would rise without end.
pub fn solve(survey: Survey) -> Relaxation {
  constraints = survey.targets.map(target => Constraint(survey, target))
  var prices = List.filled(constraints.size, 1.0), round = 0
  var strides = List.filled(constraints.size, Stride {})
  var best_dual = 0.0
  loop {
    priced = priced_curves(survey.regions.size, constraints, prices)
    samples = List.filled_by(
      priced.size,
      at => best_sample(survey.regions[at], survey.min_villages, priced[at]),
    )
    loads = constraints.map(constraint => constraint.load(samples))

    var total = 0.0, penalty = 0.0, imbalance = 0.0
    for at, region in survey.regions { total += cost(region, samples[at]) }
    for target, load in loads {
      penalty += prices[target] * (load - 1.0)
      imbalance += prices[target] * (load - 1.0).abs()
    }

    // This is the Lagrangian dual, which is a lower bound at any prices.
    rounding_error = 1e-12 * (total + prices.sum())
    best_dual = max(best_dual, total + penalty - rounding_error)

    is_settled = imbalance <= tolerance * total and loads.all(load => load <= 1.0 + tolerance)
    round += 1
    if is_settled or round == max_rounds {
      pulls = pulls_of(survey, constraints, prices, samples)
      lower_bound = max(whole_cents(best_dual), survey.cost(survey.smallest_plan()))
      return Relaxation { samples, pulls, lower_bound }
    }

    for target, load in loads {
      prices[target] = max(prices[target] * strides[target].next_factor(load), min_price)
    }
  }
}
