import ./fixtures {
  Minimum, Ranges, all_villages_needed, close_limits, country, extreme_survey, random_survey,
  region, sample, survey_of, tiny, with_limit, with_minimum,
}
import ./model
import ./relaxation { FractionalSample }
import ./report
import ./survey { Amount, Expectation, Indicator, Region, Sample, Target }

// The positions of the two indicators in these tests' surveys.
const nets = 0
const water = 1

fn regional(at: Size, limit: Limit, indicator: Size = nets) -> Target {
  Target { indicator, area: :region(at), limit }
}

fn drivers_of(region_count: Int, targets: [Target]) -> Drivers {
  survey = survey_of(List.filled(region_count, region(10_000_000, 100_000_000)), 0.5, 1.0, targets)
  find(survey, allocation.allocate(survey))
}

// 5 points take 385 villages and 5.5 take 318. 10 points take 97 and 11 take 80.
test "the tightest target comes first, and one that's met anyway isn't listed" {
  found = drivers_of(2, [
    Target { indicator: nets, area: :national, limit: 20 },
    regional(0, 10),
    regional(1, 5),
  ])
  expect found.listed.map(driver => driver.position) == [2, 1]
  expect found.listed[0].share.is_near(383.0 / 482.0, 1e-6)
  expect found.listed[0].wider_limit == 5.5 and found.listed[0].saving == 67 * 32_000
  expect found.listed[1].wider_limit == 11 and found.listed[1].saving == 17 * 32_000
  expect found.minimum_share.is_near(4.0 / 482.0, 1e-9)
}

test "targets that tie share the cost, and loosening just one saves nothing" {
  found = drivers_of(1, [Target { indicator: nets, area: :national, limit: 5 }, regional(0, 5)])
  expect found.listed.size == 2
  expect found.listed.all(driver => driver.share.is_near(0.5, 0.01) and driver.saving == 0)
}

test "no target drives a budget that the smallest sample sets" {
  expect drivers_of(1, [regional(0, 99)]) == Drivers { listed: [], others: [], minimum_share: 1.0 }
}

test "drivers past the tenth are added together" {
  found = drivers_of(12, List.filled_by(12, at => regional(at, 10)))
  expect found.listed.size == 10 and found.others[0].share.is_near(2.0 / 12.0 * 95.0 / 97.0, 1e-9)
}

// The search seldom does that, so this gives the first plan a cost that's too low.
test "nothing is saved if the search ends at a dearer plan for the wider limit" {
  survey = survey_of([region(10_000_000, 100_000_000)], 0.5, 1.0, [regional(0, 10)])
  expect saving_with(survey, 0, 11, cost: 79 * 32_000) == 0
}

test "the narrowest and the widest limits can be widened" {
  expect widen(0.01) == 0.02 and widen(95) == 99.99
}

test "the shares add up to the whole budget" {
  seed = each(0..30)
  plain = each(random_survey(seed, tiny), random_survey(seed, country), extreme_survey(seed))
  survey = with_minimum(plain, each(Minimum.all), seed)
  planned = allocation.allocate(survey) catch _ { return }
  found = find(survey, planned)
  shares = costs_by_target(survey, planned).map(part => part / F64(survey.cost(planned.plan)))
  unmentioned =
    unlisted_by_indicator(survey, shares, found.listed).filter(other => other.share < 0.0005)
  total = found.listed.sum(driver => driver.share)
    + (found.others + unmentioned).sum(other => other.share)
    + found.minimum_share
  expect total.is_near(1.0, 1e-9)
}

// Neighbors answer alike on nets, and are no more alike than strangers on water.
fn nets_and_water(regions: [Region], targets: [Target]) -> Survey {
  indicators = [("nets", 1.0), ("water", 0.0)].map(((name, icc)) => Indicator {
    name,
    by_region: List.filled(regions.size, Expectation { rate: 0.5, icc }),
  })

  Survey { regions, indicators, targets, z_score: 1.96 }
}

// 10 points on nets take 97 villages, and 3.15 points on water take 968 households. In fractions,
// those are 96.04 villages and 967.9 households.
fn one_huge_region() -> Survey {
  nets_and_water([region(1_000_000, 1_000_000_000)], [regional(0, 10), regional(0, 3.15, water)])
}

test "of two indicators in one region, one pays for the travel and one for the interviews" {
  survey = one_huge_region()
  planned = allocation.allocate(survey)
  expect planned.plan == [sample(97, 10)]
  found = find(survey, planned)
  expect found.listed.map(driver => driver.position) == [0, 1]

  travel = 96.04 * 300.0 / (96.04 * 300.0 + 967.9 * 20.0)
  beyond_minimum = 1.0 - 640.0 / 48_500.0
  expect found.listed[0].share.is_near(travel * beyond_minimum, 1e-4)
  expect found.listed[1].share.is_near((1.0 - travel) * beyond_minimum, 1e-4)

  // Wider limits take 81 villages of 12 households, and 100 villages of 8.
  expect found.listed[0].saving == (48_500 - 81 * 540) * 100
  expect found.listed[1].saving == (48_500 - 100 * 460) * 100
}

// Nets take all 20 of the first region's villages and 24 of the second's, at one household each,
// which is 14,080. Water takes 9,520 households in the first region, which are 190,400.
test "a target that only needs a region's villages isn't charged for its interviews" {
  targets = [regional(0, 1, water), Target { indicator: nets, area: :national, limit: 2 }]
  survey = nets_and_water([region(20, 900_000), region(10_000, 100_000)], targets)
  planned = allocation.allocate(survey)
  expect planned.plan == [sample(20, 476), sample(24, 1)]
  first = find(survey, planned).listed[0]
  expect survey.targets[first.position] == regional(0, 1, water)
  expect first.share.is_near(190_400.0 / 204_080.0, 0.01)
}

// Nets take 97 villages, of which 7 are beyond the minimum, and cost 2,240 with one household each.
// Water takes 9 more households in every village, which are 17,460.
test "a target isn't charged for the villages that the minimum pays for" {
  survey = Survey { ..one_huge_region(), min_villages: 90 }
  planned = allocation.allocate(survey)
  expect planned.plan == [sample(97, 10)]
  found = find(survey, planned)
  expect found.listed[0].share.is_near(17_460.0 / 48_500.0, 0.01)
  expect found.listed.map(driver => driver.position) == [1, 0]
}

// This owes nothing to how shares are worked out. The allowance is for the cost of rounding.
test "in the plan in fractions, dropping a target never saves more than its share" {
  seed = each(0..200)
  plain = each(random_survey(seed, country), all_villages_needed(seed), extreme_survey(seed))
  needed = allocation.allocate(plain).plan[0].villages catch _ { return }

  // A drawn minimum is seldom just what the targets need anyway, so that one is tried too.
  drawn = Minimum.all.map(minimum => with_minimum(plain, minimum, seed))
  survey = each(drawn + [Survey { ..plain, min_villages: needed }])
  planned = allocation.allocate(survey)
  allowance = survey.cost(planned.plan) - planned.lower_bound + planned.lower_bound / 100
  for at, share in costs_by_target(survey, planned) {
    var targets = copy survey.targets
    _ = targets.remove(at)
    saving = planned.lower_bound - relaxation.solve(Survey { ..survey, targets }).lower_bound
    expect F64(saving - allowance) <= share
  }
}

// In fractions, nets alone set an island's plan, so water has no share. In whole numbers, a tenth
// more room for water saves a twentieth of the island's cost. `prices` multiply each one's costs.
fn islands(prices: [Int]) -> Survey {
  regions = prices.map(price => Region {
    ..region(20, 2000),
    village_cost: Amount.units(2000 * price),
    household_cost: Amount.units(2500 * price),
  })

  indicators = [(0.6, 0.05), (0.3, 0.4)].map(((rate, icc)) => Indicator {
    name: "icc {icc}",
    by_region: List.filled(prices.size, Expectation { rate, icc }),
  })

  targets =
    List.filled_by(prices.size, at => regional(at, 10)) + List.filled_by(prices.size, island_water)
  Survey { regions, indicators, targets, z_score: 1.96 }
}

fn island_water(at: Size) -> Target { regional(at, 7.5, water) }

fn listed_in(survey: Survey) -> List<Target> {
  find(survey, allocation.allocate(survey)).listed.map(driver => survey.targets[driver.position])
}

test "a saving of exactly 1% is listed, and a smaller one isn't" {
  expect listed_in(islands([1000, 4000]))[2..] == [island_water(1), island_water(0)]
  expect listed_in(islands([1000, 4001]))[2..] == [island_water(1)]
}

test "savings fill the list up to ten lines, largest first, with ties in the order of the targets" {
  listed = listed_in(islands([100, 100, 120, 100, 5, 5, 5]))
  expect listed[..7].all(target => target.indicator == nets)
  expect listed[7..] == [island_water(2), island_water(0), island_water(1)]
}

test "savings are looked for among up to 50 targets" {
  count = each(50, 51)
  island = islands([1])
  var indicators = copy island.indicators, targets = copy island.targets
  for indicator in 2..count {
    indicators.push(island.indicators[0])
    targets.push(regional(0, 99, indicator))
  }

  expect listed_in(Survey { ..island, indicators, targets }).has(island_water(0)) == (count == 50)
}

test "the targets that follow those with a share are the ones that save 1% when they're widened" {
  set_time_limit(120s)
  minimum = each(Minimum.all)
  var added = 0
  for seed in 0..1500 {
    survey = with_minimum(close_limits(seed), minimum, seed)
    planned = allocation.allocate(survey) catch _ { continue }
    cost = survey.cost(planned.plan)
    var with_share = 0, savers = List<(Size, Cents)>()
    for at, part in costs_by_target(survey, planned) {
      wider = with_limit(survey, at, widen(survey.targets[at].limit))
      saving = cost - survey.cost(allocation.allocate(wider).plan)
      if part / F64(cost) >= 0.0005 {
        with_share += 1
      } else if 100 * saving >= cost {
        savers.push((at, saving))
      }
    }

    found = find(survey, planned)
    expect found.listed[with_share..].map(driver => (driver.position, driver.saving))
      == savers.sorted_by(((_, saving)) => -saving).first_items(10 - with_share)
    added += savers.size
  }

  // A raised minimum leaves less to save, so it has fewer such targets.
  expect added >= if minimum is :two { 10 } else { 5 }
}

fn lines_on_others(survey: Survey, planned: Allocation) -> List<Text> {
  report.plan(survey, planned, 95)
    .lines()
    .filter(line => line.starts_with("Other"))
    .map(line => Text(line))
}

test "an indicator is mentioned from 0.05% up, and the largest comes first" {
  shares = [0.0005, 0.000499, 0.0821, 0.0, 0.0824]
  others =
    List.filled_by(shares.size, indicator => OtherTargets { indicator, share: shares[indicator] })
  expect worth_mentioning(others) == [others[4], others[2], others[0]]
}

test "all that an indicator costs is in the list, or in a line that names it" {
  var several = 0
  for seed in 0..40 {
    survey = random_survey(seed, Ranges { ..country, regions: 30, min_limit: 300 })
    planned = allocation.allocate(survey) catch _ { continue }
    listed = find(survey, planned).listed.map(driver => driver.position)
    var unlisted = survey.indicators.map(indicator => (indicator.name, 0.0))
    for at, cost in costs_by_target(survey, planned) {
      if not listed.has(at) {
        unlisted[survey.targets[at].indicator].1 += 100.0 * cost / F64(survey.cost(planned.plan))
      }
    }

    expected = unlisted
      .filter(((_, percent)) => percent >= 0.05)
      .sorted_by(((_, percent)) => -percent)
      .map(((name, percent)) => "Other targets for {name} take {percent.to_fixed(1)}% of the cost.")
    expect lines_on_others(survey, planned) == expected
    if expected.size > 1 { several += 1 }
  }

  expect several >= 5
}

// Nets fill the list. Water and clinics each hold up one cheap region, by the same amount, and have
// a target that's met anyway in the other's.
test "indicators whose other targets cost the same are in the order of the rates" {
  dear = Region { ..region(1000, 100_000), village_cost: 900 }
  regions = List.filled(10, dear) + List.filled(2, region(1000, 100_000))
  by_region = List.filled(12, Expectation { rate: 0.5, icc: 0.1 })
  var targets = List.filled_by(10, at => regional(at, 10))
  for indicator in 1..=2 {
    targets.push(Target { indicator, area: :region(9 + indicator), limit: 10 })
    targets.push(Target { indicator, area: :region(12 - indicator), limit: each(10.01, 10.5, 30) })
  }

  indicators = ["nets", "water", "clinics"].map(name => Indicator { name, by_region })
  survey = Survey { regions, indicators, targets, z_score: 1.96 }
  [first, second] =
    lines_on_others(survey, allocation.allocate(survey)) else panic("two indicators need a line")
  expect first.contains(" for water ") and second == first.replace("water", "clinics")
}

data Bracket { low: F64, high: F64 }

// A shadow price is the cost that one more unit of variance would save. The fractional plan's cost
// is convex in the variance, so the price lies between its slopes on either side of the limit.
fn shadow_price(survey: Survey, at: Size) -> Bracket {
  points = [-1, 0, 1].map(step => {
    limit = survey.targets[at].limit + Percent.units(step)
    cost = allocation.allocate(with_limit(survey, at, limit)).lower_bound
    ((F64(limit) / 100.0 / survey.z_score).powi(2), F64(cost))
  })

  rounding = 2.0 + 1e-9 * points[1].1
  Bracket {
    low: max(points[1].1 - points[2].1 - rounding, 0.0) / (points[2].0 - points[1].0),
    high: (points[0].1 - points[1].1 + rounding) / (points[1].0 - points[0].0),
  }
}

// The part of a target's variance that depends on one region's sample, in Kish's form.
fn variance_from(survey: Survey, target: Target, at: Size, ideal: FractionalSample) -> F64 {
  place = survey.regions[at]
  weight = match target.area {
    :national => F64(place.households) / F64(survey.regions.sum(each => each.households))
    :region(other) => if other == at { 1.0 } else { 0.0 }
  }

  expected = survey.indicators[target.indicator].by_region[at]
  responses = ideal.per_village * (1.0 - F64(place.nonresponse) / 100.0)
  responding_neighbors = responses * (1.0 - 1.0 / ideal.per_village)
  design_effect = 1.0 + responding_neighbors * expected.icc
  spread = expected.rate * (1.0 - expected.rate)
  weight * weight * spread * design_effect / (ideal.villages * responses)
}

// By target. If the villages have run out, the variance that no number of interviews would remove
// only counts for as much as is spent on it. Nothing counts for what a minimum above two adds.
fn paid_variances(survey: Survey, at: Size, ideal: FractionalSample, prices: [F64]) -> List<F64> {
  place = survey.regions[at]
  variances = survey.targets.map(target => variance_from(survey, target, at, ideal))
  endless = FractionalSample { ..ideal, per_village: 1e30 }
  floors = survey.targets.map(target => variance_from(survey, target, at, endless))
  var wanted = 0.0, spent = relaxation.cost(place, ideal)
  for target, price in prices {
    wanted += price * floors[target]
    spent -= price * (variances[target] - floors[target])
  }

  spent = max(spent, ideal.villages * F64(place.village_cost.units))
  has_room = ideal.villages < F64(place.largest_sample().villages)
  paid = if has_room or wanted <= spent { 1.0 } else { spent / wanted }
  added = F64(model.fewest_villages(place, survey.min_villages) - 2)
  households = ideal.villages * ideal.per_village
  List.filled_by(prices.size, target => {
    floors[target] * paid * (ideal.villages - added) / ideal.villages
      + (variances[target] - floors[target]) * (households - added) / households
  })
}

fn share_of(own: F64, others: F64) -> F64 {
  if own == 0.0 { 0.0 } else { own / (own + others) }
}

// The shares that the README describes, by target, from shadow prices that were measured.
fn model_shares(survey: Survey, plan: [Sample]) -> List<Bracket> {
  var prices = List<Bracket>()
  for at in 0..survey.targets.size { prices.push(shadow_price(survey, at)) }

  var shares = List.filled(prices.size, Bracket { low: 0.0, high: 0.0 })
  for at, ideal in relaxation.solve(survey).samples {
    (low_prices, high_prices) = (prices.map(price => price.low), prices.map(price => price.high))
    least = paid_variances(survey, at, ideal, high_prices)
    most = paid_variances(survey, at, ideal, low_prices)
    lows = List.filled_by(prices.size, target => low_prices[target] * least[target])
    highs = List.filled_by(prices.size, target => high_prices[target] * most[target])
    fewest = model.fewest_villages(survey.regions[at], survey.min_villages)
    beyond_minimum = survey.regions[at].cost(plan[at]) - survey.regions[at].cost(sample(fewest, 1))
    part = F64(beyond_minimum) / F64(survey.cost(plan))
    for target in 0..prices.size {
      shares[target].low += part * share_of(lows[target], highs.sum() - highs[target])
      shares[target].high += part * share_of(highs[target], lows.sum() - lows[target])
    }
  }

  shares
}

test "the shares follow the shadow prices, where several indicators pull on the same regions" {
  // A drawn minimum can be thousands of villages, and leaves fewer surveys contested than 12 does.
  min_villages = each(2, 12)
  var contested = 0
  for seed in 0..100 {
    survey = Survey { ..random_survey(seed, country), min_villages }
    planned = allocation.allocate(survey) catch _ { continue }
    shares = model_shares(survey, planned.plan) catch _ { continue }
    listed = find(survey, planned).listed
    for at in 0..survey.targets.size {
      if listed.first_where(driver => driver.position == at) is some(driver) {
        expect shares[at].low - 1e-6 <= driver.share <= shares[at].high + 1e-6
      } else {
        expect shares[at].low <= if listed.size < 10 { 0.0005 } else { listed[9].share }
      }
    }

    expect listed.map(driver => -driver.share).is_sorted()

    // Count the surveys in which a national target and another indicator's are both pinned down.
    pinned = listed
      .map(driver => driver.position)
      .filter(at => shares[at].low > 0.05 and shares[at].high - shares[at].low < 0.02)
      .map(at => survey.targets[at])
    if pinned.any(target => target.area is :national)
        and pinned.any(target => target.indicator != pinned[0].indicator) {
      contested += 1
    }
  }

  expect contested >= 15
}
