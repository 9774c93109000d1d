// Which targets the budget goes to, and what loosening each would save.
import ./allocation { Allocation }
import ./survey { Cents, Limit, Percent, Survey, Target, widest_limit }

// Each one that's listed takes a whole new plan to work out its saving.
const max_listed = 10

// In a survey of up to this many targets, any that would save this much of the cost is listed too.
const max_replanned = 50
const min_saving_percent = 1

// A smaller share would be printed as 0.0%.
const min_share = 0.0005

// Shadow prices only settle so far, so shares that tie can come out this far apart.
const share_noise = 1e-8

pub data Driver { target: Target, share: F64, wider_limit: Limit, saving: Cents }

fn Driver.new(survey: Survey, at: Size, share: F64, cost: Cents) -> Driver {
  claim result.target == survey.targets[at]
  claim if saving_with(survey, at, widen(result.target.limit), cost) returns saved {
    result.saving == saved
  }

  target = survey.targets[at]
  wider_limit = widen(target.limit)
  Driver { target, share, wider_limit, saving: saving_with(survey, at, wider_limit, cost) }
}

// The shares are fractions of the plan's cost, and add up to 1. `other_shares` has one for each
// indicator, which is what its unlisted targets take together.
pub data Drivers { largest: List<Driver>, other_shares: List<F64>, minimum_share: F64 }

// The indicators whose unlisted targets take enough to mention, largest first. Ties keep their
// order.
pub fn Drivers.other_indicators(self) -> List<Size> {
  var indicators = List.filled_by(@other_shares.size, at => Size(at))
  indicators.retain(at => @other_shares[at] >= min_share)
  indicators.sort_with((a, b) => @other_shares[a] > @other_shares[b] + share_noise)
  indicators
}

pub fn find(survey: Survey, found: Allocation) -> Drivers {
  // No refusal of a wider limit is hidden. It would be a bug, so it panics.
  claim if succeeds { allocation.allocate never failed allocation.Unreachable }

  // Among up to 50 targets, one that would save at least 1% is left off only if the list is full.
  claim result.largest.size <= 10
  claim if survey.targets.size <= 50 and result.largest.size < 10 {
    spec spent = survey.cost(found.plan)
    every at, target in survey.targets {
      if saving_with(survey, at, widen(target.limit), spent) returns saved
          and 100 * saved >= spent {
        any driver in result.largest { driver.target == target and driver.saving == saved }
      }
    }
  }

  cost = survey.cost(found.plan)
  shares = costs_by_target(survey, found).map(part => part / F64(cost))
  positions = List.filled_by(shares.size, at => Size(at))
  by_share = positions.filter(at => shares[at] >= min_share).sorted_by(at => -shares[at])
  var largest = by_share.first_items(max_listed).map(at => Driver(survey, at, shares[at], cost))

  // Shares come from the plan in fractions, so a target with none can still hold up whole numbers.
  if survey.targets.size <= max_replanned and largest.size < max_listed {
    savers = worth_widening(survey, shares, cost, by_share)
    largest.extend(savers.first_items(max_listed - largest.size))
  }

  var other_shares = List.filled(survey.indicators.size, 0.0)
  for at, target in survey.targets {
    if not largest.any(driver => driver.target == target) {
      other_shares[target.indicator] += shares[at]
    }
  }

  minimum = survey.cost(survey.smallest_plan())
  Drivers { largest, other_shares, minimum_share: F64(minimum) / F64(cost) }
}

// The targets that aren't listed yet and would save enough, largest saving first.
fn worth_widening(survey: Survey, shares: [F64], cost: Cents, listed: [Size]) -> List<Driver> {
  claim every at, target in survey.targets {
    if saving_with(survey, at, widen(target.limit), cost) returns saved and 100 * saved >= cost {
      listed.has(at) or any driver in result { driver.target == target and driver.saving == saved }
    }
  }

  var savers = List<Driver>()
  for at in 0..survey.targets.size {
    if listed.has(at) { continue }
    driver = Driver(survey, at, shares[at], cost)
    if 100 * driver.saving >= min_saving_percent * cost { savers.push(driver) }
  }

  savers.sorted_by(driver => -driver.saving)
}

// What a region costs beyond the smallest sample is split by how hard each target pulls on it.
fn costs_by_target(survey: Survey, found: Allocation) -> List<F64> {
  var total_pull = List.filled(survey.regions.size, 0.0)
  for pull in found.pulls { total_pull[pull.region] += pull.strength }

  smallest = survey.smallest_plan()
  var costs = List.filled(survey.targets.size, 0.0)
  for pull in found.pulls {
    region = survey.regions[pull.region]
    beyond_minimum = region.cost(found.plan[pull.region]) - region.cost(smallest[pull.region])
    costs[pull.target] += F64(beyond_minimum) * pull.strength / total_pull[pull.region]
  }

  costs
}

// A tenth wider, rounded up, and still a limit that the user could enter.
fn widen(limit: Limit) -> Limit {
  min(Percent.units((limit.units * 11).ceil_div(10)), widest_limit)
}

fn saving_with(survey: Survey, target: Size, wider_limit: Limit, cost: Cents) -> Cents {
  var targets = copy survey.targets
  targets[target].limit = wider_limit
  other = allocation.allocate(Survey { ..survey, targets }) catch _ {
    panic("a wider limit is no harder to meet")
  }

  // The search may end at a dearer plan, but the present one meets the wider limit too.
  cost - min(survey.cost(other.plan), cost)
}
