// Which targets the budget goes to, and what loosening each would save.
// Throughout, a target is known by its position in the survey's targets.
import ./allocation { Allocation }
import ./survey { Cents, Limit, Percent, Survey, widest_limit }

// Each one that's listed takes a whole new plan to work out its saving.
const max_listed = 10

// In a survey of up to this many targets, any that would save this much of the cost is listed too.
const max_replanned = 50
const min_saving_percent = 1

// A smaller share would be printed as 0.0%.
const min_share = 0.0005

// Shadow prices only settle so far, so shares that tie can come out this far apart.
const share_noise = 1e-8

// One line of the list.
pub data Driver { position: Size, share: F64, wider_limit: Limit, saving: Cents }

fn Driver.new(survey: Survey, at: Size, share: F64, cost: Cents) -> Driver {
  claim result.position == at
  claim if saving_with(survey, at, widen(survey.targets[at].limit), cost) returns saved {
    result.saving == saved
  }

  wider_limit = widen(survey.targets[at].limit)
  Driver { position: at, share, wider_limit, saving: saving_with(survey, at, wider_limit, cost) }
}

// What an indicator's unlisted targets take together.
pub data OtherTargets { indicator: Size, share: F64 }

// Both lists are in the report's order. The shares are fractions of the plan's cost, and add up to
// 1 but for any indicator's other targets that take too little to mention.
pub data Drivers { listed: List<Driver>, others: List<OtherTargets>, minimum_share: F64 }

pub fn find(survey: Survey, found: Allocation) -> Drivers {
  // No refusal of a wider limit is hidden. It would be a bug, so it panics.
  claim if succeeds { allocation.allocate never failed allocation.Unreachable }

  // Among up to 50 targets, one that would save at least 1% is left off only if the list is full.
  claim result.listed.size <= 10
  claim if survey.targets.size <= 50 and result.listed.size < 10 {
    spec spent = survey.cost(found.plan)
    every at, target in survey.targets {
      if saving_with(survey, at, widen(target.limit), spent) returns saved
          and 100 * saved >= spent {
        any driver in result.listed { driver.position == at and driver.saving == saved }
      }
    }
  }

  cost = survey.cost(found.plan)
  shares = costs_by_target(survey, found).map(part => part / F64(cost))
  listed = topped_up(survey, shares, cost, largest_shares(survey, shares, cost))
  Drivers {
    listed,
    others: worth_mentioning(unlisted_by_indicator(survey, shares, listed)),
    minimum_share: F64(survey.cost(survey.smallest_plan())) / F64(cost),
  }
}

fn is_listed(listed: [Driver], at: Size) -> Bool { listed.any(driver => driver.position == at) }

// The list starts with the targets that have a share, largest first.
fn largest_shares(survey: Survey, shares: [F64], cost: Cents) -> List<Driver> {
  positions = List.filled_by(shares.size, at => Size(at))
  ranked = positions.filter(at => shares[at] >= min_share).sorted_by(at => -shares[at])
  ranked.first_items(max_listed).map(at => Driver(survey, at, shares[at], cost))
}

// Any room that's left goes by saving. Shares come from the plan in fractions, so a target with
// none can still hold up whole numbers.
fn topped_up(survey: Survey, shares: [F64], cost: Cents, listed: [Driver]) -> List<Driver> {
  room = max_listed - listed.size
  if room == 0 or survey.targets.size > max_replanned { return listed }
  listed + worth_widening(survey, shares, cost, listed).first_items(room)
}

// The targets that aren't listed yet and would save enough, largest saving first.
fn worth_widening(survey: Survey, shares: [F64], cost: Cents, listed: [Driver]) -> List<Driver> {
  claim every at, target in survey.targets {
    if saving_with(survey, at, widen(target.limit), cost) returns saved and 100 * saved >= cost {
      is_listed(listed, at)
        or any driver in result { driver.position == at and driver.saving == saved }
    }
  }

  var savers = List<Driver>()
  for at in 0..survey.targets.size {
    // The claim holds of the targets so far. The prover takes a long search to find that itself.
    invariant every seen in 0..at {
      if saving_with(survey, seen, widen(survey.targets[seen].limit), cost) returns saved
          and 100 * saved >= cost {
        is_listed(listed, seen)
          or any driver in savers { driver.position == seen and driver.saving == saved }
      }
    }

    if is_listed(listed, at) { continue }
    driver = Driver(survey, at, shares[at], cost)
    if 100 * driver.saving >= min_saving_percent * cost { savers.push(driver) }
  }

  savers.sorted_by(driver => -driver.saving)
}

fn unlisted_by_indicator(survey: Survey, shares: [F64], listed: [Driver]) -> List<OtherTargets> {
  var others =
    List.filled_by(survey.indicators.size, indicator => OtherTargets { indicator, share: 0.0 })
  for at, target in survey.targets {
    if not is_listed(listed, at) { others[target.indicator].share += shares[at] }
  }

  others
}

// The largest comes first, and ties keep their order.
fn worth_mentioning(others: [OtherTargets]) -> List<OtherTargets> {
  var mentioned = others.filter(other => other.share >= min_share)
  mentioned.sort_with((a, b) => a.share > b.share + share_noise)
  mentioned
}

// What a region costs beyond the smallest sample is split by how hard each target pulls on it.
fn costs_by_target(survey: Survey, found: Allocation) -> List<F64> {
  var total_pull = List.filled(survey.regions.size, 0.0)
  for pull in found.pulls { total_pull[pull.region] += pull.strength }

  smallest = survey.smallest_plan()
  var costs = List.filled(survey.targets.size, 0.0)
  for pull in found.pulls {
    region = survey.regions[pull.region]
    beyond_minimum = region.cost(found.plan[pull.region]) - region.cost(smallest[pull.region])
    costs[pull.target] += F64(beyond_minimum) * pull.strength / total_pull[pull.region]
  }

  costs
}

// A tenth wider, rounded up, and still a limit that the user could enter.
fn widen(limit: Limit) -> Limit {
  min(Percent.units((limit.units * 11).ceil_div(10)), widest_limit)
}

fn saving_with(survey: Survey, at: Size, wider_limit: Limit, cost: Cents) -> Cents {
  var targets = copy survey.targets
  targets[at].limit = wider_limit
  other = allocation.allocate(Survey { ..survey, targets }) catch _ {
    panic("a wider limit is no harder to meet")
  }

  // The search may end at a dearer plan, but the present one meets the wider limit too.
  cost - min(survey.cost(other.plan), cost)
}
