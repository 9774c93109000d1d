// A plan that's being repaired. Estimates choose each move, and `precision.meets` judges the
// result.
import ./precision
import ./rounding
import ./survey { Cents, Sample, Survey }

// A target's load is its variance over the most that it may have, so a load above 1 is a miss.
// A stake is the load that one unit of a region's variance puts on a target.
data Stake { target: Size, weight: F64 }
data LoadChange { target: Size, change: F64 }

// Gives one region a different sample.
data Move { region: Size, sample: Sample, extra_cost: Cents, changes: List<LoadChange> }

type Draft {
  plan: List<Sample>,
  loads: List<F64>,
  stakes: List<List<Stake>>,  // by region
  moves: List<List<Move>>,    // by region, cheapest first
}

fn Draft.new(survey: Survey, plan: [Sample]) -> Draft {
  stakes = stakes_of(survey)
  moves = List.filled_by(plan.size, at => moves_from(survey, at, plan[at], stakes[at]))
  Draft { plan, loads: loads_of(survey, plan), stakes, moves }
}

fn stakes_of(survey: Survey) -> List<List<Stake>> {
  var stakes = List.filled(survey.regions.size, List<Stake>())
  for position, target in survey.targets {
    for (at, weight) in precision.weights(survey, target.area) {
      stakes[at].push(Stake {
        target: position,
        weight: weight / precision.max_variance(survey, target),
      })
    }
  }

  stakes
}

fn loads_of(survey: Survey, plan: [Sample]) -> List<F64> {
  survey.targets.map(target => precision.load(survey, target, plan))
}

fn moves_from(survey: Survey, at: Size, current: Sample, stakes: [Stake]) -> List<Move> {
  var moves = rounding.neighbors(survey.regions[at], current).map(sample => Move {
    region: at,
    sample,
    extra_cost: survey.regions[at].cost(sample) - survey.regions[at].cost(current),
    changes: load_changes(survey, at, current, sample, stakes),
  })

  moves.sort_by(move => move.extra_cost)
  moves
}

fn load_changes(
  survey: Survey,
  at: Size,
  before: Sample,
  after: Sample,
  stakes: [Stake],
) -> List<LoadChange> {
  region = survey.regions[at]
  stakes.map(stake => {
    expected = survey.indicators[survey.targets[stake.target].indicator].by_region[at]
    rise = precision.region_variance(region, expected, after)
      - precision.region_variance(region, expected, before)
    LoadChange { target: stake.target, change: stake.weight * rise }
  })
}

fn Draft.set(edit self, survey: Survey, at: Size, sample: Sample) {
  @plan[at] = sample
  @moves[at] = moves_from(survey, at, sample, @stakes[at])
  @loads = loads_of(survey, @plan)
}

// How much nearer a move brings the plan to meeting its targets.
fn Move.relief(self, loads: [F64]) -> F64 {
  @changes.sum(each => {
    overload = loads[each.target] - 1.0
    max(overload, 0.0) - max(overload + each.change, 0.0)
  })
}

fn Draft.best_repair(self) -> Move? {
  var best: Move? = none, best_value = 0.0
  for moves in @moves {
    for move in moves {
      if move.extra_cost <= 0 { continue }
      value = move.relief(@loads) / F64(move.extra_cost)
      if value > best_value { (best, best_value) = (move, value) }
    }
  }

  best
}

// Buys the most relief for the money until every target is met. It ends since each move costs more.
pub fn repair(survey: Survey, plan: [Sample]) -> List<Sample> {
  var draft = Draft(survey, plan)
  while not precision.meets_all(survey, draft.plan) {
    // No move helps only if every step is too small for a float to show.
    move = draft.best_repair() else return survey.largest_plan()
    draft.set(survey, move.region, move.sample)
  }

  draft.plan
}
