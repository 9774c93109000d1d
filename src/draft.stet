// A plan that's being repaired. Estimates choose each move, and `precision.meets` judges the
// result.
import ./precision
import ./rounding
import ./survey { Cents, Sample, Survey }

// A target's load is its variance over the most that it may have, so a load above 1 is a miss.
// A stake is the load that one unit of a region's variance puts on a target.
data Stake { target: Size, weight: F64 }
data LoadChange { target: Size, change: F64 }

// Gives one region a different sample.
data Move { region: Size, sample: Sample, extra_cost: Cents, changes: List<LoadChange> }

type Draft {
  plan: List<Sample>,
  loads: List<F64>,
  stakes: List<List<Stake>>,  // by region
  moves: List<List<Move>>,    // by region, cheapest first

  // A move has to be worth this much, or a huge sample would be changed in millions of tiny steps.
  move_fee: Cents,
}

spec fn Move.is_allowed(self, survey: Survey) -> Bool { survey.allows_in(@region, @sample) }

spec fn all_allowed(survey: Survey, moves: [Move]) -> Bool {
  every move in moves { move.is_allowed(survey) }
}

spec fn Draft.is_allowed(self, survey: Survey) -> Bool {
  survey.allows(@plan) and every moves in @moves { all_allowed(survey, moves) }
}

spec fn Draft.offers(self, move: Move) -> Bool {
  any moves in @moves {
    any each in moves { each.region == move.region and each.sample == move.sample }
  }
}

fn Draft.new(survey: Survey, plan: [Sample]) -> Draft {
  proved require survey.allows(plan)
  claim result.is_allowed(survey) and result.plan == plan

  stakes = stakes_of(survey)
  moves = List.filled_by(plan.size, at => moves_from(survey, at, plan[at], stakes[at]))
  Draft {
    plan,
    loads: loads_of(survey, plan),
    stakes,
    moves,
    move_fee: survey.cost(plan) / 1_000_000,
  }
}

fn stakes_of(survey: Survey) -> List<List<Stake>> {
  var stakes = List.filled(survey.regions.size, List<Stake>())
  for position, target in survey.targets {
    for (at, weight) in precision.weights(survey, target.area) {
      stakes[at].push(Stake {
        target: position,
        weight: weight / precision.max_variance(survey, target),
      })
    }
  }

  stakes
}

fn loads_of(survey: Survey, plan: [Sample]) -> List<F64> {
  survey.targets.map(target => precision.load(survey, target, plan))
}

fn moves_from(survey: Survey, at: Size, current: Sample, stakes: [Stake]) -> List<Move> {
  claim all_allowed(survey, result)

  neighbors = rounding.neighbors(survey.regions[at], survey.min_villages, current)
  var moves = neighbors.map(sample => Move {
    region: at,
    sample,
    extra_cost: survey.regions[at].cost(sample) - survey.regions[at].cost(current),
    changes: load_changes(survey, at, current, sample, stakes),
  })

  moves.sort_by(move => move.extra_cost)
  moves
}

fn load_changes(
  survey: Survey,
  at: Size,
  before: Sample,
  after: Sample,
  stakes: [Stake],
) -> List<LoadChange> {
  region = survey.regions[at]
  stakes.map(stake => {
    expected = survey.indicators[survey.targets[stake.target].indicator].by_region[at]
    rise = precision.region_variance(region, expected, after)
      - precision.region_variance(region, expected, before)
    LoadChange { target: stake.target, change: stake.weight * rise }
  })
}

fn Draft.plan_after(self, moves: [Move]) -> List<Sample> {
  var plan = copy @plan
  for move in moves { plan[move.region] = move.sample }
  plan
}

fn Draft.adopt(edit self, survey: Survey, plan: [Sample]) {
  proved require @is_allowed(survey), survey.allows(plan)
  claim @is_allowed(survey) and @plan == plan

  for at, sample in plan {
    if sample != @plan[at] { @moves[at] = moves_from(survey, at, sample, @stakes[at]) }
  }

  @loads = loads_of(survey, plan)
  @plan = plan
}

// How much nearer a move brings the plan to meeting its targets.
fn Move.relief(self, loads: [F64]) -> F64 {
  @changes.sum(each => {
    overload = loads[each.target] - 1.0
    max(overload, 0.0) - max(overload + each.change, 0.0)
  })
}

fn Draft.best_repair(self) -> Move? {
  claim if result is some(move) { @offers(move) }

  var best: Move? = none, best_value = 0.0
  for moves in @moves {
    for move in moves {
      if move.extra_cost <= 0 { continue }
      value = move.relief(@loads) / F64(move.extra_cost + @move_fee)
      if value > best_value { (best, best_value) = (move, value) }
    }
  }

  best
}

// Buys the most relief for the money until every target is met. It ends since each move costs more.
pub fn repair(survey: Survey, plan: [Sample]) -> List<Sample> {
  proved require survey.allows(plan), precision.meets_all(survey, survey.largest_plan())
  claim survey.allows(result) and precision.meets_all(survey, result)

  var draft = Draft(survey, plan)
  while not precision.meets_all(survey, draft.plan) {
    // No move helps only if every step is too small for a float to show.
    move = draft.best_repair() else return survey.largest_plan()
    draft.adopt(survey, draft.plan_after([move]))
  }

  draft.plan
}

fn Move.fits(self, loads: [F64]) -> Bool {
  @changes.all(each => loads[each.target] + each.change <= 1.0)
}

// Another region can make up for a cut only if all that the cut breaks is national.
fn Move.keeps_regional_targets(self, survey: Survey, loads: [F64]) -> Bool {
  @changes.all(
    each => survey.targets[each.target].area is :national or loads[each.target] + each.change <= 1.0
  )
}

// The cheapest move in another region that makes up for a cut, if one costs less than
// `cost_to_beat`.
fn Draft.cheapest_offset(self, cut: Move, cost_to_beat: Cents) -> Move? {
  claim if result is some(move) { @offers(move) }

  var loads = copy @loads
  for each in cut.changes { loads[each.target] += each.change }

  var best: Move? = none, best_cost = cost_to_beat
  for at, moves in @moves {
    if at == cut.region { continue }
    for move in moves {
      if move.extra_cost >= best_cost { break }
      if move.fits(loads) { (best, best_cost) = (move, move.extra_cost) }
    }
  }

  best
}

// The cut in one region that saves the most, with its offset if it needs one. It may be no moves.
// A cut that only takes away is free of the fee, so that nothing spare is left in the plan.
fn Draft.best_saving(self, survey: Survey, at: Size) -> List<Move> {
  proved require @is_allowed(survey)
  claim all_allowed(survey, result)

  var best = List<Move>(), best_cost: Cents = 0
  for cut in @moves[at] {
    if cut.extra_cost >= 0 { break }
    if cut.fits(@loads) {
      is_worthwhile = cut.extra_cost < -@move_fee or cut.sample.is_within(@plan[at])
      if is_worthwhile and cut.extra_cost < best_cost {
        (best, best_cost) = ([cut], cut.extra_cost)
      }
    } else if cut.keeps_regional_targets(survey, @loads) {
      offset = @cheapest_offset(cut, min(best_cost, -@move_fee) - cut.extra_cost) else continue
      (best, best_cost) = ([cut, offset], cut.extra_cost + offset.extra_cost)
    }
  }

  best
}

// Takes savings for as long as the targets stay met, and looks for none in the `kept` region.
// It ends since each saving lowers the cost.
pub fn trim(survey: Survey, plan: [Sample], kept: Size? = none) -> List<Sample> {
  proved require survey.allows(plan), precision.meets_all(survey, plan)
  claim survey.allows(result) and precision.meets_all(survey, result)

  var draft = Draft(survey, plan), has_saved = true
  while has_saved {
    has_saved = false
    for at in 0..plan.size {
      if at == kept { continue }
      moves = draft.best_saving(survey, at)
      if moves.is_empty() { continue }
      cheaper = draft.plan_after(moves)
      if precision.meets_all(survey, cheaper) {
        draft.adopt(survey, cheaper)
        has_saved = true
      }
    }
  }

  draft.plan
}
