// Widens or tightens every limit that isn't firm, by one scale.
import ./precision
import ./survey { Limit, Percent, Sample, Survey, Target, widest_limit }

// This takes even a limit of 0.01 to 99.99, so a larger scale would change nothing.
pub const widest = 999_900
pub const as_asked = 100

// A whole percentage.
pub type Scale = Int where 1 <= it <= widest

fn scaled_limit(asked: Limit, scale: Scale, best_possible: Percent) -> Limit {
  // It's the least limit that's no tighter than the exact product or the best possible margin. If
  // there's none, it's the widest.
  claim every limit: Limit {
    (result <= limit)
      == (limit == 99.99 or (asked.units * scale <= limit.units * 100 and best_possible <= limit))
  }

  scaled = Percent.units((asked.units * scale).ceil_div(100))
  min(max(scaled, best_possible), widest_limit)
}

fn scaled_target(target: Target, scale: Scale, best_possible: Percent) -> Target {
  if target.is_firm { return target }
  Target { ..target, limit: scaled_limit(target.limit, scale, best_possible) }
}

// The two surveys differ only in the limits that aren't firm, and each of those is at this scale.
pub spec fn is_scaled(scaled: Survey, asked: Survey, scale: Scale) -> Bool {
  identical(scaled.regions, asked.regions)
    and identical(scaled.indicators, asked.indicators)
    and identical(scaled.z_score, asked.z_score)
    and scaled.min_villages == asked.min_villages
    and scaled.targets.size == asked.targets.size
    and every at, target in asked.targets {
      if target.is_firm {
        scaled.targets[at] == target
      } else {
        scaled.targets[at] == Target { ..target, limit: scaled.targets[at].limit }
          and if precision.margin(
            asked,
            target.indicator,
            target.area,
            asked.largest_plan(),
          ) returns best {
            scaled.targets[at].limit == scaled_limit(target.limit, scale, best)
          }
      }
    }
}

// No limit is below its best possible margin.
pub spec fn is_reachable(survey: Survey) -> Bool {
  every target in survey.targets {
    if precision.margin(survey, target.indicator, target.area, survey.largest_plan()) returns best {
      best <= target.limit
    }
  }
}

pub fn apply(survey: Survey, scale: Scale) -> Survey {
  claim is_scaled(result, survey, scale)
  claim if scale <= as_asked and is_reachable(survey) {
    every at, target in survey.targets { result.targets[at].limit <= target.limit }
  }

  claim if scale == as_asked and is_reachable(survey) { identical(result, survey) }

  claim if scale == widest {
    every target in result.targets { target.is_firm or target.limit == 99.99 }
  }

  best = precision.best_possible_margins(survey, survey.targets)
  targets = List.filled_by(best.size, at => scaled_target(survey.targets[at], scale, best[at]))
  Survey { ..survey, targets }
}

// Scaling changes neither what a plan costs nor whether it meets a firm target.
pub proof fn plan_carries_over(scaled: Survey, asked: Survey, scale: Scale, plan: [Sample]) {
  require is_scaled(scaled, asked, scale), scaled.allows(plan), precision.meets_all(scaled, plan)
  claim asked.allows(plan)
  claim if asked.cost(plan) returns cost and scaled.cost(plan) returns same { cost == same }
  claim every target in asked.targets {
    if target.is_firm and precision.meets(asked, target, plan) returns is_met { is_met }
  }
}
