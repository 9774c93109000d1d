// Widens or tightens every limit that isn't firm, by one scale.
import ./precision
import ./survey { Limit, Percent, Survey, Target, widest_limit }

// This takes even a limit of 0.01 to 99.99, so a larger scale would change nothing.
pub const widest = 999_900
pub const as_asked = 100

// A whole percentage.
pub type Scale = Int where 1 <= it <= widest

fn scaled_limit(asked: Limit, scale: Scale, best_possible: Percent) -> Limit {
  scaled = Percent.units((asked.units * scale).ceil_div(100))
  min(max(scaled, best_possible), widest_limit)
}

fn scaled_target(survey: Survey, target: Target, scale: Scale) -> Target {
  if target.is_firm { return target }
  best_possible = precision.margin(survey, target.indicator, target.area, survey.largest_plan())
  Target { ..target, limit: scaled_limit(target.limit, scale, best_possible) }
}

pub fn apply(survey: Survey, scale: Scale) -> Survey {
  Survey { ..survey, targets: survey.targets.map(target => scaled_target(survey, target, scale)) }
}
