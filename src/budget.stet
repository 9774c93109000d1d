// Finds the precision that a fixed amount of money buys.
import ./allocation { Allocation }
import ./scaling { Scale }
import ./survey { Cents, Survey }

// `scaled` is the survey with its limits at that scale, and `found` is its plan.
pub data Fit { scale: Scale, scaled: Survey, found: Allocation }

pub fn Fit.spent(self) -> Cents { @scaled.cost(@found.plan) }

// `needed` is the least budget that wouldn't be refused.
pub data TooSmall { needed: Cents }

pub fn fit(survey: Survey, available: Cents) -> Fit {
  // This comes first, since it refuses any target that can't be met as it was written.
  asked = Fit { scale: scaling.as_asked, scaled: survey, found: allocation.allocate(survey) }
  if asked.spent() <= available {
    if survey.targets.all(target => target.is_firm) { return asked }
    return tighten(survey, available, asked, 0)
  }

  widest = plan_at(survey, scaling.widest)
  if widest.spent() > available { fail TooSmall { needed: min(asked.spent(), widest.spent()) } }
  tighten(survey, available, widest, scaling.as_asked)
}

// Bisects between a plan that fits and a `floor`, which is 0 or a scale that doesn't fit. A wider
// scale can cost more, but the two ends still close in on a scale that fits above one that doesn't.
fn tighten(survey: Survey, available: Cents, take start: Fit, floor: Int) -> Fit {
  var best = start, too_tight = floor
  while too_tight + 1 < best.scale {
    tried = plan_at(survey, next_scale(too_tight, best.scale))
    if tried.spent() <= available { best = tried } else { too_tight = tried.scale }
  }

  best
}

// Each try takes a whole plan, and the widest scale is seldom near, so a scale at most doubles.
fn next_scale(too_tight: Int, fitting: Scale) -> Scale {
  middle = (too_tight + fitting) / 2
  if too_tight == 0 { middle } else { min(middle, 2 * too_tight) }
}

fn plan_at(survey: Survey, scale: Scale) -> Fit {
  scaled = scaling.apply(survey, scale)
  found = allocation.allocate(scaled) catch _ {
    panic("no limit is scaled below its best possible margin")
  }

  Fit { scale, scaled, found }
}
