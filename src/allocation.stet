// From a survey to its plan: refuse what can't be met, solve, round and repair.
import ./draft
import ./precision
import ./relaxation
import ./rounding
import ./survey { Sample, Survey, Target }

pub data Allocation { plan: List<Sample>, lower_bound: F64 }

// The targets that even the largest allowed sample misses.
pub data Unreachable { targets: List<Target> }

pub fn allocate(survey: Survey) -> Allocation {
  largest = survey.largest_plan()
  if not precision.meets_all(survey, largest) {
    fail Unreachable {
      targets: survey.targets.filter(target => not precision.meets(survey, target, largest)),
    }
  }

  ideal = relaxation.solve(survey)
  rounded =
    List.filled_by(survey.regions.size, at => rounding.round(survey.regions[at], ideal.samples[at]))
  Allocation { plan: draft.repair(survey, rounded), lower_bound: ideal.lower_bound }
}
