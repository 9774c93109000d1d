// Surveys for the other modules' tests.
import ./survey { Expectation, Indicator, Region, Sample, Survey, Target }

pub fn sample(villages: Int, per_village: Int) -> Sample { Sample { villages, per_village } }

pub fn region(villages: Int, households: Int) -> Region {
  Region {
    name: "Teso",
    villages,
    households,
    village_cost: 300,
    household_cost: 20,
    nonresponse: 0,
  }
}

// A survey of one indicator, which is expected to be the same in every region.
pub fn survey_of(regions: [Region], rate: F64, icc: F64, targets: [Target] = []) -> Survey {
  by_region = List.filled(regions.size, Expectation { rate, icc })
  Survey { regions, indicators: [Indicator { name: "nets", by_region }], targets, z_score: 1.96 }
}
