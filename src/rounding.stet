// The samples of whole numbers that are worth trying in one region.
import ./relaxation { FractionalSample }
import ./survey { Region, Sample, VillageCount }

fn nearest_allowed(
  region: Region,
  min_villages: VillageCount,
  villages: F64,
  per_village: F64,
) -> Sample {
  claim region.has_room_for(result) and region.keeps_minimum(result, min_villages)

  smallest = region.smallest_sample(min_villages)
  largest = region.largest_sample()
  Sample {
    villages: villages.round().to_int_clamped(smallest.villages, largest.villages),
    per_village: per_village.round().to_int_clamped(1, largest.per_village),
  }
}

fn villages_for(region: Region, cost: F64, per_village: F64) -> F64 {
  cost / relaxation.cost(region, FractionalSample { villages: 1.0, per_village })
}

fn per_village_for(region: Region, cost: F64, villages: F64) -> F64 {
  (cost / villages - F64(region.village_cost.units)) / F64(region.household_cost.units)
}

// Households per village are rounded first, and the villages make up the difference in cost.
pub fn round(region: Region, min_villages: VillageCount, ideal: FractionalSample) -> Sample {
  claim region.has_room_for(result) and region.keeps_minimum(result, min_villages)

  per_village = ideal.per_village.round()
  nearest_allowed(
    region,
    min_villages,
    villages_for(region, relaxation.cost(region, ideal), per_village),
    per_village,
  )
}

// As many households in all, with the number in each village rounded up.
pub fn in_fewer_villages(ideal: FractionalSample) -> FractionalSample {
  per_village = ideal.per_village.ceil()
  FractionalSample { villages: ideal.villages * ideal.per_village / per_village, per_village }
}

// Samples that cost a little more or less, including those that trade villages for households.
pub fn neighbors(region: Region, min_villages: VillageCount, sample: Sample) -> List<Sample> {
  claim every neighbor in result {
    region.has_room_for(neighbor) and region.keeps_minimum(neighbor, min_villages)
  }

  here = FractionalSample { villages: F64(sample.villages), per_village: F64(sample.per_village) }
  cost = relaxation.cost(region, here)
  var found = List<Sample>()
  for per_village in counts_near(here.per_village) {
    for villages in counts_near(villages_for(region, cost, per_village)) {
      found.push_unique(nearest_allowed(region, min_villages, villages, per_village))
    }
  }

  for villages in counts_near(here.villages) {
    for per_village in counts_near(per_village_for(region, cost, villages)) {
      found.push_unique(nearest_allowed(region, min_villages, villages, per_village))
    }
  }

  found
}

// One more village, and one more household in each village, where there's room for them.
pub fn steps_up(region: Region, sample: Sample) -> List<Sample> {
  proved require region.has_room_for(sample)
  claim every larger in result { region.has_room_for(larger) and sample.is_within(larger) }

  largest = region.largest_sample()
  var found = List<Sample>()
  if sample.villages < largest.villages {
    found.push(Sample { ..sample, villages: sample.villages + 1 })
  }

  if sample.per_village < largest.per_village {
    found.push(Sample { ..sample, per_village: sample.per_village + 1 })
  }

  found
}

// A large count gets long steps too, so that a search needn't cross thousands one at a time.
// Each is twice the last, so that a cut finds an offset of at most twice what it needs.
fn counts_near(count: F64) -> List<F64> {
  var counts: List<F64> = [count, count - 1.0, count + 1.0, count - 2.0, count + 2.0], step = 8.0
  while step * 8.0 <= count {
    counts.extend([count - step, count + step])
    step *= 2.0
  }

  counts.filter(each => each >= 1.0)
}
