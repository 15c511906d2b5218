// When a spout may be turned to its car, and when a gate may open.
import ./planner { Job }
import ./readings { Reading }
import ./site { CropId }

// Whether the whole way from the gate to the car is confirmed to be ready for this crop.
pub fn is_ready(job: Job, crop: CropId, reading: Reading) -> Bool {
  claim result == is_confirmed(job, crop, reading)

  reading.belts.size == job.route.conveyors.size
    and reading.belts.all(belt => belt.is_running and not belt.is_carrying)
    and reading.belts.all(belt => belt.soil.is_clean_for(crop))
    and reading.car == job.car
    and reading.aim is :car
}

// The same rule, spelled out for claims with none of the code's helpers.
pub spec fn is_confirmed(job: Job, crop: CropId, reading: Reading) -> Bool {
  reading.car == job.car
    and reading.aim is :car
    and reading.belts.size == job.route.conveyors.size
    and every belt in reading.belts {
      belt.is_running and not belt.is_carrying and match belt.soil {
        :clean => true
        :only(other) => other == crop
        :mixed => false
      }
    }
}

// Whether nothing but this crop could come off the route's conveyors.
pub fn is_swept(crop: CropId, reading: Reading) -> Bool {
  claim result == holds_only(crop, reading)

  reading.belts.all(belt => belt.soil.is_clean_for(crop))
}

pub spec fn holds_only(crop: CropId, reading: Reading) -> Bool {
  every belt in reading.belts { belt.soil == :clean or belt.soil == :only(crop) }
}
