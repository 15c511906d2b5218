// When a gate may open.
import ./planner { Job }
import ./readings { Reading }
import ./site { CropId }

// Whether the whole way from the gate to the car is confirmed to be ready for this crop.
pub fn is_ready(job: Job, crop: CropId, reading: Reading) -> Bool {
  reading.belts.size == job.route.conveyors.size
    and reading.belts.all(belt => belt.is_running and not belt.is_carrying)
    and reading.belts.all(belt => belt.soil.is_clean_for(crop))
    and reading.car == job.car
    and reading.aim is :car
}
