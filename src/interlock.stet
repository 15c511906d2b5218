// When a gate may open.
import ./planner { Job }
import ./readings { Reading }

// Whether the whole way from the gate to the car is confirmed to be ready for grain.
pub fn is_ready(job: Job, reading: Reading) -> Bool {
  reading.belts.size == job.route.conveyors.size
    and reading.belts.all(belt => belt.is_running and not belt.is_carrying)
    and reading.car == job.car
    and reading.aim is :car
}
