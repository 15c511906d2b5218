// What a car would hold at the deadline, if its gate and its conveyors did just as they're rated
// to.
import ./site { Car }

pub data Outlook {
  kg: Int,             // Whatever is over the weight that makes the car full isn't counted.
  spare_seconds: Int,  // How long before the deadline it would hold that.
}

// A route's flow, as its car sees it.
pub data Flow {
  kg_per_second: Int,
  seconds: Int,     // For how long before the deadline it could be landing.
  kept_kg: Int,     // What the conveyors will keep of it.
  residue_kg: Int,  // All that they can keep, which counts against the car's limit.
}

pub fn Outlook.new(car: Car, car_kg: Int, flow: Flow) -> Outlook {
  goal_kg = min(car.target_kg - car.tolerance_kg, car.limit_kg - flow.residue_kg)
  if car_kg >= goal_kg { return Outlook { kg: car_kg, spare_seconds: flow.seconds } }
  needed_seconds = (goal_kg - car_kg + flow.kept_kg).ceil_div(flow.kg_per_second)
  if needed_seconds <= flow.seconds {
    return Outlook { kg: goal_kg, spare_seconds: flow.seconds - needed_seconds }
  }

  Outlook {
    kg: car_kg + max(flow.kg_per_second * flow.seconds - flow.kept_kg, 0),
    spare_seconds: 0,
  }
}

// Whether it's the deadline that stops the car from getting more.
pub fn Outlook.is_cut_short(self) -> Bool { @spare_seconds == 0 }

// Whether the car would hold more, or would be full either way, but sooner.
pub fn Outlook.gains_on(self, other: Outlook, car: Car) -> Bool {
  if car.is_full(@kg) and car.is_full(other.kg) {
    @spare_seconds > other.spare_seconds
  } else {
    @kg > other.kg
  }
}
