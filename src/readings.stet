// What the scales and sensors along a route show. This is all that a crew can see of the plant.
import ./site { CarId, Soil }

pub type GateState = shut | open | closing

// Where a spout sends its grain.
pub type Aim = flush_bin | car

pub data BeltReading {
  is_running: Bool,   // Its speed sensor confirms that it's up to speed.
  is_carrying: Bool,  // Grain is riding on it.
  held_kg: Int,       // The grain that's riding on it, and its residue.
  soil: Soil,
}

pub data Reading {
  second: Int,
  gate: GateState,
  drawn_kg: Int,  // All that has come through the gate today.
  belts: List<BeltReading>,
  aim: Aim,
  car: CarId?,      // The car that's standing under the spout.
  car_kg: Int,      // The grain in that car, or 0 if there's none.
  flushed_kg: Int,  // All that the spout has sent to its flush bin today.
}

pub fn Reading.on_belts_kg(self) -> Int { @belts.sum(belt => belt.held_kg) }

// Whether no more grain is on its way.
pub fn Reading.is_settled(self) -> Bool {
  @gate is :shut and not @belts.any(belt => belt.is_carrying)
}
