// When to close a gate.
//
// Two tests run side by side. One aims for the car's target, with a forecast that's learned and may
// be wrong. The other guards the car's limit, and trusts only the scales and the gate's rating.
import ./readings { Reading }
import ./site { Car, GateRating }

// The most that can come through a gate that's open for one more second and is then closed.
pub fn worst_case_kg(gate: GateRating) -> Int { gate.kg_per_second * (1 + gate.close_seconds) }

// What would be left of the car's limit if everything on the belts landed in it.
pub fn room_kg(car: Car, reading: Reading) -> Int {
  car.limit_kg - reading.car_kg - reading.on_belts_kg()
}

// The car stays within its limit even if it gets all that's on the belts, another second at the
// gate's full rate, and that rate for as long as the gate may take to close.
pub spec fn cannot_overfill(car: Car, gate: GateRating, reading: Reading) -> Bool {
  on_belts = reading.belts.sum(belt => belt.held_kg)
  run_on = gate.kg_per_second * gate.close_seconds
  reading.car_kg + on_belts + gate.kg_per_second + run_on <= car.limit_kg
}

// Whether the gate may be open for the next second.
pub fn has_room(car: Car, gate: GateRating, reading: Reading) -> Bool {
  claim result == cannot_overfill(car, gate, reading)

  worst_case_kg(gate) <= room_kg(car, reading)
}

// The last second at which a gate may be open, if all that it lets by is to land by the deadline.
pub fn last_call(deadline: Int, gate: GateRating, transit_seconds: Int) -> Int {
  deadline - transit_seconds - gate.close_seconds - 1
}

// What a route has taught about the grain that keeps coming after its gate closes. That's whatever
// is on the belts, plus `extra_kg`: what the gate lets by as it closes, less what the belts keep.
pub type Afterflow { extra_kg: Int, has_learned: Bool = false }

// The first guess is the worst case, since a light car can be topped up and a heavy one can't.
pub fn Afterflow.new(gate: GateRating) -> Afterflow {
  Afterflow { extra_kg: gate.kg_per_second * gate.close_seconds }
}

// How much more the car is expected to get if the gate is closed now.
pub fn Afterflow.forecast_kg(self, reading: Reading) -> Int { reading.on_belts_kg() + @extra_kg }

// The first pour replaces the guess, and each later one moves the figure a quarter of the way.
pub fn Afterflow.learn(edit self, at_close: Reading, settled: Reading) {
  seen_kg = settled.car_kg - at_close.car_kg - at_close.on_belts_kg()
  @extra_kg = if @has_learned { (3 * @extra_kg + seen_kg) / 4 } else { seen_kg }
  @has_learned = true
}

// Whether closing now would land nearer the target than closing after another second's flow.
pub fn Afterflow.reaches_target(self, car: Car, reading: Reading, flow_kg: Int) -> Bool {
  reading.car_kg + @forecast_kg(reading) + flow_kg / 2 >= car.target_kg
}
