// The terms for the simulator's claims about one route, and the lemmas behind them.
part of simulator

// Nothing can get onto the route but from its own gate, or into the car but from its own spout.
pub spec fn Simulator.is_sealed(self, route: Route, car: CarId) -> Bool {
  gates_keep_off(route, @gates, @gate_outlets)
    and belts_keep_off(route, @belts, @belt_outlets)
    and is_only_under(route.spout, car, @bays, @cars_kg)
}

// The same test as code, so that the inspector can check that real days meet the claims' condition.
pub fn Simulator.check_sealed(self, route: Route, car: CarId) -> Bool {
  claim if result { @is_sealed(route, car) }

  pieces = route.conveyors.map(id => Inlet.conveyor(id)) + [:spout(route.spout)]
  for at, outlet in @gate_outlets {
    is_outside = at != Int(route.bin) and @gates[at].state() is not :shut
    if is_outside and outlet is some(onto) and pieces.has(onto) { return false }
  }

  for at, outlet in @belt_outlets {
    is_outside = not route.conveyors.has(ConveyorId(at)) and not @belts[at].is_stopped()
    if is_outside and outlet is some(onto) and pieces.has(onto) { return false }
  }

  for at, bay in @bays {
    if at != Int(route.spout) and bay.car == car { return false }
  }

  0 <= Int(route.bin) < @gates.size
    and 0 <= Int(car) < @cars_kg.size
    and route.conveyors.all(id => route.conveyors.count(other => other == id) == 1)
}

spec fn gates_keep_off(route: Route, gates: [Gate], outlets: [Inlet?]) -> Bool {
  0 <= Int(route.bin) < gates.size and outlets.size == gates.size and every at in 0..gates.size {
    at == Int(route.bin) or gates[at].state() is :shut or not leads_onto(route, outlets[at])
  }
}

spec fn belts_keep_off(route: Route, belts: [Belt], outlets: [Inlet?]) -> Bool {
  has_no_loop(route.conveyors) and outlets.size == belts.size and every at in 0..belts.size {
    is_among(at, route.conveyors) or belts[at].is_stopped() or not leads_onto(route, outlets[at])
  }
}

spec fn is_only_under(spout: SpoutId, car: CarId, bays: [Bay], cars_kg: [Int]) -> Bool {
  0 <= Int(car) < cars_kg.size
    and every at in 0..bays.size { at == Int(spout) or bays[at].car != car }
}

spec fn leads_onto(route: Route, outlet: Inlet?) -> Bool {
  match outlet {
    none => false
    some(:conveyor(id)) => is_among(Int(id), route.conveyors)
    some(:spout(id)) => id == route.spout
  }
}

spec fn is_among(at: Int, ids: [ConveyorId]) -> Bool {
  any id in ids { Int(id) == at }
}

spec fn has_no_loop(ids: [ConveyorId]) -> Bool {
  every i in 0..ids.size {
    every j in 0..i { ids[j] != ids[i] }
  }
}

// What's in the car, and on the conveyors that lead to it.
spec fn Simulator.exposure_kg(self, route: Route, car: CarId) -> Int {
  @cars_kg[Int(car)] + kg_along(route.conveyors, @belts)
}

spec fn kg_along(ids: [ConveyorId], belts: [Belt]) -> Int { ids.sum(id => kg_on(Int(id), belts)) }

spec fn kg_on(at: Int, belts: [Belt]) -> Int {
  if 0 <= at < belts.size { belts[at].held_kg() } else { 0 }
}

spec fn kg_onto(route: Route, falls: [Fall]) -> Int {
  falls.sum(fall => if leads_onto(route, fall.onto) { fall.grain.kg } else { 0 })
}

// No crop but the gate's is in the car, or on the conveyors that lead to it.
spec fn Simulator.holds_one_crop(self, route: Route, car: CarId) -> Bool {
  0 <= Int(route.bin) < @gates.size
    and 0 <= Int(car) < @car_soils.size
    and @car_soils[Int(car)].is_clean_for(@gates[Int(route.bin)].crop)
    and belts_are_of(@gates[Int(route.bin)].crop, route, @belts)
}

spec fn belts_are_of(crop: CropId, route: Route, belts: [Belt]) -> Bool {
  every at in 0..belts.size {
    not is_among(at, route.conveyors) or belts[at].soil.is_clean_for(crop)
  }
}

spec fn falls_are_of(crop: CropId, route: Route, falls: [Fall]) -> Bool {
  every fall in falls {
    not leads_onto(route, fall.onto) or fall.grain.soil.is_clean_for(crop)
  }
}

spec fn is_aimed_at(car: Int, bays: [Bay]) -> Bool {
  any bay in bays { bay.aim is :car and bay.car is some(id) and Int(id) == car }
}

// A change to one belt changes the grain along each route that it's on, and no other.
proof fn one_belt_changes(before: [Belt], now: [Belt], at: Int) {
  require 0 <= at < before.size == now.size
  require every other in 0..now.size {
    other == at or now[other].held_kg() == before[other].held_kg()
  }

  claim every route: Route {
    if has_no_loop(route.conveyors) {
      kg_along(route.conveyors, now) - kg_along(route.conveyors, before)
        == if is_among(at, route.conveyors) { now[at].held_kg() - before[at].held_kg() } else { 0 }
    }
  }
}
