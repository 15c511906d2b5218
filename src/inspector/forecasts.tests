// What a route would give a car by the rated figures, counted a second at a time.
import ../readings { Reading }
import ../site { Car, CarId, Route, Site }
import ./route_model {
  kg_kept_from_pour, residue_kg, seconds_to_deliver, smallest_pour_kg, transit_seconds,
}
import ./scene { Scene }

// What a car would hold, up to the weight that makes it full, and the second at which it would.
pub data Forecast { kg: Int, second: Int }

// A route that's opened, as the car sees it. `owed_kg` is what its conveyors will keep first.
pub data Stream { car: Car, car_kg: Int, owed_kg: Int, lands_from: Int }

pub fn forecast(yard: Site, route: Route, stream: Stream, deadline: Int) -> Forecast {
  car = stream.car
  room_kg = car.limit_kg - residue_kg(yard, route)
  most_kg = max(min(car.target_kg - car.tolerance_kg, room_kg), stream.car_kg)
  var flowed_kg = 0
  for second in stream.lands_from..=deadline {
    if stream.car_kg + max(flowed_kg - stream.owed_kg, 0) >= most_kg {
      return Forecast { kg: most_kg, second }
    }

    if second < deadline { flowed_kg += yard.bins[route.bin].gate.kg_per_second }
  }

  Forecast { kg: stream.car_kg + max(flowed_kg - stream.owed_kg, 0), second: deadline }
}

// For a job that's handed out now, and has time.
pub fn of_new_job(now: Scene, route: Route, car: CarId) -> Forecast {
  yard = now.today.yard
  smallest_pour_seconds = 1 + yard.bins[route.bin].gate.close_seconds
  stream = Stream {
    car: yard.cars[car],
    car_kg: now.cars_kg[Int(car)],
    owed_kg: kg_kept_from_pour(now, route, yard.cars[car].crop),
    lands_from: now.second + seconds_to_deliver(now, route, car) - smallest_pour_seconds,
  }

  forecast(yard, route, stream, now.today.deadline)
}

// For a job whose gate has been opened. Once it's closed, it opens again when the belts are empty.
pub fn of_pour(now: Scene, route: Route, car: CarId, seen: Reading) -> Forecast {
  yard = now.today.yard
  deadline = now.today.deadline
  var lands_from = now.second + transit_seconds(yard, route.conveyors)
  var owed_kg = residue_kg(yard, route) - seen.belts.sum(belt => belt.held_kg)
  if seen.gate is not :open {
    lands_from += seconds_to_empty(yard, route, seen)
    owed_kg -= run_on_kg(yard, route, seen)
    if lands_from + 1 + yard.bins[route.bin].gate.close_seconds > deadline { lands_from = deadline }
  }

  forecast(
    yard,
    route,
    Stream { car: yard.cars[car], car_kg: seen.car_kg, owed_kg, lands_from },
    deadline,
  )
}

// How things would stand for the car, if its job stopped in the next second and ran its belts
// empty.
pub fn once_stopped(take now: Scene, route: Route, car: CarId, seen: Reading?) -> Scene {
  // Even a job that stops in its first second has sent for the car.
  now.arrivals[car] = now.second + 1 + now.seconds_to_bring(car, route.spout)
  if now.cars_at.find(car) is some(from) { now.cars_at[from] = none }
  now.cars_at[Int(route.spout)] = car
  now.second += 1
  reading = seen else return now
  yard = copy now.today.yard
  now.second += seconds_to_empty(yard, route, reading)
  if reading.aim is :car {
    coming_kg = run_on_kg(yard, route, reading) + reading.belts.sum(belt => belt.held_kg)
    now.cars_kg[Int(car)] += max(coming_kg - residue_kg(yard, route), 0)
  }

  // Each conveyor keeps what it can, and the rest soils the next one.
  var spilled_kg = run_on_kg(yard, route, reading), crops = Set.of([yard.bins[route.bin].crop])
  for id in route.conveyors {
    if spilled_kg > 0 { now.crops_on[Int(id)].add_all(crops) }
    crops = now.crops_on[Int(id)]
    now.held_kg[Int(id)] += spilled_kg
    spilled_kg = max(now.held_kg[Int(id)] - yard.conveyors[id].residue_kg, 0)
    now.held_kg[Int(id)] -= spilled_kg
  }

  now
}

fn run_on_kg(yard: Site, route: Route, seen: Reading) -> Int {
  gate = yard.bins[route.bin].gate
  gate.kg_per_second * match seen.gate {
    :open => 1 + gate.close_seconds
    :closing => gate.close_seconds
    :shut => 0
  }
}

// The longest ride that any grain may still have. Another crop's may be swept out at any second.
fn seconds_to_empty(yard: Site, route: Route, seen: Reading) -> Int {
  bin = yard.bins[route.bin]
  var rides: List<Int> = [0]
  if seen.gate is not :shut {
    rides.push(bin.gate.close_seconds + transit_seconds(yard, route.conveyors))
  }

  for at, belt in seen.belts {
    if belt.is_carrying { rides.push(transit_seconds(yard, route.conveyors[at..])) }
    if belt.held_kg > 0 and belt.soil != :only(bin.crop) {
      rides.push(transit_seconds(yard, route.conveyors[at + 1..]))
    }
  }

  rides.max() else 0
}

// Lower is better: the heavier car, then the sooner, then the finer pour.
pub fn rank(now: Scene, route: Route, car: CarId) -> (Int, Int, Int) {
  Forecast { kg, second } = of_new_job(now, route, car)
  (-kg, second, smallest_pour_kg(now.today.yard, route))
}
