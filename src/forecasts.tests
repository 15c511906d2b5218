// What a route would give a car by the rated figures, counted a second at a time. Like the
// inspector, this calls none of the controller's rules.
import ./reasons { Evening }
import ./site { Car, CarId, Route, Site }

// What a car would hold, up to the weight that makes it full, and the second at which it would.
pub data Forecast { kg: Int, second: Int }

// A route that's opened, as the car sees it. `owed_kg` is what its conveyors will keep first.
pub data Stream { car: Car, car_kg: Int, owed_kg: Int, lands_from: Int }

pub fn forecast(yard: Site, route: Route, stream: Stream, deadline: Int) -> Forecast {
  car = stream.car
  residue_kg = route.conveyors.sum(id => Int(yard.conveyors[id].residue_kg))
  most_kg = max(min(car.target_kg - car.tolerance_kg, car.limit_kg - residue_kg), stream.car_kg)
  var flowed_kg = 0
  for second in stream.lands_from..=deadline {
    if stream.car_kg + max(flowed_kg - stream.owed_kg, 0) >= most_kg {
      return Forecast { kg: most_kg, second }
    }

    if second < deadline { flowed_kg += yard.bins[route.bin].gate.kg_per_second }
  }

  Forecast { kg: stream.car_kg + max(flowed_kg - stream.owed_kg, 0), second: deadline }
}

// For a job that's handed out now, and has time.
pub fn of_new_job(now: Evening, route: Route, car: CarId) -> Forecast {
  yard = now.today.yard
  smallest_pour_seconds = 1 + yard.bins[route.bin].gate.close_seconds
  stream = Stream {
    car: yard.cars[car],
    car_kg: now.cars_kg[Int(car)],
    owed_kg: now.kg_kept_from_pour(route, yard.cars[car].crop),
    lands_from: now.second + now.seconds_to_deliver(route, car) - smallest_pour_seconds,
  }

  forecast(yard, route, stream, now.today.deadline)
}

// Lower is better: the heavier car, then the sooner, then the finer pour.
pub fn rank(now: Evening, route: Route, car: CarId) -> (Int, Int, Int) {
  Forecast { kg, second } = of_new_job(now, route, car)
  (-kg, second, now.smallest_pour_kg(route))
}

// The working routes that this car has room and time for.
pub fn open_routes(now: Evening, car: CarId) -> List<Route> {
  Car { crop, limit_kg, .. } = now.today.yard.cars[car]
  now.working_routes(crop).filter(route => {
    now.cars_kg[Int(car)] + now.smallest_pour_kg(route) <= limit_kg
      and now.second + now.seconds_to_deliver(route, car) <= now.today.deadline
  })
}
