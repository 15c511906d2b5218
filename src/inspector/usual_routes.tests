// Checks that a job has the route that its car would get if it were alone with the free equipment.
import ../site { CarId, Route, seconds_per_day }
import ./choices { has_time_to_spare }
import ./forecasts
import ./route_model { has_time, is_free, open_routes, routes_to, smallest_pour_kg }
import ./scene { Scene }
import ./stints { Stint }

// `tight_kg` is the least room that the car has had when a gate was found too coarse for it.
pub fn check(now: Scene, job: Stint, taken: [Route], tight_kg: Int?) {
  free = routes_to(now, job.car).filter(route => is_free(route, taken))
  open = open_routes(now, job.car).filter(route => is_free(route, taken))
  offers = free.filter(route => {
    gate = now.today.yard.bins[route.bin].gate
    tight_kg is not some(kg) or gate.kg_per_second * (1 + gate.close_seconds) <= kg
  })

  // Of the quickest routes, any may be offered. One that has no time gives way to the finest.
  seconds = offers
    .filter(route => has_time(now, route, job.car))
    .map(route => rough_seconds(now, route, job.car))
    .min()
  if seconds is some(least) and rough_seconds(now, job.route, job.car) <= least { return }
  quickest = offers.filter(route => {
    seconds is not some(least) or rough_seconds(now, route, job.car) <= least
  })

  if quickest.any(route => has_time(now, route, job.car) and is_instead_of(now, job, route, open)) {
    return
  }

  expect quickest.is_empty() or quickest.any(route => not has_time(now, route, job.car))
  least_kg = open.map(route => smallest_pour_kg(now.today.yard, route)).min() else return
  expect open.has(job.route) and open.any(route => {
    smallest_pour_kg(now.today.yard, route) == least_kg
      and forecasts.rank(now, job.route, job.car) <= forecasts.rank(now, route, job.car)
  })
}

// Whether the deadline takes the car off the offered route, and the job's is the best there is.
fn is_instead_of(now: Scene, job: Stint, offered: Route, open: [Route]) -> Bool {
  best = open.min_by(route => forecasts.rank(now, route, job.car)) else return false
  is_kept = has_time_to_spare(now, offered, job)
    and (open.has(offered) or has_time_to_spare(now, best, job))
  not is_kept
    and open.has(job.route)
    and forecasts.rank(now, job.route, job.car) == forecasts.rank(now, best, job.car)
}

// The sum by which routes are offered: each step of the job, one after another.
fn rough_seconds(now: Scene, route: Route, id: CarId) -> Int {
  yard = now.today.yard
  car = yard.cars[id]
  missing_kg = car.target_kg - now.cars_kg[Int(id)]
  var seconds = min(missing_kg.ceil_div(yard.bins[route.bin].gate.kg_per_second), seconds_per_day)
  for belt in route.conveyors {
    conveyor = yard.conveyors[belt]
    seconds += conveyor.start_seconds + conveyor.transit_seconds
    if now.needs_flush(belt, car.crop) { seconds += conveyor.flush_seconds }
  }

  seconds + now.seconds_to_bring(id, route.spout)
}
