// Takes cars off slow routes, once a hand-out has shown what would otherwise stand idle.
import ./best_route { Errand }
import ./lead_time { Outset }
import ./moves { Moves }
import ./planner { Job, Piece }
import ./progress { Progress }
import ./site { CarId, Route }
import ./situation { Situation }

// Returns the moves so far, with one added for each car that would gain by it. The car on the
// slowest gate goes first, and then the earlier in the train. `progress` is by spout.
pub fn move_cars(now: Situation, progress: [Progress?], take moves: Moves) -> Moves {
  claim every car: CarId {
    if (old moves).has_moved(car) { result.has_moved(car) }
  }

  var unavailable = now.unavailable(), idle_spout_count = now.idle_spout_count()
  for job in now.running.sorted_by(job => (kg_per_second(now, job.route), Int(job.car))) {
    invariant every car: CarId {
      if (old moves).has_moved(car) { moves.has_moved(car) }
    }

    if moves.has_moved(job.car) { continue }
    so_far = progress[Int(job.route.spout)] else continue
    is_loose = not now.tracks.is_coupled(job.car)
    route = if is_loose {
      if idle_spout_count == 0 { continue }
      find(now, job, so_far, unavailable) else continue
    } else {
      // It stays at its spout, and may keep any of its conveyors.
      find(now, job, so_far, unavailable.difference(Set.of(job.pieces()))) else continue
    }

    if is_loose { idle_spout_count -= 1 }
    unavailable.extend(Job { car: job.car, route }.pieces())
    moves.add(now.site, job, route)
  }

  moves
}

fn kg_per_second(now: Situation, route: Route) -> Int {
  now.site.bins[route.bin].gate.kg_per_second
}

// The best free route whose gate is twice as fast, if the car would gain by being moved to it.
fn find(now: Situation, job: Job, progress: Progress, unavailable: Set<Piece>) -> Route? {
  claim if result is some(route) {
    now.site.bins[route.bin].gate.kg_per_second
      >= 2 * now.site.bins[job.route.bin].gate.kg_per_second
  }

  car = now.site.cars[job.car]
  stop = progress.if_stopped(now.site, now.ledger.loaded_kg(job.car))
  if car.is_full(stop.car_kg) { return none }

  var soils = copy now.soils, held_kg = copy now.ledger.held_kg
  progress.leave_belts(now.site, edit soils, edit held_kg)
  later = Situation { ..now, seconds_left: now.seconds_left - stop.seconds }
  outset = Outset {
    ..later.outset(job.car),
    soils,
    held_kg,
    least_kg_per_second: 2 * kg_per_second(now, job.route),
  }

  best = try Errand { outset, car_kg: stop.car_kg }.best_route(unavailable)
  if best.score.outlook.gains_on(progress.if_left(now.site, now.seconds_left), car) {
    best.route
  } else {
    none
  }
}
