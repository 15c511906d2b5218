// The cars that have been taken off a slow route, and the faster routes that are kept for them.
import ./planner { Job }
import ./site { CarId, Route, Site }

pub type Moves {
  moved: Set<CarId> = Set(),
  // The new jobs whose cars are still in their old ones.
  pub readonly waiting: List<Job> = [],
}
  // A move is never forgotten.
  claim every method {
    every car in old @moved { @moved.has(car) }
  }
  claim every job in @waiting { @moved.has(job.car) }

pub fn Moves.new() -> Moves { Moves {} }

pub fn Moves.has_moved(self, car: CarId) -> Bool { @moved.has(car) }
pub fn Moves.is_moving(self, car: CarId) -> Bool { @waiting.any(job => job.car == car) }

pub fn Moves.add(edit self, site: Site, from: Job, to: Route) {
  // No car is moved twice, or to a gate that's rated less than twice as fast.
  proved require not @has_moved(from.car)
  proved require site.bins[to.bin].gate.kg_per_second
    >= 2 * site.bins[from.route.bin].gate.kg_per_second

  @moved.add(from.car)
  @waiting.push(Job { car: from.car, route: to })
}

// Takes out the new jobs whose cars are no longer in a running one.
pub fn Moves.take_ready(edit self, running: [Job]) -> List<Job> {
  claim every job in result {
    (old @waiting).has(job)
      and not @waiting.has(job)
      and every other in running { other.car != job.car }
  }

  ready = @waiting.filter(job => not running.any(other => other.car == job.car))
  @waiting.retain(job => not ready.has(job))
  ready
}
