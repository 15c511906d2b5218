// Decides which cars get jobs at a hand-out, and by which routes. `Pool.jobs` has the steps by
// which a car gets its route, in their order.
import ./last_resort { Finest }
import ./line
import ./planner { Job, Piece, Want }
import ./site { BinId, CarId, ConveyorId, CropId }
import ./situation { Situation }
import ./whereabouts { Whereabouts }

// The jobs to start now. They share nothing with each other, or with those that are running.
pub fn new_jobs(now: Situation) -> List<Job> {
  cars = line.cars(now)
  wants = line.wants(now, cars)
  pool = Pool { now, cars, wants, unavailable: now.unavailable() }
  jobs = pool.jobs()

  // The planner counts on routes before it knows if they have time, so a conveyor that no car has
  // time for can mislead it. A plan without those settles how many routes the loose cars get. It
  // does so even if the first has more by chance, which one more such conveyor could undo.
  too_slow = pool.conveyors_with_no_time()
  if too_slow.is_empty() { return jobs }
  without = Pool { ..pool, unavailable: pool.unavailable.union(too_slow) }.jobs()
  is_as_full = now.loose_count(jobs) == now.loose_count(without) and jobs.size >= without.size
  if is_as_full { jobs } else { without }
}

// The cars and the equipment that a plan is made from.
data Pool {
  now: Situation,
  cars: [CarId],            // All that are in line.
  wants: [Want],            // Those of them that the planner weighs.
  unavailable: Set<Piece>,  // What the plan has to leave out.
}

fn Pool.jobs(self) -> List<Job> {
  // 1. The planner runs as many routes at once as it can. It may give up speed for that, and all
  // that it asks of the deadline is time to land some grain.
  var jobs =
    planner.most_at_once(@now.site, @now.soils, @wants, @unavailable, job => @now.has_time(job))

  // 2. A car that it passed over gets the finest route that has time.
  while @last_resort_job(jobs) is some(job) { jobs.push(job) }

  // 3. If the deadline calls for another route for some car, that may have been planned for a later
  // one. So the cars choose afresh, one at a time, as long as no fewer routes then run.
  if jobs.any(job => @for_deadline(job, @unavailable) != job) {
    in_turn = @jobs_chosen_in_turn()
    if in_turn.size >= jobs.size { jobs = in_turn }
  }

  // 4. Each car takes its usual route, of those that the other jobs leave free. What one gives up
  // may be all that an idle spout was waiting for.
  planned = copy jobs
  loop {
    @take_usual_routes(edit jobs)
    if jobs == planned { return jobs }
    jobs.push(@last_resort_job(jobs) else return jobs)
  }
}

// One more job beside the planned ones, for a part-loaded car if one has room.
fn Pool.last_resort_job(self, planned: [Job]) -> Job? {
  if planned.size == @now.idle_spout_count() { return none }
  unavailable = @unavailable_beside(planned)
  cars = @cars.filter(id => not unavailable.has(:car(id)))

  // Most cars can share one search.
  var searches = Map<(CropId, List<BinId>?, Whereabouts), Finest?>()
  for id in cars.sorted_by(id => @now.ledger.loaded_kg(id) == 0) {
    outset = @now.outset(id)
    key = (outset.car.crop, outset.car.from_bins, outset.whereabouts)
    found = searches.get_or_insert_by(key, () => {
      last_resort.finest_route_in_time(outset, unavailable)
    })

    if found is some(finest) and @now.has_room(id, finest) {
      return Job { car: id, route: finest.route }
    }
  }

  none
}

// Steps 1 and 2 again, but a car at a time, and each takes the route that the deadline calls for
// before the next has its turn.
fn Pool.jobs_chosen_in_turn(self) -> List<Job> {
  var jobs = planner.one_at_a_time(
    @now.site,
    @now.soils,
    @wants,
    copy @unavailable,
    job => @now.has_time(job),
    (job, unavailable) => @for_deadline(job, unavailable),
  )

  while @last_resort_job(jobs) is some(job) {
    jobs.push(@for_deadline(job, @unavailable_beside(jobs)))
  }

  jobs
}

fn Pool.for_deadline(self, job: Job, unavailable: Set<Piece>) -> Job {
  Job { car: job.car, route: @now.errand(job.car).route_for_deadline(job.route, unavailable) }
}

// What one car gives up may suit another, so this goes round until it brings nothing new. A route
// can be better by the planner's sum and worse by the forecast, so just waiting for no change might
// not end.
fn Pool.take_usual_routes(self, edit jobs: List<Job>) {
  var seen = Set<List<Job>>()
  while seen.add(jobs) {
    for at, job in copy jobs {
      unavailable = @unavailable_beside(jobs.filter(other => other.car != job.car))
      quickest = planner.quickest_route(@now.site, @now.soils, @now.want(job.car), job, unavailable)
      jobs[at].route = @now.errand(job.car).usual_route(job.route, quickest, unavailable)
    }
  }
}

fn Pool.unavailable_beside(self, planned: [Job]) -> Set<Piece> {
  var pieces = copy @unavailable
  for job in planned { pieces.extend(job.pieces()) }
  pieces
}

// The free conveyors that no car in line has time to start, flush and cross.
fn Pool.conveyors_with_no_time(self) -> Set<Piece> {
  var ids = List.filled_by(@now.site.conveyors.size, at => ConveyorId(at))
  ids.retain(id => not @unavailable.has(:conveyor(id)))

  // Most cars have just as much time as an earlier one.
  var seen = Set<(CropId, Whereabouts)>()
  for car in @cars {
    if ids.is_empty() { break }
    outset = @now.outset(car)
    if seen.add((outset.car.crop, outset.whereabouts)) {
      ids.retain(id => not outset.has_time_to_cross(id))
    }
  }

  Set.of(ids.map(id => Piece.conveyor(id)))
}
