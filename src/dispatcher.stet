// Hands out jobs, and remembers what came of them. This is the state that the crews share.
import ./cutoff { Afterflow }
import ./faster_route
import ./ledger { Ledger }
import ./moves { Moves }
import ./planner { Job, Piece }
import ./progress { Progress }
import ./readings { Reading }
import ./schedule
import ./shortfall { Shortfall }
import ./site { CarId, ConveyorId, Route, Site, Soil, SpoutId }
import ./situation { Situation }
import ./tracks { Tracks }

pub shared port Dispatch = Dispatcher {
  hand_out_jobs,
  call_off,
  is_called_off,
  is_idle,
  job_for,
  passed_at,
  afterflow_on,
  report,
  is_moving,
  wind_down,
  finish,
  snapshot,
}

// Why a job ended.
pub type Outcome = full | bin_dry | no_room | out_of_time | called_off | moving | broken(ConveyorId)

pub type Dispatcher {
  site: Site,
  pub readonly ledger: Ledger,
  jobs: List<Job> = [],
  moves: Moves = Moves.new(),
  tracks: Tracks,
  // By spout, the short cars that its latest job left behind.
  passed: List<List<CarId>>,
  // By spout. There's none for a job that's winding down, or that a car was moved to.
  progress: List<Progress?>,
  afterflows: Map<Route, Afterflow> = Map(),
  soils: List<Soil>,  // by conveyor
  // The dry bins and failed conveyors, from the second that they're found.
  faults: Set<Piece> = Set(),
  // The least room that has been seen in each car that some gate was too coarse to finish.
  tight_room_kg: Map<CarId, Int> = Map(),
  // Whether anything has changed since the last plan.
  has_news: Bool = true,
  was_called_off: Bool = false,
}
  // Jobs that run at the same time share nothing.
  claim every i in 0..@jobs.size {
    every j in 0..@jobs.size { i == j or share_nothing(@jobs[i], @jobs[j]) }
  }
  // A coupled car only has a job at its own spout, and only until a later car is sent for.
  claim every job in @jobs { @tracks.may_load(@site, job.car, job.route.spout) }
  claim every method { @tracks.is_no_further_back_than(old @tracks) }
  // A car that has been moved stays on record.
  claim every method {
    every car: CarId {
      if (old @moves).has_moved(car) { @moves.has_moved(car) }
    }
  }

spec fn share_nothing(a: Job, b: Job) -> Bool {
  a.car != b.car
    and a.route.bin != b.route.bin
    and a.route.spout != b.route.spout
    and every mine in a.route.conveyors {
      every theirs in b.route.conveyors { mine != theirs }
    }
}

fn are_apart(a: Job, b: Job) -> Bool {
  claim result == share_nothing(a, b)

  a.car != b.car
    and a.route.bin != b.route.bin
    and a.route.spout != b.route.spout
    and not a.route.conveyors.any(conveyor => b.route.conveyors.has(conveyor))
}

pub fn Dispatcher.new(site: Site) -> Dispatcher {
  Dispatcher {
    site,
    ledger: Ledger.new(site),
    tracks: Tracks.new(site),
    passed: site.spouts.map(_ => List<CarId>()),
    progress: site.spouts.map(_ => none),
    soils: site.conveyors.map(conveyor => conveyor.soil),
  }
}

pub fn Dispatcher.snapshot(self) -> Dispatcher { self }
pub fn Dispatcher.is_idle(self) -> Bool { @jobs.is_empty() }

// Ends the day early. The crews shut their routes down, and get no more jobs.
pub fn Dispatcher.call_off(edit self) { @was_called_off = true }
pub fn Dispatcher.is_called_off(self) -> Bool { @was_called_off }

pub fn Dispatcher.job_for(self, spout: SpoutId) -> Job? {
  @jobs.first_where(job => job.route.spout == spout)
}

pub fn Dispatcher.passed_at(self, spout: SpoutId) -> List<CarId> { @passed[Int(spout)] }

pub fn Dispatcher.afterflow_on(self, route: Route) -> Afterflow {
  @afterflows.get(route) else Afterflow.new(@site.bins[route.bin].gate)
}

pub fn Dispatcher.report(edit self, spout: SpoutId, take latest: Reading) {
  if edit @progress[Int(spout)] is some(progress) { progress.update(latest) }
}

// Whether this car's job has to stop, for a faster one.
pub fn Dispatcher.is_moving(self, car: CarId) -> Bool { @moves.is_moving(car) }

// The job is over but for running its belts empty, so there's no need to stop it. A fault is
// recorded now and not as the job ends, so that no string waits for that equipment meanwhile.
pub fn Dispatcher.wind_down(edit self, job: Job, outcome: Outcome) {
  @progress[Int(job.route.spout)] = none
  match outcome {
    :bin_dry => @faults.add(:bin(job.route.bin))
    :broken(conveyor) => @faults.add(:conveyor(conveyor))
    :full | :no_room | :out_of_time | :called_off | :moving => {}
  }
}

// Starts as many jobs as fit beside those that are running, and have time to land some grain.
// What's left may take a car off a slow route.
pub fn Dispatcher.hand_out_jobs(edit self, seconds_left: Int) {
  if @was_called_off or not replace(edit @has_news, false) { return }
  for job in @moves.take_ready(@jobs) {
    // The old job's last second may have left more to flush than was forecast.
    if @situation(seconds_left).has_time(job) { @assign(job, seconds_left) }
  }

  for job in schedule.new_jobs(@situation(seconds_left)) {
    outlook = @situation(seconds_left).errand(job.car).score(job.route).outlook
    @progress[Int(job.route.spout)] = Progress.new(job, outlook)
    @assign(job, seconds_left)
  }

  @moves = faster_route.move_cars(@situation(seconds_left), @progress, copy @moves)
}

fn Dispatcher.situation(self, seconds_left: Int) -> Situation {
  Situation {
    site: @site,
    ledger: @ledger,
    tracks: @tracks,
    soils: @soils,
    faults: @faults,
    tight_room_kg: @tight_room_kg,
    running: @jobs,
    reserved: @moves.waiting,
    seconds_left,
  }
}

fn Dispatcher.assign(edit self, job: Job, seconds_left: Int) {
  if not @jobs.all(other => are_apart(job, other)) { panic("the planner shared out a piece twice") }
  left_behind = @tracks.send_for(@site, job.car, job.route.spout, seconds_left)
  @passed[Int(job.route.spout)] =
    left_behind.filter(car => not @situation(seconds_left).is_full(car))
  @jobs.push(job)
}

// Takes back a job's equipment, once it has wound down and its conveyors are stopped.
pub fn Dispatcher.finish(
  edit self,
  job: Job,
  outcome: Outcome,
  last: Reading,
  afterflow: Afterflow,
) {
  @ledger.record(job, last)
  @afterflows[job.route] = afterflow
  for at, conveyor in job.route.conveyors { @soils[Int(conveyor)] = last.belts[at].soil }
  if outcome is :no_room {
    room_kg = cutoff.room_kg(@site.cars[job.car], last)
    edit least_kg = @tight_room_kg.get_or_insert(job.car, room_kg)
    least_kg = min(least_kg, room_kg)
  }

  @jobs.retain(other => other != job)
  @has_news = true
}

// Says why a car isn't full at the end of the day, or returns none if it is.
pub fn Dispatcher.shortfall(self, id: CarId) -> Shortfall? {
  claim (result is none)
    == (@ledger.loads[Int(id)].values().sum() + @site.cars[id].tolerance_kg
      >= @site.cars[id].target_kg)

  if @site.cars[id].is_full(@ledger.loaded_kg(id)) { return none }
  shortfall.explain(@situation(seconds_left: 0), id, @was_called_off)
}
