// Hands out jobs, and remembers what came of them. This is the state that the crews share.
import ./best_route { Errand }
import ./cutoff { Afterflow }
import ./last_resort { Finest }
import ./lead_time { Outset }
import ./ledger { Ledger }
import ./moves { Moves }
import ./planner { Job, Piece, Want }
import ./progress { Progress }
import ./readings { Reading }
import ./site { BinId, CarId, ConveyorId, CropId, Route, Site, Soil, SpoutId }
import ./whereabouts { Whereabouts }

pub shared port Dispatch = Dispatcher {
  hand_out_jobs,
  call_off,
  is_called_off,
  is_idle,
  job_for,
  afterflow_on,
  report,
  is_moving,
  wind_down,
  finish,
  snapshot,
}

// Why a job ended.
pub type Outcome = full | bin_dry | no_room | out_of_time | called_off | moving | broken(ConveyorId)

// Why a car isn't full.
pub type Shortfall = no_bin | bins_dry | no_room | no_route | out_of_time | called_off

pub type Dispatcher {
  site: Site,
  pub readonly ledger: Ledger,
  jobs: List<Job> = [],
  moves: Moves = Moves.new(),
  // By spout. There's none for a job that's winding down, or that a car was moved to.
  progress: List<Progress?>,
  afterflows: Map<Route, Afterflow> = Map(),
  cars_at: List<CarId?>,  // by spout
  soils: List<Soil>,      // by conveyor
  // The dry bins and failed conveyors.
  retired: Set<Piece> = Set(),
  // The least room that has been seen in each car that some gate was too coarse to finish.
  tight_room_kg: Map<CarId, Int> = Map(),
  // Whether anything has changed since the last plan.
  has_news: Bool = true,
  was_called_off: Bool = false,
}
  // Jobs that run at the same time share nothing.
  claim every i in 0..@jobs.size {
    every j in 0..@jobs.size { i == j or share_nothing(@jobs[i], @jobs[j]) }
  }
  // A car that has been moved stays on record.
  claim every method {
    every car: CarId {
      if (old @moves).has_moved(car) { @moves.has_moved(car) }
    }
  }

spec fn share_nothing(a: Job, b: Job) -> Bool {
  a.car != b.car
    and a.route.bin != b.route.bin
    and a.route.spout != b.route.spout
    and every mine in a.route.conveyors {
      every theirs in b.route.conveyors { mine != theirs }
    }
}

fn are_apart(a: Job, b: Job) -> Bool {
  claim result == share_nothing(a, b)

  a.car != b.car
    and a.route.bin != b.route.bin
    and a.route.spout != b.route.spout
    and not a.route.conveyors.any(conveyor => b.route.conveyors.has(conveyor))
}

pub fn Dispatcher.new(site: Site) -> Dispatcher {
  Dispatcher {
    site,
    ledger: Ledger.new(site),
    progress: site.spouts.map(_ => none),
    cars_at: site.spouts.map(_ => none),
    soils: site.conveyors.map(conveyor => conveyor.soil),
  }
}

pub fn Dispatcher.snapshot(self) -> Dispatcher { self }
pub fn Dispatcher.is_idle(self) -> Bool { @jobs.is_empty() }

// Ends the day early. The crews shut their routes down, and get no more jobs.
pub fn Dispatcher.call_off(edit self) { @was_called_off = true }
pub fn Dispatcher.is_called_off(self) -> Bool { @was_called_off }

pub fn Dispatcher.job_for(self, spout: SpoutId) -> Job? {
  @jobs.first_where(job => job.route.spout == spout)
}

pub fn Dispatcher.afterflow_on(self, route: Route) -> Afterflow {
  @afterflows.get(route) else Afterflow.new(@site.bins[route.bin].gate)
}

pub fn Dispatcher.report(edit self, spout: SpoutId, take latest: Reading) {
  if edit @progress[Int(spout)] is some(progress) { progress.update(latest) }
}

// Whether this car's job has to stop, for a faster one.
pub fn Dispatcher.is_moving(self, car: CarId) -> Bool { @moves.is_moving(car) }

// The job at this spout is over but for running its belts empty, so there's no need to stop it.
pub fn Dispatcher.wind_down(edit self, spout: SpoutId) { @progress[Int(spout)] = none }

// Starts as many jobs as fit beside those that are running, and have time to land some grain. Any
// spout that's left may take a car off a slow route.
pub fn Dispatcher.hand_out_jobs(edit self, seconds_left: Int) {
  if @was_called_off or not replace(edit @has_news, false) { return }
  for job in @moves.take_ready(@jobs) { @assign(job) }
  for job in @plan(seconds_left) {
    outlook = @errand(job.car, seconds_left).score(job.route).outlook
    @progress[Int(job.route.spout)] = Progress.new(job, outlook)
    @assign(job)
  }

  @move_cars(seconds_left)
}

fn Dispatcher.idle_spout_count(self) -> Int { @site.spouts.size - @jobs.size - @moves.waiting.size }

// The car on the slowest gate goes first, and then the earlier in the train.
fn Dispatcher.move_cars(edit self, seconds_left: Int) {
  var unavailable = @unavailable_beside([])
  for job in @jobs.sorted_by(job => (@site.bins[job.route.bin].gate.kg_per_second, Int(job.car))) {
    invariant every car: CarId {
      if (old @moves).has_moved(car) { @moves.has_moved(car) }
    }

    if @idle_spout_count() == 0 { return }
    if @moves.has_moved(job.car) { continue }
    route = @faster_route(job, unavailable, seconds_left) else continue
    unavailable.extend(Job { car: job.car, route }.pieces())
    @moves.add(@site, job, route)
  }
}

// The best free route whose gate is twice as fast, if the car would gain by being moved to it.
fn Dispatcher.faster_route(self, job: Job, unavailable: Set<Piece>, seconds_left: Int) -> Route? {
  claim if result is some(route) {
    @site.bins[route.bin].gate.kg_per_second >= 2 * @site.bins[job.route.bin].gate.kg_per_second
  }

  progress = try @progress[Int(job.route.spout)]
  car = @site.cars[job.car]
  stop = progress.if_stopped(@site, @ledger.loaded_kg(job.car))
  if car.is_full(stop.car_kg) { return none }

  var outset = @outset(job.car, seconds_left - stop.seconds)
  outset.least_kg_per_second = 2 * @site.bins[job.route.bin].gate.kg_per_second
  best = try Errand { outset, car, car_kg: stop.car_kg }.best_route(unavailable)
  if best.score.outlook.gains_on(progress.if_left(@site, seconds_left), car) {
    best.route
  } else {
    none
  }
}

// The planner's choices take no account of the deadline, beyond having time to land some grain. So
// each car then gets a better route if there's one, as long as no fewer routes run at once.
fn Dispatcher.plan(self, seconds_left: Int) -> List<Job> {
  wants = @wants()
  unavailable = @unavailable_beside([])
  var jobs = planner.plan(@site, @soils, wants, unavailable, job => @has_time(job, seconds_left))
  while @last_resort_job(jobs, seconds_left) is some(job) { jobs.push(job) }

  // A car that goes first may need equipment that was planned for a later one.
  if jobs.any(job => @rerouted(job, unavailable, seconds_left) != job) {
    in_turn = @plan_rerouting_in_turn(wants, seconds_left)
    if in_turn.size >= jobs.size { jobs = in_turn }
  }

  @reroute_around_each_other(edit jobs, seconds_left)
  jobs
}

fn Dispatcher.plan_rerouting_in_turn(self, wants: [Want], seconds_left: Int) -> List<Job> {
  var jobs = planner.one_at_a_time(
    @site,
    @soils,
    wants,
    @unavailable_beside([]),
    job => @has_time(job, seconds_left),
    (job, unavailable) => @rerouted(job, unavailable, seconds_left),
  )

  while @last_resort_job(jobs, seconds_left) is some(job) {
    jobs.push(@rerouted(job, @unavailable_beside(jobs), seconds_left))
  }

  jobs
}

// What one job gives up may suit another. This ends, since each change is for the better.
fn Dispatcher.reroute_around_each_other(self, edit jobs: List<Job>, seconds_left: Int) {
  loop {
    before = copy jobs
    for at, job in before {
      others = jobs.filter(other => other.car != job.car)
      jobs[at] = @rerouted(job, @unavailable_beside(others), seconds_left)
    }

    if jobs == before { return }
  }
}

fn Dispatcher.has_time(self, job: Job, seconds_left: Int) -> Bool {
  @outset(job.car, seconds_left).has_time_for(job.route)
}

fn Dispatcher.rerouted(self, job: Job, unavailable: Set<Piece>, seconds_left: Int) -> Job {
  route = @errand(job.car, seconds_left).better_route(job.route, unavailable) else return job
  Job { car: job.car, route }
}

// A job that the planner passed over, for a part-loaded car if one has room.
fn Dispatcher.last_resort_job(self, planned: [Job], seconds_left: Int) -> Job? {
  if planned.size == @idle_spout_count() { return none }
  unavailable = @unavailable_beside(planned)
  var cars = List<CarId>()
  for id: CarId, car in @site.cars {
    if not car.is_full(@ledger.loaded_kg(id)) and not unavailable.has(:car(id)) { cars.push(id) }
  }

  // Most cars can share one search.
  var searches = Map<(CropId, Whereabouts), Finest?>()
  for id in cars.sorted_by(id => @ledger.loaded_kg(id) == 0) {
    outset = @outset(id, seconds_left)
    found = searches.get_or_insert_by((outset.crop, outset.whereabouts), () => {
      last_resort.finest_route_in_time(outset, unavailable)
    })

    if found is some(finest) and @has_room(id, finest) {
      return Job { car: id, route: finest.route }
    }
  }

  none
}

fn Dispatcher.unavailable_beside(self, planned: [Job]) -> Set<Piece> {
  var pieces = copy @retired
  for job in @jobs + @moves.waiting + planned { pieces.extend(job.pieces()) }
  pieces
}

fn Dispatcher.outset(self, car: CarId, seconds_left: Int) -> Outset {
  Outset {
    site: @site,
    soils: @soils,
    held_kg: @ledger.held_kg,
    crop: @site.cars[car].crop,
    whereabouts: :loose(@spout_over(car)),
    seconds_left,
  }
}

fn Dispatcher.errand(self, car: CarId, seconds_left: Int) -> Errand {
  Errand {
    outset: @outset(car, seconds_left),
    car: @site.cars[car],
    car_kg: @ledger.loaded_kg(car),
  }
}

fn Dispatcher.spout_over(self, car: CarId) -> SpoutId? { @cars_at.find(car).map(at => SpoutId(at)) }

fn Dispatcher.has_room(self, car: CarId, finest: Finest) -> Bool {
  @ledger.loaded_kg(car) + finest.room_kg <= @site.cars[car].limit_kg
}

fn Dispatcher.assign(edit self, job: Job) {
  if not @jobs.all(other => are_apart(job, other)) { panic("the planner shared out a piece twice") }
  @jobs.push(job)
  for edit car in @cars_at {
    if car == job.car { car = none }
  }

  @cars_at[Int(job.route.spout)] = job.car
}

// The cars that are worth planning for, in the train's order. Of the cars that no crew has touched,
// only the first few of each crop could get a spout, so the rest are left out.
fn Dispatcher.wants(self) -> List<Want> {
  var wants = List<Want>(), queued = List.filled(@site.crops.size, 0)
  for id: CarId, car in @site.cars {
    loaded_kg = @ledger.loaded_kg(id)
    if car.is_full(loaded_kg) or @jobs.any(job => job.car == id) { continue }
    spout = @spout_over(id)
    if loaded_kg == 0 and spout is none and not @tight_room_kg.has(id) {
      queued[Int(car.crop)] += 1
      if queued[Int(car.crop)] > @site.spouts.size - @jobs.size { continue }
    }

    bins = @bins_for(id)
    if not bins.is_empty() {
      wants.push(Want { car: id, loaded_kg, whereabouts: :loose(spout), bins })
    }
  }

  wants
}

// The bins that have this car's crop, and a gate that's fine enough for the room that's left in it.
fn Dispatcher.bins_for(self, car: CarId) -> List<BinId> {
  room_kg = @tight_room_kg.get(car)
  var bins = List<BinId>()
  for id: BinId, bin in @site.bins {
    if bin.crop != @site.cars[car].crop or @retired.has(:bin(id)) { continue }
    if room_kg is some(kg) and cutoff.worst_case_kg(bin.gate) > kg { continue }
    bins.push(id)
  }

  bins
}

// Takes back a job's equipment, once its gate is shut and its conveyors are stopped.
pub fn Dispatcher.finish(
  edit self,
  job: Job,
  outcome: Outcome,
  last: Reading,
  afterflow: Afterflow,
) {
  @ledger.record(job, last)
  @afterflows[job.route] = afterflow
  for at, conveyor in job.route.conveyors { @soils[Int(conveyor)] = last.belts[at].soil }
  match outcome {
    :full | :out_of_time | :called_off | :moving => {}
    :bin_dry => @retired.add(:bin(job.route.bin))
    :no_room => {
      room_kg = cutoff.room_kg(@site.cars[job.car], last)
      edit least_kg = @tight_room_kg.get_or_insert(job.car, room_kg)
      least_kg = min(least_kg, room_kg)
    }
    :broken(conveyor) => @retired.add(:conveyor(conveyor))
  }

  @jobs.retain(other => other != job)
  @has_news = true
}

// Says why a car isn't full at the end of the day, or returns none if it is.
pub fn Dispatcher.shortfall(self, id: CarId) -> Shortfall? {
  claim (result is none)
    == (@ledger.loads[Int(id)].values().sum() + @site.cars[id].tolerance_kg
      >= @site.cars[id].target_kg)

  car = @site.cars[id]
  if car.is_full(@ledger.loaded_kg(id)) { return none }
  if not @site.bins.any(bin => bin.crop == car.crop) { return :no_bin }
  if @has_run_out(car.crop) { return :bins_dry }
  finest = last_resort.finest_route(@outset(id, seconds_left: 0), @retired) else return :no_route
  if not @has_room(id, finest) { return :no_room }
  if @was_called_off { :called_off } else { :out_of_time }
}

fn Dispatcher.has_run_out(self, crop: CropId) -> Bool {
  for id: BinId, bin in @site.bins {
    if bin.crop == crop and not @retired.has(:bin(id)) { return false }
  }

  true
}
