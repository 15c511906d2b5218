// A crew works one spout, in a task of its own. It sees the plant only through readings.
import ./cutoff { Afterflow }
import ./dispatcher { Dispatch, Outcome }
import ./interlock
import ./journal { Journal }
import ./metronome { Metronome }
import ./planner { Job }
import ./plant/simulator { Plant }
import ./readings { Reading }
import ./site { Car, GateRating, Route, Site, SpoutId }

// Does each job that's handed to this spout, until the task is canceled.
pub fn work_at(site: Site, spout: SpoutId, deadline: Int) {
  loop {
    if Dispatch.job_for(spout) is some(job) { do_job(site, job, deadline) }
    metronome.wait_a_second()
  }
}

fn do_job(site: Site, job: Job, deadline: Int) {
  spec car = site.cars[job.car]
  spec bin = site.bins[job.route.bin]

  // A gate opens only for a car of its own crop, and on a fresh reading that's ready and has room.
  claim before Plant.open_gate(opened) {
    opened == job.route.bin
      and bin.crop == car.crop
      and has_fresh_room(job.route, car, bin.gate)
      and last Plant.read(_) returned reading
      and interlock.is_confirmed(job, bin.crop, reading)
  }

  // If the car names its bins, the gate is one of theirs.
  claim before Plant.open_gate(opened) {
    if car.from_bins is some(listed) { listed.has(opened) }
  }

  // No second passes with the gate open, unless that second's own reading has room, and shows every
  // conveyor running.
  claim before metronome.wait_a_second() {
    is_gate_closed() or has_fresh_room(job.route, car, bin.gate) and is_seen_running()
  }

  // The route is left as that reading showed it, until the gate has been told to close.
  claim before Plant.open_gate(_) { is_undisturbed() }
  claim before Plant.line_up(_) { is_gate_closed() }
  claim before Plant.spot_car(_, _) { is_gate_closed() }
  claim before Plant.aim(_, _) { is_gate_closed() }
  claim before Plant.stop(_) { is_gate_closed() }
  claim before Plant.flush(_) { is_gate_closed() }

  // However the job ends, even by a failure, its gate is closed. That comes before it's handed
  // back.
  claim is_gate_closed()
  claim before Dispatch.finish(_, _, _, _) { is_gate_closed() }

  // The books get what the job's own scales show as it ends.
  claim before Dispatch.finish(finished, _, entered, _) {
    finished == job
      and is_fresh()
      and last Plant.read(route) returned reading
      and route == job.route
      and entered == reading
  }

  // What's left on the conveyors goes to the flush bin. They're only started or swept with the
  // spout aimed there, and it's only turned to the car on a fresh reading that shows no other crop.
  claim before Plant.start(_) { is_aimed_at_flush_bin() }
  claim before Plant.flush(_) { is_aimed_at_flush_bin() }
  claim before Plant.aim(_, aim) {
    aim is :flush_bin
      or is_fresh()
        and last Plant.read(route) returned reading
        and route == job.route
        and interlock.holds_only(car.crop, reading)
  }

  // A job is only stopped for a move that the dispatcher has made for its car.
  claim before Dispatch.finish(_, outcome, _, _) {
    outcome is not :moving or last Dispatch.is_moving(moved) returned true and moved == job.car
  }

  // A crew only commands its own job's equipment.
  claim before Plant.line_up(route) { route == job.route }
  claim before Plant.spot_car(spout, id) { spout == job.route.spout and id == job.car }
  claim before Plant.aim(spout, _) { spout == job.route.spout }
  claim before Plant.start(conveyor) { job.route.conveyors.has(conveyor) }
  claim before Plant.flush(conveyor) { job.route.conveyors.has(conveyor) }
  claim before Plant.stop(conveyor) { job.route.conveyors.has(conveyor) }
  claim before Plant.close_gate(closed) { closed == job.route.bin }

  Crew.new(site, job, deadline).work()
}

// Each gate that was opened has been told to close since.
spec fn is_gate_closed() -> Bool {
  after Plant.open_gate(bin) returned _ { Plant.close_gate(bin) called }
}

spec fn is_aimed_at_flush_bin() -> Bool { last Plant.aim(_, aim) returned _ and aim is :flush_bin }

// No wait has come after the latest reading.
spec fn is_fresh() -> Bool {
  after metronome.wait_a_second() returned _ { Plant.read called }
}

// No command that could make the route unready has come after the latest reading.
spec fn is_undisturbed() -> Bool {
  (after Plant.line_up(_) returned _ { Plant.read called })
    and (after Plant.spot_car(_, _) returned _ { Plant.read called })
    and (after Plant.aim(_, _) returned _ { Plant.read called })
    and (after Plant.stop(_) returned _ { Plant.read called })
    and (after Plant.flush(_) returned _ { Plant.read called })
}

spec fn is_seen_running() -> Bool {
  last Plant.read(_) returned reading and every belt in reading.belts { belt.is_running }
}

// The latest reading is fresh, is of this route, and leaves room.
spec fn has_fresh_room(route: Route, car: Car, gate: GateRating) -> Bool {
  is_fresh()
    and last Plant.read(seen) returned reading
    and seen == route
    and cutoff.cannot_overfill(car, gate, reading)
}

type Crew {
  site: read Site,
  job: Job,
  car: Car,
  gate: GateRating,
  deadline: Int,
  last_call: Int,
  afterflow: Afterflow,
  // The route's conveyors from this position on have been confirmed running.
  confirmed_from: Int,
}

// Something that ends a job in the middle of a wait.
data Setback { outcome: Outcome }

fn Crew.new(site: Site, job: Job, deadline: Int) -> Crew {
  // The interlock goes by the car's crop, so that has to be the one that the gate lets out.
  require site.bins[job.route.bin].crop == site.cars[job.car].crop

  // A car that names its bins gets no other.
  require site.cars[job.car].from_bins is not some(listed) or listed.has(job.route.bin)

  gate = site.bins[job.route.bin].gate
  Crew {
    site,
    job,
    car: site.cars[job.car],
    gate,
    deadline,
    last_call: cutoff.last_call(deadline, gate, site.transit_seconds(job.route.conveyors)),
    afterflow: Dispatch.afterflow_on(job.route),
    confirmed_from: job.route.conveyors.size,
  }
}

fn Crew.work(take self) {
  proved require @confirmed_from == @job.route.conveyors.size

  for car in Dispatch.passed_at(@job.route.spout) { @note("{@site.cars[car].name} is passed") }
  @note("{@car.name} by {@site.route_name(@job.route)}")
  outcome = @load() catch Setback(setback) { setback.outcome }
  @note(@describe(outcome))
  Dispatch.wind_down(@job, outcome)
  @shut_down()
  Dispatch.finish(@job, outcome, @read(), @afterflow)
}

fn Crew.load(edit self) -> Outcome {
  proved require @confirmed_from == @job.route.conveyors.size

  route = @job.route
  Plant.line_up(route)
  Plant.aim(route.spout, :flush_bin)
  Plant.spot_car(route.spout, @job.car)
  if Dispatch.is_moving(@job.car) { return :moving }
  @start_conveyors()
  @flush_conveyors()
  _ = @watch_until(reading => interlock.is_swept(@car.crop, reading))
  Plant.aim(route.spout, :car)
  @fill()
}

fn Crew.describe(self, outcome: Outcome) -> Text {
  match outcome {
    :full => "{@car.name} is full"
    :bin_dry => "{@bin_name()} is dry"
    :no_room => "{@car.name} is too near its limit for more from {@bin_name()}"
    :out_of_time => "out of time"
    :called_off => "told to stop"
    :moving => "{@car.name} is moving to a faster route"
    :broken(conveyor) => "{@site.conveyors[conveyor].name} has failed"
  }
}

fn Crew.bin_name(self) -> Str { @site.bins[@job.route.bin].name }
fn Crew.note(self, text: Str) { Journal.note(@job.route.spout, text) }
fn Crew.read(self) -> Reading { Plant.read(@job.route) }

// Tells the dispatcher how things stand, waits a second, and takes a new reading. It fails if the
// day is over, the car is to be moved or a conveyor has stopped.
fn Crew.watch(self, take latest: Reading) -> Reading {
  if Metronome.count() >= @deadline { fail Setback { outcome: :out_of_time } }
  Dispatch.report(@job.route.spout, latest)
  metronome.wait_a_second()
  if Dispatch.is_called_off() { fail Setback { outcome: :called_off } }
  if Dispatch.is_moving(@job.car) { fail Setback { outcome: :moving } }
  reading = @read()
  for at in @confirmed_from..reading.belts.size {
    if not reading.belts[at].is_running {
      fail Setback { outcome: :broken(@job.route.conveyors[at]) }
    }
  }

  reading
}

fn Crew.watch_until(self, is_done: fn(Reading) -> Bool) -> Reading {
  var reading = @read()
  while not is_done(reading) { reading = @watch(reading) }
  reading
}

// Works from the railcar backward, so that no conveyor ever feeds one that's standing still.
fn Crew.start_conveyors(edit self) {
  proved require @confirmed_from == @job.route.conveyors.size
  claim if succeeds { @confirmed_from == 0 }

  for at, conveyor in reverse @job.route.conveyors {
    Plant.start(conveyor)
    due = Metronome.count() + @site.conveyors[conveyor].start_seconds
    seen = @watch_until(reading => reading.belts[at].is_running or reading.second >= due)
    if not seen.belts[at].is_running { fail Setback { outcome: :broken(conveyor) } }
    @confirmed_from = at
    @note("{@site.conveyors[conveyor].name} is running")
  }
}

// Works from the bin forward, because what's swept off one conveyor rides over all the later ones.
fn Crew.flush_conveyors(self) {
  for at, conveyor in @job.route.conveyors {
    emptied = @watch_until(reading => not reading.belts[at].is_carrying)
    if emptied.belts[at].soil.is_clean_for(@car.crop) { continue }
    @note("flushing {@site.conveyors[conveyor].name}")
    Plant.flush(conveyor)
    _ = @watch_until(reading => reading.belts[at].soil is :clean)
  }
}

// Pours, and tops the car up for as long as it settles light.
fn Crew.fill(edit self) -> Outcome {
  proved require @confirmed_from == 0

  // A gate opens only if the latest reading of its route confirms that it's ready, and has room.
  claim before Plant.open_gate(bin) {
    last Plant.read(route) returned reading
      and route == (old @job).route
      and bin == route.bin
      and interlock.is_confirmed(old @job, (old @car).crop, reading)
      and cutoff.cannot_overfill(old @car, old @gate, reading)
  }

  loop {
    ready = @watch_until(reading => interlock.is_ready(@job, @car.crop, reading))
    if @car.is_full(ready.car_kg) { return :full }
    if not cutoff.has_room(@car, @gate, ready) { return :no_room }
    if ready.second > @last_call { return :out_of_time }

    prove has_fresh_room(@job.route, @car, @gate) and is_seen_running()
    Plant.open_gate(@job.route.bin)
    @note("{@bin_name()} opens")
    end = @watch_pour(ready) catch problem {
      Plant.close_gate(@job.route.bin)
      fail problem
    }

    Plant.close_gate(@job.route.bin)
    if end.is_dry { return :bin_dry }
    @settle(end.reading)
  }
}

// Waits for the grain that's still coming, and learns from how much there was.
fn Crew.settle(edit self, at_close: Reading) {
  expected = @afterflow.forecast_kg(at_close).with_commas()
  @note("{@bin_name()} closes at {at_close.car_kg.with_commas()} kg, expecting {expected} more")
  settled = @watch_until(reading => reading.is_settled())
  came = (settled.car_kg - at_close.car_kg).with_commas()
  @note("{@car.name} settles at {settled.car_kg.with_commas()} kg, after {came} more")
  @afterflow.learn(at_close, settled)
}

data PourEnd { reading: Reading, is_dry: Bool }

// Watches the scales while the gate is open, and returns as soon as it has to close.
fn Crew.watch_pour(self, at_open: Reading) -> PourEnd {
  // The gate is left open for another second only if the latest reading allows that.
  proved require cutoff.cannot_overfill(@car, @gate, at_open)
  proved require @confirmed_from == 0
  claim before metronome.wait_a_second() {
    (Plant.read never called and metronome.wait_a_second never called)
      or has_fresh_room(@job.route, @car, @gate) and is_seen_running()
  }

  // That reading was taken just before the gate was opened.
  var reading = Reading { ..at_open, gate: :open }
  loop {
    drawn_kg = reading.drawn_kg
    reading = @watch(reading)
    flow_kg = reading.drawn_kg - drawn_kg
    if flow_kg == 0
        or reading.second > @last_call
        or not cutoff.has_room(@car, @gate, reading)
        or @has_poured_enough(at_open, reading, flow_kg) {
      return PourEnd { reading, is_dry: flow_kg == 0 }
    }
  }
}

// The car gets nothing until the conveyors have all that they keep, whatever the forecast says.
fn Crew.has_poured_enough(self, at_open: Reading, latest: Reading, flow_kg: Int) -> Bool {
  kept_kg = @site.residue_kg(@job.route.conveyors) - at_open.on_belts_kg()
  latest.drawn_kg - at_open.drawn_kg > kept_kg and @afterflow.reaches_target(@car, latest, flow_kg)
}

// Stops the route from the bin forward. Each conveyor runs until it's empty, unless one after it
// has stopped. Then it stops at once and keeps its grain, which a later job will flush.
fn Crew.shut_down(self) {
  Plant.close_gate(@job.route.bin)
  for at, conveyor in @job.route.conveyors {
    @linger_until(reading => {
      is_blocked = reading.belts[at..].any(belt => not belt.is_running)
      is_blocked or (reading.gate is :shut and not reading.belts[at].is_carrying)
    })

    Plant.stop(conveyor)
  }

  // No other crew may have the route while its gate is still dribbling.
  @linger_until(reading => reading.gate is :shut)
}

// Waits as `watch_until` does, but puts up with a stopped conveyor, and gives up at the deadline.
fn Crew.linger_until(self, is_done: fn(Reading) -> Bool) {
  while not is_done(@read()) and Metronome.count() < @deadline { metronome.wait_a_second() }
}
