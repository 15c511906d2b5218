// Runs generated days past an inspector, who stands between the crews and the plant and checks
// every command. The inspector keeps its own books, and calls none of the controller's rules.
import ../day
import ../helpers/random_days { Day }
import ../journal { Entry }
import ../plant/hidden { Hidden }
import ../plant/simulator { Plant, Simulator }
import ../readings { Aim, Reading }
import ../report
import ../site { BinId, CarId, ConveyorId, Route, Site, SpoutId }
import ./choices { HandOut }
import ./order
import ./reasons { reason }
import ./rehearsal
import ./route_model { overlap, routes_to, smallest_pour_kg, transit_seconds }
import ./scene { Logged, Scene }

// One job, as the scales saw it.
pub data Stint {
  route: Route,
  car: CarId,
  room_kg: Int,
  handed_out_at: Int,
  ended_at: Int,  // The last second in which its crew read the scales.
  opened_at: Int? = none,
  stopped_at: Int = 0,  // The second of its last line in the log.
  is_moved: Bool = false,
  last_room_kg: Int = 0,  // Under the car's limit as the job ended, less what the conveyors held.
  tight_kg: Int? = none,  // The same, if the job ended for want of room.
  drawn_kg: Int = 0,
  loaded_kg: Int = 0,
  // Each second in which grain landed, and the car's weight then.
  weighings: List<(Int, Int)> = [],
  pours: List<Pour> = [],
}

// One opening of a gate.
pub data Pour {
  loaded_kg: Int,  // What its job had loaded before it.
  // The second that it was closed, if there was the room and the time to go on.
  given_up_at: Int? = none,
}

// A pour that's closed for the car's target gives it some grain, unless a conveyor fails. One that
// a dry bin, a move or Ctrl-C ends has another line in the log.
fn Stint.check_pours(self, today: Day, log: [Logged]) {
  for id in @route.conveyors {
    if today.breaks_at_seconds[Int(id)] is some(second) and second < @ended_at { return }
  }

  for at, pour in @pours {
    is_for_target = log.any(line => {
      line.second == pour.given_up_at
        and line.spout == @route.spout
        and line.text.contains(" closes at ")
    })

    if is_for_target {
      expect (@pours.get(at + 1)?.loaded_kg else @loaded_kg) > pour.loaded_kg
    }
  }
}

fn Stint.with_ending(self, yard: Site, log: [Logged]) -> Stint {
  line = log.last_where(line => line.spout == @route.spout and line.second <= @ended_at)
    else panic("a job is logged")
  is_moved = line.text == "{yard.cars[@car].name} is moving to a faster route"
  tight_kg = if line.text.contains(" is too near its limit ") { @last_room_kg } else { none }
  Stint { ..self, stopped_at: line.second, is_moved, tight_kg }
}

shared type Inspector {
  yard: Site,
  plant: Simulator,
  now: Scene,
  routes: List<Route> = [],        // The routes that are still lined up.
  sources: List<Map<BinId, Int>>,  // by car
  drawn_kg: List<Int>,             // by bin
  flushed_kg: List<Int>,           // by spout
  stints: List<Stint> = [],
  hand_outs: List<HandOut> = [],  // One for each second in which a job may have ended.
}

fn Inspector.new(today: Day) -> Inspector {
  yard = today.yard
  Inspector {
    yard,
    plant: Simulator.new(yard, Hidden.new(today.bins_kg, today.breaks_at_seconds), today.seed),
    now: Scene.at_start(today),
    sources: yard.cars.map(_ => Map<BinId, Int>()),
    drawn_kg: yard.bins.map(_ => 0),
    flushed_kg: yard.spouts.map(_ => 0),
  }
}

fn Inspector.hear(edit self, entries: [Entry]) {
  @now.log += entries.map(entry => Logged {
    second: @now.second,
    spout: entry.spout,
    text: entry.text,
  })
}

Inspector is Plant {
  // A route has to exist, and may only be taken from one that's at a standstill.
  fn line_up(edit self, route: Route) {
    var feeds = copy @yard.bins[route.bin].feeds
    for conveyor in route.conveyors {
      expect feeds.has(:conveyor(conveyor))
      feeds = @yard.conveyors[conveyor].feeds
    }

    expect feeds.has(:spout(route.spout))
    for other in @routes.filter(other => overlap(route, other)) {
      seen = @plant.read(other)
      expect seen.gate is :shut and not seen.belts.any(belt => belt.is_running)
    }

    @routes.retain(other => not overlap(route, other))
    @routes.push(route)
    @plant.line_up(route)
  }

  // A car only leaves a route that's at a standstill. `stop` has checked that its belts ran empty.
  fn spot_car(edit self, spout: SpoutId, car: CarId) {
    for route in @routes {
      seen = @plant.read(route)
      if seen.car == car {
        expect seen.gate is :shut and not seen.belts.any(belt => belt.is_running)
      }
    }

    expect @stints.all(stint => stint.car != car or stint.ended_at < @now.second)

    lined_up = @routes.first_where(route => route.spout == spout) else panic("not lined up")
    room_kg = @yard.cars[car].limit_kg - @now.cars_kg[Int(car)]
    @stints.push(Stint {
      route: lined_up,
      car,
      room_kg,
      handed_out_at: @now.second - 1,
      ended_at: @now.second,
    })

    places = @places_to(spout, car)
    if @now.cars_at[Int(spout)] != car {
      var pulled_from = copy @now.second
      if @yard.spouts[spout].track is not none and @now.cars_at[Int(spout)] is some(earlier) {
        pulled_from = max(pulled_from, @now.arrivals[earlier])
      }

      @now.arrivals[car] = pulled_from + places * @yard.spouts[spout].spot_seconds
    }

    if @now.cars_at.find(car) is some(from) { @now.cars_at[from] = none }
    @now.cars_at[Int(spout)] = car
    @plant.spot_car(spout, car)
  }

  fn start(edit self, conveyor: ConveyorId) {
    route = @routes.first_where(route => route.conveyors.has(conveyor)) else panic("not lined up")
    at = route.conveyors.find(conveyor) else panic("it's on the route")
    expect @plant.read(route).belts[at + 1..].all(belt => belt.is_running)
    @plant.start(conveyor)
  }

  // Short of a breakdown or the deadline, a conveyor runs until nothing more can come over it.
  fn stop(edit self, conveyor: ConveyorId) {
    route = @routes.first_where(route => route.conveyors.has(conveyor)) else panic("not lined up")
    at = route.conveyors.find(conveyor) else panic("it's on the route")
    seen = @plant.read(route)
    expect not seen.belts[..at].any(belt => belt.is_running)
    if seen.belts[at..].all(belt => belt.is_running) and @now.second < @now.today.deadline {
      expect seen.gate is :shut and not seen.belts[at].is_carrying
    }

    @plant.stop(conveyor)
  }

  fn open_gate(edit self, bin: BinId) {
    route = @routes.first_where(route => route.bin == bin) else panic("not lined up")
    seen = @plant.read(route)
    crop = @yard.bins[bin].crop
    expect seen.belts.all(belt => belt.is_running) and seen.aim is :car
    expect seen.car is some(car) and @yard.cars[car].crop == crop
    for conveyor in route.conveyors {
      expect @now.crops_on[Int(conveyor)].all(other => other == crop)
    }

    edit stint = @stints.last_where(stint => stint.route == route) else panic("it has no car")
    if @yard.cars[stint.car].from_bins is some(listed) { expect listed.has(bin) }
    stint.opened_at = stint.opened_at else @now.second
    stint.pours.push(Pour { loaded_kg: stint.loaded_kg })
    @plant.open_gate(bin)
  }

  fn close_gate(edit self, bin: BinId) {
    edit stint = @stints.last_where(stint => stint.route.bin == bin) else panic("it has no car")
    gate = @yard.bins[bin].gate
    seconds = 1 + gate.close_seconds
    held_kg = stint.route.conveyors.sum(id => @now.held_kg[Int(id)])
    ride_seconds = transit_seconds(@yard, stint.route.conveyors)
    if @plant.read(stint.route).gate is :open
        and stint.loaded_kg + held_kg + gate.kg_per_second * seconds <= stint.room_kg
        and @now.second + seconds + ride_seconds <= @now.today.deadline {
      stint.pours[stint.pours.size - 1].given_up_at = @now.second
    }

    @plant.close_gate(bin)
  }

  fn tick(edit self) {
    before = @routes.map(route => @plant.read(route))
    for at, route in @routes { @check_conditions(route, before[at]) }
    if @now.second == 0 or @stints.any(stint => @may_have_just_ended(stint)) {
      readings = Map.of(@routes, route => (copy route, @plant.read(route)))
      @hand_outs.push(HandOut { now: @now, readings })
    }

    @plant.tick()
    @now.second += 1
    for at, route in copy @routes { @follow_grain(route, before[at]) }
    expect @drawn_kg.sum() == @now.cars_kg.sum() + @flushed_kg.sum() + @now.held_kg.sum()
  }

  fn flush(edit self, conveyor: ConveyorId) { @plant.flush(conveyor) }
  fn aim(edit self, spout: SpoutId, aim: Aim) { @plant.aim(spout, aim) }

  fn read(edit self, route: Route) -> Reading {
    edit stint = @stints.last_where(stint => stint.route == route) else panic("it has no car")
    stint.ended_at = @now.second
    stint.last_room_kg =
      stint.room_kg - stint.loaded_kg - route.conveyors.sum(id => @now.held_kg[Int(id)])
    @plant.read(route)
  }
}

// A spout with a track only sends for its own cars, and never backs up. The rest only take loose
// ones.
fn Inspector.places_to(self, spout: SpoutId, car: CarId) -> Int {
  track = @yard.spouts[spout].track else {
    expect not @yard.spouts.any(other => other.track is some(cars) and cars.has(car))
    return 1
  }

  at = track.find(car) else panic("the car isn't on this spout's track")
  expect not @stints.any(stint => track[at + 1..].has(stint.car))
  at - (track.find_where(other => other == @now.cars_at[Int(spout)]) else -1)
}

fn Inspector.may_have_just_ended(self, stint: Stint) -> Bool {
  stint.ended_at == @now.second and is_at_standstill(@plant.read(stint.route))
}

fn is_at_standstill(seen: Reading) -> Bool {
  seen.gate is :shut and not seen.belts.any(belt => belt.is_running)
}

// Checks what the simulator's claims take for granted, as a second is about to pass.
fn Inspector.check_conditions(self, route: Route, seen: Reading) {
  is_at_work = seen.gate is not :shut or seen.belts.any(belt => belt.is_running)
  if not is_at_work { return }
  if seen.car is some(car) { expect @plant.check_sealed(route, car) }
  if seen.aim is :car {
    crop = @yard.bins[route.bin].crop
    expect seen.belts.all(belt => belt.soil == :clean or belt.soil == :only(crop))
  }

  if seen.gate is not :open { return }

  car = seen.car else panic("a gate is open with no car under its spout")
  gate = @yard.bins[route.bin].gate
  to_come_kg =
    route.conveyors.sum(id => @now.held_kg[Int(id)]) + gate.kg_per_second * (1 + gate.close_seconds)
  expect @now.cars_kg[Int(car)] + to_come_kg <= @yard.cars[car].limit_kg
  expect seen.belts.all(belt => belt.is_running)
}

// Works out from the scales what passed from each piece to the next in the last second.
fn Inspector.follow_grain(edit self, route: Route, before: Reading) {
  now = @plant.read(route)
  var kg = now.drawn_kg - before.drawn_kg, crops = Set.of([@yard.bins[route.bin].crop])
  for at, conveyor in route.conveyors {
    edit on_belt = @now.crops_on[Int(conveyor)]
    if kg > 0 { on_belt.add_all(crops) }
    kg += before.belts[at].held_kg - now.belts[at].held_kg
    crops = on_belt
    if now.belts[at].soil is :clean {
      expect now.belts[at].held_kg == 0
      on_belt.clear()
    }

    @now.held_kg[Int(conveyor)] = now.belts[at].held_kg
  }

  edit stint = @stints.last_where(stint => stint.route == route) else panic("it has no car")
  stint.drawn_kg += now.drawn_kg - before.drawn_kg
  @drawn_kg[Int(route.bin)] = now.drawn_kg
  @flushed_kg[Int(route.spout)] = now.flushed_kg
  if kg == now.flushed_kg - before.flushed_kg { return }

  car = now.car else panic("grain left the spout and went nowhere")
  expect car == stint.car
    and @now.cars_at[Int(route.spout)] == car
    and @now.second >= @now.arrivals[car]
  stint.loaded_kg += kg
  stint.weighings.push((@now.second, now.car_kg))
  @now.cars_kg[Int(car)] += kg
  @sources[Int(car)].get_or_insert(route.bin, 0) += kg
  expect crops == Set.of([@yard.cars[car].crop])
  expect now.car_kg == @now.cars_kg[Int(car)] <= @yard.cars[car].limit_kg
}

// What the report has to say, cell by cell.
fn Inspector.report_cells(self) -> List<List<Text>> {
  var rows: List<List<Text>> = [
    ["Car", "Crop", "Target kg", "Limit kg", "Loaded kg", "Sources", "Result"],
  ]
  for at, car in @yard.cars {
    sources = @sources[at].map((bin, kg) => "{@yard.bins[bin].name} {kg.with_commas()}")
    missing_kg = car.target_kg - @now.cars_kg[at]
    rows.push([
      car.name,
      @yard.crops[car.crop],
      car.target_kg.with_commas(),
      car.limit_kg.with_commas(),
      @now.cars_kg[at].with_commas(),
      if sources.is_empty() { "-" } else { sources.join(" + ") },
      if @now.is_short(CarId(at)) {
        "SHORT {missing_kg.with_commas()} kg: {reason(@now, CarId(at))}"
      } else {
        "full"
      },
    ])
  }

  rows += [[], ["Bin", "Crop", "Drawn kg"]]
  for at, bin in @yard.bins {
    rows.push([bin.name, @yard.crops[bin.crop], @drawn_kg[at].with_commas()])
  }

  rows += [
    [],
    ["Drawn", "{@drawn_kg.sum().with_commas()} kg"],
    ["Loaded", "{@now.cars_kg.sum().with_commas()} kg"],
    ["Flushed", "{@flushed_kg.sum().with_commas()} kg"],
    ["Still in the equipment", "{@now.held_kg.sum().with_commas()} kg"],
  ]
  for at, kg in @now.held_kg {
    if kg > 0 {
      rows.push([@yard.conveyors[at].name, "{kg.with_commas()} kg"])
    }
  }

  train = if @yard.cars.size == 1 { "1 car" } else { "{@yard.cars.size} cars" }
  clock =
    [@now.second / 3600, @now.second % 3600 / 60, @now.second % 60].map(part => part.zero_pad(2))
  rows + [[], ["{@yard.cars.size - @short_count()} of {train} full after {clock.join(":")}."]]
}

fn Inspector.short_count(self) -> Int {
  var count = 0
  for at in 0..@yard.cars.size {
    if @now.is_short(CarId(at)) { count += 1 }
  }

  count
}

fn cells(line: Str) -> List<Text> {
  line.split_text("  ").filter(cell => cell != "").map(cell => "{cell.trim()}")
}

pub data Audited { report: Text, short_count: Int, stints: List<Stint> }

// Runs the day past the inspector, and returns the report once that has been checked too.
pub fn audit(today: Day) -> Audited {
  Day { yard, bins_kg, breaks_at_seconds, deadline, stop_at, .. } = today
  var inspector = Inspector.new(today)
  summary = with Plant = edit inspector {
    day.run(yard, deadline, (second, entries) => {
      Plant.hear(entries)
      if second == stop_at { :call_off } else { :carry_on }
    })
  }

  expect summary.seconds <= deadline
  expect summary.ledger.loads == inspector.sources
  expect summary.ledger.drawn_kg == inspector.drawn_kg
  expect summary.ledger.flushed_kg == inspector.flushed_kg
  expect summary.ledger.held_kg == inspector.now.held_kg
  for at, car in yard.cars {
    expect (summary.shortfalls[at] is not none) == inspector.now.is_short(CarId(at))
    expect inspector.plant.car_soils[at]
      == if inspector.now.cars_kg[at] == 0 { :clean } else { :only(car.crop) }
    if summary.shortfalls[at] is some(:bins_dry) {
      for bin_at, bin in yard.bins {
        if car.from_bins is some(listed) and not listed.has(BinId(bin_at)) { continue }
        if bin.crop == car.crop { expect inspector.drawn_kg[bin_at] == bins_kg[bin_at] }
      }
    }

    if deadline == 86_400 { expect summary.shortfalls[at] is not some(:out_of_time) }
  }

  for route in inspector.routes {
    seen = inspector.plant.read(route)
    expect seen.gate is :shut and not seen.belts.any(belt => belt.is_running)

    // Only a breakdown may leave a car's grain on its way.
    can_break = breaks_at_seconds.any(second => second is not none)
    if seen.aim is :car and not can_break { expect not seen.belts.any(belt => belt.is_carrying) }
  }

  log = inspector.now.log
  stints = inspector.stints.map(stint => stint.with_ending(yard, log))
  for stint in stints { stint.check_pours(today, log) }
  hand_outs = inspector.hand_outs.filter(hand_out => {
    second = hand_out.now.second
    (second == 0 or stints.any(stint => stint.ended_at == second))
      and second < (stop_at else deadline)
  })

  choices.check(yard, hand_outs, stints, stop_at)
  for hand_out in hand_outs { order.check(hand_out.now, stints, log) }

  // The reasons for short cars rest on these lines of the log.
  evening = inspector.now
  for at, bin in yard.bins {
    if evening.has_logged("{bin.name} is dry") { expect inspector.drawn_kg[at] == bins_kg[at] }
  }

  for at, conveyor in yard.conveyors {
    if evening.has_logged("{conveyor.name} has failed") {
      expect breaks_at_seconds[at] is some(second) and second < inspector.now.second
    }
  }

  for id: CarId, car in yard.cars {
    if summary.shortfalls[Int(id)] is not some(:out_of_time) or evening.is_passed(id) { continue }
    for route in routes_to(evening, id) {
      has_room =
        inspector.now.cars_kg[Int(id)] + smallest_pour_kg(evening.today.yard, route) <= car.limit_kg
      expect not (has_room and rehearsal.delivers(inspector.plant, today, route, id))
    }
  }

  text = report.text(yard, summary)
  expect text.lines().map(cells) == inspector.report_cells()
  Audited { report: text, short_count: inspector.short_count(), stints }
}
