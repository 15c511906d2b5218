// The inspector stands between the crews and the plant. It checks each command as it's given, and
// keeps its own books from the scales.
import ../helpers/random_days { Day }
import ../journal { Entry }
import ../plant/hidden { Hidden }
import ../plant/simulator { Plant, Simulator }
import ../readings { Aim, Reading }
import ../site { BinId, CarId, ConveyorId, Route, Site, SpoutId }
import ./choices { HandOut }
import ./route_model { overlap, transit_seconds }
import ./scene { Logged, Scene }
import ./stints { Pour, Stint }

pub shared type Inspector {
  pub readonly yard: Site,
  pub readonly plant: Simulator,
  pub readonly now: Scene,
  pub readonly routes: List<Route> = [],        // The routes that are still lined up.
  pub readonly sources: List<Map<BinId, Int>>,  // by car
  pub readonly drawn_kg: List<Int>,             // by bin
  pub readonly flushed_kg: List<Int>,           // by spout
  pub readonly stints: List<Stint> = [],
  pub readonly hand_outs: List<HandOut> = [],  // One for each second in which a job may have ended.
}

pub fn Inspector.new(today: Day) -> Inspector {
  yard = today.yard
  Inspector {
    yard,
    plant: Simulator.new(yard, Hidden.new(today.bins_kg, today.breaks_at_seconds), today.seed),
    now: Scene.at_start(today),
    sources: yard.cars.map(_ => Map<BinId, Int>()),
    drawn_kg: yard.bins.map(_ => 0),
    flushed_kg: yard.spouts.map(_ => 0),
  }
}

// Takes down what the crews have logged in this second.
pub fn Inspector.hear(edit self, entries: [Entry]) {
  @now.log += entries.map(entry => Logged {
    second: @now.second,
    spout: entry.spout,
    text: entry.text,
  })
}

pub Inspector is Plant {
  // A route has to exist, and may only be taken from one that's at a standstill.
  fn line_up(edit self, route: Route) {
    var feeds = copy @yard.bins[route.bin].feeds
    for conveyor in route.conveyors {
      expect feeds.has(:conveyor(conveyor))
      feeds = @yard.conveyors[conveyor].feeds
    }

    expect feeds.has(:spout(route.spout))
    for other in @routes.filter(other => overlap(route, other)) {
      expect is_at_standstill(@plant.read(other))
    }

    @routes.retain(other => not overlap(route, other))
    @routes.push(route)
    @plant.line_up(route)
  }

  // A car only leaves a route that's at a standstill. `stop` has checked that its belts ran empty.
  fn spot_car(edit self, spout: SpoutId, car: CarId) {
    for route in @routes {
      seen = @plant.read(route)
      if seen.car == car { expect is_at_standstill(seen) }
    }

    expect @stints.all(stint => stint.car != car or stint.ended_at < @now.second)

    lined_up = @routes.first_where(route => route.spout == spout) else panic("not lined up")
    room_kg = @yard.cars[car].limit_kg - @now.cars_kg[Int(car)]
    @stints.push(Stint {
      route: lined_up,
      car,
      room_kg,
      handed_out_at: @now.second - 1,
      ended_at: @now.second,
    })

    places = @places_to(spout, car)
    if @now.cars_at[Int(spout)] != car {
      var pulled_from = copy @now.second
      if @yard.spouts[spout].track is not none and @now.cars_at[Int(spout)] is some(earlier) {
        pulled_from = max(pulled_from, @now.arrivals[earlier])
      }

      @now.arrivals[car] = pulled_from + places * @yard.spouts[spout].spot_seconds
    }

    if @now.cars_at.find(car) is some(from) { @now.cars_at[from] = none }
    @now.cars_at[Int(spout)] = car
    @plant.spot_car(spout, car)
  }

  fn start(edit self, conveyor: ConveyorId) {
    route = @routes.first_where(route => route.conveyors.has(conveyor)) else panic("not lined up")
    at = route.conveyors.find(conveyor) else panic("it's on the route")
    expect @plant.read(route).belts[at + 1..].all(belt => belt.is_running)
    @plant.start(conveyor)
  }

  // Short of a breakdown or the deadline, a conveyor runs until nothing more can come over it.
  fn stop(edit self, conveyor: ConveyorId) {
    route = @routes.first_where(route => route.conveyors.has(conveyor)) else panic("not lined up")
    at = route.conveyors.find(conveyor) else panic("it's on the route")
    seen = @plant.read(route)
    expect not seen.belts[..at].any(belt => belt.is_running)
    if seen.belts[at..].all(belt => belt.is_running) and @now.second < @now.today.deadline {
      expect seen.gate is :shut and not seen.belts[at].is_carrying
    }

    @plant.stop(conveyor)
  }

  fn open_gate(edit self, bin: BinId) {
    route = @routes.first_where(route => route.bin == bin) else panic("not lined up")
    seen = @plant.read(route)
    crop = @yard.bins[bin].crop
    expect seen.belts.all(belt => belt.is_running) and seen.aim is :car
    expect seen.car is some(car) and @yard.cars[car].crop == crop
    for conveyor in route.conveyors {
      expect @now.crops_on[Int(conveyor)].all(other => other == crop)
    }

    edit stint = @stints.last_where(stint => stint.route == route) else panic("it has no car")
    if @yard.cars[stint.car].from_bins is some(listed) { expect listed.has(bin) }
    stint.opened_at = stint.opened_at else @now.second
    stint.pours.push(Pour { loaded_kg: stint.loaded_kg })
    @plant.open_gate(bin)
  }

  fn close_gate(edit self, bin: BinId) {
    edit stint = @stints.last_where(stint => stint.route.bin == bin) else panic("it has no car")
    gate = @yard.bins[bin].gate
    seconds = 1 + gate.close_seconds
    held_kg = @now.held_kg_along(stint.route)
    ride_seconds = transit_seconds(@yard, stint.route.conveyors)
    if @plant.read(stint.route).gate is :open
        and stint.loaded_kg + held_kg + gate.kg_per_second * seconds <= stint.room_kg
        and @now.second + seconds + ride_seconds <= @now.today.deadline {
      stint.pours[stint.pours.size - 1].given_up_at = @now.second
    }

    @plant.close_gate(bin)
  }

  fn tick(edit self) {
    before = @routes.map(route => @plant.read(route))
    for at, route in @routes { @check_conditions(route, before[at]) }
    if @now.second == 0 or @stints.any(stint => @may_have_just_ended(stint)) {
      readings = Map.of(@routes, route => (copy route, @plant.read(route)))
      @hand_outs.push(HandOut { now: @now, readings })
    }

    @plant.tick()
    @now.second += 1
    for at, route in copy @routes { @follow_grain(route, before[at]) }
    expect @drawn_kg.sum() == @now.cars_kg.sum() + @flushed_kg.sum() + @now.held_kg.sum()
  }

  fn flush(edit self, conveyor: ConveyorId) { @plant.flush(conveyor) }
  fn aim(edit self, spout: SpoutId, aim: Aim) { @plant.aim(spout, aim) }

  fn read(edit self, route: Route) -> Reading {
    edit stint = @stints.last_where(stint => stint.route == route) else panic("it has no car")
    stint.ended_at = @now.second
    stint.last_room_kg = stint.room_kg - stint.loaded_kg - @now.held_kg_along(route)
    @plant.read(route)
  }
}

// A spout with a track only sends for its own cars, and never backs up. The rest only take loose
// ones.
fn Inspector.places_to(self, spout: SpoutId, car: CarId) -> Int {
  track = @yard.spouts[spout].track else {
    expect not @yard.spouts.any(other => other.track is some(cars) and cars.has(car))
    return 1
  }

  at = track.find(car) else panic("the car isn't on this spout's track")
  expect not @stints.any(stint => track[at + 1..].has(stint.car))
  at - (track.find_where(other => other == @now.cars_at[Int(spout)]) else -1)
}

fn Inspector.may_have_just_ended(self, stint: Stint) -> Bool {
  stint.ended_at == @now.second and is_at_standstill(@plant.read(stint.route))
}

pub fn is_at_standstill(seen: Reading) -> Bool {
  seen.gate is :shut and not seen.belts.any(belt => belt.is_running)
}

// Checks what the simulator's claims take for granted, as a second is about to pass.
fn Inspector.check_conditions(self, route: Route, seen: Reading) {
  if is_at_standstill(seen) { return }
  if seen.car is some(car) { expect @plant.check_sealed(route, car) }
  if seen.aim is :car {
    crop = @yard.bins[route.bin].crop
    expect seen.belts.all(belt => belt.soil == :clean or belt.soil == :only(crop))
  }

  if seen.gate is not :open { return }

  car = seen.car else panic("a gate is open with no car under its spout")
  gate = @yard.bins[route.bin].gate
  to_come_kg = @now.held_kg_along(route) + gate.kg_per_second * (1 + gate.close_seconds)
  expect @now.cars_kg[Int(car)] + to_come_kg <= @yard.cars[car].limit_kg
  expect seen.belts.all(belt => belt.is_running)
}

// Works out from the scales what passed from each piece to the next in the last second.
fn Inspector.follow_grain(edit self, route: Route, before: Reading) {
  seen = @plant.read(route)
  var kg = seen.drawn_kg - before.drawn_kg, crops = Set.of([@yard.bins[route.bin].crop])
  for at, conveyor in route.conveyors {
    edit on_belt = @now.crops_on[Int(conveyor)]
    if kg > 0 { on_belt.add_all(crops) }
    kg += before.belts[at].held_kg - seen.belts[at].held_kg
    crops = on_belt
    if seen.belts[at].soil is :clean {
      expect seen.belts[at].held_kg == 0
      on_belt.clear()
    }

    @now.held_kg[Int(conveyor)] = seen.belts[at].held_kg
  }

  edit stint = @stints.last_where(stint => stint.route == route) else panic("it has no car")
  stint.drawn_kg += seen.drawn_kg - before.drawn_kg
  @drawn_kg[Int(route.bin)] = seen.drawn_kg
  @flushed_kg[Int(route.spout)] = seen.flushed_kg
  if kg == seen.flushed_kg - before.flushed_kg { return }

  car = seen.car else panic("grain left the spout and went nowhere")
  expect car == stint.car
    and @now.cars_at[Int(route.spout)] == car
    and @now.second >= @now.arrivals[car]
  stint.loaded_kg += kg
  stint.weighings.push((@now.second, seen.car_kg))
  @now.cars_kg[Int(car)] += kg
  @sources[Int(car)].get_or_insert(route.bin, 0) += kg
  expect crops == Set.of([@yard.cars[car].crop])
  expect seen.car_kg == @now.cars_kg[Int(car)] <= @yard.cars[car].limit_kg
}
