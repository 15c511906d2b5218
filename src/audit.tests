// Runs generated days past an inspector, who stands between the crews and the plant and checks
// every command. The inspector keeps its own books, and calls none of the controller's rules.
import random
import ./day
import ./plant/hidden { Hidden }
import ./plant/simulator { Plant, Simulator }
import ./readings { Aim, Reading }
import ./site {
  Bin, BinId, Car, CarId, Conveyor, ConveyorId, CropId, GateRating, Inlet, Kg, Route, Seconds, Site,
  Spout, SpoutId,
}

shared type Inspector {
  yard: Site,
  plant: Simulator,
  routes: List<Route> = [],     // The routes that are still lined up.
  crops_on: List<Set<CropId>>,  // by conveyor
  cars_kg: List<Int>,
  sources: List<Map<BinId, Int>>,  // by car
  drawn_kg: List<Int>,             // by bin
  held_kg: List<Int>,              // by conveyor
  flushed_kg: List<Int>,           // by spout
}

fn Inspector.new(yard: Site, hidden: Hidden, seed: Int) -> Inspector {
  Inspector {
    yard,
    plant: Simulator.new(yard, hidden, seed),
    crops_on: yard.conveyors.map(conveyor => {
      if conveyor.soil is :only(crop) { Set.of([crop]) } else { Set<CropId>() }
    }),
    cars_kg: yard.cars.map(_ => 0),
    sources: yard.cars.map(_ => Map<BinId, Int>()),
    drawn_kg: yard.bins.map(_ => 0),
    held_kg: yard.conveyors.map(_ => 0),
    flushed_kg: yard.spouts.map(_ => 0),
  }
}

Inspector is Plant {
  // A route may only be taken from one that's at a standstill.
  fn line_up(edit self, route: Route) {
    for other in @routes.filter(other => overlap(route, other)) {
      seen = @plant.read(other)
      expect seen.gate is :shut and not seen.belts.any(belt => belt.is_running)
    }

    @routes.retain(other => not overlap(route, other))
    @routes.push(route)
    @plant.line_up(route)
  }

  fn spot_car(edit self, spout: SpoutId, car: CarId) {
    for route in @routes {
      seen = @plant.read(route)
      if seen.car == car {
        expect seen.gate is :shut and not seen.belts.any(belt => belt.is_running)
      }
    }

    @plant.spot_car(spout, car)
  }

  fn start(edit self, conveyor: ConveyorId) {
    route = @routes.first_where(route => route.conveyors.has(conveyor)) else panic("not lined up")
    at = route.conveyors.find(conveyor) else panic("it's on the route")
    expect @plant.read(route).belts[at + 1..].all(belt => belt.is_running)
    @plant.start(conveyor)
  }

  fn open_gate(edit self, bin: BinId) {
    route = @routes.first_where(route => route.bin == bin) else panic("not lined up")
    seen = @plant.read(route)
    crop = @yard.bins[bin].crop
    expect seen.belts.all(belt => belt.is_running) and seen.aim is :car
    expect seen.car is some(car) and @yard.cars[car].crop == crop
    for conveyor in route.conveyors { expect @crops_on[Int(conveyor)].all(other => other == crop) }
    @plant.open_gate(bin)
  }

  fn tick(edit self) {
    before = @routes.map(route => @plant.read(route))
    @plant.tick()
    for at, route in copy @routes { @follow_grain(route, before[at]) }
    expect @drawn_kg.sum() == @cars_kg.sum() + @flushed_kg.sum() + @held_kg.sum()
  }

  fn flush(edit self, conveyor: ConveyorId) { @plant.flush(conveyor) }
  fn stop(edit self, conveyor: ConveyorId) { @plant.stop(conveyor) }
  fn aim(edit self, spout: SpoutId, aim: Aim) { @plant.aim(spout, aim) }
  fn close_gate(edit self, bin: BinId) { @plant.close_gate(bin) }
  fn read(self, route: Route) -> Reading { @plant.read(route) }
}

fn overlap(a: Route, b: Route) -> Bool {
  a.bin == b.bin or a.spout == b.spout or a.conveyors.any(conveyor => b.conveyors.has(conveyor))
}

// Works out from the scales what passed from each piece to the next in the last second.
fn Inspector.follow_grain(edit self, route: Route, before: Reading) {
  now = @plant.read(route)
  var kg = now.drawn_kg - before.drawn_kg, crops = Set.of([@yard.bins[route.bin].crop])
  for at, conveyor in route.conveyors {
    edit on_belt = @crops_on[Int(conveyor)]
    if kg > 0 { on_belt.add_all(crops) }
    kg += before.belts[at].held_kg - now.belts[at].held_kg
    crops = on_belt
    if now.belts[at].soil is :clean {
      expect now.belts[at].held_kg == 0
      on_belt.clear()
    }

    @held_kg[Int(conveyor)] = now.belts[at].held_kg
  }

  @drawn_kg[Int(route.bin)] = now.drawn_kg
  @flushed_kg[Int(route.spout)] = now.flushed_kg
  if kg == now.flushed_kg - before.flushed_kg { return }

  car = now.car else panic("grain left the spout and went nowhere")
  @cars_kg[Int(car)] += kg
  @sources[Int(car)].get_or_insert(route.bin, 0) += kg
  expect crops == Set.of([@yard.cars[car].crop])
  expect now.car_kg == @cars_kg[Int(car)] <= @yard.cars[car].limit_kg
}

data Day {
  yard: Site,
  bins_kg: List<Kg>,
  breaks_at_seconds: List<Seconds?>,
  seed: Int,
  deadline: Int,
  stop_at: Int?,  // The second of a Ctrl-C.
}

// Bins run dry, conveyors break, and the day may be cut short.
fn random_day(edit rng: random.Rng, seed: Int) -> Day {
  yard = random_site(edit rng)
  Day {
    bins_kg: yard.bins.map(_ => Kg(rng.between(0, 8000))),
    breaks_at_seconds: yard.conveyors.map(_ => {
      if rng.chance(0.25) { Seconds(rng.between(0, 200)) } else { none }
    }),
    yard,
    seed,
    deadline: if rng.chance(0.3) { rng.between(0, 300) } else { 86_400 },
    stop_at: if rng.chance(0.2) { rng.between(0, 200) } else { none },
  }
}

// A small, crowded elevator, with loops, dead ends and tight limits.
fn random_site(edit rng: random.Rng) -> Site {
  conveyor_count = rng.between(0, 7)
  spout_count = rng.between(1, 3)
  Site {
    crops: ["wheat", "canola", "oats"],
    bins: List.filled_by(rng.between(1, 6), _ => Bin {
      name: "",
      crop: CropId(rng.below(3)),
      gate: GateRating { kg_per_second: rng.between(1, 120), close_seconds: rng.between(0, 6) },
      feeds: random_inlets(edit rng, conveyor_count, spout_count, spout_chance: 0.05),
    }),
    conveyors: List.filled_by(conveyor_count, _ => Conveyor {
      name: "",
      transit_seconds: rng.between(1, 12),
      start_seconds: rng.between(1, 5),
      flush_seconds: rng.between(1, 20),
      residue_kg: if rng.chance(0.3) { 0 } else { rng.between(1, 150) },
      soil: if rng.chance(0.3) { :only(CropId(rng.below(3))) } else { :clean },
      feeds: random_inlets(edit rng, conveyor_count, spout_count, spout_chance: 0.25),
    }),
    spouts: List.filled_by(spout_count, _ => Spout { name: "", spot_seconds: rng.between(0, 20) }),
    cars: List.filled_by(rng.between(1, 8), _ => {
      target_kg = rng.between(50, 3000)
      Car {
        name: "",
        crop: CropId(rng.below(3)),
        target_kg,
        limit_kg: target_kg + if rng.chance(0.3) { 0 } else { rng.between(0, 1200) },
        tolerance_kg: rng.between(0, 49),
      }
    }),
  }
}

fn random_inlets(
  edit rng: random.Rng,
  conveyors: Int,
  spouts: Int,
  spout_chance: F64,
) -> List<Inlet> {
  var inlets = List<Inlet>()
  for at in 0..conveyors {
    if rng.chance(0.35) { inlets.push(:conveyor(ConveyorId(at))) }
  }

  for at in 0..spouts {
    if rng.chance(spout_chance) { inlets.push(:spout(SpoutId(at))) }
  }

  inlets
}

fn audit(today: Day) {
  Day { yard, bins_kg, breaks_at_seconds, seed, deadline, stop_at } = today
  var inspector = Inspector.new(yard, Hidden.new(bins_kg, breaks_at_seconds), seed)
  summary = with Plant = edit inspector {
    day.run(yard, deadline, (second, _) => if second == stop_at { :call_off } else { :carry_on })
  }

  expect summary.seconds <= deadline
  expect summary.ledger.loads == inspector.sources
  expect summary.ledger.drawn_kg == inspector.drawn_kg
  expect summary.ledger.flushed_kg == inspector.flushed_kg
  expect summary.ledger.held_kg == inspector.held_kg
  for at, car in yard.cars {
    is_short = inspector.cars_kg[at] + car.tolerance_kg < car.target_kg
    expect (summary.shortfalls[at] is not none) == is_short
    if summary.shortfalls[at] is some(:bins_dry) {
      for bin_at, bin in yard.bins {
        if bin.crop == car.crop { expect inspector.drawn_kg[bin_at] == bins_kg[bin_at] }
      }
    }

    if deadline == 86_400 { expect summary.shortfalls[at] is not some(:out_of_time) }
  }

  for route in inspector.routes {
    seen = inspector.plant.read(route)
    expect seen.gate is :shut and not seen.belts.any(belt => belt.is_running)

    // Only a breakdown may leave a car's grain on its way.
    can_break = breaks_at_seconds.any(second => second is not none)
    if seen.aim is :car and not can_break { expect not seen.belts.any(belt => belt.is_carrying) }
  }
}

test "no command breaks a rule, and the books match the inspector's" (seed: Int) {
  set_time_limit(120s)
  var rng = random.new(seed)
  for _ in 0..10 { audit(random_day(edit rng, seed)) }
}
