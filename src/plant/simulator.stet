// The simulated elevator. It does as it's told, even if that overfills a car, so keeping it safe is
// wholly up to the crews.
part sealed

import random
import /src/cutoff
import /src/interlock
import /src/readings { Aim, Reading }
import /src/site {
  BinId, Car, CarId, ConveyorId, Inlet, CropId, Route, Seconds, Site, Soil, SpoutId,
}
import ./belt { Belt, Grain }
import ./gate { Gate }
import ./hidden { Hidden }

pub shared port Plant = Simulator {
  line_up,
  aim,
  spot_car,
  start,
  stop,
  flush,
  open_gate,
  close_gate,
  read,
  tick,
}

type Bay {
  spot_seconds: Seconds,
  track: List<CarId>?,
  aim: Aim = :flush_bin,
  car: CarId? = none,
  arrives_at: Int = 0,  // When the car is, or was, in place.
  flushed_kg: Int = 0,
}

pub type Simulator {
  second: Int = 0,
  gates: List<Gate>,
  belts: List<Belt>,
  bays: List<Bay>,
  cars_kg: List<Int>,
  pub readonly car_soils: List<Soil>,  // Which crops are in each car. No reading shows this.
  // Where each diverter points. A gate or a belt is blocked until it's first lined up.
  gate_outlets: List<Inlet?>,
  belt_outlets: List<Inlet?>,
}
  // All that has come through the gates is in a car, a flush bin or a conveyor.
  claim drawn_kg(@gates) == landed_kg(@belts, @bays, @cars_kg)
  claim @gate_outlets.size == @gates.size and @belt_outlets.size == @belts.size
  claim @car_soils.size == @cars_kg.size
  // A car that holds any grain holds some crop.
  claim every at in 0..@cars_kg.size { @cars_kg[at] == 0 or @car_soils[at] != :clean }
  // Only the passing of time moves grain.
  claim every pub method except [tick] {
    @cars_kg == old @cars_kg
      and @car_soils == old @car_soils
      and @belts.size == old @belts.size
      and every at in 0..@belts.size {
        @belts[at].held_kg() == (old @belts)[at].held_kg()
          and @belts[at].soil == (old @belts)[at].soil
      }
  }
  // A gate only changes with time, or when it's the one that's told to.
  claim every pub method except [tick, open_gate, close_gate] { identical(@gates, old @gates) }

spec fn only_gate_changed(bin: BinId, before: [Gate], now: [Gate]) -> Bool {
  now.size == before.size
    and every at in 0..now.size { at == Int(bin) or identical(now[at], before[at]) }
}

spec fn drawn_kg(gates: [Gate]) -> Int { gates.sum(gate => gate.drawn_kg) }
spec fn held_kg(belts: [Belt]) -> Int { belts.sum(belt => belt.held_kg()) }
spec fn falling_kg(falls: [Fall]) -> Int { falls.sum(fall => fall.grain.kg) }

spec fn landed_kg(belts: [Belt], bays: [Bay], cars_kg: [Int]) -> Int {
  cars_kg.sum() + bays.sum(bay => bay.flushed_kg) + held_kg(belts)
}

// Each gate has its own random numbers, so the order of commands can't change them.
pub fn Simulator.new(site: Site, hidden: Hidden, seed: Int) -> Simulator {
  claim every at in 0..site.bins.size {
    result.gates[at].crop == site.bins[at].crop and result.gates[at].rating == site.bins[at].gate
  }

  var rng = random.new(seed)
  Simulator {
    gates: List.filled_by(site.bins.size, at => {
      Gate.new(site.bins[at], hidden.bins_kg[at], random.new(rng.next()))
    }),
    belts: List.filled_by(site.conveyors.size, at => {
      Belt.new(site.conveyors[at], hidden.breaks_at_seconds[at], edit rng)
    }),
    bays: site.spouts.map(spout => Bay { spot_seconds: spout.spot_seconds, track: spout.track }),
    cars_kg: List.filled(site.cars.size, 0),
    car_soils: List.filled(site.cars.size, Soil.clean),
    gate_outlets: site.bins.map(_ => none),
    belt_outlets: site.conveyors.map(_ => none),
  }
}

// Points each diverter on the route at the next piece of it.
pub fn Simulator.line_up(edit self, route: Route) {
  var next = Inlet.spout(route.spout)
  for conveyor in reverse route.conveyors {
    @belt_outlets[Int(conveyor)] = next
    next = :conveyor(conveyor)
  }

  @gate_outlets[Int(route.bin)] = next
}

pub fn Simulator.aim(edit self, spout: SpoutId, aim: Aim) { @bays[Int(spout)].aim = aim }

// Sends for the car, wherever it is. It takes the place of the one that was under the spout.
pub fn Simulator.spot_car(edit self, spout: SpoutId, car: CarId) {
  // A coupled car never arrives sooner than the car sent for before it would have.
  claim if @bays[Int(spout)].track is not none {
    @bays[Int(spout)].arrives_at >= (old @bays)[Int(spout)].arrives_at
  }

  if @bays[Int(spout)].car == car { return }
  if @bays.find_where(bay => bay.car == car) is some(from) { @bays[from].car = none }
  edit bay = @bays[Int(spout)]

  // A string finishes the pull that it's in before it's pulled any further.
  starts_at = if bay.track is none { @second } else { max(@second, bay.arrives_at) }
  bay.arrives_at = starts_at + bay.spot_seconds * bay.places_to(car)
  bay.car = car
}

// How far this car is from the one that was last sent for. A loose car is always one place away.
fn Bay.places_to(self, car: CarId) -> Int {
  track = @track else return 1
  to = track.find(car) else panic("a spout with a track only sends for that track's cars")
  from = track.find_where(other => other == @car) else -1
  if to < from { panic("a string can't back up") }
  to - from
}

pub fn Simulator.start(edit self, conveyor: ConveyorId) { @belts[Int(conveyor)].start() }
pub fn Simulator.stop(edit self, conveyor: ConveyorId) { @belts[Int(conveyor)].stop() }
pub fn Simulator.flush(edit self, conveyor: ConveyorId) { @belts[Int(conveyor)].flush() }

pub fn Simulator.open_gate(edit self, bin: BinId) {
  claim only_gate_changed(bin, old @gates, @gates)

  @gates[Int(bin)].open()
}

pub fn Simulator.close_gate(edit self, bin: BinId) {
  claim only_gate_changed(bin, old @gates, @gates) and not @gates[Int(bin)].is_open
  claim @gates[Int(bin)].run_on_kg() <= (old @gates)[Int(bin)].run_on_kg()

  @gates[Int(bin)].close()
}

fn Bay.car_in_place(self, second: Int) -> CarId? {
  if second >= @arrives_at { @car } else { none }
}

pub fn Simulator.read(self, route: Route) -> Reading {
  // The scales are true, so a reading that has room covers all that the gate may let by.
  claim every id: CarId, car: Car {
    gate = @gates[Int(route.bin)]
    if result.car == id and cutoff.cannot_overfill(car, gate.rating, result) {
      @cars_kg[Int(id)] <= @exposure_kg(route, id)
        and @exposure_kg(route, id) + gate.allowance_kg() <= car.limit_kg
    }
  }

  // Nor does a reading hide a crop that's on the route.
  claim every crop: CropId {
    if interlock.holds_only(crop, result) { belts_are_of(crop, route, @belts) }
  }

  gate = @gates[Int(route.bin)]
  bay = @bays[Int(route.spout)]
  car = bay.car_in_place(@second)
  Reading {
    second: @second,
    gate: gate.state(),
    drawn_kg: gate.drawn_kg,
    belts: route.conveyors.map(conveyor => @belts[Int(conveyor)].read()),
    aim: bay.aim,
    car,
    car_kg: if car is some(id) { @cars_kg[Int(id)] } else { 0 },
    flushed_kg: bay.flushed_kg,
  }
}

// Grain that's in the air between two pieces of equipment.
data Fall { grain: Grain, onto: Inlet }

// Lets one second pass. Everything moves before anything lands, so no grain moves twice.
pub fn Simulator.tick(edit self) {
  // The most that a car could end up with only grows while its gate is open, by a second's flow.
  claim every route: Route, car: CarId {
    if (old self).is_sealed(route, car) {
      @exposure_kg(route, car) + @gates[Int(route.bin)].run_on_kg()
        <= (old self).exposure_kg(route, car) + (old @gates)[Int(route.bin)].allowance_kg()
    }
  }

  // A route and a car that hold only the gate's crop stay that way.
  claim every route: Route, car: CarId {
    if (old self).is_sealed(route, car) and (old self).holds_one_crop(route, car) {
      @holds_one_crop(route, car)
    }
  }

  // A car gets nothing unless a spout is aimed at it.
  claim every car in 0..@cars_kg.size {
    if not is_aimed_at(car, old @bays) {
      @cars_kg[car] == (old @cars_kg)[car] and @car_soils[car] == (old @car_soils)[car]
    }
  }

  var falls = tick_gates(edit @gates, @gate_outlets)
  tick_belts(edit @belts, @belt_outlets, @second, edit falls)
  land(falls, edit @belts, edit @bays, edit @cars_kg, edit @car_soils, @second)
  @second += 1
}

fn tick_gates(edit gates: List<Gate>, outlets: [Inlet?]) -> List<Fall> {
  proved require outlets.size == gates.size
  claim gates.size == old gates.size
  claim drawn_kg(gates) == drawn_kg(old gates) + falling_kg(result)
  claim every route: Route {
    if gates_keep_off(route, old gates, outlets) {
      kg_onto(route, result) + gates[Int(route.bin)].run_on_kg()
        <= (old gates)[Int(route.bin)].allowance_kg()
    }
  }

  claim every at in 0..gates.size { gates[at].crop == (old gates)[at].crop }
  claim every route: Route {
    if gates_keep_off(route, old gates, outlets) {
      falls_are_of((old gates)[Int(route.bin)].crop, route, result)
    }
  }

  var falls = List<Fall>()
  for at, outlet in outlets {
    invariant every later in at..gates.size { identical(gates[later], (old gates)[later]) }
    invariant drawn_kg(gates) == drawn_kg(old gates) + falling_kg(falls)
    invariant every route: Route {
      if gates_keep_off(route, old gates, outlets) {
        bin = Int(route.bin)
        if bin < at {
          kg_onto(route, falls) + gates[bin].run_on_kg() <= (old gates)[bin].allowance_kg()
        } else {
          kg_onto(route, falls) == 0
        }
      }
    }

    onto = outlet else continue
    grain = Grain { kg: gates[at].tick(), soil: :only(gates[at].crop) }
    if grain.kg != 0 { falls.push(Fall { grain, onto }) }
  }

  falls
}

fn tick_belts(edit belts: List<Belt>, outlets: [Inlet?], second: Int, edit falls: List<Fall>) {
  proved require outlets.size == belts.size
  claim belts.size == old belts.size
  claim held_kg(belts) + falling_kg(falls) == held_kg(old belts) + falling_kg(old falls)
  claim every route: Route {
    if belts_keep_off(route, old belts, outlets) {
      kg_along(route.conveyors, belts) + kg_onto(route, falls)
        <= kg_along(route.conveyors, old belts) + kg_onto(route, old falls)
    }
  }

  claim every route: Route, crop: CropId {
    if belts_keep_off(route, old belts, outlets)
        and belts_are_of(crop, route, old belts)
        and falls_are_of(crop, route, old falls) {
      belts_are_of(crop, route, belts) and falls_are_of(crop, route, falls)
    }
  }

  for at, outlet in outlets {
    invariant every later in at..belts.size { identical(belts[later], (old belts)[later]) }

    onto = outlet else continue
    spec before = belts
    grain = belts[at].tick(second)
    proof one_belt_changes(before, belts, at)
    if grain.kg != 0 { falls.push(Fall { grain, onto }) }
  }
}

fn land(
  falls: [Fall],
  edit belts: List<Belt>,
  edit bays: List<Bay>,
  edit cars_kg: List<Int>,
  edit car_soils: List<Soil>,
  second: Int,
) {
  proved require car_soils.size == cars_kg.size
  proved require every car in 0..cars_kg.size { cars_kg[car] == 0 or car_soils[car] != :clean }
  claim car_soils.size == cars_kg.size
  claim every car in 0..cars_kg.size { cars_kg[car] == 0 or car_soils[car] != :clean }
  claim belts.size == old belts.size and cars_kg.size == old cars_kg.size
  claim landed_kg(belts, bays, cars_kg)
    == landed_kg(old belts, old bays, old cars_kg) + falling_kg(falls)
  claim every route: Route, car: CarId {
    if is_only_under(route.spout, car, old bays, old cars_kg) and has_no_loop(route.conveyors) {
      cars_kg[Int(car)] + kg_along(route.conveyors, belts)
        <= (old cars_kg)[Int(car)] + kg_along(route.conveyors, old belts) + kg_onto(route, falls)
    }
  }

  claim every route: Route, car: CarId, crop: CropId {
    if is_only_under(route.spout, car, old bays, old cars_kg)
        and falls_are_of(crop, route, falls)
        and belts_are_of(crop, route, old belts)
        and (old car_soils)[Int(car)].is_clean_for(crop) {
      belts_are_of(crop, route, belts) and car_soils[Int(car)].is_clean_for(crop)
    }
  }

  claim every car in 0..cars_kg.size {
    if not is_aimed_at(car, old bays) {
      cars_kg[car] == (old cars_kg)[car] and car_soils[car] == (old car_soils)[car]
    }
  }

  for at, fall in falls {
    invariant landed_kg(belts, bays, cars_kg)
      == landed_kg(old belts, old bays, old cars_kg) + falling_kg(falls[..at])
    invariant every route: Route, car: CarId {
      if is_only_under(route.spout, car, old bays, old cars_kg) and has_no_loop(route.conveyors) {
        cars_kg[Int(car)] + kg_along(route.conveyors, belts)
          <= (old cars_kg)[Int(car)]
            + kg_along(route.conveyors, old belts)
            + kg_onto(route, falls[..at])
      }
    }

    match fall.onto {
      :conveyor(id) => {
        spec before = belts
        belts[Int(id)].receive(fall.grain)
        proof one_belt_changes(before, belts, Int(id))
      }
      :spout(id) => {
        edit bay = bays[Int(id)]
        if bay.aim is :car and bay.car_in_place(second) is some(car) {
          cars_kg[Int(car)] += fall.grain.kg
          car_soils[Int(car)] = car_soils[Int(car)].mixed_with(fall.grain.soil)
        } else {
          bay.flushed_kg += fall.grain.kg
        }
      }
    }
  }
}
