// The simulated elevator. It does as it's told, even if that overfills a car, so keeping it safe is
// wholly up to the crews.
import random
import /src/readings { Aim, Reading }
import /src/site { BinId, CarId, ConveyorId, Inlet, Route, Site, SpoutId }
import ./belt { Belt, Grain }
import ./gate { Gate }
import ./hidden { Hidden }

pub shared port Plant = Simulator {
  line_up,
  aim,
  spot_car,
  start,
  stop,
  flush,
  open_gate,
  close_gate,
  read,
  tick,
}

type Bay {
  spot_seconds: Int,
  aim: Aim = :flush_bin,
  car: CarId? = none,
  arrives_at: Int = 0,  // When the car is, or was, in place.
  flushed_kg: Int = 0,
}

pub type Simulator {
  second: Int = 0,
  gates: List<Gate>,
  belts: List<Belt>,
  bays: List<Bay>,
  cars_kg: List<Int>,
  // Where each diverter points. A gate or a belt is blocked until it's first lined up.
  gate_outlets: List<Inlet?>,
  belt_outlets: List<Inlet?>,
}
  // All that has come through the gates is in a car, a flush bin or a conveyor.
  claim missing_kg(@gates, @belts, @bays, @cars_kg) == 0

spec fn missing_kg(gates: [Gate], belts: [Belt], bays: [Bay], cars_kg: [Int]) -> Int {
  held_kg = belts.sum(belt => belt.moving_kg + belt.residue_kg)
  gates.sum(gate => gate.drawn_kg) - cars_kg.sum() - bays.sum(bay => bay.flushed_kg) - held_kg
}

// Each gate has its own random numbers, so the order of commands can't change them.
pub fn Simulator.new(site: Site, hidden: Hidden, seed: Int) -> Simulator {
  var rng = random.new(seed)
  Simulator {
    gates: List.filled_by(site.bins.size, at => {
      Gate.new(site.bins[at], hidden.bins_kg[at], random.new(rng.next()))
    }),
    belts: List.filled_by(site.conveyors.size, at => {
      Belt.new(site.conveyors[at], hidden.breaks_at_seconds[at], edit rng)
    }),
    bays: site.spouts.map(spout => Bay { spot_seconds: spout.spot_seconds }),
    cars_kg: List.filled(site.cars.size, 0),
    gate_outlets: site.bins.map(_ => none),
    belt_outlets: site.conveyors.map(_ => none),
  }
}

// Points each diverter on the route at the next piece of it.
pub fn Simulator.line_up(edit self, route: Route) {
  var next = Inlet.spout(route.spout)
  for conveyor in reverse route.conveyors {
    @belt_outlets[Int(conveyor)] = next
    next = :conveyor(conveyor)
  }

  @gate_outlets[Int(route.bin)] = next
}

pub fn Simulator.aim(edit self, spout: SpoutId, aim: Aim) { @bays[Int(spout)].aim = aim }

// Sends for the car, wherever it is. It takes the place of the one that was under the spout.
pub fn Simulator.spot_car(edit self, spout: SpoutId, car: CarId) {
  if @bays[Int(spout)].car == car { return }
  if @bays.find_where(bay => bay.car == car) is some(from) { @bays[from].car = none }
  edit bay = @bays[Int(spout)]
  bay.car = car
  bay.arrives_at = @second + bay.spot_seconds
}

pub fn Simulator.start(edit self, conveyor: ConveyorId) { @belts[Int(conveyor)].start() }
pub fn Simulator.stop(edit self, conveyor: ConveyorId) { @belts[Int(conveyor)].stop() }
pub fn Simulator.flush(edit self, conveyor: ConveyorId) { @belts[Int(conveyor)].flush() }
pub fn Simulator.open_gate(edit self, bin: BinId) { @gates[Int(bin)].open() }
pub fn Simulator.close_gate(edit self, bin: BinId) { @gates[Int(bin)].close() }

fn Bay.car_in_place(self, second: Int) -> CarId? {
  if second >= @arrives_at { @car } else { none }
}

pub fn Simulator.read(self, route: Route) -> Reading {
  gate = @gates[Int(route.bin)]
  bay = @bays[Int(route.spout)]
  car = bay.car_in_place(@second)
  Reading {
    second: @second,
    gate: gate.state(),
    drawn_kg: gate.drawn_kg,
    belts: route.conveyors.map(conveyor => @belts[Int(conveyor)].read()),
    aim: bay.aim,
    car,
    car_kg: if car is some(id) { @cars_kg[Int(id)] } else { 0 },
    flushed_kg: bay.flushed_kg,
  }
}

// Grain that's in the air between two pieces of equipment.
data Fall { grain: Grain, onto: Inlet }

// Lets one second pass. Everything moves before anything lands, so no grain moves twice.
pub fn Simulator.tick(edit self) {
  var falls = List<Fall>()
  for at, outlet in @gate_outlets {
    invariant missing_kg(@gates, @belts, @bays, @cars_kg) == falls.sum(fall => fall.grain.kg)

    onto = outlet else continue
    grain = Grain { kg: @gates[at].tick(), soil: :only(@gates[at].crop) }
    if grain.kg != 0 { falls.push(Fall { grain, onto }) }
  }

  for at, outlet in @belt_outlets {
    onto = outlet else continue
    grain = @belts[at].tick(@second)
    if grain.kg != 0 { falls.push(Fall { grain, onto }) }
  }

  for at, fall in falls {
    invariant missing_kg(@gates, @belts, @bays, @cars_kg) == falls[at..].sum(each => each.grain.kg)

    match fall.onto {
      :conveyor(id) => @belts[Int(id)].receive(fall.grain)
      :spout(id) => {
        edit bay = @bays[Int(id)]
        if bay.aim is :car and bay.car_in_place(@second) is some(car) {
          @cars_kg[Int(car)] += fall.grain.kg
        } else {
          bay.flushed_kg += fall.grain.kg
        }
      }
    }
  }

  @second += 1
}
