import /src/site { CropId }
import /src/site_file

const line = `
  {
    "bins": [{"name": "W", "crop": "wheat", "kg": 900, "gate_kg_per_second": 50, "feeds": ["a"]}],
    "conveyors": [
      {"name": "a", "transit_seconds": 5, "feeds": ["b"]},
      {"name": "b", "transit_seconds": 7, "feeds": ["east"]}
    ],
    "spouts": [{"name": "east", "spot_seconds": 20}, {"name": "west"}],
    "cars": [{"name": "c1", "crop": "wheat", "target_kg": 500, "limit_kg": 500}]
  }
  `

const route = Route { bin: BinId(0), conveyors: [ConveyorId(0), ConveyorId(1)], spout: SpoutId(0) }

fn Simulator.run_for(edit self, seconds: Int) -> Reading {
  for _ in 0..seconds { @tick() }
  @read(route)
}

// A plant whose route is running, with the car in place and the spout aimed at it.
fn running_plant(text: Str, seed: Int) -> Simulator {
  (yard, hidden) = site_file.parse(text)
  var plant = Simulator.new(yard, hidden, seed)
  plant.line_up(route)
  plant.spot_car(route.spout, CarId(0))
  plant.aim(route.spout, :car)
  for conveyor in route.conveyors { plant.start(conveyor) }
  _ = plant.run_for(20)
  plant
}

test "grain reaches the car after the belts' transit times" (seed: Int) {
  var plant = running_plant(line, seed)
  plant.open_gate(route.bin)
  first_kg = plant.run_for(1).drawn_kg
  expect 35 <= first_kg <= 50
  expect plant.run_for(11).car_kg == 0
  expect plant.run_for(1).car_kg == first_kg
}

test "a gate runs on after it's closed, but no longer than it's rated to" (seed: Int) {
  var plant = running_plant(line, seed)
  plant.open_gate(route.bin)
  at_close = plant.run_for(3)
  plant.close_gate(route.bin)
  shut = plant.run_for(4)
  expect shut.gate is :shut and shut.drawn_kg > at_close.drawn_kg
  expect plant.run_for(12).car_kg == shut.drawn_kg
}

test "a gate that's left open empties the bin, whatever the car's limit" {
  var plant = running_plant(line, 1)
  plant.open_gate(route.bin)
  expect plant.run_for(100).car_kg == 900
}

test "a stopped belt keeps what lands on it, and a spout with no car sends it to the flush bin" {
  var plant = running_plant(line, 1)
  plant.stop(ConveyorId(1))
  plant.open_gate(route.bin)
  expect plant.run_for(100).belts.map(belt => belt.held_kg) == [0, 900]

  plant.spot_car(SpoutId(1), CarId(0))
  plant.start(ConveyorId(1))
  expect not plant.run_for(1).belts[1].is_running
  expect plant.run_for(20) is Reading { car: none, flushed_kg: 900, .. }
}

test "residue stays on a belt until it's flushed, and then soils the next one" {
  text = line.replace(`: 5,`, `: 5, "residue_kg": 40, "flush_seconds": 30,`)
  var plant = running_plant(text, 1)
  plant.open_gate(route.bin)
  expect plant.run_for(100).car_kg == 860

  plant.aim(route.spout, :flush_bin)
  plant.flush(ConveyorId(1))
  expect plant.run_for(120).belts.map(belt => belt.soil) == [:only(CropId(0)), :clean]
  plant.flush(ConveyorId(0))
  expect plant.run_for(29).belts.map(belt => belt.held_kg) == [40, 0]
  flushed = plant.run_for(8)
  expect flushed.belts.map(belt => belt.soil) == [:clean, :only(CropId(0))]
  expect flushed.flushed_kg == 40
}

test "a second crop on an unflushed belt is mixed, and so is all that it carries" {
  var plant = running_plant(line.replace(`: 5,`, `: 5, "last_crop": "oats",`), 1)
  plant.open_gate(route.bin)
  expect plant.run_for(100).belts.all(belt => belt.soil is :mixed)
  expect plant.car_soils == [:mixed]
}

test "a route isn't sealed while another can feed it" {
  var plant = running_plant(line, 1)
  last_leg = Route { ..route, conveyors: [ConveyorId(1)] }
  expect plant.check_sealed(route, CarId(0)) and not plant.check_sealed(last_leg, CarId(0))
  plant.stop(ConveyorId(0))
  expect plant.check_sealed(last_leg, CarId(0))
  plant.spot_car(SpoutId(1), CarId(0))
  expect not plant.check_sealed(route, CarId(0))
}

const string_of_four = `
  {
    "bins": [{"name": "W", "crop": "wheat", "kg": 900, "gate_kg_per_second": 50, "feeds": ["east"]}],
    "conveyors": [],
    "spouts": [{"name": "east", "spot_seconds": 20, "track": ["c4", "c3", "c2", "c1"]}],
    "cars": [
      {"name": "c1", "crop": "wheat", "target_kg": 500, "limit_kg": 500},
      {"name": "c2", "crop": "wheat", "target_kg": 500, "limit_kg": 500},
      {"name": "c3", "crop": "wheat", "target_kg": 500, "limit_kg": 500},
      {"name": "c4", "crop": "wheat", "target_kg": 500, "limit_kg": 500}
    ]
  }
  `

// Sends for each of these cars once the one before has come, and returns the seconds that each
// took.
fn seconds_to_bring(cars: [Int]) -> List<Int> {
  (yard, hidden) = site_file.parse(string_of_four)
  var plant = Simulator.new(yard, hidden, 1)
  chute = Route { ..route, conveyors: [] }
  cars.map(at => {
    sent_at = copy plant.second
    plant.spot_car(chute.spout, CarId(at))
    while plant.read(chute).car != CarId(at) { plant.tick() }
    plant.second - sent_at
  })
}

test "a coupled car takes the spout's time for each place that its string moves on" {
  expect seconds_to_bring([3, 3, 2, 0]) == [20, 0, 20, 40]
  expect seconds_to_bring([1, 0]) == [60, 20]
}

test "a string finishes its pull before it moves on, but a loose car is sent for at once" {
  (track, waited, arrives_at) = each(
    (`["c4", "c3", "c2", "c1"]`, 0, 80),
    (`["c4", "c3", "c2", "c1"]`, 39, 80),
    (`["c4", "c3", "c2", "c1"]`, 41, 81),
    ("null", 5, 25),
  )

  (yard, hidden) = site_file.parse(string_of_four.replace(`["c4", "c3", "c2", "c1"]`, track))
  var plant = Simulator.new(yard, hidden, 1)
  chute = Route { ..route, conveyors: [] }
  plant.spot_car(chute.spout, CarId(2))
  for _ in 0..waited { plant.tick() }
  plant.spot_car(chute.spout, CarId(0))
  while plant.read(chute).car != CarId(0) { plant.tick() }
  expect plant.second == arrives_at
}
