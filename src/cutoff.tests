import ./readings { BeltReading }
import ./site { CarId, CropId }

const hopper = Car {
  name: "c1",
  crop: CropId(0),
  target_kg: 9000,
  limit_kg: 10_000,
  tolerance_kg: 50,
}

const rating = GateRating { kg_per_second: 100, close_seconds: 4 }

fn scales(car_kg: Int, belts_kg: [Int]) -> Reading {
  belts = belts_kg.map(held_kg => BeltReading {
    is_running: true,
    is_carrying: true,
    held_kg,
    soil: :clean,
  })

  Reading {
    second: 0,
    gate: :open,
    drawn_kg: 0,
    belts,
    aim: :car,
    car: CarId(0),
    car_kg,
    flushed_kg: 0,
  }
}

test "grain on the belts counts against the limit, to the kilogram" {
  expect has_room(hopper, rating, scales(9500, []))
  expect not has_room(hopper, rating, scales(9501, []))
  expect has_room(hopper, rating, scales(0, [4500, 5000]))
  expect not has_room(hopper, rating, scales(0, [4501, 5000]))
}

test "the forecast starts at the worst case, and then follows what was seen" {
  var afterflow = Afterflow.new(rating)
  at_close = scales(6000, [1500, 500])
  expect afterflow.forecast_kg(at_close) == 2400
  afterflow.learn(at_close, scales(8200, [0, 0]))
  expect afterflow.forecast_kg(at_close) == 2200
  afterflow.learn(at_close, scales(8240, [0, 0]))
  expect afterflow.forecast_kg(at_close) == 2210
}

test "the gate closes at the second that lands nearest the target" {
  afterflow = Afterflow.new(rating)
  expect not afterflow.reaches_target(hopper, scales(6559, [2000]), flow_kg: 80)
  expect afterflow.reaches_target(hopper, scales(6560, [2000]), flow_kg: 80)
}

test "last call leaves time for one second's flow, the gate to close and the belts to empty" {
  expect last_call(100, rating, transit_seconds: 30) == 65
}
