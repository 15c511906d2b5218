import ./readings { Aim, BeltReading }
import ./site { BinId, CarId, ConveyorId, Route, Soil, SpoutId }

const wheat = CropId(0)
const oats = CropId(1)

const good_belt = BeltReading {
  is_running: true,
  is_carrying: false,
  held_kg: 5,
  soil: :only(wheat),
}

// Whether wheat may be poured into car 0 over a good belt and then this one.
fn allows(belt: BeltReading, car: CarId? = CarId(0), aim: Aim = :car) -> Bool {
  route = Route { bin: BinId(0), conveyors: [ConveyorId(0), ConveyorId(1)], spout: SpoutId(0) }
  reading = Reading {
    second: 0,
    gate: :shut,
    drawn_kg: 0,
    belts: [good_belt, belt],
    aim,
    car,
    car_kg: 0,
    flushed_kg: 0,
  }

  is_ready(Job { car: CarId(0), route }, wheat, reading)
}

test "a belt may be clean, or have only the same crop on it" {
  expect allows(good_belt) and allows(BeltReading { ..good_belt, soil: :clean })
  expect not allows(BeltReading { ..good_belt, soil: each(Soil.only(oats), :mixed) })
}

test "any one thing that's not ready keeps the gate shut" {
  expect not allows(BeltReading { ..good_belt, is_running: false })
  expect not allows(BeltReading { ..good_belt, is_carrying: true })
  expect not allows(good_belt, car: none) and not allows(good_belt, car: CarId(1))
  expect not allows(good_belt, aim: :flush_bin)
}
