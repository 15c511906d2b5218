import sim
import tasks
import ./readings { BeltReading }
import ./site { ConveyorId, Route, SpoutId }

fn empty_ledger() -> Ledger {
  Ledger { drawn_kg: [0, 0], loads: [Sources()], flushed_kg: [0], held_kg: [0] }
}

fn job_from(bin: Int) -> Job {
  route = Route { bin: BinId(bin), conveyors: [ConveyorId(0)], spout: SpoutId(0) }
  Job { car: CarId(0), route }
}

fn scales(drawn_kg: Int, car_kg: Int, flushed_kg: Int, held_kg: Int) -> Reading {
  belts: List<BeltReading> = [
    BeltReading { is_running: false, is_carrying: false, held_kg, soil: :clean },
  ]
  Reading { second: 0, gate: :shut, drawn_kg, belts, aim: :car, car: CarId(0), car_kg, flushed_kg }
}

test "a car's weight is split among the bins that filled it" {
  var ledger = empty_ledger()
  ledger.record(job_from(1), scales(drawn_kg: 500, car_kg: 470, flushed_kg: 0, held_kg: 30))
  ledger.record(job_from(0), scales(drawn_kg: 200, car_kg: 660, flushed_kg: 30, held_kg: 10))
  ledger.record(job_from(1), scales(drawn_kg: 505, car_kg: 665, flushed_kg: 30, held_kg: 10))
  expect ledger.loads[0] == Map.of_pairs([(BinId(1), 475), (BinId(0), 190)])
  expect ledger.loaded_kg(CarId(0)) == 665
  expect (ledger.drawn_kg, ledger.flushed_kg, ledger.held_kg) == ([200, 505], [30], [10])
}

test "a job whose car never came leaves that car's weight alone" {
  var ledger = empty_ledger()
  reading = scales(drawn_kg: 500, car_kg: 500, flushed_kg: 0, held_kg: 0)
  ledger.record(job_from(0), reading)
  ledger.record(job_from(0), Reading { ..reading, car: none, car_kg: 0 })
  expect ledger.loaded_kg(CarId(0)) == 500
}

test "one missing kilogram stops the program" {
  sim.allow_panics(1)
  expect tasks.isolated(() => {
    var ledger = empty_ledger()
    ledger.record(job_from(0), scales(drawn_kg: 500, car_kg: 469, flushed_kg: 0, held_kg: 30))
  }) fails tasks.StopReport { .. }
}
