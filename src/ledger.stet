// The day's books, which are kept from the scales' readings.
import ./planner { Job }
import ./readings { Reading }
import ./site { BinId, CarId, Site }

// The kilograms that a car got from each bin, in the order that it got them.
pub type Sources = Map<BinId, Int>

pub type Ledger {
  pub readonly drawn_kg: List<Int>,    // by bin
  pub readonly loads: List<Sources>,   // by car
  pub readonly flushed_kg: List<Int>,  // by spout
  pub readonly held_kg: List<Int>,     // by conveyor
}
  // Every kilogram drawn is recorded as loaded, flushed or still in the equipment.
  claim @drawn_kg.sum()
    == @loads.sum(load => load.values().sum()) + @flushed_kg.sum() + @held_kg.sum()

pub fn Ledger.new(site: Site) -> Ledger {
  Ledger {
    drawn_kg: List.filled(site.bins.size, 0),
    loads: List.filled(site.cars.size, Sources()),
    flushed_kg: List.filled(site.spouts.size, 0),
    held_kg: List.filled(site.conveyors.size, 0),
  }
}

pub fn Ledger.loaded_kg(self, car: CarId) -> Int { @loads[Int(car)].values().sum() }

// Enters a job's last reading. Each figure comes from its own scale and none is worked out from the
// others, so grain that went astray would show up here.
pub fn Ledger.record(edit self, job: Job, reading: Reading) {
  route = job.route
  loaded = if reading.car == job.car { reading.car_kg - @loaded_kg(job.car) } else { 0 }
  drawn = enter(edit @drawn_kg[Int(route.bin)], reading.drawn_kg)
  flushed = enter(edit @flushed_kg[Int(route.spout)], reading.flushed_kg)
  var held = 0
  for at, conveyor in route.conveyors {
    held += enter(edit @held_kg[Int(conveyor)], reading.belts[at].held_kg)
  }

  if drawn != loaded + flushed + held { panic("the scales don't add up") }
  if loaded != 0 { @loads[Int(job.car)].get_or_insert(route.bin, 0) += loaded }
}

// Updates a total, and returns how much it rose.
fn enter(edit total_kg: Int, now_kg: Int) -> Int { now_kg - replace(edit total_kg, now_kg) }
