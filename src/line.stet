// Which cars are in line for a job, and which of those are worth planning for.
import ./last_resort { Finest }
import ./lead_time { Outset }
import ./planner { Want }
import ./site { BinId, Car, CarId, CropId, Soil, SpoutId }
import ./situation { Situation }

// The short cars that may be given a job, in the train's order: each loose one that has none, and
// the one that each idle track offers.
pub fn cars(now: Situation) -> List<CarId> {
  var in_line = List<CarId>()
  for id: CarId, _ in now.site.cars {
    if now.tracks.is_coupled(id) or now.is_full(id) { continue }
    if not now.running.any(job => job.car == id) { in_line.push(id) }
  }

  // There's no telling what a conveyor that's in use will hold once it's free.
  var soils = copy now.soils
  for job in now.running + now.reserved {
    for id in job.route.conveyors { soils[Int(id)] = :clean }
  }

  for id: SpoutId, _ in now.site.spouts {
    is_idle = not now.running.any(job => job.route.spout == id)
    if is_idle and offer(now, id, soils) is some(car) { in_line.push(car) }
  }

  in_line.sorted_by(id => Int(id))
}

// The first car in reach that a working route has the room and the time for, even if it's in use.
fn offer(now: Situation, spout: SpoutId, soils: [Soil]) -> CarId? {
  // A car further back has no more time, so from the same bins it needs at least the room that an
  // earlier one did.
  var searches = Map<(CropId, List<BinId>?), Finest?>()
  for id in now.tracks.cars_in_reach(now.site, spout) {
    key = (now.site.cars[id].crop, now.site.cars[id].from_bins)
    if now.is_full(id) or searches.get(key) is some(earlier) and not now.has_room(id, earlier) {
      continue
    }

    found = last_resort.finest_route_in_time(Outset { ..now.outset(id), soils }, now.faults)
    if now.has_room(id, found) { return id }
    searches[key] = found
  }

  none
}

// The cars that are worth planning for. Of the loose cars that no crew has touched, only the first
// few that may use each bin could get a spout, so the rest are left out.
pub fn wants(now: Situation, in_line: [CarId]) -> List<Want> {
  var queues = Queues.new(now), wanted = List<Want>()
  for id in in_line {
    if is_untouched(now, id) and not queues.join(now.site.cars[id]) { continue }
    want = now.want(id)
    if not want.bins.is_empty() { wanted.push(want) }
  }

  wanted
}

fn is_untouched(now: Situation, car: CarId) -> Bool {
  now.ledger.loaded_kg(car) == 0
    and now.tracks.is_standing_by(car)
    and not now.tight_room_kg.has(car)
}

// Each bin has a queue, with a place for each spout that has no track and no job.
type Queues {
  places: List<Int>,             // By bin, how many are left.
  open_bins: List<List<BinId>>,  // By crop, its bins, until they're all full.
}

fn Queues.new(now: Situation) -> Queues {
  count = now.site.spouts.count(spout => spout.track is none) - now.loose_count(now.running)
  var places = List.filled(now.site.bins.size, 0)
  var open_bins = now.site.crops.map(_ => List<BinId>())
  for id: BinId, bin in now.site.bins {
    if now.is_retired(id) { continue }
    places[Int(id)] = count
    open_bins[Int(bin.crop)].push(id)
  }

  Queues { places, open_bins }
}

// Returns whether the car found a place at any bin that it may use.
fn Queues.join(edit self, car: Car) -> Bool {
  if car.from_bins is some(listed) { return take_places(edit @places, listed) }
  edit bins = @open_bins[Int(car.crop)]
  if take_places(edit @places, bins) { return true }

  // They're all full, so the rest of a long train needn't look at them.
  bins.clear()
  false
}

// Takes a place at each of these bins that has one, and returns whether any had.
fn take_places(edit places: List<Int>, bins: [BinId]) -> Bool {
  var has_place = false
  for bin in bins {
    if places[Int(bin)] == 0 { continue }
    places[Int(bin)] -= 1
    has_place = true
  }

  has_place
}
