// How things stand as jobs are handed out. This is a view of the dispatcher's state, for the rules
// that choose cars and routes, which change nothing.
import ./best_route { Errand }
import ./cutoff
import ./last_resort { Finest }
import ./lead_time { Outset }
import ./ledger { Ledger }
import ./planner { Job, Piece, Want }
import ./site { BinId, CarId, Site, Soil }
import ./tracks { Tracks }
import ./whereabouts { Whereabouts }

pub data Situation {
  site: read Site,
  ledger: read Ledger,
  tracks: read Tracks,
  soils: [Soil],  // by conveyor
  faults: read Set<Piece>,
  tight_room_kg: read Map<CarId, Int>,
  running: [Job],
  reserved: [Job],  // The new jobs of moved cars that are still in their old ones.
  seconds_left: Int,
}

// What a new job can't have: the dry bins, the failed conveyors and all that other jobs hold.
pub fn Situation.unavailable(self) -> Set<Piece> {
  var pieces = copy @faults
  for job in @running { pieces.extend(job.pieces()) }
  for job in @reserved { pieces.extend(job.pieces()) }
  pieces
}

// A loose car that's being moved holds two spouts.
pub fn Situation.idle_spout_count(self) -> Int {
  @site.spouts.size - @running.size - @loose_count(@reserved)
}

pub fn Situation.loose_count(self, jobs: [Job]) -> Int {
  jobs.count(job => not @tracks.is_coupled(job.car))
}

pub fn Situation.is_full(self, car: CarId) -> Bool {
  @site.cars[car].is_full(@ledger.loaded_kg(car))
}

// Whether a search found a route, and the car has room for it.
pub fn Situation.has_room(self, car: CarId, found: Finest?) -> Bool {
  found is some(finest) and @ledger.loaded_kg(car) + finest.room_kg <= @site.cars[car].limit_kg
}

pub fn Situation.has_time(self, job: Job) -> Bool { @outset(job.car).has_time_for(job.route) }

pub fn Situation.whereabouts(self, car: CarId) -> Whereabouts {
  @tracks.whereabouts(@site, car, @seconds_left)
}

pub fn Situation.outset(self, car: CarId) -> Outset {
  Outset {
    site: @site,
    soils: @soils,
    held_kg: @ledger.held_kg,
    car: @site.cars[car],
    whereabouts: @whereabouts(car),
    seconds_left: @seconds_left,
  }
}

pub fn Situation.errand(self, car: CarId) -> Errand {
  Errand { outset: @outset(car), car_kg: @ledger.loaded_kg(car) }
}

pub fn Situation.want(self, car: CarId) -> Want {
  Want {
    car,
    loaded_kg: @ledger.loaded_kg(car),
    whereabouts: @whereabouts(car),
    bins: @bins_for(car),
  }
}

// The bins that this car may draw on, with a gate that's fine enough for the room that's left in
// it.
fn Situation.bins_for(self, car: CarId) -> List<BinId> {
  room_kg = @tight_room_kg.get(car)
  var bins = List<BinId>()
  for id in @site.bins_of(@site.cars[car]) {
    if @is_retired(id) { continue }
    if room_kg is some(kg) and cutoff.worst_case_kg(@site.bins[id].gate) > kg { continue }
    bins.push(id)
  }

  bins
}

// A dry bin still counts in picking the cars to plan for, until the job that found it has ended.
pub fn Situation.is_retired(self, bin: BinId) -> Bool {
  @faults.has(:bin(bin)) and not @running.any(job => job.route.bin == bin)
}
