// The inspector's own model of routes: which there are, and how much room and time each needs. It
// lists every route where the controller searches, and uses none of the controller's sums.
import ../site { BinId, CarId, ConveyorId, CropId, Inlet, Route, Site }
import ./scene { Scene }

pub fn transit_seconds(yard: Site, conveyors: [ConveyorId]) -> Int {
  conveyors.sum(id => Int(yard.conveyors[id].transit_seconds))
}

pub fn residue_kg(yard: Site, route: Route) -> Int {
  route.conveyors.sum(id => Int(yard.conveyors[id].residue_kg))
}

pub fn overlap(a: Route, b: Route) -> Bool {
  a.bin == b.bin or a.spout == b.spout or a.conveyors.any(conveyor => b.conveyors.has(conveyor))
}

pub fn is_free(route: Route, taken: [Route]) -> Bool {
  not taken.any(other => overlap(route, other))
}

// The working routes for this car's crop, from the bins and to the spouts that it may use.
pub fn routes_to(now: Scene, car: CarId) -> List<Route> {
  yard = now.today.yard
  own = now.track_of(car)
  working_routes(now, yard.cars[car].crop).filter(route => {
    if yard.cars[car].from_bins is some(listed) and not listed.has(route.bin) { return false }
    if own is none { yard.spouts[route.spout].track is none } else { own == route.spout }
  })
}

fn working_routes(now: Scene, crop: CropId) -> List<Route> {
  var routes = List<Route>()
  for id: BinId, bin in now.today.yard.bins {
    if bin.crop == crop and not now.has_logged("{bin.name} is dry") {
      routes += routes_from(now, id, [], bin.feeds)
    }
  }

  routes
}

// Every way on from the end of `so_far`, over conveyors that haven't failed.
fn routes_from(now: Scene, bin: BinId, so_far: List<ConveyorId>, feeds: [Inlet]) -> List<Route> {
  var routes = List<Route>()
  for inlet in feeds {
    match inlet {
      :spout(spout) => routes.push(Route { bin, conveyors: so_far, spout })
      :conveyor(id) => {
        conveyor = now.today.yard.conveyors[id]
        if so_far.has(id) or now.has_logged("{conveyor.name} has failed") { continue }
        routes += routes_from(now, bin, so_far + [id], conveyor.feeds)
      }
    }
  }

  routes
}

// What the conveyors would keep of a pour. A flush empties one, and what it sweeps out soils the
// rest.
pub fn kg_kept_from_pour(now: Scene, route: Route, crop: CropId) -> Int {
  var kept_kg = 0, is_swept_onto = false
  for id in route.conveyors {
    most_kg = now.today.yard.conveyors[id].residue_kg
    held_kg = min(now.held_kg[Int(id)], most_kg)
    is_flushed = is_swept_onto or now.needs_flush(id, crop)
    kept_kg += if is_flushed { most_kg } else { most_kg - held_kg }
    if is_flushed and held_kg > 0 { is_swept_onto = true }
  }

  kept_kg
}

// A second of flow, the run-on, and all that the conveyors may keep.
pub fn smallest_pour_kg(yard: Site, route: Route) -> Int {
  gate = yard.bins[route.bin].gate
  gate.kg_per_second + gate.kg_per_second * gate.close_seconds + residue_kg(yard, route)
}

// The crew takes a second to get the job, and sets the route up while the car comes. Then it pours
// for a second.
pub fn seconds_to_deliver(now: Scene, route: Route, car: CarId) -> Int {
  yard = now.today.yard
  start_seconds = route.conveyors.sum(id => Int(yard.conveyors[id].start_seconds))
  setup_seconds = start_seconds + seconds_to_flush(now, route, yard.cars[car].crop)
  spot_seconds = now.seconds_to_bring(car, route.spout)
  close_seconds = yard.bins[route.bin].gate.close_seconds
  1 + max(setup_seconds, spot_seconds) + 1 + close_seconds + transit_seconds(yard, route.conveyors)
}

// Whether the car could arrive, and a pour land, by the deadline.
pub fn has_time(now: Scene, route: Route, car: CarId) -> Bool {
  now.second + seconds_to_deliver(now, route, car) <= now.today.deadline
}

// Follows each heap that a flush sweeps out, by the second that it falls on the next conveyor.
fn seconds_to_flush(now: Scene, route: Route, crop: CropId) -> Int {
  var second = 0, heaps = List<Int>()
  for id in route.conveyors {
    conveyor = now.today.yard.conveyors[id]
    if heaps.is_empty() and not now.needs_flush(id, crop) { continue }
    heaps = heaps.map(fell_at => fell_at + conveyor.transit_seconds)
    for fell_at in heaps { second = max(second, fell_at) }
    second += conveyor.flush_seconds
    if min(conveyor.residue_kg, now.held_kg[Int(id)] + heaps.size) > 0 { heaps.push(second) }
  }

  second
}

// The working routes that this car has room and time for.
pub fn open_routes(now: Scene, car: CarId) -> List<Route> {
  limit_kg = now.today.yard.cars[car].limit_kg
  routes_to(now, car).filter(route => {
    now.cars_kg[Int(car)] + smallest_pour_kg(now.today.yard, route) <= limit_kg
      and has_time(now, route, car)
  })
}
