// Works out why a car is short at the end of a generated day, by trying every route. Like the
// inspector, it calls none of the controller's rules.
import ../helpers/random_days { Day }
import ../site { BinId, CarId, ConveyorId, CropId, Inlet, Route, SpoutId }

// How things stand when the day ends, or when jobs are handed out.
pub data Evening {
  today: Day,
  second: Int,
  log: List<Text>,
  cars_kg: List<Int>,
  held_kg: List<Int>,           // by conveyor
  crops_on: List<Set<CropId>>,  // by conveyor
  cars_at: List<CarId?>,        // by spout
  // When each car that was sent for is, or was, in place.
  arrivals: Map<CarId, Int> = Map(),
}

// The reason that the report has to give for this car. It goes by what the log has told the user,
// since the crews can't know of a dry bin or a broken conveyor that they never tried.
pub fn Evening.reason(self, car_at: Int) -> Text {
  yard = @today.yard
  car = yard.cars[car_at]
  crop = yard.crops[car.crop]
  if not yard.bins.any(bin => bin.crop == car.crop) { return "no bin holds {crop}" }

  bins = if car.from_bins is some(ids) { ids.map(id => copy yard.bins[id]) } else { copy yard.bins }
  if bins.all(bin => bin.crop != car.crop or @log.has("{bin.name} is dry")) {
    return if car.from_bins is none { "the {crop} ran out" } else { "its bins ran out" }
  }

  var routes = @routes_to(CarId(car_at))
  if routes.is_empty() { return "no working route" }
  routes.retain(route => @cars_kg[car_at] + @smallest_pour_kg(route) <= car.limit_kg)
  if routes.is_empty() { return "another pour could pass its limit" }
  if @today.stop_at is some(second) and second <= @second { return "loading was stopped" }
  if @is_passed(CarId(car_at)) { return "time ran out" }
  if routes.any(route => @has_time(route, CarId(car_at))) {
    return "none, since a working route has room and time"
  }

  "time ran out"
}

pub fn Evening.is_short(self, id: CarId) -> Bool {
  car = @today.yard.cars[id]
  @cars_kg[Int(id)] + car.tolerance_kg < car.target_kg
}

// How many cars of this spout's track there are up to this one, or 0 if it isn't among them.
fn Evening.place(self, car: CarId?, spout: SpoutId) -> Int {
  track = @today.yard.spouts[spout].track else return 0
  at = track.find_where(other => other == car) else return 0
  at + 1
}

// The spout whose track this car is on.
pub fn Evening.track_of(self, car: CarId) -> SpoutId? {
  at = try @today.yard.spouts.find_where(spout => spout.track is some(track) and track.has(car))
  SpoutId(at)
}

// Whether a later car of its track has been sent for.
pub fn Evening.is_passed(self, car: CarId) -> Bool {
  spout = @track_of(car) else return false
  @place(car, spout) < @place(@cars_at[Int(spout)], spout)
}

// From the first second of a job that's handed out now.
pub fn Evening.seconds_to_bring(self, car: CarId, spout: SpoutId) -> Int {
  last_sent = @cars_at[Int(spout)]
  spot_seconds = @today.yard.spouts[spout].spot_seconds
  if @track_of(car) is none {
    return if last_sent == car { max(@arrivals[car] - (@second + 1), 0) } else { spot_seconds }
  }

  // The pull that's under way is finished first.
  var pulled_from = @second + 1
  if last_sent is some(earlier) { pulled_from = max(pulled_from, @arrivals[earlier]) }
  pulled_from + spot_seconds * (@place(car, spout) - @place(last_sent, spout)) - (@second + 1)
}

// The working routes for this car's crop, from the bins and to the spouts that it may use.
pub fn Evening.routes_to(self, car: CarId) -> List<Route> {
  yard = @today.yard
  own = @track_of(car)
  @working_routes(yard.cars[car].crop).filter(route => {
    if yard.cars[car].from_bins is some(listed) and not listed.has(route.bin) { return false }
    if own is none { yard.spouts[route.spout].track is none } else { own == route.spout }
  })
}

fn Evening.working_routes(self, crop: CropId) -> List<Route> {
  var routes = List<Route>()
  for id: BinId, bin in @today.yard.bins {
    if bin.crop == crop and not @log.has("{bin.name} is dry") {
      routes += @routes_from(id, [], bin.feeds)
    }
  }

  routes
}

// Every way on from the end of `so_far`, over conveyors that haven't failed.
fn Evening.routes_from(self, bin: BinId, so_far: List<ConveyorId>, feeds: [Inlet]) -> List<Route> {
  var routes = List<Route>()
  for inlet in feeds {
    match inlet {
      :spout(spout) => routes.push(Route { bin, conveyors: so_far, spout })
      :conveyor(id) => {
        conveyor = @today.yard.conveyors[id]
        if so_far.has(id) or @log.has("{conveyor.name} has failed") { continue }
        routes += @routes_from(bin, so_far + [id], conveyor.feeds)
      }
    }
  }

  routes
}

pub fn Evening.needs_flush(self, id: ConveyorId, crop: CropId) -> Bool {
  @crops_on[Int(id)].any(other => other != crop)
}

// What the conveyors would keep of a pour. A flush empties one, and what it sweeps out soils the
// rest.
pub fn Evening.kg_kept_from_pour(self, route: Route, crop: CropId) -> Int {
  var kept_kg = 0, is_swept_onto = false
  for id in route.conveyors {
    residue_kg = @today.yard.conveyors[id].residue_kg
    held_kg = min(@held_kg[Int(id)], residue_kg)
    is_flushed = is_swept_onto or @needs_flush(id, crop)
    kept_kg += if is_flushed { residue_kg } else { residue_kg - held_kg }
    if is_flushed and held_kg > 0 { is_swept_onto = true }
  }

  kept_kg
}

// A second of flow, the run-on, and all that the conveyors may keep.
pub fn Evening.smallest_pour_kg(self, route: Route) -> Int {
  gate = @today.yard.bins[route.bin].gate
  residue_kg = route.conveyors.sum(id => Int(@today.yard.conveyors[id].residue_kg))
  gate.kg_per_second + gate.kg_per_second * gate.close_seconds + residue_kg
}

// The crew takes a second to get the job, and sets the route up while the car comes. Then it pours
// for a second.
pub fn Evening.seconds_to_deliver(self, route: Route, car: CarId) -> Int {
  yard = @today.yard
  start_seconds = route.conveyors.sum(id => Int(yard.conveyors[id].start_seconds))
  setup_seconds = start_seconds + @seconds_to_flush(route, yard.cars[car].crop)
  spot_seconds = @seconds_to_bring(car, route.spout)
  transit_seconds = route.conveyors.sum(id => Int(yard.conveyors[id].transit_seconds))
  close_seconds = yard.bins[route.bin].gate.close_seconds
  1 + max(setup_seconds, spot_seconds) + 1 + close_seconds + transit_seconds
}

// Whether the car could arrive, and a pour land, by the deadline.
pub fn Evening.has_time(self, route: Route, car: CarId) -> Bool {
  @second + @seconds_to_deliver(route, car) <= @today.deadline
}

// Follows each heap that a flush sweeps out, by the second that it falls on the next conveyor.
fn Evening.seconds_to_flush(self, route: Route, crop: CropId) -> Int {
  var second = 0, heaps = List<Int>()
  for id in route.conveyors {
    conveyor = @today.yard.conveyors[id]
    if heaps.is_empty() and not @needs_flush(id, crop) { continue }
    heaps = heaps.map(fell_at => fell_at + conveyor.transit_seconds)
    for fell_at in heaps { second = max(second, fell_at) }
    second += conveyor.flush_seconds
    if min(conveyor.residue_kg, @held_kg[Int(id)] + heaps.size) > 0 { heaps.push(second) }
  }

  second
}
