// Works out why a car is short at the end of a generated day, by trying every route. Like the
// inspector, it calls none of the controller's rules.
import ./random_days { Day }
import ./site { BinId, ConveyorId, CropId, Inlet, Route }

// How things stand when the day ends.
pub data Evening {
  today: Day,
  second: Int,
  log: List<Text>,
  cars_kg: List<Int>,
  held_kg: List<Int>,           // by conveyor
  crops_on: List<Set<CropId>>,  // by conveyor
}

// The reason that the report has to give for this car. It goes by what the log has told the user,
// since the crews can't know of a dry bin or a broken conveyor that they never tried.
pub fn Evening.reason(self, car_at: Int) -> Text {
  yard = @today.yard
  car = yard.cars[car_at]
  crop = yard.crops[car.crop]
  if not yard.bins.any(bin => bin.crop == car.crop) { return "no bin holds {crop}" }

  if yard.bins.all(bin => bin.crop != car.crop or @log.has("{bin.name} is dry")) {
    return "the {crop} ran out"
  }

  var routes = @working_routes(car.crop)
  if routes.is_empty() { return "no working route" }
  routes.retain(route => @cars_kg[car_at] + @smallest_pour_kg(route) <= car.limit_kg)
  if routes.is_empty() { return "another pour could pass its limit" }
  if @today.stop_at is some(second) and second <= @second { return "loading was stopped" }
  if routes.any(route => @second + @seconds_to_deliver(route, car.crop) <= @today.deadline) {
    return "none, since a working route has room and time"
  }

  "time ran out"
}

pub fn Evening.working_routes(self, crop: CropId) -> List<Route> {
  var routes = List<Route>()
  for id: BinId, bin in @today.yard.bins {
    if bin.crop == crop and not @log.has("{bin.name} is dry") {
      routes += @routes_from(id, [], bin.feeds)
    }
  }

  routes
}

// Every way on from the end of `so_far`, over conveyors that haven't failed.
fn Evening.routes_from(self, bin: BinId, so_far: List<ConveyorId>, feeds: [Inlet]) -> List<Route> {
  var routes = List<Route>()
  for inlet in feeds {
    match inlet {
      :spout(spout) => routes.push(Route { bin, conveyors: so_far, spout })
      :conveyor(id) => {
        conveyor = @today.yard.conveyors[id]
        if so_far.has(id) or @log.has("{conveyor.name} has failed") { continue }
        routes += @routes_from(bin, so_far + [id], conveyor.feeds)
      }
    }
  }

  routes
}

fn Evening.needs_flush(self, id: ConveyorId, crop: CropId) -> Bool {
  @crops_on[Int(id)].any(other => other != crop)
}

// A second of flow, the run-on, and all that the conveyors may keep.
pub fn Evening.smallest_pour_kg(self, route: Route) -> Int {
  gate = @today.yard.bins[route.bin].gate
  residue_kg = route.conveyors.sum(id => Int(@today.yard.conveyors[id].residue_kg))
  gate.kg_per_second + gate.kg_per_second * gate.close_seconds + residue_kg
}

// Each step at its rated time, one after another. The crew takes a second to get the job, and
// another to pour.
pub fn Evening.seconds_to_deliver(self, route: Route, crop: CropId) -> Int {
  yard = @today.yard
  var seconds = 2 + yard.spouts[route.spout].spot_seconds + yard.bins[route.bin].gate.close_seconds
  for id in route.conveyors {
    seconds += yard.conveyors[id].start_seconds + yard.conveyors[id].transit_seconds
    if @needs_flush(id, crop) { seconds += yard.conveyors[id].flush_seconds }
  }

  seconds
}
