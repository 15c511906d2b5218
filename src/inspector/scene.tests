// How things stand at the end of some second of a day, as the inspector knows them.
import ../helpers/random_days { Day }
import ../site { CarId, ConveyorId, CropId, Route, SpoutId }

pub data Logged { second: Int, spout: SpoutId, text: Text }

pub data Scene {
  today: Day,
  second: Int,
  log: List<Logged>,
  cars_kg: List<Int>,           // by car
  held_kg: List<Int>,           // by conveyor
  crops_on: List<Set<CropId>>,  // by conveyor
  cars_at: List<CarId?>,        // by spout
  // When each car that was sent for is, or was, in place.
  arrivals: Map<CarId, Int>,
}

pub fn Scene.at_start(today: Day) -> Scene {
  yard = today.yard
  Scene {
    today,
    second: 0,
    log: [],
    cars_kg: yard.cars.map(_ => 0),
    held_kg: yard.conveyors.map(_ => 0),
    crops_on: yard.conveyors.map(conveyor => {
      if conveyor.soil is :only(crop) { Set.of([crop]) } else { Set<CropId>() }
    }),
    cars_at: yard.spouts.map(_ => none),
    arrivals: Map(),
  }
}

pub fn Scene.has_logged(self, text: Str) -> Bool { @log.any(line => line.text == text) }

pub fn Scene.is_short(self, id: CarId) -> Bool {
  car = @today.yard.cars[id]
  @cars_kg[Int(id)] + car.tolerance_kg < car.target_kg
}

pub fn Scene.short_count(self) -> Int {
  List.filled_by(@cars_kg.size, at => CarId(at)).count(id => @is_short(id))
}

// How many cars of this spout's track there are up to this one, or 0 if it isn't among them.
fn Scene.place(self, car: CarId?, spout: SpoutId) -> Int {
  track = @today.yard.spouts[spout].track else return 0
  at = track.find_where(other => other == car) else return 0
  at + 1
}

// The spout whose track this car is on.
pub fn Scene.track_of(self, car: CarId) -> SpoutId? {
  at = try @today.yard.spouts.find_where(spout => spout.track is some(track) and track.has(car))
  SpoutId(at)
}

// Whether a later car of its track has been sent for.
pub fn Scene.is_passed(self, car: CarId) -> Bool {
  spout = @track_of(car) else return false
  @place(car, spout) < @place(@cars_at[Int(spout)], spout)
}

// From the first second of a job that's handed out now.
pub fn Scene.seconds_to_bring(self, car: CarId, spout: SpoutId) -> Int {
  last_sent = @cars_at[Int(spout)]
  spot_seconds = @today.yard.spouts[spout].spot_seconds
  if @track_of(car) is none {
    return if last_sent == car { max(@arrivals[car] - (@second + 1), 0) } else { spot_seconds }
  }

  // The pull that's under way is finished first.
  var pulled_from = @second + 1
  if last_sent is some(earlier) { pulled_from = max(pulled_from, @arrivals[earlier]) }
  pulled_from + spot_seconds * (@place(car, spout) - @place(last_sent, spout)) - (@second + 1)
}

pub fn Scene.held_kg_along(self, route: Route) -> Int {
  route.conveyors.sum(id => @held_kg[Int(id)])
}

pub fn Scene.needs_flush(self, id: ConveyorId, crop: CropId) -> Bool {
  @crops_on[Int(id)].any(other => other != crop)
}
