// The strings of coupled cars, and how far each has been pulled.
import ./site { CarId, Site, SpoutId, seconds_per_day }
import ./whereabouts { Whereabouts }

// Where a car stands in its string. The front car's place is 1.
data Coupling { spout: SpoutId, place: Int }

// The last time that a string was pulled forward.
data Pull {
  place: Int,            // That of the car last sent for, or 0 before the first.
  left_on_arrival: Int,  // What's left of the day once that car is in place.
}

pub type Tracks {
  couplings: List<Coupling?>,  // by car, and none for a loose one
  pulls: List<Pull>,           // by spout
}
  claim every method { @is_no_further_back_than(old self) }

// A string only moves forward, and no car is expected sooner than the one before it was.
pub spec fn Tracks.is_no_further_back_than(self, earlier: Tracks) -> Bool {
  @pulls.size == earlier.pulls.size and every at in 0..@pulls.size {
    @pulls[at].place >= earlier.pulls[at].place
      and @pulls[at].left_on_arrival <= earlier.pulls[at].left_on_arrival
  }
}

pub fn Tracks.new(site: Site) -> Tracks {
  var couplings: List<Coupling?> = site.cars.map(_ => none)
  for id: SpoutId, spout in site.spouts {
    cars = spout.track else continue
    for at, car in cars { couplings[Int(car)] = Coupling { spout: id, place: at + 1 } }
  }

  // No string is moving as the day begins.
  standing = Pull { place: 0, left_on_arrival: seconds_per_day }
  Tracks { couplings, pulls: site.spouts.map(_ => standing) }
}

pub fn Tracks.is_coupled(self, car: CarId) -> Bool { @couplings[Int(car)] is not none }

// The cars that this spout can still load, from the one last sent for onward.
pub fn Tracks.cars_in_reach(self, site: Site, spout: SpoutId) -> List<CarId> {
  cars = site.spouts[spout].track else return []
  copy cars[max(@pulls[Int(spout)].place - 1, 0)..]
}

// It's none for a loose car.
pub fn Tracks.whereabouts(self, site: Site, car: CarId, seconds_left: Int) -> Whereabouts? {
  coupling = try @couplings[Int(car)]
  :coupled(coupling.spout, @seconds_to_bring(site, coupling, seconds_left))
}

// The car that was last sent for may still be on its way, and that pull is finished first.
fn Tracks.seconds_to_bring(self, site: Site, coupling: Coupling, seconds_left: Int) -> Int {
  pull = @pulls[Int(coupling.spout)]
  rest_seconds = max(seconds_left - pull.left_on_arrival, 0)
  if coupling.place <= pull.place { return rest_seconds }
  rest_seconds + (coupling.place - pull.place) * site.spouts[coupling.spout].spot_seconds
}

// The car is a loose one at a spout with no track, or else the last that its own spout sent for.
pub spec fn Tracks.may_load(self, site: Site, car: CarId, spout: SpoutId) -> Bool {
  Int(spout) < site.spouts.size and Int(spout) < @pulls.size and match site.spouts[spout].track {
    none => Int(car) < @couplings.size and @couplings[Int(car)] is none
    some(cars) => cars.get(@pulls[Int(spout)].place - 1) == car
  }
}

// Pulls the spout's string up to this car, if it has one. Returns the cars that this leaves behind.
pub fn Tracks.send_for(
  edit self,
  site: Site,
  car: CarId,
  spout: SpoutId,
  seconds_left: Int,
) -> List<CarId> {
  claim @may_load(site, car, spout)
  claim every other: CarId, elsewhere: SpoutId {
    if elsewhere != spout and (old self).may_load(site, other, elsewhere) {
      @may_load(site, other, elsewhere)
    }
  }

  last_place = @pulls[Int(spout)].place
  cars = site.spouts[spout].track else {
    if @is_coupled(car) { panic("a coupled car was sent to another spout") }
    return []
  }

  at = cars.find(car) else panic("a track's spout was given another car")
  coupling = Coupling { spout, place: at + 1 }
  if coupling.place < last_place { panic("a car was sent for after it was passed") }
  left_on_arrival = seconds_left - @seconds_to_bring(site, coupling, seconds_left)
  @pulls[Int(spout)] = Pull { place: coupling.place, left_on_arrival }
  copy cars[max(last_place - 1, 0)..at]
}
