// Where the cars are: how far each string of coupled cars has been pulled, and which loose car each
// of the other spouts has sent for.
import ./site { CarId, Site, SpoutId, seconds_per_day }
import ./whereabouts { Trip, Whereabouts }

// When a car that was sent for is in place, as the seconds that are then left of the day.
data Arrival { seconds_left: Int }

fn Arrival.after(trip_seconds: Int, seconds_left: Int) -> Arrival {
  Arrival { seconds_left: seconds_left - trip_seconds }
}

// The rest of the car's trip, which is 0 once it's there.
fn Arrival.rest_seconds(self, seconds_left: Int) -> Int { max(seconds_left - @seconds_left, 0) }

// Where a car stands in its string. The front car's place is 1.
data Coupling { spout: SpoutId, place: Int }

// The last time that a string was pulled forward. `place` is that of the car that was sent for, or
// 0 before the first.
data Pull { place: Int, arrival: Arrival }

// A loose car that's at a spout, or on its way there.
data Visit { car: CarId, arrival: Arrival }

pub type Tracks {
  couplings: List<Coupling?>,  // by car, and none for a loose one
  pulls: List<Pull>,           // by spout
  visits: List<Visit?>,        // by spout
}
  claim every method { @is_no_further_back_than(old self) }

// A string only moves forward, and no car is expected sooner than the one before it was.
pub spec fn Tracks.is_no_further_back_than(self, earlier: Tracks) -> Bool {
  @pulls.size == earlier.pulls.size and every at in 0..@pulls.size {
    @pulls[at].place >= earlier.pulls[at].place
      and @pulls[at].arrival.seconds_left <= earlier.pulls[at].arrival.seconds_left
  }
}

pub fn Tracks.new(site: Site) -> Tracks {
  var couplings: List<Coupling?> = site.cars.map(_ => none)
  for id: SpoutId, spout in site.spouts {
    cars = spout.track else continue
    for at, car in cars { couplings[Int(car)] = Coupling { spout: id, place: at + 1 } }
  }

  // No string is moving as the day begins.
  standing = Pull { place: 0, arrival: Arrival { seconds_left: seconds_per_day } }
  Tracks { couplings, pulls: site.spouts.map(_ => standing), visits: site.spouts.map(_ => none) }
}

pub fn Tracks.is_coupled(self, car: CarId) -> Bool { @couplings[Int(car)] is not none }

// Whether the car is loose, and neither at a spout nor on its way to one.
pub fn Tracks.is_standing_by(self, car: CarId) -> Bool {
  not @is_coupled(car) and not @visits.any(visit => visit?.car == car)
}

// The cars that this spout can still load, from the one last sent for onward.
pub fn Tracks.cars_in_reach(self, site: Site, spout: SpoutId) -> List<CarId> {
  cars = site.spouts[spout].track else return []
  copy cars[max(@pulls[Int(spout)].place - 1, 0)..]
}

pub fn Tracks.whereabouts(self, site: Site, car: CarId, seconds_left: Int) -> Whereabouts {
  coupling = @couplings[Int(car)] else return :loose(@trip(car, seconds_left))
  :coupled(coupling.spout, @seconds_to_bring(site, coupling, seconds_left))
}

fn Tracks.trip(self, car: CarId, seconds_left: Int) -> Trip? {
  for at, visitor in @visits {
    if visitor is some(visit) and visit.car == car {
      return Trip { spout: SpoutId(at), seconds: visit.arrival.rest_seconds(seconds_left) }
    }
  }

  none
}

// The car that was last sent for may still be on its way, and that pull is finished first.
fn Tracks.seconds_to_bring(self, site: Site, coupling: Coupling, seconds_left: Int) -> Int {
  pull = @pulls[Int(coupling.spout)]
  rest_seconds = pull.arrival.rest_seconds(seconds_left)
  if coupling.place <= pull.place { return rest_seconds }
  rest_seconds + (coupling.place - pull.place) * site.spouts[coupling.spout].spot_seconds
}

// The car is a loose one at a spout with no track, or else the last that its own spout sent for.
pub spec fn Tracks.may_load(self, site: Site, car: CarId, spout: SpoutId) -> Bool {
  Int(spout) < site.spouts.size and Int(spout) < @pulls.size and match site.spouts[spout].track {
    none => Int(car) < @couplings.size and @couplings[Int(car)] is none
    some(cars) => cars.get(@pulls[Int(spout)].place - 1) == car
  }
}

// Brings a loose car to the spout, or pulls the spout's string up to a coupled one. Returns the
// cars that this leaves behind.
pub fn Tracks.send_for(
  edit self,
  site: Site,
  car: CarId,
  spout: SpoutId,
  seconds_left: Int,
) -> List<CarId> {
  claim @may_load(site, car, spout)
  claim every other: CarId, elsewhere: SpoutId {
    if elsewhere != spout and (old self).may_load(site, other, elsewhere) {
      @may_load(site, other, elsewhere)
    }
  }

  last_place = @pulls[Int(spout)].place
  cars = site.spouts[spout].track else {
    if @is_coupled(car) { panic("a coupled car was sent to another spout") }
    @bring_loose_car(site, car, spout, seconds_left)
    return []
  }

  at = cars.find(car) else panic("a track's spout was given another car")
  coupling = Coupling { spout, place: at + 1 }
  if coupling.place < last_place { panic("a car was sent for after it was passed") }
  trip_seconds = @seconds_to_bring(site, coupling, seconds_left)
  @pulls[Int(spout)] = Pull {
    place: coupling.place,
    arrival: Arrival.after(trip_seconds, seconds_left),
  }

  copy cars[max(last_place - 1, 0)..at]
}

// The car leaves any other spout, and takes the place of the one that was at this.
fn Tracks.bring_loose_car(edit self, site: Site, car: CarId, spout: SpoutId, seconds_left: Int) {
  trip_seconds = @whereabouts(site, car, seconds_left).spot_seconds(site, spout)
  for edit visit in @visits {
    if visit?.car == car { visit = none }
  }

  @visits[Int(spout)] = Visit { car, arrival: Arrival.after(trip_seconds, seconds_left) }
}
