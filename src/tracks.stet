// The strings of coupled cars, and how far each has been pulled.
import ./site { CarId, Site, SpoutId }
import ./whereabouts { Whereabouts }

// Where a car stands in its string. The front car's place is 1.
data Coupling { spout: SpoutId, place: Int }

// The last time that a string was pulled forward.
data Pull {
  place: Int,            // That of the car last sent for, or 0 before the first.
  left_on_arrival: Int,  // What's left of the day once that car is in place.
}

pub type Tracks {
  couplings: List<Coupling?>,  // by car, and none for a loose one
  pulls: List<Pull>,           // by spout
}

pub fn Tracks.new(site: Site) -> Tracks {
  var couplings: List<Coupling?> = site.cars.map(_ => none)
  for id: SpoutId, spout in site.spouts {
    cars = spout.track else continue
    for at, car in cars { couplings[Int(car)] = Coupling { spout: id, place: at + 1 } }
  }

  Tracks { couplings, pulls: site.spouts.map(_ => Pull { place: 0, left_on_arrival: 0 }) }
}

pub fn Tracks.is_coupled(self, car: CarId) -> Bool { @couplings[Int(car)] is not none }

// The cars that this spout can still load, from the one last sent for onward.
pub fn Tracks.cars_in_reach(self, site: Site, spout: SpoutId) -> List<CarId> {
  cars = site.spouts[spout].track else return []
  copy cars[max(@pulls[Int(spout)].place - 1, 0)..]
}

// It's none for a loose car.
pub fn Tracks.whereabouts(self, site: Site, car: CarId, seconds_left: Int) -> Whereabouts? {
  coupling = try @couplings[Int(car)]
  :coupled(coupling.spout, @seconds_to_bring(site, coupling, seconds_left))
}

// The car that was last sent for may still be on its way.
fn Tracks.seconds_to_bring(self, site: Site, coupling: Coupling, seconds_left: Int) -> Int {
  pull = @pulls[Int(coupling.spout)]
  if coupling.place <= pull.place { return max(seconds_left - pull.left_on_arrival, 0) }
  (coupling.place - pull.place) * site.spouts[coupling.spout].spot_seconds
}

// Pulls a coupled car's string up to it, and returns the cars that this leaves behind.
pub fn Tracks.send_for(edit self, site: Site, car: CarId, seconds_left: Int) -> List<CarId> {
  coupling = @couplings[Int(car)] else return []
  left_behind = @cars_in_reach(site, coupling.spout).filter(other => {
    @couplings[Int(other)] is some(ahead) and ahead.place < coupling.place
  })

  left_on_arrival = seconds_left - @seconds_to_bring(site, coupling, seconds_left)
  @pulls[Int(coupling.spout)] = Pull { place: coupling.place, left_on_arrival }
  left_behind
}
