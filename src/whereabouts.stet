// Which spouts a car may use, and how long it takes to bring it to one.
import ./site { Site, SpoutId }

// The spout that last sent for a loose car, and the rest of its trip, which is 0 once it's there.
pub data Trip { spout: SpoutId, seconds: Int }

pub type Whereabouts =
  | loose(Trip?)  // There's none if it's neither at a spout nor on its way to one.
  | coupled(SpoutId, seconds: Int)  // Its track's spout, and how long it would take to get there.

pub fn Whereabouts.may_use(self, site: Site, spout: SpoutId) -> Bool {
  match self {
    :loose(_) => site.spouts[spout].track is none
    :coupled(own, _) => spout == own
  }
}

// For a spout that the car may use.
pub fn Whereabouts.spot_seconds(self, site: Site, spout: SpoutId) -> Int {
  match self {
    :loose(some(trip)) if trip.spout == spout => trip.seconds
    :loose(_) => site.spouts[spout].spot_seconds
    :coupled(_, seconds) => seconds
  }
}
