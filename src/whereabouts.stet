// Which spouts a car may use, and how long it takes to bring it to one.
import ./site { Site, SpoutId }

pub type Whereabouts =
  | loose(SpoutId?)                 // The spout that it's standing under, if any.
  | coupled(SpoutId, seconds: Int)  // Its track's spout, and how long it would take to get there.

pub fn Whereabouts.may_use(self, site: Site, spout: SpoutId) -> Bool {
  match self {
    :loose(_) => site.spouts[spout].track is none
    :coupled(own, _) => spout == own
  }
}

// For a spout that the car may use.
pub fn Whereabouts.spot_seconds(self, site: Site, spout: SpoutId) -> Int {
  match self {
    :loose(under) => if under == spout { 0 } else { site.spouts[spout].spot_seconds }
    :coupled(_, seconds) => seconds
  }
}
