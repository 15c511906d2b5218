// Whether a job has time to land any grain, if its motors and its gate take as long as they're
// rated to. Grain that a breakdown stranded may take longer to clear than this allows for.
import ./site { BinId, Car, ConveyorId, GateRating, Route, Site, Soil, SpoutId }
import ./whereabouts { Whereabouts }

// How things stand for a car that's about to be given a job.
pub data Outset {
  site: read Site,
  soils: [Soil],   // by conveyor
  held_kg: [Int],  // by conveyor
  car: read Car,
  whereabouts: Whereabouts,
  seconds_left: Int,
  least_kg_per_second: Int = 1,  // A gate that's rated slower than this is of no use.
}

// The bins that can be drawn on.
pub fn Outset.bins(self) -> List<BinId> {
  claim every id in result { @admits(id) }

  @site.bins_of(@car).filter(id => @site.bins[id].gate.kg_per_second >= @least_kg_per_second)
}

// The bin is one of the site's, has the car's crop, is on its list if it has one, and is fast
// enough.
pub spec fn Outset.admits(self, id: BinId) -> Bool {
  Int(id) < @site.bins.size
    and @site.bins[id].crop == @car.crop
    and (@car.from_bins is none or @car.from_bins is some(listed) and listed.has(id))
    and @site.bins[id].gate.kg_per_second >= @least_kg_per_second
}

// The time that a route takes, as far as some conveyor.
pub type LeadTime {
  setup_seconds: Int = 0,      // Until its conveyors are running and clean.
  swept_seconds: Int? = none,  // Until the last of what's swept out of them has fallen off its end.
  pour_seconds: Int,           // The rest, which can't begin until the car is in place too.
}

// A crew takes a second to get its job, and another to pour.
pub fn LeadTime.new(gate: GateRating) -> LeadTime {
  LeadTime { pour_seconds: 2 + gate.close_seconds }
}

pub fn LeadTime.seconds(self) -> Int { @setup_seconds + @pour_seconds }

// Whether this is as quick as the other, however the route goes on.
pub fn LeadTime.is_as_quick_as(self, other: LeadTime) -> Bool {
  @setup_seconds <= other.setup_seconds
    and @pour_seconds <= other.pour_seconds
    and (@swept_seconds else 0) <= (other.swept_seconds else 0)
}

// What's swept out of the earlier conveyors has to ride over this one, and soils it.
pub fn Outset.must_flush(self, lead: LeadTime, id: ConveyorId) -> Bool {
  lead.swept_seconds is not none or not @soils[Int(id)].is_clean_for(@car.crop)
}

// Adds a conveyor.
pub fn Outset.over(self, lead: LeadTime, id: ConveyorId) -> LeadTime {
  conveyor = @site.conveyors[id]
  var setup_seconds = lead.setup_seconds + conveyor.start_seconds
  var swept_seconds = lead.swept_seconds.map(seconds => {
    seconds + conveyor.start_seconds + conveyor.transit_seconds
  })

  if @must_flush(lead, id) {
    setup_seconds = max(setup_seconds, swept_seconds else 0) + conveyor.flush_seconds
    gets_grain = swept_seconds is not none or @held_kg[Int(id)] > 0
    if gets_grain and conveyor.residue_kg > 0 { swept_seconds = setup_seconds }
  }

  pour_seconds = lead.pour_seconds + conveyor.transit_seconds
  LeadTime { setup_seconds, swept_seconds, pour_seconds }
}

pub fn Outset.may_use(self, spout: SpoutId) -> Bool { @whereabouts.may_use(@site, spout) }

pub fn Outset.spot_seconds(self, spout: SpoutId) -> Int { @whereabouts.spot_seconds(@site, spout) }

// The time that's left once the smallest pour has landed. The car is brought while the conveyors
// are set up.
pub fn Outset.slack_seconds(self, lead: LeadTime, spot_seconds: Int) -> Int {
  @seconds_left - max(lead.setup_seconds, spot_seconds) - lead.pour_seconds
}

pub fn Outset.has_time_to_end_at(self, lead: LeadTime, spout: SpoutId) -> Bool {
  @slack_seconds(lead, @spot_seconds(spout)) >= 0
}

pub fn Outset.has_time_for(self, route: Route) -> Bool {
  var lead = LeadTime.new(@site.bins[route.bin].gate)
  for id in route.conveyors { lead = @over(lead, id) }
  @has_time_to_end_at(lead, route.spout)
}

// If this is false, no route over the conveyor has time, whatever its gate and its other conveyors.
pub fn Outset.has_time_to_cross(self, id: ConveyorId) -> Bool {
  lead = @over(LeadTime.new(GateRating { kg_per_second: 1, close_seconds: 0 }), id)
  for spout: SpoutId, _ in @site.spouts {
    if @may_use(spout) and @has_time_to_end_at(lead, spout) { return true }
  }

  false
}
