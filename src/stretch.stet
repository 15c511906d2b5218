// A route as far as some conveyor, which the searches add to until it reaches a spout.
import ./cutoff
import ./lead_time { LeadTime, Outset }
import ./site { BinId, ConveyorId, Inlet, Route, Site, SpoutId }

pub data Stretch {
  bin: BinId,
  conveyors: List<ConveyorId> = [],
  room_kg: Int,      // The room that a car needs to be sure of getting any grain along it.
  kept_kg: Int = 0,  // What its conveyors will keep of the first grain that's poured.
  lead: LeadTime,
}

pub fn Stretch.new(site: Site, bin: BinId) -> Stretch {
  gate = site.bins[bin].gate
  Stretch { bin, room_kg: cutoff.worst_case_kg(gate), lead: LeadTime.new(gate) }
}

pub fn Stretch.along(outset: Outset, route: Route) -> Stretch {
  var stretch = Stretch.new(outset.site, route.bin)
  for id in route.conveyors { stretch = stretch.over(outset, id) }
  stretch
}

pub fn Stretch.feeds(self, site: Site) -> [Inlet] {
  if @conveyors.last() is some(end) { site.conveyors[end].feeds } else { site.bins[@bin].feeds }
}

// Even an empty conveyor needs room for its residue, since it keeps that much before it lets any
// by.
pub fn Stretch.over(self, outset: Outset, id: ConveyorId) -> Stretch {
  residue_kg = outset.site.conveyors[id].residue_kg
  held_kg = if outset.must_flush(@lead, id) { 0 } else { outset.held_kg[Int(id)] }
  Stretch {
    bin: @bin,
    conveyors: (copy @conveyors) + [id],
    room_kg: @room_kg + residue_kg,
    kept_kg: @kept_kg + max(residue_kg - held_kg, 0),
    lead: outset.over(@lead, id),
  }
}

pub fn Stretch.ending_at(self, spout: SpoutId) -> Route {
  Route { bin: @bin, conveyors: @conveyors, spout }
}
