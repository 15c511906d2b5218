// Looks for any route that could still give a car some grain.
//
// The planner goes for speed, and the dispatcher stops offering it a spout that has run out of time
// or a gate that was too coarse for a car. But a shorter route may still have time, and one with
// less residue may have room. This search misses neither, so it also settles why a car is short.
import ./cutoff
import ./planner { Piece }
import ./site { BinId, ConveyorId, CropId, Inlet, Route, Site, Soil }

// A route, and the room that a car needs to be sure of getting any grain along it.
pub data Finest { route: Route, room_kg: Int }

// A route that hasn't reached a spout yet.
data Stretch { bin: BinId, conveyors: List<ConveyorId>, room_kg: Int, seconds: Int }

// Returns the route for this crop that needs the least room, of those that could be set up and
// deliver in the time that's left. `soils` has an entry for each conveyor.
pub fn finest_route(
  site: Site,
  soils: [Soil],
  crop: CropId,
  unavailable: Set<Piece>,
  seconds_left: Int,
) -> Finest? {
  var queue = Heap<Stretch>()
  for id: BinId, bin in site.bins {
    if bin.crop != crop or unavailable.has(:bin(id)) { continue }

    // A crew takes a second to get its job, and another to pour.
    seconds = 2 + bin.gate.close_seconds
    room_kg = cutoff.worst_case_kg(bin.gate)
    queue.push(Stretch { bin: id, conveyors: [], room_kg, seconds }, needs_less_room)
  }

  var quickest = Map<ConveyorId, Int>()
  while queue.pop(needs_less_room) is some(stretch) {
    // Whatever came this way before needed no more room, so this is only of use if it's quicker.
    if stretch.conveyors.last() is some(end) {
      if quickest.get(end) is some(seconds) and seconds <= stretch.seconds { continue }
      quickest[end] = stretch.seconds
    }

    for inlet in stretch.feeds(site) {
      match inlet {
        :spout(id) => {
          if unavailable.has(:spout(id)) { continue }
          if stretch.seconds + site.spouts[id].spot_seconds > seconds_left { continue }
          route = Route { bin: stretch.bin, conveyors: stretch.conveyors, spout: id }
          return Finest { route, room_kg: stretch.room_kg }
        }
        :conveyor(id) => {
          if unavailable.has(:conveyor(id)) { continue }
          longer = stretch.over(site, id, soils[Int(id)].is_clean_for(crop))
          if longer.seconds <= seconds_left { queue.push(longer, needs_less_room) }
        }
      }
    }
  }

  none
}

fn needs_less_room(a: Stretch, b: Stretch) -> Bool {
  (a.room_kg, a.seconds) < (b.room_kg, b.seconds)
}

fn Stretch.feeds(self, site: Site) -> [Inlet] {
  if @conveyors.last() is some(end) { site.conveyors[end].feeds } else { site.bins[@bin].feeds }
}

// Even an empty conveyor needs room for its residue, since it keeps that much before it lets any
// by.
fn Stretch.over(self, site: Site, id: ConveyorId, is_clean: Bool) -> Stretch {
  conveyor = site.conveyors[id]
  flush_seconds = if is_clean { 0 } else { conveyor.flush_seconds }
  Stretch {
    bin: @bin,
    conveyors: @conveyors + [id],
    room_kg: @room_kg + conveyor.residue_kg,
    seconds: @seconds + conveyor.start_seconds + flush_seconds + conveyor.transit_seconds,
  }
}
