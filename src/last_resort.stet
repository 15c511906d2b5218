// Looks for any route that could still give a car some grain.
//
// The planner only offers a car its quickest way to be filled, and no gate that was too coarse for
// it. If that way has no time, a shorter one may, and one with less residue may have room. This
// search misses neither, so it also settles why a car is short.
import ./lead_time { LeadTime, Outset }
import ./planner { Piece }
import ./site { ConveyorId, Route }
import ./stretch { Stretch }

// A route, and the room that a car needs to be sure of getting any grain along it.
pub data Finest { route: Route, room_kg: Int }

// Returns the route that needs the least room, however long it takes.
pub fn finest_route(outset: Outset, unavailable: Set<Piece>) -> Finest? {
  search(outset, unavailable, is_timed: false)
}

// Returns the route that needs the least room, of those that have time.
pub fn finest_route_in_time(outset: Outset, unavailable: Set<Piece>) -> Finest? {
  // Weighing time against room can be far more work, so it's only done if it has to be.
  finest = try finest_route(outset, unavailable)
  if outset.has_time_for(finest.route) { return finest }
  search(outset, unavailable, is_timed: true)
}

fn search(outset: Outset, unavailable: Set<Piece>, is_timed: Bool) -> Finest? {
  claim if result is some(finest) { outset.admits(finest.route.bin) }

  site = outset.site
  var queue = Heap<Stretch>()
  for id in outset.bins() {
    invariant every queued in queue.items() { outset.admits(queued.bin) }

    if unavailable.has(:bin(id)) { continue }
    queue.push(Stretch.new(site, id), needs_less_room)
  }

  var leads = Map<ConveyorId, List<LeadTime>>()
  while queue.pop(needs_less_room) is some(stretch) {
    invariant every queued in queue.items() { outset.admits(queued.bin) }

    if is_timed and stretch.lead.seconds() > outset.seconds_left { continue }

    // Whatever came this way before needed no more room, so this is only of use if it's quicker.
    if stretch.conveyors.last() is some(end) {
      edit earlier = leads.get_or_insert(end, [])
      if earlier.any(lead => not is_timed or lead.is_as_quick_as(stretch.lead)) { continue }
      earlier.retain(lead => not stretch.lead.is_as_quick_as(lead))
      earlier.push(stretch.lead)
    }

    for inlet in stretch.feeds(site) {
      match inlet {
        :spout(id) => {
          if unavailable.has(:spout(id)) or not outset.may_use(id) { continue }
          if is_timed and not outset.has_time_to_end_at(stretch.lead, id) { continue }
          return Finest { route: stretch.ending_at(id), room_kg: stretch.room_kg }
        }
        :conveyor(id) => {
          if unavailable.has(:conveyor(id)) { continue }
          queue.push(stretch.over(outset, id), needs_less_room)
        }
      }
    }
  }

  none
}

fn needs_less_room(a: Stretch, b: Stretch) -> Bool {
  (a.room_kg, a.lead.seconds()) < (b.room_kg, b.lead.seconds())
}
