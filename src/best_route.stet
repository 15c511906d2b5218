// Finds the route that would give a car the most by the deadline, or else fill it soonest.
import ./cutoff
import ./last_resort
import ./lead_time { Outset }
import ./outlook { Flow, Outlook }
import ./planner { Piece }
import ./site { ConveyorId, GateRating, Route, SpoutId }
import ./stretch { Stretch }

// A car that isn't full, as it's about to be given a job.
pub data Errand { outset: Outset, car_kg: Int }

// What would come of a route, and the room that a car needs for its smallest pour.
pub data Score { outlook: Outlook, room_kg: Int }

pub data Choice { route: Route, score: Score }

// The heavier car wins, then the sooner, and then the finer pour.
pub fn Score.beats(self, other: Score) -> Bool {
  (@outlook.kg, @outlook.spare_seconds, -@room_kg)
    > (other.outlook.kg, other.outlook.spare_seconds, -other.room_kg)
}

pub fn Errand.has_room(self, score: Score) -> Bool {
  @car_kg + score.room_kg <= @outset.car.limit_kg
}

// The score of a route that has time.
pub fn Errand.score(self, route: Route) -> Score {
  @score_at(Stretch.along(@outset, route), @outset.spot_seconds(route.spout))
    else panic("the route has time")
}

// The score if the stretch ended here, at a spout that takes this long to bring the car to. It's
// none if that has no time. No way on from here scores better.
fn Errand.score_at(self, stretch: Stretch, spot_seconds: Int) -> Score? {
  gate = @outset.site.bins[stretch.bin].gate
  slack_seconds = @outset.slack_seconds(stretch.lead, spot_seconds)
  if slack_seconds < 0 { return none }

  // With no slack there's still the smallest pour: one second, and the gate's time to close.
  flow = Flow {
    kg_per_second: gate.kg_per_second,
    seconds: slack_seconds + 1 + gate.close_seconds,
    kept_kg: stretch.kept_kg,
    residue_kg: stretch.room_kg - cutoff.worst_case_kg(gate),
  }

  Score { outlook: Outlook.new(@outset.car, @car_kg, flow), room_kg: stretch.room_kg }
}

// The offered route, unless the deadline decides what the car gets and another route is better. One
// with no room is still tried while there's time to spare, since its belts may be empty.
pub fn Errand.route_for_deadline(self, offered: Route, unavailable: Set<Piece>) -> Route {
  score = @score(offered)
  has_time_to_spare = not score.outlook.is_cut_short()
  if has_time_to_spare and @has_room(score) { return offered }
  best = @best_route(unavailable) else return offered
  is_better = if @has_room(score) {
    best.score.beats(score)
  } else {
    not has_time_to_spare or best.score.outlook.is_cut_short()
  }

  if is_better { best.route } else { offered }
}

// The route that the car would get if it were alone with the free equipment, unless the planned one
// is as good. It's offered its quickest, or the finest if that has no time, and the deadline may
// then call for a better one. `quickest` has to be the planned route if that's as quick as any.
pub fn Errand.usual_route(
  self,
  planned: Route,
  quickest: Route?,
  unavailable: Set<Piece>,
) -> Route {
  offered = if quickest is some(route) and @outset.has_time_for(route) {
    route
  } else {
    last_resort.finest_route_in_time(@outset, unavailable)?.route else panic("one has time")
  }

  usual = @route_for_deadline(offered, unavailable)

  // If the planned route was offered, the deadline has had its say and there's nothing to compare.
  if offered == planned { return usual }

  // The quickest route wins by the planner's sum alone, whatever its forecast.
  if usual == quickest { return usual }

  // Any other was picked for its forecast or its fine pour, so it has to score better.
  if @is_better(usual, planned) { return usual }

  // The car keeps its planned route. But the deadline has only been asked about the offered one,
  // and may call for a better route than this.
  @route_for_deadline(planned, unavailable)
}

fn Errand.is_better(self, route: Route, other: Route) -> Bool {
  (score, other_score) = (@score(route), @score(other))
  @has_room(score) and (not @has_room(other_score) or score.beats(other_score))
}

// A stretch, and the best that it could come to.
data Prospect { stretch: Stretch, hope: Score }

// The best of the routes that have time, and that the car has room for.
pub fn Errand.best_route(self, unavailable: Set<Piece>) -> Choice? {
  claim if result is some(choice) { @outset.admits(choice.route.bin) }

  // If any route will do then the finest will, so that's the one to beat.
  finest = try last_resort.finest_route_in_time(@outset, unavailable)
  var best = Choice { route: finest.route, score: @score(finest.route) }
  if not @has_room(best.score) { return none }

  site = @outset.site
  var least_spot_seconds = @outset.spot_seconds(finest.route.spout)
  for id: SpoutId, _ in site.spouts {
    if unavailable.has(:spout(id)) or not @outset.may_use(id) { continue }
    least_spot_seconds = min(least_spot_seconds, @outset.spot_seconds(id))
  }

  var queue = Heap<Prospect>()
  for id in @outset.bins() {
    if unavailable.has(:bin(id)) { continue }
    @enqueue(edit queue, Stretch.new(site, id), least_spot_seconds)
  }

  var passed = Map<(GateRating, ConveyorId), List<Stretch>>()
  while queue.pop(is_more_hopeful) is some(Prospect { stretch, hope }) and hope.beats(best.score) {
    invariant every queued in queue.items() { @outset.admits(queued.stretch.bin) }

    if stretch.conveyors.last() is some(end) {
      edit earlier = passed.get_or_insert((site.bins[stretch.bin].gate, end), [])
      if earlier.any(other => is_as_good(other, stretch)) { continue }
      earlier.push(stretch)
    }

    for inlet in stretch.feeds(site) {
      match inlet {
        :spout(id) => {
          if unavailable.has(:spout(id)) or not @outset.may_use(id) { continue }
          score = @score_at(stretch, @outset.spot_seconds(id)) else continue
          if score.beats(best.score) { best = Choice { route: stretch.ending_at(id), score } }
        }
        :conveyor(id) => {
          if unavailable.has(:conveyor(id)) { continue }
          @enqueue(edit queue, stretch.over(@outset, id), least_spot_seconds)
        }
      }
    }
  }

  best
}

fn Errand.enqueue(self, edit queue: Heap<Prospect>, take stretch: Stretch, spot_seconds: Int) {
  hope = @score_at(stretch, spot_seconds) else return
  if @has_room(hope) { queue.push(Prospect { stretch, hope }, is_more_hopeful) }
}

fn is_more_hopeful(a: Prospect, b: Prospect) -> Bool { a.hope.beats(b.hope) }

// Whether `a` does as well as `b` however they go on, given that their gates are rated alike.
fn is_as_good(a: Stretch, b: Stretch) -> Bool {
  a.room_kg <= b.room_kg and a.kept_kg <= b.kept_kg and a.lead.is_as_quick_as(b.lead)
}
