// Finds out whether a route still has time by trying it on a copy of the plant, and not by a sum.
import ../helpers/random_days { Day }
import ../plant/simulator { Simulator }
import ../readings { Reading }
import ../site { CarId, Route }
import ./route_model { transit_seconds }

// Whether a crew that got this job now could land a second's flow by the deadline, even if the
// motors and the gate took as long as they're rated to.
pub fn delivers(take plant: Simulator, today: Day, route: Route, car: CarId) -> Bool {
  yard = today.yard
  var trial = Trial { plant, route, deadline: today.deadline }
  trial.wait(1)
  trial.plant.line_up(route)
  trial.plant.aim(route.spout, :flush_bin)
  trial.plant.spot_car(route.spout, car)
  for id in reverse route.conveyors {
    trial.plant.start(id)
    trial.wait(yard.conveyors[id].start_seconds)
  }

  for at, id in route.conveyors {
    soil = trial.wait_until(seen => not seen.belts[at].is_carrying).belts[at].soil
    if soil == :clean or soil == :only(yard.cars[car].crop) { continue }
    trial.plant.flush(id)
    _ = trial.wait_until(seen => seen.belts[at].soil == :clean)
  }

  ready = trial.wait_until(seen => seen.car == car)
  pour_seconds = 1 + yard.bins[route.bin].gate.close_seconds
  ready.second + pour_seconds + transit_seconds(yard, route.conveyors) <= today.deadline
}

type Trial { plant: Simulator, route: Route, deadline: Int }

fn Trial.wait(edit self, seconds: Int) {
  for _ in 0..seconds { @plant.tick() }
}

// Gives up at the deadline.
fn Trial.wait_until(edit self, is_done: fn(Reading) -> Bool) -> Reading {
  loop {
    seen = @plant.read(@route)
    if is_done(seen) or seen.second >= @deadline { return seen }
    @plant.tick()
  }
}
