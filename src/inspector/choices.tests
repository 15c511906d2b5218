// Goes back over a day that the inspector watched, and weighs each choice of a route against every
// other that was free.
import ../readings { Reading }
import ../site { Route, Site }
import ./forecasts
import ./route_model { has_time, is_free, open_routes }
import ./scene { Scene }
import ./stints { Stint }
import ./usual_routes

// A second in which jobs were handed out, and what the scales showed of the routes that were lined
// up.
pub data HandOut { now: Scene, readings: Map<Route, Reading> }

pub fn check(yard: Site, hand_outs: [HandOut], stints: [Stint], stop_at: Int?) {
  for old_job in stints.filter(stint => stint.is_moved) {
    expect stints.count(stint => stint.is_moved and stint.car == old_job.car) == 1
    expect hand_outs.any(hand_out => hand_out.now.second + 1 == old_job.stopped_at)

    // Only Ctrl-C keeps the new job from following the old one, so then its route isn't known.
    if stop_at is some(second) and second <= old_job.ended_at { continue }
    new_job = sequel(old_job, stints) else panic("a moved car got no new job")
    expect rate(yard, new_job.route) >= 2 * rate(yard, old_job.route)
  }

  for hand_out in hand_outs { check_hand_out(hand_out, hand_outs, stints) }
}

fn rate(yard: Site, route: Route) -> Int { yard.bins[route.bin].gate.kg_per_second }

pub fn sequel(old_job: Stint, stints: [Stint]) -> Stint? {
  stints.first_where(stint => stint.car == old_job.car and stint.handed_out_at == old_job.ended_at)
}

fn check_hand_out(hand_out: HandOut, hand_outs: [HandOut], stints: [Stint]) {
  now = hand_out.now
  running = stints.filter(stint => stint.handed_out_at <= now.second < stint.ended_at)
  moved = stints.filter(stint => stint.is_moved and stint.stopped_at <= now.second)
  var taken = running.map(stint => stint.route)
  for old_job in moved.filter(stint => now.second < stint.ended_at) {
    taken.push(sequel(old_job, stints)?.route else return)
  }

  for job in running.filter(stint => stint.handed_out_at == now.second) {
    expect has_time(now, job.route, job.car)
    if moved.any(old_job => sequel(old_job, stints) == job) { continue }
    others = taken.filter(route => route != job.route)
    check_choice(now, job, others)
    tight = stints.filter(stint => stint.car == job.car and stint.ended_at <= now.second)
    usual_routes.check(now, job, others, tight.filter_map(stint => stint.tight_kg).min())
  }

  for job in running.sorted_by(stint => (rate(now.today.yard, stint.route), Int(stint.car))) {
    if job.stopped_at <= now.second or moved.any(old_job => old_job.car == job.car) { continue }
    began = hand_outs.first_where(earlier => earlier.now.second == job.handed_out_at)
      else panic("it was handed out")
    seen = if job.handed_out_at < now.second { hand_out.readings[job.route] } else { none }
    (then, gains) = moves_that_gain(now, began.now, job, seen, taken)
    expect (job.is_moved and job.stopped_at == now.second + 1) == not gains.is_empty()
    if gains.is_empty() { continue }
    route = sequel(job, stints)?.route else return
    expect gains.has(route)
    expect forecasts.rank(then, route, job.car)
      == gains.map(other => forecasts.rank(then, other, job.car)).min()
    taken.push(route)
  }
}

// How things would stand once the job had stopped, and each route that its car may be moved to.
fn moves_that_gain(
  now: Scene,
  began: Scene,
  job: Stint,
  seen: Reading?,
  taken: [Route],
) -> (Scene, List<Route>) {
  yard = now.today.yard
  car = yard.cars[job.car]
  then = forecasts.once_stopped(now, job.route, job.car, seen)
  if then.cars_kg[Int(job.car)] + car.tolerance_kg >= car.target_kg { return (then, []) }
  staying = if seen is some(reading) and job.opened_at is some(second) and second <= now.second {
    forecasts.of_pour(now, job.route, job.car, reading)
  } else {
    forecasts.of_new_job(began, job.route, job.car)
  }

  // A coupled car may use what its own job has.
  others = taken.filter(route => route != job.route or now.track_of(job.car) is none)
  gains = open_routes(then, job.car).filter(route => {
    moving = forecasts.of_new_job(then, route, job.car)
    are_both_full = min(moving.kg, staying.kg) + car.tolerance_kg >= car.target_kg
    is_free(route, others)
      and rate(yard, route) >= 2 * rate(yard, job.route)
      and (moving.kg > staying.kg or are_both_full and moving.second < staying.second)
  })

  (then, gains)
}

// If the deadline cuts a job short, or would cut short every one that the car has room for, then no
// free route was better.
fn check_choice(now: Scene, job: Stint, taken: [Route]) {
  routes = open_routes(now, job.car).filter(route => is_free(route, taken))
  best = routes.min_by(route => forecasts.rank(now, route, job.car)) else return
  if [job.route, best].all(route => has_time_to_spare(now, route, job)) { return }
  if has_time_to_spare(now, job.route, job) and routes.has(job.route) { return }
  expect routes.has(job.route)
  expect forecasts.rank(now, job.route, job.car) == forecasts.rank(now, best, job.car)
}

pub fn has_time_to_spare(now: Scene, route: Route, job: Stint) -> Bool {
  forecasts.of_new_job(now, route, job.car).second < now.today.deadline
}
