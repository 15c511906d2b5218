// Goes back over a day that the inspector watched, and weighs each choice of a route against every
// other that was free.
import ./audit { Stint, overlap }
import ./forecasts
import ./reasons { Evening }
import ./site { Route }

// Checks the jobs that were handed out in this second.
pub fn check_hand_out(now: Evening, stints: [Stint]) {
  running = stints.filter(stint => stint.handed_out_at <= now.second < stint.ended_at)
  for job in running.filter(stint => stint.handed_out_at == now.second) {
    taken = running.filter(other => other.car != job.car).map(other => other.route)
    check_choice(now, job, taken)
  }
}

// If the deadline cuts a job short, or would cut short every one that the car has room for, then no
// free route was better.
fn check_choice(now: Evening, job: Stint, taken: [Route]) {
  routes = forecasts.open_routes(now, job.car).filter(route => is_free(route, taken))
  best = routes.min_by(route => forecasts.rank(now, route, job.car)) else return
  if [job.route, best].all(route => has_time_to_spare(now, route, job)) { return }
  if has_time_to_spare(now, job.route, job) and routes.has(job.route) { return }
  expect routes.has(job.route)
  expect forecasts.rank(now, job.route, job.car) == forecasts.rank(now, best, job.car)
}

fn has_time_to_spare(now: Evening, route: Route, job: Stint) -> Bool {
  forecasts.of_new_job(now, route, job.car).second < now.today.deadline
}

fn is_free(route: Route, taken: [Route]) -> Bool { not taken.any(other => overlap(route, other)) }
