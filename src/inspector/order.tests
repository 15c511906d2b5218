// Goes back over a day that the inspector watched, and checks what each track did at each hand-out.
import ../site { CarId, Route, SpoutId }
import ./choices { sequel }
import ./route_model { is_free, open_routes }
import ./scene { Logged, Scene }
import ./stints { Stint }

pub fn check(now: Scene, stints: [Stint], log: [Logged]) {
  running = stints.filter(stint => stint.handed_out_at <= now.second < stint.ended_at)
  var in_use = running.filter(stint => stint.handed_out_at < now.second).map(stint => stint.route)
  for old_job in stints.filter(stint => stint.is_moved) {
    if old_job.stopped_at <= now.second <= old_job.ended_at {
      in_use.push(sequel(old_job, stints)?.route else return)
    }
  }

  for id: SpoutId, spout in now.today.yard.spouts {
    track = spout.track else continue
    lines = log.filter(line => line.spout == id and line.second == now.second + 1)
    passings = lines.map(line => line.text).filter(text => text.ends_with(" is passed"))
    if in_use.any(route => route.spout == id) {
      expect passings.is_empty()
      continue
    }

    short_cars = track.filter(car => now.is_short(car) and not now.is_passed(car))
    at = short_cars.find_where(car => could_get_more(now, car, in_use))
    job = running.first_where(stint => stint.route.spout == id) else {
      taken = in_use + running.map(stint => stint.route)
      if at is some(offered) {
        expect not open_routes(now, short_cars[offered]).any(route => is_free(route, taken))
      }

      expect lines.is_empty()
      continue
    }

    expect at is some(offered) and job.car == short_cars[offered]
    passed = short_cars.first_items(at else 0)
    expect passings == passed.map(car => "{now.today.yard.cars[car].name} is passed")
    expect lines[passed.size].text.starts_with("{now.today.yard.cars[job.car].name} by ")
  }
}

fn could_get_more(take now: Scene, car: CarId, in_use: [Route]) -> Bool {
  for route in in_use {
    for id in route.conveyors { now.crops_on[Int(id)].clear() }
  }

  not open_routes(now, car).is_empty()
}
