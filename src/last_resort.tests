import random
import ./helpers/random_days { random_day }
import ./helpers/starts { Start }
import ./inspector/route_model { routes_to, seconds_to_deliver, smallest_pour_kg }
import ./site { CarId }
import ./site_file

test "the search finds a route as fine as any that has time" (seed: Int, is_listed: Bool) {
  set_time_limit(120s)
  var rng = random.new(seed)
  var today = random_day(edit rng, seed)
  today.yard.cars[0].crop = today.yard.bins[0].crop
  if is_listed { today = today.with_lists(edit rng) }
  car = CarId(0)
  held_kg = today.yard.conveyors.map(_ => rng.between(0, 200))
  start = Start.new(edit rng, today, held_kg)
  now = start.now
  routes = routes_to(now, car)

  // The answer can only change at the second that some route needs.
  needs = routes.first_items(10).map(route => seconds_to_deliver(now, route, car))
  for seconds_left in needs.flat_map(seconds => [seconds - 1, seconds]) + [86_400] {
    in_time = routes.filter(route => seconds_to_deliver(now, route, car) <= seconds_left)
    outset = start.outset(seconds_left)
    expect routes.filter(route => outset.has_time_for(route)) == in_time
    found = finest_route_in_time(outset, Set())
    expect found?.room_kg == in_time.map(route => smallest_pour_kg(today.yard, route)).min()
    if found is some(finest) {
      expect in_time.has(finest.route)
      expect finest.room_kg == smallest_pour_kg(today.yard, finest.route)
    }
  }
}

// As far as the leg, the dusty way is finer and quicker. But its oats would then soil the boom.
test "a clean way isn't passed over for one whose sweepings cost time further on" {
  (yard, _) = site_file.parse(`
    {
      "bins": [
        {"name": "R", "crop": "rye", "kg": 1, "gate_kg_per_second": 1, "feeds": ["dusty", "clean"]}
      ],
      "conveyors": [
        {"name": "dusty", "transit_seconds": 1, "start_seconds": 1, "flush_seconds": 1,
         "residue_kg": 1, "last_crop": "oats", "feeds": ["leg"]},
        {"name": "clean", "transit_seconds": 1, "residue_kg": 2, "feeds": ["leg"]},
        {"name": "leg", "transit_seconds": 1, "flush_seconds": 1, "feeds": ["boom"]},
        {"name": "boom", "transit_seconds": 1, "flush_seconds": 600, "feeds": ["east"]}
      ],
      "spouts": [{"name": "east"}],
      "cars": [{"name": "c1", "crop": "rye", "target_kg": 900, "limit_kg": 990}]
    }
    `)
  soils = yard.conveyors.map(conveyor => conveyor.soil)
  held_kg = [1, 0, 0, 0]
  outset = Outset {
    site: yard,
    soils,
    held_kg,
    car: yard.cars[0],
    whereabouts: :loose(none),
    seconds_left: 300,
  }

  expect finest_route_in_time(outset, Set()) is some(finest)
    and yard.route_name(finest.route) == "R > clean > leg > boom > east"
}
