import random
import ./random_days { random_day }
import ./reasons { Evening }

test "the search finds a route as fine as any that has time" (seed: Int) {
  set_time_limit(120s)
  var rng = random.new(seed)
  today = random_day(edit rng, seed)
  yard = today.yard
  soils = yard.conveyors.map(conveyor => conveyor.soil)
  evening = Evening {
    today,
    second: 0,
    log: [],
    cars_kg: [],
    held_kg: yard.conveyors.map(_ => rng.between(0, 200)),
    crops_on: soils.map(soil => if soil is :only(crop) { Set.of([crop]) } else { Set<CropId>() }),
  }

  crop = yard.bins[0].crop
  routes = evening.working_routes(crop)

  // The answer can only change at the second that some route needs.
  needs = routes.first_items(10).map(route => evening.seconds_to_deliver(route, crop))
  for seconds_left in needs.flat_map(seconds => [seconds - 1, seconds]) + [86_400] {
    in_time = routes.filter(route => evening.seconds_to_deliver(route, crop) <= seconds_left)
    found = finest_route(yard, soils, crop, Set(), seconds_left)
    expect found?.room_kg == in_time.map(route => evening.smallest_pour_kg(route)).min()
    if found is some(finest) {
      expect in_time.has(finest.route)
      expect finest.room_kg == evening.smallest_pour_kg(finest.route)
    }
  }
}
