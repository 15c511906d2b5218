import random
import ./helpers/random_days { uneven_day }
import ./inspector/forecasts
import ./inspector/route_model { open_routes }
import ./inspector/scene { Scene }
import ./site { CarId, CropId, Soil }
import ./whereabouts { Trip }

test "the search finds a route as good as any, and scores each as the model does" (seed: Int) {
  set_time_limit(120s)
  var rng = random.new(seed)
  for _ in 0..20 {
    var today = uneven_day(edit rng, seed)
    if rng.chance(0.3) { today = today.with_lists(edit rng) }
    yard = today.yard
    car = yard.cars[0]
    car_kg = if rng.chance(0.5) { 0 } else { rng.below(car.target_kg - car.tolerance_kg) }
    spout = if rng.chance(0.5) { SpoutId(0) } else { none }
    rest_seconds = if rng.chance(0.5) { 0 } else { rng.between(1, 20) }
    soils =
      yard.conveyors.map(_ => rng.choice([Soil.only(CropId(0)), :only(CropId(1))]) else :clean)
    now = Scene {
      today,
      second: 0,
      log: [],
      cars_kg: [car_kg],
      held_kg: yard.conveyors.map(conveyor => rng.between(0, conveyor.residue_kg)),
      crops_on: soils.map(soil => if soil is :only(dust) { Set.of([dust]) } else { Set<CropId>() }),
      cars_at: List.filled_by(yard.spouts.size, at => if spout == SpoutId(at) {
        CarId(0)
      } else {
        none
      }),
      arrivals: Map.of_pairs([(CarId(0), 1 + rest_seconds)]),
    }

    seconds_left = today.deadline
    outset = Outset {
      site: yard,
      soils,
      held_kg: now.held_kg,
      car,
      whereabouts: :loose(spout.map(id => Trip { spout: id, seconds: rest_seconds })),
      seconds_left,
    }

    errand = Errand { outset, car_kg }
    routes = open_routes(now, CarId(0))
    ranks = routes.map(route => forecasts.rank(now, route, CarId(0)))
    expect routes.map(route => errand.score(route).rank(seconds_left)) == ranks
    found = errand.best_route(Set())
    expect found.map(best => best.score.rank(seconds_left)) == ranks.min()
    if found is some(best) {
      expect routes.has(best.route) and best.score == errand.score(best.route)
    }
  }
}

fn Score.rank(self, deadline: Int) -> (Int, Int, Int) {
  (-@outlook.kg, deadline - @outlook.spare_seconds, @room_kg)
}
