import random
import ./helpers/random_days { uneven_day }
import ./helpers/starts { Start }
import ./inspector/forecasts
import ./inspector/route_model { open_routes }
import ./site { CarId, CropId }

test "the search finds a route as good as any, and scores each as the model does" (seed: Int) {
  set_time_limit(120s)
  var rng = random.new(seed)
  for _ in 0..20 {
    var today = uneven_day(edit rng, seed)
    if rng.chance(0.3) { today = today.with_lists(edit rng) }
    for edit conveyor in today.yard.conveyors { conveyor.soil = :only(CropId(rng.below(2))) }
    held_kg = today.yard.conveyors.map(conveyor => rng.between(0, conveyor.residue_kg))
    car = today.yard.cars[0]
    car_kg = if rng.chance(0.5) { 0 } else { rng.below(car.target_kg - car.tolerance_kg) }
    start = Start.new(edit rng, today, held_kg, car_kg)
    now = start.now
    seconds_left = today.deadline
    errand = Errand { outset: start.outset(seconds_left), car_kg }
    routes = open_routes(now, CarId(0))
    ranks = routes.map(route => forecasts.rank(now, route, CarId(0)))
    expect routes.map(route => errand.score(route).rank(seconds_left)) == ranks
    found = errand.best_route(Set())
    expect found.map(best => best.score.rank(seconds_left)) == ranks.min()
    if found is some(best) {
      expect routes.has(best.route) and best.score == errand.score(best.route)
    }
  }
}

fn Score.rank(self, deadline: Int) -> (Int, Int, Int) {
  (-@outlook.kg, deadline - @outlook.spare_seconds, @room_kg)
}
