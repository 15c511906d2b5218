// Works out why a car is short at the end of a day, by trying every route.
import ../site { CarId }
import ./route_model { has_time, routes_to, smallest_pour_kg }
import ./scene { Scene }

// The reason that the report has to give for this car. It goes by what the log has told the user,
// since the crews can't know of a dry bin or a broken conveyor that they never tried.
pub fn reason(now: Scene, id: CarId) -> Text {
  yard = now.today.yard
  car = yard.cars[id]
  crop = yard.crops[car.crop]
  if not yard.bins.any(bin => bin.crop == car.crop) { return "no bin holds {crop}" }

  bins = if car.from_bins is some(ids) { ids.map(at => copy yard.bins[at]) } else { copy yard.bins }
  if bins.all(bin => bin.crop != car.crop or now.has_logged("{bin.name} is dry")) {
    return if car.from_bins is none { "the {crop} ran out" } else { "its bins ran out" }
  }

  var routes = routes_to(now, id)
  if routes.is_empty() { return "no working route" }
  routes.retain(route => now.cars_kg[Int(id)] + smallest_pour_kg(yard, route) <= car.limit_kg)
  if routes.is_empty() { return "another pour could pass its limit" }
  if now.today.stop_at is some(second) and second <= now.second { return "loading was stopped" }
  if now.is_passed(id) { return "time ran out" }
  if routes.any(route => has_time(now, route, id)) {
    return "none, since a working route has room and time"
  }

  "time ran out"
}
