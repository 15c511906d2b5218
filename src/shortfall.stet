// Why a car isn't full at the end of the day.
import ./last_resort
import ./site { CarId }
import ./situation { Situation }

pub type Shortfall = no_bin | bins_dry | no_room | no_route | out_of_time | called_off

// The first reason that's true of this short car.
pub fn explain(now: Situation, car: CarId, was_called_off: Bool) -> Shortfall {
  bins = now.site.bins_of(now.site.cars[car])
  if bins.is_empty() { return :no_bin }
  if bins.all(bin => now.faults.has(:bin(bin))) { return :bins_dry }
  finest = last_resort.finest_route(now.outset(car), now.faults) else return :no_route
  if not now.has_room(car, finest) { return :no_room }
  if was_called_off { :called_off } else { :out_of_time }
}
