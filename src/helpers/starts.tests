// One car's start on a job, both as the inspector's model takes it and as the searches do.
import random
import ../inspector/scene { Scene }
import ../lead_time { Outset }
import ../site { CarId, Soil, SpoutId }
import ../whereabouts { Trip }
import ./random_days { Day }

// It's the train's first car, which is loose.
pub data Start { now: Scene, soils: List<Soil>, trip: Trip? }

// The car may be at the first spout, or on its way there. `held_kg` is by conveyor.
pub fn Start.new(edit rng: random.Rng, today: Day, held_kg: [Int], car_kg: Int = 0) -> Start {
  var now = Scene { ..Scene.at_start(today), held_kg }, trip: Trip? = none
  now.cars_kg[0] = car_kg
  if rng.chance(0.5) {
    seconds = if rng.chance(0.5) { 0 } else { rng.between(1, 20) }
    trip = Trip { spout: SpoutId(0), seconds }
    now.cars_at[0] = CarId(0)
    now.arrivals[CarId(0)] = 1 + seconds
  }

  Start { now, soils: today.yard.conveyors.map(conveyor => conveyor.soil), trip }
}

pub fn Start.outset(self, seconds_left: Int) -> Outset {
  Outset {
    site: @now.today.yard,
    soils: @soils,
    held_kg: @now.held_kg,
    car: @now.today.yard.cars[0],
    whereabouts: :loose(@trip),
    seconds_left,
  }
}
