// The inspector's record of each job.
import ../helpers/random_days { Day }
import ../site { CarId, Route, Site }
import ./scene { Logged }

// One job, as the scales saw it.
pub data Stint {
  route: Route,
  car: CarId,
  room_kg: Int,
  handed_out_at: Int,
  ended_at: Int,  // The last second in which its crew read the scales.
  opened_at: Int? = none,
  stopped_at: Int = 0,  // The second of its last line in the log.
  is_moved: Bool = false,
  last_room_kg: Int = 0,  // Under the car's limit as the job ended, less what the conveyors held.
  tight_kg: Int? = none,  // The same, if the job ended for want of room.
  drawn_kg: Int = 0,
  loaded_kg: Int = 0,
  // Each second in which grain landed, and the car's weight then.
  weighings: List<(Int, Int)> = [],
  pours: List<Pour> = [],
}

// One opening of a gate.
pub data Pour {
  loaded_kg: Int,  // What its job had loaded before it.
  // The second that it was closed, if there was the room and the time to go on.
  given_up_at: Int? = none,
}

// A pour that's closed for the car's target gives it some grain, unless a conveyor fails. One that
// a dry bin, a move or Ctrl-C ends has another line in the log.
pub fn Stint.check_pours(self, today: Day, log: [Logged]) {
  for id in @route.conveyors {
    if today.breaks_at_seconds[Int(id)] is some(second) and second < @ended_at { return }
  }

  for at, pour in @pours {
    is_for_target = log.any(line => {
      line.second == pour.given_up_at
        and line.spout == @route.spout
        and line.text.contains(" closes at ")
    })

    if is_for_target {
      expect (@pours.get(at + 1)?.loaded_kg else @loaded_kg) > pour.loaded_kg
    }
  }
}

// Adds what the log says of how the job ended.
pub fn Stint.with_ending(self, yard: Site, log: [Logged]) -> Stint {
  line = log.last_where(line => line.spout == @route.spout and line.second <= @ended_at)
    else panic("a job is logged")
  is_moved = line.text == "{yard.cars[@car].name} is moving to a faster route"
  tight_kg = if line.text.contains(" is too near its limit ") { @last_room_kg } else { none }
  Stint { ..self, stopped_at: line.second, is_moved, tight_kg }
}
