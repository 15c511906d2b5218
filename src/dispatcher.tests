import random
import ./helpers/random_days { crowded_day }
import ./site { BinId, Conveyor, CropId }
import ./site_file
import ./whereabouts { Trip }

// The bins drop straight into the spout. W1's gate is the faster, and W2's is the finer.
const one_spout = `
  {
    "bins": [
      {"name": "W1", "crop": "wheat", "kg": 1, "gate_kg_per_second": 100, "feeds": ["east"]},
      {"name": "W2", "crop": "wheat", "kg": 1, "gate_kg_per_second": 10, "feeds": ["east"]}
    ],
    "conveyors": [],
    "spouts": [{"name": "east"}],
    "cars": [
      {"name": "c1", "crop": "wheat", "target_kg": 9000, "limit_kg": 9000},
      {"name": "c2", "crop": "wheat", "target_kg": 9000, "limit_kg": 9000}
    ]
  }
  `

// Ends the running job once its car holds `car_kg`, and names the car and the bin of the next one.
fn Dispatcher.next_after(
  edit self,
  outcome: Outcome,
  car_kg: Int,
  seconds_left: Int = 3600,
) -> Text {
  job = @job_for(SpoutId(0)) else panic("a job is running")
  drawn_kg = @ledger.drawn_kg[Int(job.route.bin)] + car_kg - @ledger.loaded_kg(job.car)
  last = Reading {
    second: 0,
    gate: :shut,
    drawn_kg,
    belts: [],
    aim: :car,
    car: job.car,
    car_kg,
    flushed_kg: 0,
  }

  @wind_down(job, outcome)
  @finish(job, outcome, last, @afterflow_on(job.route))
  @hand_out_jobs(seconds_left)
  next = @job_for(SpoutId(0)) else return "idle"
  "{@site.cars[next.car].name} from {@site.bins[next.route.bin].name}"
}

fn started(text: Str = one_spout) -> Dispatcher {
  var dispatcher = Dispatcher.new(site_file.parse(text).0)
  dispatcher.hand_out_jobs(seconds_left: 3600)
  dispatcher
}

test "cars are filled in the train's order, until none is left" {
  var dispatcher = started()
  expect dispatcher.next_after(:full, 8950) == "c2 from W1"
  expect dispatcher.next_after(:full, 9000) == "idle"
}

test "when a bin runs dry, its car goes on from another" {
  var dispatcher = started()
  expect dispatcher.next_after(:bin_dry, 4000) == "c1 from W2"
  expect dispatcher.next_after(:full, 9000) == "c2 from W2"
  expect dispatcher.next_after(:bin_dry, 10) == "idle"
}

test "a car that's too near its limit for one gate is finished by a finer one" {
  var dispatcher = started()
  expect dispatcher.next_after(:no_room, 8700) == "c1 from W2"
  expect dispatcher.next_after(:full, 8960) == "c2 from W1"
}

test "a car is finished by the fastest gate that fits, to the kilogram" {
  finest = `{"name": "W3", "crop": "wheat", "kg": 1, "gate_kg_per_second": 1, "feeds": ["east"]}`
  text = one_spout
    .replace(`10, "feeds": ["east"]}`, `10, "feeds": ["east"]}, ` + finest)
    .replace(`"limit_kg": 9000`, `"limit_kg": 9000, "tolerance_kg": 0`)
  (room_kg, next) =
    each((50, "c1 from W2"), (49, "c1 from W3"), (5, "c1 from W3"), (4, "c2 from W1"))
  var dispatcher = started(text)
  expect dispatcher.next_after(:no_room, 9000 - room_kg) == next
}

// With 1,000 seconds left, there's no time for W1's gate to close.
fn slow_to_close(text: Str) -> Text {
  text.replace(`second": 100,`, `second": 100, "gate_close_seconds": 2000,`)
}

test "a part-loaded car whose quickest route has no time gets the finest, if that fits" {
  text = one_spout.replace(`"limit_kg": 9000`, `"limit_kg": 9000, "tolerance_kg": 0`)
  (room_kg, next) = each((50, "c1 from W2"), (49, "c2 from W2"))
  var dispatcher = started(slow_to_close(text))
  expect dispatcher.next_after(:out_of_time, 9000 - room_kg, seconds_left: 1000) == next
}

test "a part-loaded car gets such a route first, whichever crop is listed first" {
  oats = `
    {"name": "O1", "crop": "oats", "kg": 1, "gate_kg_per_second": 100, "feeds": ["east"]},
    {"name": "O2", "crop": "oats", "kg": 1, "gate_kg_per_second": 1, "feeds": ["east"]},
    `
  text = one_spout
    .replace(`"bins": [`, `"bins": [` + oats)
    .replace(`"c2", "crop": "wheat"`, `"c2", "crop": "oats"`)
  var dispatcher = started(slow_to_close(text))
  expect dispatcher.next_after(:out_of_time, 100, seconds_left: 1000) == "c1 from W2"
}

test "a spout whose job ran out of time still gets the quickest route that has time" {
  var dispatcher = started()
  expect dispatcher.next_after(:out_of_time, 100) == "c1 from W1"
}

test "a car that has moved on isn't taken to be under its first spout" {
  var dispatcher =
    started(one_spout.replace(`{"name": "east"}`, `{"name": "east"}, {"name": "west"}`))
  expect dispatcher.situation(seconds_left: 3600).whereabouts(CarId(0))
    == :loose(Trip { spout: SpoutId(0), seconds: 90 })
  dispatcher.jobs.clear()
  dispatcher.assign(
    Job { car: CarId(0), route: Route { bin: BinId(0), conveyors: [], spout: SpoutId(1) } },
    seconds_left: 3600,
  )

  expect dispatcher.situation(seconds_left: 3590).whereabouts(CarId(0))
    == :loose(Trip { spout: SpoutId(1), seconds: 80 })
}

fn loose_job_count(yard: Site, deadline: Int) -> Int {
  var dispatcher = Dispatcher.new(yard)
  dispatcher.hand_out_jobs(deadline)
  dispatcher.jobs.count(job => yard.spouts[job.route.spout].track is none)
}

fn has_time_to_cross(yard: Site, conveyor: Conveyor, deadline: Int) -> Bool {
  yard.cars.any(car => {
    is_dusty = conveyor.soil is :only(crop) and crop != car.crop
    flush_seconds = if is_dusty { conveyor.flush_seconds } else { 0 }
    conveyor.start_seconds + flush_seconds + conveyor.transit_seconds <= deadline
  })
}

// Takes out each conveyor that no car has time for, in turn.
fn check_conveyors_with_no_time(yard: Site, deadline: Int) {
  count = loose_job_count(yard, deadline)
  for at, conveyor in yard.conveyors {
    if has_time_to_cross(yard, conveyor, deadline) { continue }
    var without = copy yard
    without.conveyors[at].feeds = []
    expect count >= loose_job_count(without, deadline)
  }
}

test "loose cars get no fewer routes for a conveyor that no car has time for" (seed: Int) {
  set_time_limit(120s)
  var rng = random.new(seed)
  for _ in 0..100 {
    var today = crowded_day(edit rng, seed: 1)
    if rng.chance(0.3) { today = today.with_tracks(edit rng) }
    if rng.chance(0.3) { today = today.with_lists(edit rng) }
    for edit conveyor in today.yard.conveyors {
      if rng.chance(0.3) { conveyor.soil = :only(CropId(2)) }
    }

    check_conveyors_with_no_time(today.yard, deadline: rng.between(20, 200))
  }
}

// Neither old belt can be flushed in time. The planner finds one route with both or with neither,
// but happens on two when it sees only the canola's: c3 by the main belt and c2 by the long one.
const two_old_belts = `
  {
    "bins": [
      {"name": "W1", "crop": "wheat", "kg": 1, "gate_kg_per_second": 10, "feeds": ["old1", "main"]},
      {"name": "C", "crop": "canola", "kg": 1, "gate_kg_per_second": 99, "feeds": ["old2", "long"]},
      {"name": "W2", "crop": "wheat", "kg": 1, "gate_kg_per_second": 30, "feeds": ["long"]}
    ],
    "conveyors": [
      {"name": "old1", "transit_seconds": 1, "flush_seconds": 200, "last_crop": "oats",
       "feeds": ["east"]},
      {"name": "old2", "transit_seconds": 5, "flush_seconds": 200, "last_crop": "oats",
       "feeds": ["north"]},
      {"name": "main", "transit_seconds": 10, "feeds": ["east"]},
      {"name": "long", "transit_seconds": 100, "last_crop": "wheat", "feeds": ["west"]}
    ],
    "spouts": [
      {"name": "north"},
      {"name": "west", "spot_seconds": 30},
      {"name": "east", "spot_seconds": 30}
    ],
    "cars": [
      {"name": "c1", "crop": "canola", "target_kg": 2800, "limit_kg": 2900},
      {"name": "c2", "crop": "wheat", "target_kg": 600, "limit_kg": 900},
      {"name": "c3", "crop": "wheat", "target_kg": 800, "limit_kg": 800, "from_bins": ["W1"]}
    ]
  }
  `

test "one conveyor with no time doesn't undo what another would have gained by chance" {
  check_conveyors_with_no_time(site_file.parse(two_old_belts).0, deadline: 146)
}
