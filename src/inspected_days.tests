// Runs days past the inspector, most of them drawn at random. inspector/audit.tests says what it
// checks on each.
import random
import ./helpers/days { transcript }
import ./helpers/random_days {
  Day, coupled_day, crowded_day, exact_day, interrupted_day, interrupted_loose_day, listed_day,
  quiet_day, random_day, rushed_day, top_up_day, uneven_day,
}
import ./inspector/audit { audit }
import ./inspector/route_model { smallest_pour_kg }
import ./inspector/stints { Stint }
import ./site { CarId }
import ./site_file

test "no command breaks a rule, and the books and the report match the inspector's" (seed: Int) {
  set_time_limit(120s)
  var rng = random.new(seed)
  for _ in 0..10 { _ = audit(random_day(edit rng, seed)) }
}

// One try may be needed to find out that the belts keep all that a car has room for. A car's one
// move may also stop a job before its belts have let any by.
test "grain isn't drawn twice from a bin for a car that gets none of it" (seed: Int) {
  set_time_limit(120s)
  var rng = random.new(seed)
  for _ in 0..20 {
    today = quiet_day(edit rng, seed)
    check_wasted_tries(today)
    check_wasted_tries(today.with_tracks(edit rng))
    check_wasted_tries(today.with_lists(edit rng))
  }
}

fn check_wasted_tries(today: Day) {
  stints = audit(today).stints.filter(stint => not stint.is_moved)
  wasted = stints.filter(stint => stint.drawn_kg > 0 and stint.loaded_kg == 0)
  expect Set.of(wasted.map(stint => (stint.car, stint.route.bin))).size == wasted.size
}

test "a pour that's closed for the car's target gives it some grain" (seed: Int) {
  set_time_limit(120s)
  var rng = random.new(seed)
  for _ in 0..20 { _ = audit(top_up_day(edit rng, seed)) }
}

test "a short day doesn't end while a route could still deliver" (seed: Int) {
  set_time_limit(120s)
  var rng = random.new(seed)
  for _ in 0..20 { _ = audit(rushed_day(edit rng, seed)) }
}

test "where gates differ widely, no car is left on a worse route than it could have" (seed: Int) {
  set_time_limit(120s)
  var rng = random.new(seed)
  for _ in 0..20 { _ = audit(uneven_day(edit rng, seed)) }
}

test "cars that make way for each other each get the usual route of those left free" (seed: Int) {
  set_time_limit(120s)
  var rng = random.new(seed)
  for _ in 0..10 {
    today = crowded_day(edit rng, seed)
    _ = audit(today)
    _ = audit(today.with_tracks(edit rng))
    _ = audit(today.with_lists(edit rng))
  }
}

test "each track offers the right car, and passes only those that can get no more" (seed: Int) {
  set_time_limit(120s)
  var rng = random.new(seed)
  for _ in 0..20 { _ = audit(coupled_day(edit rng, seed)) }
}

test "a string that's still being pulled when a conveyor fails finishes that pull" (seed: Int) {
  set_time_limit(120s)
  var rng = random.new(seed)
  for _ in 0..20 { _ = audit(interrupted_day(edit rng, seed)) }
}

test "a loose car whose conveyor fails while it's on its way needs the rest of its trip" (
  seed: Int,
) {
  set_time_limit(120s)
  var rng = random.new(seed)
  for _ in 0..20 { _ = audit(interrupted_loose_day(edit rng, seed)) }
}

test "a car that names its bins gets no others, and the best that they can give" (seed: Int) {
  set_time_limit(120s)
  var rng = random.new(seed)
  for _ in 0..20 { _ = audit(listed_day(edit rng, seed)) }
}

// c2 goes first, and is offered F, which it has no room for once the leg has its residue. It may
// still try that while M could fill it in time. But c1 then takes M, and that leaves only S.
const taken_chute = `
  {
    "bins": [
      {"name": "S", "crop": "wheat", "kg": 9000, "gate_kg_per_second": 2, "feeds": ["leg"]},
      {"name": "F", "crop": "wheat", "kg": 9000, "gate_kg_per_second": 40, "feeds": ["leg"]},
      {"name": "M", "crop": "wheat", "kg": 9000, "gate_kg_per_second": 5, "feeds": ["west"]}
    ],
    "conveyors": [{"name": "leg", "transit_seconds": 15, "residue_kg": 200, "feeds": ["east"]}],
    "spouts": [{"name": "east", "spot_seconds": 20}, {"name": "west", "spot_seconds": 20}],
    "cars": [
      {"name": "c1", "crop": "wheat", "target_kg": 1500, "limit_kg": 1500},
      {"name": "c2", "crop": "wheat", "target_kg": 300, "limit_kg": 300}
    ]
  }
  `

test "a car isn't left to try a route with no room once the deadline decides what it gets" {
  _ = audit(Day.quiet(site_file.parse(taken_chute).0, deadline: 160))
  expect transcript(taken_chute, deadline: 160).lines()[..2]
    == ["00:00:01 east: c2 by S > leg > east", "00:00:01 west: c1 by M > west"]
}

// The leg's residue leaves c1 100 kg short at west, so it's sent to east for a top-up from S. F
// could finish it sooner by the bypass, if it didn't have to be brought back first.
const way_back = `
  {
    "bins": [
      {"name": "F", "crop": "wheat", "kg": 9000, "gate_kg_per_second": 3, "gate_close_seconds": 0,
       "feeds": ["leg", "bypass"]},
      {"name": "S", "crop": "wheat", "kg": 9000, "gate_kg_per_second": 1, "gate_close_seconds": 0,
       "feeds": ["east"]}
    ],
    "conveyors": [
      {"name": "leg", "transit_seconds": 5, "residue_kg": 100, "feeds": ["west"]},
      {"name": "bypass", "transit_seconds": 10, "feeds": ["west"]}
    ],
    "spouts": [{"name": "east", "spot_seconds": 0}, {"name": "west", "spot_seconds": SPOT}],
    "cars": [{"name": "c1", "crop": "wheat", "target_kg": 600, "limit_kg": 600, "tolerance_kg": 5}]
  }
  `

test "a move back to the spout that a car has just left counts the time to bring it" {
  (spot_seconds, move_count) = each((10, 1), (200, 0))
  text = way_back.replace("SPOT", "{spot_seconds}")
  _ = audit(Day.quiet(site_file.parse(text).0))
  output = transcript(text)
  expect output.contains("west: c1 by F > leg > west") and output.contains("east: c1 by S > east")
  expect output.count("c1 is moving") == move_count
}

test "no crew is sent on a job whose gate can't open in time" (seed: Int) {
  set_time_limit(120s)
  var rng = random.new(seed)
  for _ in 0..20 {
    today = rushed_day(edit rng, seed)
    check_gates_open(today)
    check_gates_open(today.with_tracks(edit rng))
    check_gates_open(today.with_lists(edit rng))
  }
}

fn check_gates_open(today: Day) {
  for stint in audit(today).stints {
    has_room = smallest_pour_kg(today.yard, stint.route) <= stint.room_kg
    if has_room and not stint.is_moved { expect stint.drawn_kg > 0 }
  }
}

// This goes by what happens, and not by any forecast.
test "on a plant that keeps to its ratings, no move leaves a car lighter or later" (seed: Int) {
  set_time_limit(120s)
  var rng = random.new(seed)
  for _ in 0..20 {
    today = exact_day(edit rng, seed)
    stints = audit(today).stints.filter(stint => stint.car == CarId(1))
    [old_job, new_job] = stints else continue

    // The same car, with the slow line and nothing else.
    var alone = copy today
    alone.yard.bins[0].feeds = []
    alone.yard.cars.remove(0)
    [stayed] = audit(alone).stints else panic("one job loads the car")

    // A gate closes at the second that lands nearest the target, which may leave a kilogram to top
    // up.
    car = today.yard.cars[1]
    nearly_kg = car.target_kg - 1
    full_kg = car.target_kg - car.tolerance_kg
    expect old_job.is_moved
    if second_of(stayed, full_kg) is some(full_at) {
      expect second_of(new_job, min(full_kg, nearly_kg)) is some(second) and second < full_at
    } else {
      expect second_of(new_job, min(stayed.loaded_kg + 1, nearly_kg)) is not none
    }
  }
}

// When the car first held this much.
fn second_of(stint: Stint, kg: Int) -> Int? {
  stint.weighings.first_where(((_, car_kg)) => car_kg >= kg)?.0
}
