// Which route a car gets when there's no time to fill it.
import ./dispatcher { Dispatcher }
import ./helpers/days { load, transcript }
import ./site { SpoutId }
import ./site_file

// A is the quickest way to fill the car, but it's behind a five-minute flush.
const three_bins = `
  {
    "bins": [
      {"name": "A", "crop": "wheat", "kg": 1000000, "gate_kg_per_second": 200, "feeds": ["leg"]},
      {"name": "B", "crop": "wheat", "kg": 1000000, "gate_kg_per_second": 5, "feeds": ["east"]},
      {"name": "C", "crop": "wheat", "kg": 1000000, "gate_kg_per_second": 100, "feeds": ["east"]}
    ],
    "conveyors": [
      {"name": "leg", "transit_seconds": 10, "flush_seconds": 300, "last_crop": "peas",
       "feeds": ["east"]}
    ],
    "spouts": [{"name": "east"}],
    "cars": [{"name": "c1", "crop": "wheat", "target_kg": 100000, "limit_kg": 102000}]
  }
  `

test "a car whose quickest route has no time gets the one that gives it the most" {
  expect load(three_bins, deadline: 300).report == """
    Car  Crop   Target kg  Limit kg  Loaded kg  Sources   Result
    c1   wheat    100,000   102,000     16,503  C 16,503  SHORT 83,497 kg: time ran out

    Bin  Crop   Drawn kg
    A    wheat         0
    B    wheat         0
    C    wheat    16,503

    Drawn                   16,503 kg
    Loaded                  16,503 kg
    Flushed                      0 kg
    Still in the equipment       0 kg

    0 of 1 car full after 00:05:00.

    """
}

test "a car doesn't wait for a flush that leaves only seconds to pour" {
  expect load(three_bins, deadline: 330).report == """
    Car  Crop   Target kg  Limit kg  Loaded kg  Sources   Result
    c1   wheat    100,000   102,000     18,865  C 18,865  SHORT 81,135 kg: time ran out

    Bin  Crop   Drawn kg
    A    wheat         0
    B    wheat         0
    C    wheat    18,865

    Drawn                   18,865 kg
    Loaded                  18,865 kg
    Flushed                      0 kg
    Still in the equipment       0 kg

    0 of 1 car full after 00:05:30.

    """
}

// The first jobs of the day, by spout.
fn first_jobs(text: Str, deadline: Int) -> List<Text> {
  (yard, _) = site_file.parse(text)
  var office = Dispatcher.new(yard)
  office.hand_out_jobs(deadline)
  jobs = List.filled_by(yard.spouts.size, at => office.job_for(SpoutId(at))).filter_map(job => job)
  jobs.map(job => "{yard.cars[job.car].name}: {yard.route_name(job.route)}")
}

test "a tie goes to the finer pour" {
  // A's grain is landing from 321 s on, and C's from 91 s.
  expect first_jobs(three_bins, deadline: 551) == ["c1: C > east"]
  expect first_jobs(three_bins, deadline: 552) == ["c1: A > leg > east"]
}

test "a route that the car has no room for isn't counted" {
  coarse = three_bins.replace(`second": 100,`, `second": 100, "gate_close_seconds": 199,`)
  small = coarse.replace(`100000, "limit_kg": 102000`, `19000, "limit_kg": 20000`)
  expect first_jobs(small, deadline: 300) == ["c1: C > east"]
  expect first_jobs(small.replace("20000", "19999"), deadline: 300) == ["c1: B > east"]
}

test "a car that only one route could fill gets that route" {
  // The car's 90 s to come are hidden in A's flush, which the planner's rough sum overlooks.
  text = three_bins.replace(`100000, "limit_kg"`, `50000, "limit_kg"`)
  expect first_jobs(text, deadline: 600) == ["c1: C > east"]
  expect first_jobs(text, deadline: 580) == ["c1: A > leg > east"]
}

// C reaches both spouts, and B only the east one.
fn with_two_cars(text: Str) -> Text {
  text
    .replace(`100, "feeds": ["east"]`, `100, "feeds": ["east", "west"]`)
    .replace(`{"name": "east"}`, `{"name": "east"}, {"name": "west", "spot_seconds": 91}`)
    .replace(
      `102000}`,
      `102000}, {"name": "c2", "crop": "wheat", "target_kg": 100001, "limit_kg": 102000}`,
    )
}

test "the car that goes first takes the best route, though it was planned for the next" {
  text = with_two_cars(three_bins).replace(`5, "feeds": ["east"]`, `5, "feeds": ["east", "west"]`)
  expect first_jobs(text, deadline: 330) == ["c1: C > east", "c2: B > west"]
}

test "the best route gives way if it would leave a spout idle" {
  text = with_two_cars(three_bins)
  expect first_jobs(text, deadline: 330) == ["c1: A > leg > east", "c2: C > west"]
  expect first_jobs(text, deadline: 300).map(job => job[4..]) == ["B > east", "C > west"]
}

const dusty_fast_bin = `
  {
    "bins": [
      {"name": "F", "crop": "wheat", "kg": 5000, "gate_kg_per_second": 3, "gate_close_seconds": 0,
       "feeds": ["dusty"]},
      {"name": "S", "crop": "wheat", "kg": 5000, "gate_kg_per_second": 1, "gate_close_seconds": 0,
       "feeds": ["east"]},
      {"name": "O", "crop": "oats", "kg": 5000, "gate_kg_per_second": 1, "gate_close_seconds": 0,
       "feeds": ["east"]}
    ],
    "conveyors": [
      {"name": "dusty", "transit_seconds": 5, "start_seconds": 1, "last_crop": "peas",
       "flush_seconds": 300, "feeds": ["east"]}
    ],
    "spouts": [{"name": "east", "spot_seconds": 10}],
    "cars": [
      {"name": "c1", "crop": "wheat", "target_kg": 600, "limit_kg": 650, "tolerance_kg": 10},
      {"name": "c2", "crop": "oats", "target_kg": 200, "limit_kg": 250, "tolerance_kg": 10}
    ]
  }
  `

test "a car whose quickest route has no time waits behind the others" {
  expect transcript(dusty_fast_bin, deadline: 300) == """
    00:00:01 east: c2 by O > east
    00:00:11 east: O opens
    00:03:31 east: O closes at 200 kg, expecting 0 more
    00:03:31 east: c2 settles at 200 kg, after 0 more
    00:03:31 east: c2 is full
    00:03:32 east: c1 by S > east
    00:03:42 east: S opens
    00:05:00 east: S closes at 78 kg, expecting 0 more
    00:05:00 east: c1 settles at 78 kg, after 0 more
    00:05:00 east: out of time

    Car  Crop   Target kg  Limit kg  Loaded kg  Sources  Result
    c1   wheat        600       650         78  S 78     SHORT 522 kg: time ran out
    c2   oats         200       250        200  O 200    full

    Bin  Crop   Drawn kg
    F    wheat         0
    S    wheat        78
    O    oats        200

    Drawn                   278 kg
    Loaded                  278 kg
    Flushed                   0 kg
    Still in the equipment    0 kg

    1 of 2 cars full after 00:05:00.

    """
}
