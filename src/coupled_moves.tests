// When a coupled car changes to a faster route at its own spout.
import ./helpers/days { transcript }

const shared_boom = `
  {
    "bins": [
      {"name": "F", "crop": "wheat", "kg": 100000, "gate_kg_per_second": 3,
       "gate_close_seconds": 0, "feeds": ["east", "boom"]},
      {"name": "S", "crop": "wheat", "kg": 100000, "gate_kg_per_second": 1,
       "gate_close_seconds": 0, "feeds": ["boom"]},
      {"name": "O", "crop": "oats", "kg": 100000, "gate_kg_per_second": 1, "gate_close_seconds": 0,
       "feeds": ["east"]}
    ],
    "conveyors": [{"name": "boom", "transit_seconds": 5, "start_seconds": 1, "feeds": ["west"]}],
    "spouts": [
      {"name": "east", "spot_seconds": 10, "track": ["c1", "c2"]},
      {"name": "west", "spot_seconds": 10, "track": ["c3"]}
    ],
    "cars": [
      {"name": "c1", "crop": "wheat", "target_kg": 300, "limit_kg": 400, "tolerance_kg": 10},
      {"name": "c2", "crop": "oats", "target_kg": 200, "limit_kg": 300, "tolerance_kg": 10},
      {"name": "c3", "crop": "wheat", "target_kg": 600, "limit_kg": 700, "tolerance_kg": 10}
    ]
  }
  `

test "a coupled car changes to a faster bin over its own belt, with no spout idle" {
  expect transcript(shared_boom) == """
    00:00:01 east: c1 by F > east
    00:00:01 west: c3 by S > boom > west
    00:00:02 west: boom is running
    00:00:11 east: F opens
    00:00:11 west: S opens
    00:01:51 east: F closes at 300 kg, expecting 0 more
    00:01:51 east: c1 settles at 300 kg, after 0 more
    00:01:51 east: c1 is full
    00:01:52 east: c2 by O > east
    00:01:52 west: c3 is moving to a faster route
    00:01:58 west: c3 by F > boom > west
    00:01:59 west: boom is running
    00:01:59 west: F opens
    00:02:02 east: O opens
    00:04:45 west: F closes at 584 kg, expecting 15 more
    00:04:50 west: c3 settles at 599 kg, after 15 more
    00:04:50 west: c3 is full
    00:05:22 east: O closes at 200 kg, expecting 0 more
    00:05:22 east: c2 settles at 200 kg, after 0 more
    00:05:22 east: c2 is full

    Car  Crop   Target kg  Limit kg  Loaded kg  Sources        Result
    c1   wheat        300       400        300  F 300          full
    c2   oats         200       300        200  O 200          full
    c3   wheat        600       700        599  S 101 + F 498  full

    Bin  Crop   Drawn kg
    F    wheat       798
    S    wheat       101
    O    oats        200

    Drawn                   1,099 kg
    Loaded                  1,099 kg
    Flushed                     0 kg
    Still in the equipment      0 kg

    3 of 3 cars full after 00:05:22.

    """
}

// Whether c3 is moved as soon as F is free, if the boom has these figures and c3 wants this much.
fn is_moved(boom: Str, target_kg: Int) -> Bool {
  text = shared_boom
    .replace(`"transit_seconds": 5,`, boom + ",")
    .replace(`"target_kg": 600`, "\"target_kg\": {target_kg}")
  transcript(text).contains("00:01:52 west: c3 is moving to a faster route")
}

test "a belt that the old job has flushed counts as clean" {
  expect is_moved(`"transit_seconds": 5, "last_crop": "oats", "flush_seconds": 100`, target_kg: 60)
}

test "a flush that the old job hasn't finished would have to begin again" {
  dusty = `"transit_seconds": 5, "last_crop": "oats", "flush_seconds": 200`
  expect not is_moved(dusty, target_kg: 150) and is_moved(dusty, target_kg: 200)
}

test "a belt whose residue the old job has filled keeps none of the new job's grain" {
  expect is_moved(`"transit_seconds": 5, "residue_kg": 90`, target_kg: 50)
}

test "a car that's still on its way gains nothing from a route that would be ready before it" {
  // c3 is in place at 00:03:21. F is three times as fast, but its grain has 50 s further to ride.
  (target_kg, move_count) = each((60, 0), (120, 1))
  text = shared_boom
    .replace(`["east", "boom"]`, `["east", "long"]`)
    .replace(
      `"conveyors": [`,
      `"conveyors": [{"name": "long", "transit_seconds": 50, "feeds": ["boom"]},`,
    )
    .replace(`"west", "spot_seconds": 10`, `"west", "spot_seconds": 200`)
    .replace(`"target_kg": 600`, "\"target_kg\": {target_kg}")
  expect transcript(text).count("c3 is moving") == move_count
}

test "a coupled car isn't moved to a faster route at an idle spout" {
  text = shared_boom
    .replace(`["east", "boom"]`, `["east"]`)
    .replace(`, "track": ["c1", "c2"]`, "")
    .replace(`"crop": "oats", "target_kg"`, `"crop": "rye", "target_kg"`)
  expect not transcript(text).contains("moving")
  expect transcript(text.replace(`, "track": ["c3"]`, "")).contains("c3 is moving")
}

test "a coupled car's move doesn't use up the idle spout that a loose car needs for its own" {
  bins = `
    {"name": "R3", "crop": "rye", "kg": 999, "gate_kg_per_second": 3, "gate_close_seconds": 0,
     "feeds": ["north"]},
    {"name": "R1", "crop": "rye", "kg": 999, "gate_kg_per_second": 1, "feeds": ["south"]},
    `
  cars = `
    {"name": "r1", "crop": "rye", "target_kg": 300, "limit_kg": 400},
    {"name": "r2", "crop": "rye", "target_kg": 600, "limit_kg": 700}
    `
  spouts = `{"name": "north", "spot_seconds": 10}, {"name": "south", "spot_seconds": 10},`
  text = shared_boom
    .replace(`"bins": [`, `"bins": [` + bins)
    .replace(`"spouts": [`, `"spouts": [` + spouts)
    .replace(`700, "tolerance_kg": 10}`, `700, "tolerance_kg": 10},` + cars)
  expect transcript(text).lines().filter(line => line.contains("moving")) == [
    "00:01:52 south: r2 is moving to a faster route",
    "00:01:52 west: c3 is moving to a faster route",
  ]
}

// F comes free with a second of the tunnel's flush to go. The oats then fall on the leg, so the
// route that c2 was moved to needs a flush that wasn't forecast.
const last_second_sweep = `
  {
    "bins": [
      {"name": "O", "crop": "oats", "kg": 5000, "gate_kg_per_second": 3, "gate_close_seconds": 0,
       "feeds": ["tunnel"]},
      {"name": "S", "crop": "wheat", "kg": 5000, "gate_kg_per_second": 1, "gate_close_seconds": 0,
       "feeds": ["tunnel"]},
      {"name": "F", "crop": "wheat", "kg": 5000, "gate_kg_per_second": 3, "gate_close_seconds": 0,
       "feeds": ["long", "west"]}
    ],
    "conveyors": [
      {"name": "tunnel", "transit_seconds": 5, "start_seconds": 1, "flush_seconds": 20,
       "residue_kg": 4, "feeds": ["leg", "north"]},
      {"name": "long", "transit_seconds": 100, "start_seconds": 1, "feeds": ["leg"]},
      {"name": "leg", "transit_seconds": 5, "start_seconds": 1, "flush_seconds": 200,
       "feeds": ["east"]}
    ],
    "spouts": [
      {"name": "north", "spot_seconds": 0, "track": ["c1"]},
      {"name": "east", "spot_seconds": 0, "track": ["c2"]},
      {"name": "west", "spot_seconds": 0, "track": ["c3"]}
    ],
    "cars": [
      {"name": "c1", "crop": "oats", "target_kg": 30, "limit_kg": 60, "tolerance_kg": 10},
      {"name": "c2", "crop": "wheat", "target_kg": 900, "limit_kg": 950, "tolerance_kg": 10},
      {"name": "c3", "crop": "wheat", "target_kg": 114, "limit_kg": 200, "tolerance_kg": 10}
    ]
  }
  `

test "a moved car's new job isn't started if it no longer has time" {
  output = transcript(last_second_sweep, deadline: 300)
  expect output.contains("00:00:40 east: c2 is moving to a faster route\n")
  expect not output.contains("c2 by F")
  expect output.contains("00:00:46 east: c2 by S > tunnel > leg > east\n")
}
