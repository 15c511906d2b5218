// Which routes the cars start on, when the quickest for one would keep another from running.
import ./helpers/days { transcript }

// The oats can only go by b, so the wheat has to go to east.
const slow_bins_first = `
  {
    "bins": [
      {"name": "W1", "crop": "wheat", "kg": 5000, "gate_kg_per_second": 1, "gate_close_seconds": 0,
       "feeds": ["a"]},
      {"name": "O1", "crop": "oats", "kg": 5000, "gate_kg_per_second": 1, "gate_close_seconds": 0,
       "feeds": ["b"]},
      {"name": "W2", "crop": "wheat", "kg": 5000, "gate_kg_per_second": 2, "gate_close_seconds": 0,
       "feeds": ["a"]},
      {"name": "O2", "crop": "oats", "kg": 5000, "gate_kg_per_second": 3, "gate_close_seconds": 0,
       "feeds": ["b"]}
    ],
    "conveyors": [
      {"name": "a", "transit_seconds": 5, "start_seconds": 1, "feeds": ["east"]},
      {"name": "b", "transit_seconds": 5, "start_seconds": 1, "feeds": ["east", "west"]}
    ],
    "spouts": [{"name": "east", "spot_seconds": 10}, {"name": "west", "spot_seconds": 20}],
    "cars": [
      {"name": "c1", "crop": "wheat", "target_kg": 600, "limit_kg": 650, "tolerance_kg": 10},
      {"name": "c2", "crop": "oats", "target_kg": 600, "limit_kg": 650, "tolerance_kg": 10}
    ]
  }
  `

test "cars that make way for each other still start on their fast bins" {
  expect transcript(slow_bins_first) == """
    00:00:01 east: c1 by W2 > a > east
    00:00:01 west: c2 by O2 > b > west
    00:00:02 east: a is running
    00:00:02 west: b is running
    00:00:11 east: W2 opens
    00:00:21 west: O2 opens
    00:03:41 west: O2 closes at 585 kg, expecting 15 more
    00:03:46 west: c2 settles at 600 kg, after 15 more
    00:03:46 west: c2 is full
    00:05:11 east: W2 closes at 590 kg, expecting 10 more
    00:05:16 east: c1 settles at 600 kg, after 10 more
    00:05:16 east: c1 is full

    Car  Crop   Target kg  Limit kg  Loaded kg  Sources  Result
    c1   wheat        600       650        600  W2 600   full
    c2   oats         600       650        600  O2 600   full

    Bin  Crop   Drawn kg
    W1   wheat         0
    O1   oats          0
    W2   wheat       600
    O2   oats        600

    Drawn                   1,200 kg
    Loaded                  1,200 kg
    Flushed                     0 kg
    Still in the equipment      0 kg

    2 of 2 cars full after 00:05:16.

    """
}

const dusty_shortcut = `
  {
    "bins": [
      {"name": "W1", "crop": "wheat", "kg": 5000, "gate_kg_per_second": 1, "gate_close_seconds": 0,
       "feeds": ["a"]},
      {"name": "W2", "crop": "wheat", "kg": 5000, "gate_kg_per_second": 2, "gate_close_seconds": 0,
       "feeds": ["a"]},
      {"name": "W3", "crop": "wheat", "kg": 5000, "gate_kg_per_second": 3, "gate_close_seconds": 0,
       "feeds": ["a"]},
      {"name": "O", "crop": "oats", "kg": 5000, "gate_kg_per_second": 3, "gate_close_seconds": 0,
       "feeds": ["b"]}
    ],
    "conveyors": [
      {"name": "a", "transit_seconds": 5, "start_seconds": 1, "feeds": ["east"]},
      {"name": "b", "transit_seconds": 5, "start_seconds": 1, "feeds": ["east", "short", "long"]},
      {"name": "short", "transit_seconds": 3, "start_seconds": 1, "last_crop": "peas",
       "flush_seconds": 600, "feeds": ["west"]},
      {"name": "long", "transit_seconds": 12, "start_seconds": 1, "feeds": ["west"]}
    ],
    "spouts": [{"name": "east", "spot_seconds": 10}, {"name": "west", "spot_seconds": 20}],
    "cars": [
      {"name": "c1", "crop": "wheat", "target_kg": 600, "limit_kg": 650, "tolerance_kg": 10,
       "from_bins": ["W1", "W2"]},
      {"name": "c2", "crop": "oats", "target_kg": 600, "limit_kg": 650, "tolerance_kg": 10}
    ]
  }
  `

test "a car that makes way keeps to its list, and doesn't wait for a flush beside a clean belt" {
  expect transcript(dusty_shortcut) == """
    00:00:01 east: c1 by W2 > a > east
    00:00:01 west: c2 by O > b > long > west
    00:00:02 east: a is running
    00:00:02 west: long is running
    00:00:03 west: b is running
    00:00:11 east: W2 opens
    00:00:21 west: O opens
    00:03:41 west: O closes at 549 kg, expecting 51 more
    00:03:58 west: c2 settles at 600 kg, after 51 more
    00:03:58 west: c2 is full
    00:05:11 east: W2 closes at 590 kg, expecting 10 more
    00:05:16 east: c1 settles at 600 kg, after 10 more
    00:05:16 east: c1 is full

    Car  Crop   Target kg  Limit kg  Loaded kg  Sources  Result
    c1   wheat        600       650        600  W2 600   full
    c2   oats         600       650        600  O 600    full

    Bin  Crop   Drawn kg
    W1   wheat         0
    W2   wheat       600
    W3   wheat         0
    O    oats        600

    Drawn                   1,200 kg
    Loaded                  1,200 kg
    Flushed                     0 kg
    Still in the equipment      0 kg

    2 of 2 cars full after 00:05:16.

    """
}

// The oats need b. That leaves F, by a, for whichever of the wheat cars chooses first.
const one_fast_bin = `
  {
    "bins": [
      {"name": "S1", "crop": "wheat", "kg": 5000, "gate_kg_per_second": 1, "feeds": ["north"]},
      {"name": "S2", "crop": "wheat", "kg": 5000, "gate_kg_per_second": 1, "feeds": ["east"]},
      {"name": "F", "crop": "wheat", "kg": 5000, "gate_kg_per_second": 3, "feeds": ["a", "b"]},
      {"name": "O", "crop": "oats", "kg": 5000, "gate_kg_per_second": 1, "feeds": ["b"]}
    ],
    "conveyors": [
      {"name": "a", "transit_seconds": 9, "feeds": ["north", "east"]},
      {"name": "b", "transit_seconds": 5, "feeds": ["north", "west"]}
    ],
    "spouts": [{"name": "north"}, {"name": "east"}, {"name": "west"}],
    "cars": [
      {"name": "c1", "crop": "wheat", "target_kg": 600, "limit_kg": 700},
      {"name": "c2", "crop": "wheat", "target_kg": SECOND, "limit_kg": 700},
      {"name": "c3", "crop": "oats", "target_kg": 700, "limit_kg": 700}
    ]
  }
  `

test "of two cars that made way, the one that would be done sooner gets the fast bin" {
  (target_kg, first) = each((500, "c2"), (600, "c1"), (700, "c1"))
  jobs = transcript(one_fast_bin.replace("SECOND", "{target_kg}")).lines().first_items(3)
  expect jobs.all(line => line.starts_with("00:00:01 ") and line.contains(" by "))
  expect jobs.any(line => line.contains("{first} by F > a > "))
}

const old_belt = `
  {
    "bins": [
      {"name": "W", "crop": "wheat", "kg": 5000, "gate_kg_per_second": 2, "gate_close_seconds": 0,
       "feeds": ["main", "side"]},
      {"name": "C", "crop": "canola", "kg": 5000, "gate_kg_per_second": 2, "gate_close_seconds": 0,
       "feeds": ["main", "old"]}
    ],
    "conveyors": [
      {"name": "main", "transit_seconds": 5, "start_seconds": 1, "feeds": ["east"]},
      {"name": "side", "transit_seconds": 15, "start_seconds": 1, "feeds": ["west"]},
      {"name": "old", "transit_seconds": 5, "start_seconds": 1, "last_crop": "peas",
       "flush_seconds": 600, "feeds": ["west"]}
    ],
    "spouts": [{"name": "east", "spot_seconds": 10}, {"name": "west", "spot_seconds": 10}],
    "cars": [
      {"name": "c1", "crop": "wheat", "target_kg": 400, "limit_kg": 450, "tolerance_kg": 10},
      {"name": "c2", "crop": "canola", "target_kg": 420, "limit_kg": 470, "tolerance_kg": 10}
    ]
  }
  `

test "a belt that can't be flushed in time doesn't keep two other routes from running" {
  expect transcript(old_belt, deadline: 240) == """
    00:00:01 east: c2 by C > main > east
    00:00:01 west: c1 by W > side > west
    00:00:02 east: main is running
    00:00:02 west: side is running
    00:00:11 east: C opens
    00:00:11 west: W opens
    00:03:31 west: W closes at 370 kg, expecting 30 more
    00:03:41 east: C closes at 410 kg, expecting 10 more
    00:03:46 east: c2 settles at 420 kg, after 10 more
    00:03:46 east: c2 is full
    00:03:46 west: c1 settles at 400 kg, after 30 more
    00:03:46 west: c1 is full

    Car  Crop    Target kg  Limit kg  Loaded kg  Sources  Result
    c1   wheat         400       450        400  W 400    full
    c2   canola        420       470        420  C 420    full

    Bin  Crop    Drawn kg
    W    wheat        400
    C    canola       420

    Drawn                   820 kg
    Loaded                  820 kg
    Flushed                   0 kg
    Still in the equipment    0 kg

    2 of 2 cars full after 00:03:46.

    """
}
