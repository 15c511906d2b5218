// Whole days on sites whose cars name their bins.
import ./helpers/days { transcript }

const one_slow_bin = `
  {
    "bins": [
      {"name": "W1", "crop": "wheat", "kg": 5000, "gate_kg_per_second": 3, "gate_close_seconds": 0,
       "feeds": ["leg"]},
      {"name": "W2", "crop": "wheat", "kg": 5000, "gate_kg_per_second": 1, "gate_close_seconds": 0,
       "feeds": ["leg"]}
    ],
    "conveyors": [
      {"name": "leg", "transit_seconds": 5, "start_seconds": 1, "residue_kg": 4, "feeds": ["east"]}
    ],
    "spouts": [{"name": "east", "spot_seconds": 10, "track": ["c1", "c2", "c3"]}],
    "cars": [
      {"name": "c1", "crop": "wheat", "target_kg": 300, "limit_kg": 350, "tolerance_kg": 10},
      {"name": "c2", "crop": "wheat", "target_kg": 200, "limit_kg": 250, "tolerance_kg": 10,
       "from_bins": ["W2"]},
      {"name": "c3", "crop": "wheat", "target_kg": 300, "limit_kg": 350, "tolerance_kg": 10}
    ]
  }
  `

test "a car keeps to its bin though another is faster, and the leg isn't flushed for it" {
  expect transcript(one_slow_bin) == """
    00:00:01 east: c1 by W1 > leg > east
    00:00:02 east: leg is running
    00:00:11 east: W1 opens
    00:01:51 east: W1 closes at 281 kg, expecting 19 more
    00:01:56 east: c1 settles at 296 kg, after 15 more
    00:01:56 east: c1 is full
    00:01:57 east: c2 by W2 > leg > east
    00:01:58 east: leg is running
    00:02:07 east: W2 opens
    00:05:23 east: W2 closes at 191 kg, expecting 9 more
    00:05:28 east: c2 settles at 196 kg, after 5 more
    00:05:28 east: c2 is full
    00:05:29 east: c3 by W1 > leg > east
    00:05:30 east: leg is running
    00:05:39 east: W1 opens
    00:07:19 east: W1 closes at 285 kg, expecting 15 more
    00:07:24 east: c3 settles at 300 kg, after 15 more
    00:07:24 east: c3 is full

    Car  Crop   Target kg  Limit kg  Loaded kg  Sources  Result
    c1   wheat        300       350        296  W1 296   full
    c2   wheat        200       250        196  W2 196   full
    c3   wheat        300       350        300  W1 300   full

    Bin  Crop   Drawn kg
    W1   wheat       600
    W2   wheat       196

    Drawn                   796 kg
    Loaded                  792 kg
    Flushed                   0 kg
    Still in the equipment    4 kg
      leg                     4 kg

    3 of 3 cars full after 00:07:24.

    """
}

const two_small_bins = `
  {
    "bins": [
      {"name": "W1", "crop": "wheat", "kg": 5000, "gate_kg_per_second": 3, "gate_close_seconds": 0,
       "feeds": ["leg"]},
      {"name": "W2", "crop": "wheat", "kg": 120, "gate_kg_per_second": 2, "gate_close_seconds": 0,
       "feeds": ["leg"]},
      {"name": "W3", "crop": "wheat", "kg": 100, "gate_kg_per_second": 1, "gate_close_seconds": 0,
       "feeds": ["leg"]}
    ],
    "conveyors": [{"name": "leg", "transit_seconds": 5, "start_seconds": 1, "feeds": ["east"]}],
    "spouts": [{"name": "east", "spot_seconds": 10}],
    "cars": [
      {"name": "c1", "crop": "wheat", "target_kg": 400, "limit_kg": 450, "tolerance_kg": 10,
       "from_bins": ["W3", "W2"]}
    ]
  }
  `

test "a car goes through its bins by today's rules, and is short once they're dry" {
  expect transcript(two_small_bins) == """
    00:00:01 east: c1 by W2 > leg > east
    00:00:02 east: leg is running
    00:00:11 east: W2 opens
    00:01:12 east: W2 is dry
    00:01:17 east: c1 by W3 > leg > east
    00:01:18 east: leg is running
    00:01:18 east: W3 opens
    00:02:59 east: W3 is dry

    Car  Crop   Target kg  Limit kg  Loaded kg  Sources          Result
    c1   wheat        400       450        220  W2 120 + W3 100  SHORT 180 kg: its bins ran out

    Bin  Crop   Drawn kg
    W1   wheat         0
    W2   wheat       120
    W3   wheat       100

    Drawn                   220 kg
    Loaded                  220 kg
    Flushed                   0 kg
    Still in the equipment    0 kg

    0 of 1 car full after 00:03:03.

    """
}

const failing_line = `
  {
    "bins": [
      {"name": "W1", "crop": "wheat", "kg": 5000, "gate_kg_per_second": 2, "gate_close_seconds": 0,
       "feeds": ["north"]},
      {"name": "W2", "crop": "wheat", "kg": 5000, "gate_kg_per_second": 1, "gate_close_seconds": 0,
       "feeds": ["south"]}
    ],
    "conveyors": [
      {"name": "north", "transit_seconds": 5, "start_seconds": 1, "feeds": ["east"]},
      {"name": "south", "transit_seconds": 5, "start_seconds": 1, "breaks_at_second": 100,
       "feeds": ["east"]}
    ],
    "spouts": [{"name": "east", "spot_seconds": 10}],
    "cars": [
      {"name": "c1", "crop": "wheat", "target_kg": 300, "limit_kg": 350, "tolerance_kg": 10,
       "from_bins": ["W2"]}
    ]
  }
  `

test "a car has no working route if only an unlisted bin has one" {
  expect transcript(failing_line) == """
    00:00:01 east: c1 by W2 > south > east
    00:00:02 east: south is running
    00:00:11 east: W2 opens
    00:01:41 east: south has failed

    Car  Crop   Target kg  Limit kg  Loaded kg  Sources  Result
    c1   wheat        300       350         84  W2 84    SHORT 216 kg: no working route

    Bin  Crop   Drawn kg
    W1   wheat         0
    W2   wheat        90

    Drawn                   90 kg
    Loaded                  84 kg
    Flushed                  0 kg
    Still in the equipment   6 kg
      south                  6 kg

    0 of 1 car full after 00:01:41.

    """
}

const shared_bin = `
  {
    "bins": [
      {"name": "W1", "crop": "wheat", "kg": 400, "gate_kg_per_second": 2, "gate_close_seconds": 0,
       "feeds": ["leg"]},
      {"name": "W2", "crop": "wheat", "kg": 5000, "gate_kg_per_second": 1, "gate_close_seconds": 0,
       "feeds": ["leg"]}
    ],
    "conveyors": [{"name": "leg", "transit_seconds": 5, "start_seconds": 1, "feeds": ["east"]}],
    "spouts": [{"name": "east", "spot_seconds": 10, "track": ["c1", "c2"]}],
    "cars": [
      {"name": "c1", "crop": "wheat", "target_kg": 300, "limit_kg": 350, "tolerance_kg": 10},
      {"name": "c2", "crop": "wheat", "target_kg": 300, "limit_kg": 350, "tolerance_kg": 10,
       "from_bins": ["W1"]}
    ]
  }
  `

test "a list reserves nothing, so an earlier car may empty the bin" {
  expect transcript(shared_bin) == """
    00:00:01 east: c1 by W1 > leg > east
    00:00:02 east: leg is running
    00:00:11 east: W1 opens
    00:02:41 east: W1 closes at 290 kg, expecting 10 more
    00:02:46 east: c1 settles at 300 kg, after 10 more
    00:02:46 east: c1 is full
    00:02:47 east: c2 by W1 > leg > east
    00:02:48 east: leg is running
    00:02:57 east: W1 opens
    00:03:48 east: W1 is dry

    Car  Crop   Target kg  Limit kg  Loaded kg  Sources  Result
    c1   wheat        300       350        300  W1 300   full
    c2   wheat        300       350        100  W1 100   SHORT 200 kg: its bins ran out

    Bin  Crop   Drawn kg
    W1   wheat       400
    W2   wheat         0

    Drawn                   400 kg
    Loaded                  400 kg
    Flushed                   0 kg
    Still in the equipment    0 kg

    1 of 2 cars full after 00:03:52.

    """
}

const two_faster_bins = `
  {
    "bins": [
      {"name": "W1", "crop": "wheat", "kg": 5000, "gate_kg_per_second": 1, "gate_close_seconds": 0,
       "feeds": ["east"]},
      {"name": "W2", "crop": "wheat", "kg": 5000, "gate_kg_per_second": 2, "gate_close_seconds": 0,
       "feeds": ["leg"]},
      {"name": "W3", "crop": "wheat", "kg": 5000, "gate_kg_per_second": 3, "gate_close_seconds": 0,
       "feeds": ["leg"]},
      {"name": "C1", "crop": "canola", "kg": 5000, "gate_kg_per_second": 3,
       "gate_close_seconds": 0, "feeds": ["leg"]}
    ],
    "conveyors": [
      {"name": "leg", "transit_seconds": 5, "start_seconds": 1, "flush_seconds": 20,
       "feeds": ["east", "west"]}
    ],
    "spouts": [
      {"name": "east", "spot_seconds": 10, "track": ["c1"]},
      {"name": "west", "spot_seconds": 10, "track": ["c2"]}
    ],
    "cars": [
      {"name": "c1", "crop": "wheat", "target_kg": 900, "limit_kg": 950, "tolerance_kg": 10,
       "from_bins": ["W1", "W2"]},
      {"name": "c2", "crop": "canola", "target_kg": 150, "limit_kg": 200, "tolerance_kg": 10}
    ]
  }
  `

test "a coupled car is moved to the fastest bin that it lists" {
  expect transcript(two_faster_bins) == """
    00:00:01 east: c1 by W1 > east
    00:00:01 west: c2 by C1 > leg > west
    00:00:02 west: leg is running
    00:00:11 east: W1 opens
    00:00:11 west: C1 opens
    00:01:01 west: C1 closes at 135 kg, expecting 15 more
    00:01:06 west: c2 settles at 150 kg, after 15 more
    00:01:06 west: c2 is full
    00:01:07 east: c1 is moving to a faster route
    00:01:08 east: c1 by W2 > leg > east
    00:01:09 east: leg is running
    00:01:09 east: flushing leg
    00:01:29 east: W2 opens
    00:08:31 east: W2 closes at 890 kg, expecting 10 more
    00:08:36 east: c1 settles at 900 kg, after 10 more
    00:08:36 east: c1 is full

    Car  Crop    Target kg  Limit kg  Loaded kg  Sources         Result
    c1   wheat         900       950        900  W1 56 + W2 844  full
    c2   canola        150       200        150  C1 150          full

    Bin  Crop    Drawn kg
    W1   wheat         56
    W2   wheat        844
    W3   wheat          0
    C1   canola       150

    Drawn                   1,050 kg
    Loaded                  1,050 kg
    Flushed                     0 kg
    Still in the equipment      0 kg

    2 of 2 cars full after 00:08:36.

    """
}

test "a car whose bin is dry is passed, and the next of its crop is still loaded" {
  output =
    transcript(one_slow_bin.replace(`5000, "gate_kg_per_second": 1`, `50, "gate_kg_per_second": 1`))
  expect output.contains("east: c2 is passed\n") and output.contains("2 of 3 cars full")
}

// A only reaches east. F and S reach both spouts, and F is the faster.
const three_bins = `
  {
    "bins": [
      {"name": "A", "crop": "rye", "kg": 9000, "gate_kg_per_second": 3, "feeds": ["east"]},
      {"name": "F", "crop": "rye", "kg": 9000, "gate_kg_per_second": 3, "feeds": ["east", "west"]},
      {"name": "S", "crop": "rye", "kg": 9000, "gate_kg_per_second": 2, "feeds": ["east", "west"]}
    ],
    "conveyors": [],
    "spouts": [{"name": "east"}, {"name": "west"}],
    "cars": [
      {"name": "c1", "crop": "rye", "target_kg": 300, "limit_kg": 400, "from_bins": FIRST},
      {"name": "c2", "crop": "rye", "target_kg": 300, "limit_kg": 400, "from_bins": FIRST},
      {"name": "c3", "crop": "rye", "target_kg": 300, "limit_kg": 400, "from_bins": FIRST},
      {"name": "c4", "crop": "rye", "target_kg": 200, "limit_kg": 400, "from_bins": LAST}
    ]
  }
  `

fn first_jobs(first: Str, last: Str) -> List<Text> {
  log = transcript(three_bins.replace("FIRST", first).replace("LAST", last))
  log.lines().filter_map(line => line.strip_prefix("00:00:01 ")).map(line => "{line}")
}

test "cars that queue for one bin don't keep a later car from its quickest route" {
  expect first_jobs(`["A"]`, each(`["F", "S"]`, "null"))
    == ["east: c1 by A > east", "west: c4 by F > west"]
}

// c4 is the smallest, so it would go first if it were weighed.
test "a car waits its turn if enough earlier ones may use each of its bins" {
  expect first_jobs(each("null", `["F", "S"]`), each(`["F"]`, `["F", "S"]`))
    .all(job => not job.contains("c4"))
}

const one_queue_each = `
  {
    "bins": [
      {"name": "W1", "crop": "wheat", "kg": 5000, "gate_kg_per_second": 3, "gate_close_seconds": 0,
       "feeds": ["east"]},
      {"name": "W2", "crop": "wheat", "kg": 5000, "gate_kg_per_second": 2, "gate_close_seconds": 0,
       "feeds": ["east"]}
    ],
    "conveyors": [],
    "spouts": [{"name": "east", "spot_seconds": 10}],
    "cars": [
      {"name": "c1", "crop": "wheat", "target_kg": 300, "limit_kg": 350, "tolerance_kg": 10,
       "from_bins": ["W1"]},
      {"name": "c2", "crop": "wheat", "target_kg": 150, "limit_kg": 200, "tolerance_kg": 10,
       "from_bins": ["W1"]},
      {"name": "c3", "crop": "wheat", "target_kg": 120, "limit_kg": 170, "tolerance_kg": 10,
       "from_bins": ["W2"]},
      {"name": "c4", "crop": "wheat", "target_kg": 30, "limit_kg": 80, "tolerance_kg": 10}
    ]
  }
  `

test "a car is weighed once it's the first that may use some bin" {
  expect transcript(one_queue_each) == """
    00:00:01 east: c3 by W2 > east
    00:00:11 east: W2 opens
    00:01:11 east: W2 closes at 120 kg, expecting 0 more
    00:01:11 east: c3 settles at 120 kg, after 0 more
    00:01:11 east: c3 is full
    00:01:12 east: c4 by W1 > east
    00:01:22 east: W1 opens
    00:01:32 east: W1 closes at 30 kg, expecting 0 more
    00:01:32 east: c4 settles at 30 kg, after 0 more
    00:01:32 east: c4 is full
    00:01:33 east: c1 by W1 > east
    00:01:43 east: W1 opens
    00:03:23 east: W1 closes at 300 kg, expecting 0 more
    00:03:23 east: c1 settles at 300 kg, after 0 more
    00:03:23 east: c1 is full
    00:03:24 east: c2 by W1 > east
    00:03:34 east: W1 opens
    00:04:24 east: W1 closes at 150 kg, expecting 0 more
    00:04:24 east: c2 settles at 150 kg, after 0 more
    00:04:24 east: c2 is full

    Car  Crop   Target kg  Limit kg  Loaded kg  Sources  Result
    c1   wheat        300       350        300  W1 300   full
    c2   wheat        150       200        150  W1 150   full
    c3   wheat        120       170        120  W2 120   full
    c4   wheat         30        80         30  W1 30    full

    Bin  Crop   Drawn kg
    W1   wheat       480
    W2   wheat       120

    Drawn                   600 kg
    Loaded                  600 kg
    Flushed                   0 kg
    Still in the equipment    0 kg

    4 of 4 cars full after 00:04:24.

    """
}

// W1 is found dry at 00:00:22, and its belt is still running empty when c2 is full. c3 is then the
// first in line for W2, and c4 is the first only for W1.
const dry_bin_in_use = `
  {
    "bins": [
      {"name": "W1", "crop": "wheat", "kg": 30, "gate_kg_per_second": 3, "feeds": ["long"]},
      {"name": "W2", "crop": "wheat", "kg": 9000, "gate_kg_per_second": 3, "feeds": ["east"]}
    ],
    "conveyors": [{"name": "long", "transit_seconds": 200, "feeds": ["west"]}],
    "spouts": [{"name": "east", "spot_seconds": 10}, {"name": "west", "spot_seconds": 10}],
    "cars": [
      {"name": "c1", "crop": "wheat", "target_kg": 900, "limit_kg": 990},
      {"name": "c2", "crop": "wheat", "target_kg": 300, "limit_kg": 400},
      {"name": "c3", "crop": "wheat", "target_kg": 300, "limit_kg": 400, "from_bins": ["W2"]},
      {"name": "c4", "crop": "wheat", "target_kg": 200, "limit_kg": 400}
    ]
  }
  `

test "a dry bin keeps its queue of cars until the job that found it has ended" {
  output = transcript(dry_bin_in_use)
  expect output.contains("00:00:22 west: W1 is dry\n")
  expect output.lines()
      .filter(line => line.contains("east: ") and line.contains(" by "))[..2]
      .map(line => line[9..])
    == ["east: c2 by W2 > east", "east: c4 by W2 > east"]
}
