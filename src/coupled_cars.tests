// Whole days on sites with tracks. Gates this small pour just what they're rated to.
import sim
import ./helpers/days { transcript }

const mixed_string = `
  {
    "bins": [
      {"name": "W", "crop": "wheat", "kg": 100000, "gate_kg_per_second": 2,
       "gate_close_seconds": 1, "feeds": ["leg"]},
      {"name": "C", "crop": "canola", "kg": 100000, "gate_kg_per_second": 2,
       "gate_close_seconds": 1, "feeds": ["leg"]}
    ],
    "conveyors": [
      {"name": "leg", "transit_seconds": 5, "start_seconds": 1, "flush_seconds": 60,
       "residue_kg": 4, "feeds": ["east"]}
    ],
    "spouts": [{"name": "east", "spot_seconds": 10, "track": ["c1", "c2", "c3"]}],
    "cars": [
      {"name": "c1", "crop": "wheat", "target_kg": 200, "limit_kg": 300, "tolerance_kg": 10},
      {"name": "c2", "crop": "canola", "target_kg": 200, "limit_kg": 300, "tolerance_kg": 10},
      {"name": "c3", "crop": "wheat", "target_kg": 200, "limit_kg": 300, "tolerance_kg": 10}
    ]
  }
  `

test "a string is loaded in its order, though that takes two flushes" {
  expect transcript(mixed_string) == """
    00:00:01 east: c1 by W > leg > east
    00:00:02 east: leg is running
    00:00:11 east: W opens
    00:01:50 east: W closes at 184 kg, expecting 16 more
    00:01:56 east: c1 settles at 196 kg, after 12 more
    00:01:56 east: c1 is full
    00:01:57 east: c2 by C > leg > east
    00:01:58 east: leg is running
    00:01:58 east: flushing leg
    00:02:58 east: C opens
    00:04:37 east: C closes at 184 kg, expecting 16 more
    00:04:43 east: c2 settles at 196 kg, after 12 more
    00:04:43 east: c2 is full
    00:04:44 east: c3 by W > leg > east
    00:04:45 east: leg is running
    00:04:45 east: flushing leg
    00:05:45 east: W opens
    00:07:26 east: W closes at 188 kg, expecting 12 more
    00:07:32 east: c3 settles at 200 kg, after 12 more
    00:07:32 east: c3 is full

    Car  Crop    Target kg  Limit kg  Loaded kg  Sources  Result
    c1   wheat         200       300        196  W 196    full
    c2   canola        200       300        196  C 196    full
    c3   wheat         200       300        200  W 200    full

    Bin  Crop    Drawn kg
    W    wheat        404
    C    canola       200

    Drawn                   604 kg
    Loaded                  592 kg
    Flushed                   8 kg
    Still in the equipment    4 kg
      leg                     4 kg

    3 of 3 cars full after 00:07:32.

    """
}

const shared_leg = `
  {
    "bins": [
      {"name": "W1", "crop": "wheat", "kg": 90, "gate_kg_per_second": 3, "gate_close_seconds": 0,
       "feeds": ["east"]},
      {"name": "W2", "crop": "wheat", "kg": 100000, "gate_kg_per_second": 2,
       "gate_close_seconds": 0, "feeds": ["leg"]},
      {"name": "O", "crop": "oats", "kg": 100000, "gate_kg_per_second": 3, "gate_close_seconds": 0,
       "feeds": ["east"]}
    ],
    "conveyors": [
      {"name": "leg", "transit_seconds": 5, "start_seconds": 1, "feeds": ["east", "west"]}
    ],
    "spouts": [
      {"name": "east", "spot_seconds": 10, "track": ["c1", "c2"]},
      {"name": "west", "spot_seconds": 10, "track": ["c3"]}
    ],
    "cars": [
      {"name": "c1", "crop": "wheat", "target_kg": 300, "limit_kg": 400, "tolerance_kg": 10},
      {"name": "c2", "crop": "oats", "target_kg": 150, "limit_kg": 250, "tolerance_kg": 10},
      {"name": "c3", "crop": "wheat", "target_kg": 400, "limit_kg": 500, "tolerance_kg": 10}
    ]
  }
  `

test "after a dry bin the string waits for a busy route, though the next car could be loaded" {
  expect transcript(shared_leg) == """
    00:00:01 east: c1 by W1 > east
    00:00:01 west: c3 by W2 > leg > west
    00:00:02 west: leg is running
    00:00:11 east: W1 opens
    00:00:11 west: W2 opens
    00:00:42 east: W1 is dry
    00:03:31 west: W2 closes at 390 kg, expecting 10 more
    00:03:36 west: c3 settles at 400 kg, after 10 more
    00:03:36 west: c3 is full
    00:03:37 east: c1 by W2 > leg > east
    00:03:38 east: leg is running
    00:03:38 east: W2 opens
    00:05:23 east: W2 closes at 290 kg, expecting 10 more
    00:05:28 east: c1 settles at 300 kg, after 10 more
    00:05:28 east: c1 is full
    00:05:29 east: c2 by O > east
    00:05:39 east: O opens
    00:06:29 east: O closes at 150 kg, expecting 0 more
    00:06:29 east: c2 settles at 150 kg, after 0 more
    00:06:29 east: c2 is full

    Car  Crop   Target kg  Limit kg  Loaded kg  Sources         Result
    c1   wheat        300       400        300  W1 90 + W2 210  full
    c2   oats         150       250        150  O 150           full
    c3   wheat        400       500        400  W2 400          full

    Bin  Crop   Drawn kg
    W1   wheat        90
    W2   wheat       610
    O    oats        150

    Drawn                   850 kg
    Loaded                  850 kg
    Flushed                   0 kg
    Still in the equipment    0 kg

    3 of 3 cars full after 00:06:29.

    """
}

const little_wheat = `
  {
    "bins": [
      {"name": "W", "crop": "wheat", "kg": 300, "gate_kg_per_second": 2, "gate_close_seconds": 0,
       "feeds": ["east"]},
      {"name": "O", "crop": "oats", "kg": 100000, "gate_kg_per_second": 2, "gate_close_seconds": 0,
       "feeds": ["east"]}
    ],
    "conveyors": [],
    "spouts": [
      {"name": "east", "spot_seconds": 20, "track": ["c1", "c2", "c3", "c4", "c5", "c6"]}
    ],
    "cars": [
      {"name": "c1", "crop": "wheat", "target_kg": 200, "limit_kg": 300, "tolerance_kg": 10},
      {"name": "c2", "crop": "wheat", "target_kg": 200, "limit_kg": 300, "tolerance_kg": 10},
      {"name": "c3", "crop": "wheat", "target_kg": 200, "limit_kg": 300, "tolerance_kg": 10},
      {"name": "c4", "crop": "rye", "target_kg": 200, "limit_kg": 300, "tolerance_kg": 10},
      {"name": "c5", "crop": "oats", "target_kg": 200, "limit_kg": 300, "tolerance_kg": 10},
      {"name": "c6", "crop": "wheat", "target_kg": 200, "limit_kg": 300, "tolerance_kg": 10}
    ]
  }
  `

test "short cars are passed when a later one is sent for, and each place takes its time" {
  expect transcript(little_wheat) == """
    00:00:01 east: c1 by W > east
    00:00:21 east: W opens
    00:02:01 east: W closes at 200 kg, expecting 0 more
    00:02:01 east: c1 settles at 200 kg, after 0 more
    00:02:01 east: c1 is full
    00:02:02 east: c2 by W > east
    00:02:22 east: W opens
    00:03:13 east: W is dry
    00:03:14 east: c2 is passed
    00:03:14 east: c3 is passed
    00:03:14 east: c4 is passed
    00:03:14 east: c5 by O > east
    00:04:14 east: O opens
    00:05:54 east: O closes at 200 kg, expecting 0 more
    00:05:54 east: c5 settles at 200 kg, after 0 more
    00:05:54 east: c5 is full

    Car  Crop   Target kg  Limit kg  Loaded kg  Sources  Result
    c1   wheat        200       300        200  W 200    full
    c2   wheat        200       300        100  W 100    SHORT 100 kg: the wheat ran out
    c3   wheat        200       300          0  -        SHORT 200 kg: the wheat ran out
    c4   rye          200       300          0  -        SHORT 200 kg: no bin holds rye
    c5   oats         200       300        200  O 200    full
    c6   wheat        200       300          0  -        SHORT 200 kg: the wheat ran out

    Bin  Crop   Drawn kg
    W    wheat       300
    O    oats        200

    Drawn                   500 kg
    Loaded                  500 kg
    Flushed                   0 kg
    Still in the equipment    0 kg

    2 of 6 cars full after 00:05:54.

    """
}

const long_flush = `
  {
    "bins": [
      {"name": "W", "crop": "wheat", "kg": 100000, "gate_kg_per_second": 2,
       "gate_close_seconds": 0, "feeds": ["leg"]},
      {"name": "C", "crop": "canola", "kg": 100000, "gate_kg_per_second": 2,
       "gate_close_seconds": 0, "feeds": ["leg"]}
    ],
    "conveyors": [
      {"name": "leg", "transit_seconds": 5, "start_seconds": 1, "flush_seconds": 300,
       "last_crop": "wheat", "feeds": ["east"]}
    ],
    "spouts": [{"name": "east", "spot_seconds": 30, "track": ["c1", "c2", "c3", "c4"]}],
    "cars": [
      {"name": "c1", "crop": "canola", "target_kg": 200, "limit_kg": 300, "tolerance_kg": 10},
      {"name": "c2", "crop": "wheat", "target_kg": 200, "limit_kg": 300, "tolerance_kg": 10},
      {"name": "c3", "crop": "canola", "target_kg": 200, "limit_kg": 300, "tolerance_kg": 10},
      {"name": "c4", "crop": "wheat", "target_kg": 200, "limit_kg": 300, "tolerance_kg": 10}
    ]
  }
  `

test "a car with no time for its flush is passed, and one that's too far back isn't sent for" {
  expect transcript(long_flush, deadline: 220) == """
    00:00:01 east: c1 is passed
    00:00:01 east: c2 by W > leg > east
    00:00:02 east: leg is running
    00:01:01 east: W opens
    00:02:41 east: W closes at 190 kg, expecting 10 more
    00:02:46 east: c2 settles at 200 kg, after 10 more
    00:02:46 east: c2 is full

    Car  Crop    Target kg  Limit kg  Loaded kg  Sources  Result
    c1   canola        200       300          0  -        SHORT 200 kg: time ran out
    c2   wheat         200       300        200  W 200    full
    c3   canola        200       300          0  -        SHORT 200 kg: time ran out
    c4   wheat         200       300          0  -        SHORT 200 kg: time ran out

    Bin  Crop    Drawn kg
    W    wheat        200
    C    canola         0

    Drawn                   200 kg
    Loaded                  200 kg
    Flushed                   0 kg
    Still in the equipment    0 kg

    1 of 4 cars full after 00:02:46.

    """
}

const empty_track = `
  {
    "bins": [
      {"name": "F", "crop": "wheat", "kg": 100000, "gate_kg_per_second": 3,
       "gate_close_seconds": 0, "feeds": ["east", "north"]},
      {"name": "S", "crop": "wheat", "kg": 100000, "gate_kg_per_second": 1,
       "gate_close_seconds": 0, "feeds": ["west"]},
      {"name": "O", "crop": "oats", "kg": 100000, "gate_kg_per_second": 2, "gate_close_seconds": 0,
       "feeds": ["west", "north"]}
    ],
    "conveyors": [],
    "spouts": [
      {"name": "east", "spot_seconds": 10, "track": ["c3", "c1"]},
      {"name": "west", "spot_seconds": 10},
      {"name": "north", "spot_seconds": 10, "track": []}
    ],
    "cars": [
      {"name": "c1", "crop": "wheat", "target_kg": 150, "limit_kg": 250, "tolerance_kg": 10},
      {"name": "c2", "crop": "wheat", "target_kg": 400, "limit_kg": 500, "tolerance_kg": 10},
      {"name": "c3", "crop": "oats", "target_kg": 200, "limit_kg": 300, "tolerance_kg": 10}
    ]
  }
  `

test "a loose car keeps off a spout whose track is empty or done, and a coupled one off the rest" {
  expect transcript(empty_track) == """
    00:00:01 east: c3 is passed
    00:00:01 east: c1 by F > east
    00:00:01 west: c2 by S > west
    00:00:11 west: S opens
    00:00:21 east: F opens
    00:01:11 east: F closes at 150 kg, expecting 0 more
    00:01:11 east: c1 settles at 150 kg, after 0 more
    00:01:11 east: c1 is full
    00:06:51 west: S closes at 400 kg, expecting 0 more
    00:06:51 west: c2 settles at 400 kg, after 0 more
    00:06:51 west: c2 is full

    Car  Crop   Target kg  Limit kg  Loaded kg  Sources  Result
    c1   wheat        150       250        150  F 150    full
    c2   wheat        400       500        400  S 400    full
    c3   oats         200       300          0  -        SHORT 200 kg: no working route

    Bin  Crop   Drawn kg
    F    wheat       150
    S    wheat       400
    O    oats          0

    Drawn                   550 kg
    Loaded                  550 kg
    Flushed                   0 kg
    Still in the equipment    0 kg

    2 of 3 cars full after 00:06:51.

    """
}

const long_way_round = `
  {
    "bins": [
      {"name": "W", "crop": "wheat", "kg": 100000, "gate_kg_per_second": 3,
       "gate_close_seconds": 0, "feeds": ["leg", "long-belt"]},
      {"name": "C", "crop": "canola", "kg": 100000, "gate_kg_per_second": 2,
       "gate_close_seconds": 0, "feeds": ["leg"]}
    ],
    "conveyors": [
      {"name": "leg", "transit_seconds": 5, "start_seconds": 1, "feeds": ["east", "west"]},
      {"name": "long-belt", "transit_seconds": 40, "start_seconds": 1, "feeds": ["east"]}
    ],
    "spouts": [
      {"name": "east", "spot_seconds": 10, "track": ["c1"]},
      {"name": "west", "spot_seconds": 10, "track": ["c2"]}
    ],
    "cars": [
      {"name": "c1", "crop": "wheat", "target_kg": 300, "limit_kg": 400, "tolerance_kg": 10},
      {"name": "c2", "crop": "canola", "target_kg": 400, "limit_kg": 500, "tolerance_kg": 10}
    ]
  }
  `

test "a coupled car takes a slower route if that lets another track be loaded too" {
  expect transcript(long_way_round) == """
    00:00:01 east: c1 by W > long-belt > east
    00:00:01 west: c2 by C > leg > west
    00:00:02 east: long-belt is running
    00:00:02 west: leg is running
    00:00:11 east: W opens
    00:00:11 west: C opens
    00:01:51 east: W closes at 180 kg, expecting 120 more
    00:02:31 east: c1 settles at 300 kg, after 120 more
    00:02:31 east: c1 is full
    00:03:31 west: C closes at 390 kg, expecting 10 more
    00:03:36 west: c2 settles at 400 kg, after 10 more
    00:03:36 west: c2 is full

    Car  Crop    Target kg  Limit kg  Loaded kg  Sources  Result
    c1   wheat         300       400        300  W 300    full
    c2   canola        400       500        400  C 400    full

    Bin  Crop    Drawn kg
    W    wheat        300
    C    canola       400

    Drawn                   700 kg
    Loaded                  700 kg
    Flushed                   0 kg
    Still in the equipment    0 kg

    2 of 2 cars full after 00:03:36.

    """
}

test "a string doesn't wait for a bin that's been found dry, while that job's belt runs empty" {
  // W2 is found dry at 00:00:32, and the leg is empty a minute later.
  output = transcript(
    shared_leg
      .replace(`100000, "gate_kg_per_second": 2`, `40, "gate_kg_per_second": 2`)
      .replace(`"transit_seconds": 5`, `"transit_seconds": 60`)
  )
  expect output.contains("""
    00:00:32 west: W2 is dry
    00:00:42 east: W1 is dry
    00:00:43 east: c1 is passed
    00:00:43 east: c2 by O > east
    """)
}

// A would shut both other tracks out, so the plan for the most routes gives c1 the slow B. For c3
// it has the dusty belt, which has no time. The deadline then puts c1 on M, and that frees the
// boom.
const freed_boom = `
  {
    "bins": [
      {"name": "A", "crop": "wheat", "kg": 9000, "gate_kg_per_second": 9, "feeds": ["leg"]},
      {"name": "B", "crop": "wheat", "kg": 9000, "gate_kg_per_second": 1, "feeds": ["boom"]},
      {"name": "M", "crop": "wheat", "kg": 9000, "gate_kg_per_second": 3, "feeds": ["long"]},
      {"name": "C", "crop": "canola", "kg": 9000, "gate_kg_per_second": 1, "feeds": ["leg"]},
      {"name": "O", "crop": "oats", "kg": 9000, "gate_kg_per_second": 1, "feeds": ["dusty", "boom"]}
    ],
    "conveyors": [
      {"name": "leg", "transit_seconds": 5, "feeds": ["boom", "west"]},
      {"name": "boom", "transit_seconds": 2, "feeds": ["east", "north"]},
      {"name": "long", "transit_seconds": 9, "feeds": ["east"]},
      {"name": "dusty", "transit_seconds": 1, "flush_seconds": 900, "last_crop": "peas",
       "feeds": ["north"]}
    ],
    "spouts": [
      {"name": "east", "track": ["c1"]},
      {"name": "west", "track": ["c2"]},
      {"name": "north", "track": ["c3"]}
    ],
    "cars": [
      {"name": "c1", "crop": "wheat", "target_kg": 900, "limit_kg": 990},
      {"name": "c2", "crop": "canola", "target_kg": 900, "limit_kg": 990},
      {"name": "c3", "crop": "oats", "target_kg": 900, "limit_kg": 990}
    ]
  }
  `

test "a track doesn't stand idle when another car's better route leaves one free for it" {
  expect transcript(freed_boom, deadline: 300).lines()[..3] == [
    "00:00:01 east: c1 by M > long > east",
    "00:00:01 west: c2 by C > leg > west",
    "00:00:01 north: c3 by O > boom > north",
  ]
}

// The leg is dusty as the day begins, and c3's job is still flushing it when W1 runs dry.
test "a conveyor that's in use counts as clean, though a second flush would have no time" {
  text = shared_leg
    .replace(`"name": "leg",`, `"name": "leg", "last_crop": "oats", "flush_seconds": 200,`)
    .replace(`"target_kg": 400`, `"target_kg": 20`)
  output = transcript(text, deadline: 240)
  expect not output.contains("is passed") and output.contains("east: c1 by W2 > leg > east")
}

// c1 can't be loaded, so c2 is sent for and comes at 00:03:21. The leg fails long before that.
const failing_leg = `
  {
    "bins": [
      {"name": "W", "crop": "wheat", "kg": 9000, "gate_kg_per_second": 2,
       "gate_close_seconds": 0, "feeds": ["leg", "long"]}
    ],
    "conveyors": [
      {"name": "leg", "transit_seconds": 5, "start_seconds": 1, "breaks_at_second": 10,
       "feeds": ["east"]},
      {"name": "long", "transit_seconds": 60, "start_seconds": 1, "feeds": ["east"]}
    ],
    "spouts": [{"name": "east", "spot_seconds": 100, "track": ["c1", "c2", "c3"]}],
    "cars": [
      {"name": "c1", "crop": "rye", "target_kg": 20, "limit_kg": 300, "tolerance_kg": 0},
      {"name": "c2", "crop": "wheat", "target_kg": 20, "limit_kg": 300, "tolerance_kg": 0},
      {"name": "c3", "crop": "wheat", "target_kg": 20, "limit_kg": 300, "tolerance_kg": 0}
    ]
  }
  `

test "a car that's still on its way only gets a new job if there's time once it has come" {
  just_in_time = transcript(failing_leg, deadline: 262)
  expect just_in_time.contains("00:00:12 east: c2 by W > long > east\n")
  expect just_in_time.contains("00:03:21 east: W opens\n")

  // c3 would come later still, so it isn't sent for.
  too_late = transcript(failing_leg, deadline: 261)
  expect too_late.contains("00:00:11 east: leg has failed\n\n")
  expect too_late.count("SHORT 20 kg: time ran out") == 2
}

const unfinished_pull = `
  {
    "bins": [
      {"name": "W1", "crop": "wheat", "kg": 5000, "gate_kg_per_second": 2,
       "gate_close_seconds": 0, "feeds": ["north"]},
      {"name": "C1", "crop": "canola", "kg": 5000, "gate_kg_per_second": 2,
       "gate_close_seconds": 0, "feeds": ["south"]}
    ],
    "conveyors": [
      {"name": "north", "transit_seconds": 5, "start_seconds": 1, "breaks_at_second": 20,
       "feeds": ["east"]},
      {"name": "south", "transit_seconds": 5, "start_seconds": 1, "feeds": ["east"]}
    ],
    "spouts": [{"name": "east", "spot_seconds": 60, "track": ["c1", "c2", "c3"]}],
    "cars": [
      {"name": "c1", "crop": "oats", "target_kg": 200, "limit_kg": 250, "tolerance_kg": 10},
      {"name": "c2", "crop": "wheat", "target_kg": 200, "limit_kg": 250, "tolerance_kg": 10},
      {"name": "c3", "crop": "canola", "target_kg": 200, "limit_kg": 250, "tolerance_kg": 10}
    ]
  }
  `

test "a pull that's under way is finished before the string moves on to a later car" {
  expect transcript(unfinished_pull) == """
    00:00:01 east: c1 is passed
    00:00:01 east: c2 by W1 > north > east
    00:00:02 east: north is running
    00:00:21 east: north has failed
    00:00:22 east: c2 is passed
    00:00:22 east: c3 by C1 > south > east
    00:00:23 east: south is running
    00:03:01 east: C1 opens
    00:04:41 east: C1 closes at 190 kg, expecting 10 more
    00:04:46 east: c3 settles at 200 kg, after 10 more
    00:04:46 east: c3 is full

    Car  Crop    Target kg  Limit kg  Loaded kg  Sources  Result
    c1   oats          200       250          0  -        SHORT 200 kg: no bin holds oats
    c2   wheat         200       250          0  -        SHORT 200 kg: no working route
    c3   canola        200       250        200  C1 200   full

    Bin  Crop    Drawn kg
    W1   wheat          0
    C1   canola       200

    Drawn                   200 kg
    Loaded                  200 kg
    Flushed                   0 kg
    Still in the equipment    0 kg

    1 of 3 cars full after 00:04:46.

    """
}

test "a later car is only sent for if there's time once both pulls are over" {
  expect transcript(unfinished_pull, deadline: 187).contains("00:03:01 east: C1 opens\n")
  too_late = transcript(unfinished_pull, deadline: 186)
  expect too_late.contains("00:00:21 east: north has failed\n\n")
  expect too_late.contains("SHORT 200 kg: time ran out")
}

// Only the last car is small. It goes first if it's weighed.
test "as many loose cars of a crop are weighed as there are idle spouts with no track" {
  (north, first) = each((`"track": []`, "c1"), (`"track": ["c1"]`, "c2"), (`"track": null`, "c1"))
  text = `
    {
      "bins": [{"name": "W", "crop": "rye", "kg": 9000, "gate_kg_per_second": 2, "feeds": ["east"]}],
      "conveyors": [],
      "spouts": [{"name": "east"}, {"name": "north", TRACK}],
      "cars": [
        {"name": "c1", "crop": "rye", "target_kg": 300, "limit_kg": 400},
        {"name": "c2", "crop": "rye", "target_kg": 300, "limit_kg": 400},
        {"name": "c3", "crop": "rye", "target_kg": 200, "limit_kg": 400}
      ]
    }
    `
  expect transcript(text.replace("TRACK", north)).starts_with("00:00:01 east: {first} by W")
}

// This day is short, so that many orders can be tried.
test "the order in which two crews run doesn't change which cars are passed, or when" {
  text = `
    {
      "bins": [
        {"name": "A", "crop": "rye", "kg": 2, "gate_kg_per_second": 1, "feeds": ["east"]},
        {"name": "B", "crop": "rye", "kg": 2, "gate_kg_per_second": 1, "feeds": ["west"]},
        {"name": "O", "crop": "oats", "kg": 2, "gate_kg_per_second": 1, "feeds": ["east", "west"]}
      ],
      "conveyors": [],
      "spouts": [
        {"name": "east", "spot_seconds": 0, "track": ["c1", "c3"]},
        {"name": "west", "spot_seconds": 0, "track": ["c2", "c4"]}
      ],
      "cars": [
        {"name": "c1", "crop": "rye", "target_kg": 9, "limit_kg": 99, "tolerance_kg": 0},
        {"name": "c2", "crop": "rye", "target_kg": 9, "limit_kg": 99, "tolerance_kg": 0},
        {"name": "c3", "crop": "oats", "target_kg": 9, "limit_kg": 99, "tolerance_kg": 0},
        {"name": "c4", "crop": "oats", "target_kg": 9, "limit_kg": 99, "tolerance_kg": 0}
      ]
    }
    `
  output = simulate(only: [], () => transcript(text))
  expect output == transcript(text)

  // O runs dry for c3, so west's string never moves on.
  expect output.contains("east: c1 is passed") and not output.contains("c2 is passed")
}

// W2 is found dry at 00:00:32, and the leg takes another minute to run empty.
const dry_behind_long_leg = `
  {
    "bins": [
      {"name": "W1", "crop": "wheat", "kg": 90, "gate_kg_per_second": 3, "gate_close_seconds": 0,
       "feeds": ["east"]},
      {"name": "W2", "crop": "wheat", "kg": 40, "gate_kg_per_second": 2, "gate_close_seconds": 0,
       "feeds": ["leg"]},
      {"name": "O", "crop": "oats", "kg": 5000, "gate_kg_per_second": 3, "gate_close_seconds": 0,
       "feeds": ["east"]}
    ],
    "conveyors": [
      {"name": "leg", "transit_seconds": 60, "start_seconds": 1, "feeds": ["east", "west"]}
    ],
    "spouts": [
      {"name": "east", "spot_seconds": 10, "track": ["c1", "c2"]},
      {"name": "west", "spot_seconds": 10, "track": ["c3"]}
    ],
    "cars": [
      {"name": "c1", "crop": "wheat", "target_kg": 300, "limit_kg": 350, "tolerance_kg": 10},
      {"name": "c2", "crop": "oats", "target_kg": 150, "limit_kg": 200, "tolerance_kg": 10},
      {"name": "c3", "crop": "wheat", "target_kg": 400, "limit_kg": 450, "tolerance_kg": 10}
    ]
  }
  `

test "the log shows a car passed while the dry bin's job is still running its belt empty" {
  expect transcript(dry_behind_long_leg) == """
    00:00:01 east: c1 by W1 > east
    00:00:01 west: c3 by W2 > leg > west
    00:00:02 west: leg is running
    00:00:11 east: W1 opens
    00:00:11 west: W2 opens
    00:00:32 west: W2 is dry
    00:00:42 east: W1 is dry
    00:00:43 east: c1 is passed
    00:00:43 east: c2 by O > east
    00:00:53 east: O opens
    00:01:43 east: O closes at 150 kg, expecting 0 more
    00:01:43 east: c2 settles at 150 kg, after 0 more
    00:01:43 east: c2 is full

    Car  Crop   Target kg  Limit kg  Loaded kg  Sources  Result
    c1   wheat        300       350         90  W1 90    SHORT 210 kg: the wheat ran out
    c2   oats         150       200        150  O 150    full
    c3   wheat        400       450         40  W2 40    SHORT 360 kg: the wheat ran out

    Bin  Crop   Drawn kg
    W1   wheat        90
    W2   wheat        40
    O    oats        150

    Drawn                   280 kg
    Loaded                  280 kg
    Flushed                   0 kg
    Still in the equipment    0 kg

    1 of 3 cars full after 00:01:43.

    """
}
