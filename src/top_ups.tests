// Days on which a nearly full car is topped up, and what the conveyors keep makes that hard.
import ./helpers/days { transcript }

const empty_side_belt = `
  {
    "bins": [
      {"name": "W", "crop": "wheat", "kg": 588, "gate_kg_per_second": 3, "gate_close_seconds": 0,
       "feeds": ["main"]},
      {"name": "T", "crop": "wheat", "kg": 5000, "gate_kg_per_second": 1, "gate_close_seconds": 0,
       "feeds": ["side"]}
    ],
    "conveyors": [
      {"name": "main", "transit_seconds": 5, "start_seconds": 1, "feeds": ["east"]},
      {"name": "side", "transit_seconds": 30, "start_seconds": 1, "residue_kg": 40,
       "feeds": ["east"]}
    ],
    "spouts": [{"name": "east", "spot_seconds": 10}],
    "cars": [{"name": "c1", "crop": "wheat", "target_kg": 600, "limit_kg": 700, "tolerance_kg": 5}]
  }
  `

test "a top-up over an empty belt goes on until some of it will reach the car" {
  expect transcript(empty_side_belt, deadline: 360) == """
    00:00:01 east: c1 by W > main > east
    00:00:02 east: main is running
    00:00:11 east: W opens
    00:03:28 east: W is dry
    00:03:33 east: c1 by T > side > east
    00:03:34 east: side is running
    00:03:34 east: T opens
    00:04:15 east: T closes at 588 kg, expecting 41 more
    00:04:45 east: c1 settles at 589 kg, after 1 more
    00:04:45 east: T opens
    00:04:56 east: T closes at 589 kg, expecting 11 more
    00:05:26 east: c1 settles at 600 kg, after 11 more
    00:05:26 east: c1 is full

    Car  Crop   Target kg  Limit kg  Loaded kg  Sources       Result
    c1   wheat        600       700        600  W 588 + T 12  full

    Bin  Crop   Drawn kg
    W    wheat       588
    T    wheat        52

    Drawn                   640 kg
    Loaded                  600 kg
    Flushed                   0 kg
    Still in the equipment   40 kg
      side                   40 kg

    1 of 1 car full after 00:05:26.

    """
}

const used_leg = `
  {
    "bins": [
      {"name": "W", "crop": "wheat", "kg": 600, "gate_kg_per_second": 3, "gate_close_seconds": 0,
       "feeds": ["leg"]},
      {"name": "T", "crop": "wheat", "kg": 5000, "gate_kg_per_second": 2, "gate_close_seconds": 0,
       "feeds": ["side"]}
    ],
    "conveyors": [
      {"name": "side", "transit_seconds": 10, "start_seconds": 1, "residue_kg": 30,
       "feeds": ["leg"]},
      {"name": "leg", "transit_seconds": 5, "start_seconds": 1, "residue_kg": 12,
       "feeds": ["east"]}
    ],
    "spouts": [{"name": "east", "spot_seconds": 10}],
    "cars": [{"name": "c1", "crop": "wheat", "target_kg": 600, "limit_kg": 700, "tolerance_kg": 5}]
  }
  `

test "a top-up doesn't pour again for the residue that a belt already holds" {
  expect transcript(used_leg) == """
    00:00:01 east: c1 by W > leg > east
    00:00:02 east: leg is running
    00:00:11 east: W opens
    00:03:31 east: W closes at 573 kg, expecting 27 more
    00:03:36 east: c1 settles at 588 kg, after 15 more
    00:03:36 east: W opens
    00:03:37 east: W is dry
    00:03:38 east: c1 by T > side > leg > east
    00:03:39 east: leg is running
    00:03:40 east: side is running
    00:03:40 east: T opens
    00:03:56 east: T closes at 588 kg, expecting 44 more
    00:04:11 east: c1 settles at 590 kg, after 2 more
    00:04:11 east: T opens
    00:04:16 east: T closes at 590 kg, expecting 10 more
    00:04:31 east: c1 settles at 600 kg, after 10 more
    00:04:31 east: c1 is full

    Car  Crop   Target kg  Limit kg  Loaded kg  Sources       Result
    c1   wheat        600       700        600  W 588 + T 12  full

    Bin  Crop   Drawn kg
    W    wheat       600
    T    wheat        42

    Drawn                   642 kg
    Loaded                  600 kg
    Flushed                   0 kg
    Still in the equipment   42 kg
      side                   30 kg
      leg                    12 kg

    1 of 1 car full after 00:04:31.

    """
}

const fine_chute = `
  {
    "bins": [
      {"name": "W", "crop": "wheat", "kg": 5000, "gate_kg_per_second": 3, "gate_close_seconds": 1,
       "feeds": ["leg"]},
      {"name": "T", "crop": "wheat", "kg": 5000, "gate_kg_per_second": 1, "gate_close_seconds": 0,
       "feeds": ["east"]}
    ],
    "conveyors": [
      {"name": "leg", "transit_seconds": 5, "start_seconds": 1, "residue_kg": 12,
       "feeds": ["east"]}
    ],
    "spouts": [{"name": "east", "spot_seconds": 10}],
    "cars": [{"name": "c1", "crop": "wheat", "target_kg": 300, "limit_kg": 300, "tolerance_kg": 2}]
  }
  `

test "a car whose limit is its target is finished by a route that keeps nothing" {
  expect transcript(fine_chute) == """
    00:00:01 east: c1 by W > leg > east
    00:00:02 east: leg is running
    00:00:11 east: W opens
    00:01:50 east: W closes at 270 kg, expecting 30 more
    00:01:56 east: c1 settles at 288 kg, after 18 more
    00:01:56 east: c1 is too near its limit for more from W
    00:01:57 east: c1 by T > east
    00:01:57 east: T opens
    00:02:09 east: T closes at 300 kg, expecting 0 more
    00:02:09 east: c1 settles at 300 kg, after 0 more
    00:02:09 east: c1 is full

    Car  Crop   Target kg  Limit kg  Loaded kg  Sources       Result
    c1   wheat        300       300        300  W 288 + T 12  full

    Bin  Crop   Drawn kg
    W    wheat       300
    T    wheat        12

    Drawn                   312 kg
    Loaded                  300 kg
    Flushed                   0 kg
    Still in the equipment   12 kg
      leg                    12 kg

    1 of 1 car full after 00:02:09.

    """
}

const no_headroom = `
  {
    "bins": [
      {"name": "W", "crop": "wheat", "kg": 5000, "gate_kg_per_second": 3, "gate_close_seconds": 1,
       "feeds": ["leg"]}
    ],
    "conveyors": [
      {"name": "leg", "transit_seconds": 5, "start_seconds": 1, "residue_kg": 20,
       "feeds": ["east"]}
    ],
    "spouts": [{"name": "east", "spot_seconds": 10}],
    "cars": [
      {"name": "c1", "crop": "wheat", "target_kg": 300, "limit_kg": 300, "tolerance_kg": 5},
      {"name": "c2", "crop": "wheat", "target_kg": 330, "limit_kg": 360, "tolerance_kg": 5}
    ]
  }
  `

test "a car whose limit is its target is left short if its only route keeps too much" {
  expect transcript(no_headroom) == """
    00:00:01 east: c1 by W > leg > east
    00:00:02 east: leg is running
    00:00:11 east: W opens
    00:01:50 east: W closes at 262 kg, expecting 38 more
    00:01:56 east: c1 settles at 280 kg, after 18 more
    00:01:56 east: c1 is too near its limit for more from W
    00:01:57 east: c2 by W > leg > east
    00:01:58 east: leg is running
    00:02:07 east: W opens
    00:03:56 east: W closes at 312 kg, expecting 18 more
    00:04:02 east: c2 settles at 330 kg, after 18 more
    00:04:02 east: c2 is full

    Car  Crop   Target kg  Limit kg  Loaded kg  Sources  Result
    c1   wheat        300       300        280  W 280    SHORT 20 kg: another pour could pass its limit
    c2   wheat        330       360        330  W 330    full

    Bin  Crop   Drawn kg
    W    wheat       630

    Drawn                   630 kg
    Loaded                  610 kg
    Flushed                   0 kg
    Still in the equipment   20 kg
      leg                    20 kg

    1 of 2 cars full after 00:04:02.

    """
}
