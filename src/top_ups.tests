// Days on which a nearly full car is finished over a conveyor that has yet to keep its residue.
import ./helpers/days { transcript }

const empty_side_belt = `
  {
    "bins": [
      {"name": "W", "crop": "wheat", "kg": 588, "gate_kg_per_second": 3, "gate_close_seconds": 0,
       "feeds": ["main"]},
      {"name": "T", "crop": "wheat", "kg": 5000, "gate_kg_per_second": 1, "gate_close_seconds": 0,
       "feeds": ["side"]}
    ],
    "conveyors": [
      {"name": "main", "transit_seconds": 5, "start_seconds": 1, "feeds": ["east"]},
      {"name": "side", "transit_seconds": 30, "start_seconds": 1, "residue_kg": 40,
       "feeds": ["east"]}
    ],
    "spouts": [{"name": "east", "spot_seconds": 10}],
    "cars": [{"name": "c1", "crop": "wheat", "target_kg": 600, "limit_kg": 700, "tolerance_kg": 5}]
  }
  `

test "a top-up over an empty belt goes on until some of it will reach the car" {
  expect transcript(empty_side_belt, deadline: 360) == """
    00:00:01 east: c1 by W > main > east
    00:00:02 east: main is running
    00:00:11 east: W opens
    00:03:28 east: W is dry
    00:03:33 east: c1 by T > side > east
    00:03:34 east: side is running
    00:03:34 east: T opens
    00:04:15 east: T closes at 588 kg, expecting 41 more
    00:04:45 east: c1 settles at 589 kg, after 1 more
    00:04:45 east: T opens
    00:04:56 east: T closes at 589 kg, expecting 11 more
    00:05:26 east: c1 settles at 600 kg, after 11 more
    00:05:26 east: c1 is full

    Car  Crop   Target kg  Limit kg  Loaded kg  Sources       Result
    c1   wheat        600       700        600  W 588 + T 12  full

    Bin  Crop   Drawn kg
    W    wheat       588
    T    wheat        52

    Drawn                   640 kg
    Loaded                  600 kg
    Flushed                   0 kg
    Still in the equipment   40 kg
      side                   40 kg

    1 of 1 car full after 00:05:26.

    """
}

const used_leg = `
  {
    "bins": [
      {"name": "W", "crop": "wheat", "kg": 600, "gate_kg_per_second": 3, "gate_close_seconds": 0,
       "feeds": ["leg"]},
      {"name": "T", "crop": "wheat", "kg": 5000, "gate_kg_per_second": 2, "gate_close_seconds": 0,
       "feeds": ["side"]}
    ],
    "conveyors": [
      {"name": "side", "transit_seconds": 10, "start_seconds": 1, "residue_kg": 30,
       "feeds": ["leg"]},
      {"name": "leg", "transit_seconds": 5, "start_seconds": 1, "residue_kg": 12,
       "feeds": ["east"]}
    ],
    "spouts": [{"name": "east", "spot_seconds": 10}],
    "cars": [{"name": "c1", "crop": "wheat", "target_kg": 600, "limit_kg": 700, "tolerance_kg": 5}]
  }
  `

test "a top-up doesn't pour again for the residue that a belt already holds" {
  expect transcript(used_leg) == """
    00:00:01 east: c1 by W > leg > east
    00:00:02 east: leg is running
    00:00:11 east: W opens
    00:03:31 east: W closes at 573 kg, expecting 27 more
    00:03:36 east: c1 settles at 588 kg, after 15 more
    00:03:36 east: W opens
    00:03:37 east: W is dry
    00:03:38 east: c1 by T > side > leg > east
    00:03:39 east: leg is running
    00:03:40 east: side is running
    00:03:40 east: T opens
    00:03:56 east: T closes at 588 kg, expecting 44 more
    00:04:11 east: c1 settles at 590 kg, after 2 more
    00:04:11 east: T opens
    00:04:16 east: T closes at 590 kg, expecting 10 more
    00:04:31 east: c1 settles at 600 kg, after 10 more
    00:04:31 east: c1 is full

    Car  Crop   Target kg  Limit kg  Loaded kg  Sources       Result
    c1   wheat        600       700        600  W 588 + T 12  full

    Bin  Crop   Drawn kg
    W    wheat       600
    T    wheat        42

    Drawn                   642 kg
    Loaded                  600 kg
    Flushed                   0 kg
    Still in the equipment   42 kg
      side                   30 kg
      leg                    12 kg

    1 of 1 car full after 00:04:31.

    """
}
