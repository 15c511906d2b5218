// Days on which a conveyor fails while its loose car is still on its way to the spout.
import ./helpers/days { transcript }

const long_way_round = `
  {
    "bins": [
      {"name": "W", "crop": "wheat", "kg": 5000, "gate_kg_per_second": 2, "gate_close_seconds": 0,
       "feeds": ["a", "b", "c"]}
    ],
    "conveyors": [
      {"name": "a", "transit_seconds": 10, "start_seconds": 1, "breaks_at_second": 0,
       "feeds": ["east"]},
      {"name": "b", "transit_seconds": 90, "start_seconds": 1, "feeds": ["east"]},
      {"name": "c", "transit_seconds": 10, "start_seconds": 1, "last_crop": "peas",
       "feeds": ["west"]}
    ],
    "spouts": [{"name": "east", "spot_seconds": 300}, {"name": "west", "spot_seconds": 240}],
    "cars": [
      {"name": "c1", "crop": "wheat", "target_kg": 100, "limit_kg": 150, "tolerance_kg": 10}
    ]
  }
  `

test "a car that's still on its way isn't given a job that it can't arrive in time for" {
  expect transcript(long_way_round, deadline: 390) == """
    00:00:01 east: c1 by W > a > east
    00:00:02 east: a has failed
    00:00:03 west: c1 by W > c > west
    00:00:04 west: c is running
    00:00:04 west: flushing c
    00:04:03 west: W opens
    00:04:53 west: W closes at 80 kg, expecting 20 more
    00:05:03 west: c1 settles at 100 kg, after 20 more
    00:05:03 west: c1 is full

    Car  Crop   Target kg  Limit kg  Loaded kg  Sources  Result
    c1   wheat        100       150        100  W 100    full

    Bin  Crop   Drawn kg
    W    wheat       100

    Drawn                   100 kg
    Loaded                  100 kg
    Flushed                   0 kg
    Still in the equipment    0 kg

    1 of 1 car full after 00:05:03.

    """
}

fn nearly_there() -> Text {
  long_way_round
    .replace(`"breaks_at_second": 0`, `"breaks_at_second": 200`)
    .replace(`"transit_seconds": 90`, `"transit_seconds": 30`)
}

test "a car that's still on its way only needs the rest of its trip" {
  expect transcript(nearly_there(), deadline: 420) == """
    00:00:01 east: c1 by W > a > east
    00:00:02 east: a is running
    00:03:21 east: a has failed
    00:03:22 east: c1 by W > b > east
    00:03:23 east: b is running
    00:05:01 east: W opens
    00:05:51 east: W closes at 40 kg, expecting 60 more
    00:06:21 east: c1 settles at 100 kg, after 60 more
    00:06:21 east: c1 is full

    Car  Crop   Target kg  Limit kg  Loaded kg  Sources  Result
    c1   wheat        100       150        100  W 100    full

    Bin  Crop   Drawn kg
    W    wheat       100

    Drawn                   100 kg
    Loaded                  100 kg
    Flushed                   0 kg
    Still in the equipment    0 kg

    1 of 1 car full after 00:06:21.

    """
}

test "the rest of a trip is counted to the second" {
  // The car comes at 301 s. A second's flow then takes 30 s to land.
  east_only = nearly_there().replace(`["a", "b", "c"]`, `["a", "b"]`)
  expect transcript(east_only, deadline: 332).contains("00:05:01 east: W opens\n")
  expect transcript(east_only, deadline: 331).contains("00:03:21 east: a has failed\n\n")
}
