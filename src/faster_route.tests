// When a car is taken off a slow route.
import sim
import ./helpers/days { Loading, load, transcript }

const two_legs = `
  {
    "bins": [
      {"name": "A", "crop": "wheat", "kg": 1000000, "gate_kg_per_second": 100, "feeds": ["new-leg"]},
      {"name": "B", "crop": "wheat", "kg": 1000000, "gate_kg_per_second": 30, "feeds": ["old-leg"]}
    ],
    "conveyors": [
      {"name": "new-leg", "transit_seconds": 20, "residue_kg": 50, "feeds": ["east"]},
      {"name": "old-leg", "transit_seconds": 40, "residue_kg": 20, "feeds": ["west"]}
    ],
    "spouts": [{"name": "east"}, {"name": "west"}],
    "cars": [
      {"name": "c1", "crop": "wheat", "target_kg": 100000, "limit_kg": 101000},
      {"name": "c2", "crop": "wheat", "target_kg": 100000, "limit_kg": 101000}
    ]
  }
  `

test "a car isn't left short on a slow route while a fast one stands idle" {
  expect load(two_legs, deadline: 3000).report == """
    Car  Crop   Target kg  Limit kg  Loaded kg  Sources              Result
    c1   wheat    100,000   101,000     99,997  A 99,997             full
    c2   wheat    100,000   101,000    100,003  B 35,831 + A 64,172  full

    Bin  Crop   Drawn kg
    A    wheat   164,219
    B    wheat    35,851

    Drawn                   200,070 kg
    Loaded                  200,000 kg
    Flushed                       0 kg
    Still in the equipment       70 kg
      new-leg                    50 kg
      old-leg                    20 kg

    2 of 2 cars full after 00:39:53.

    """
}

// Gates this small pour just what they're rated to.
const two_chutes = `
  {
    "bins": [
      {"name": "A", "crop": "wheat", "kg": 1000000, "gate_kg_per_second": 3,
       "gate_close_seconds": 0, "feeds": ["east"]},
      {"name": "B", "crop": "wheat", "kg": 1000000, "gate_kg_per_second": 1,
       "gate_close_seconds": 0, "feeds": ["west"]}
    ],
    "conveyors": [],
    "spouts": [{"name": "east", "spot_seconds": 10}, {"name": "west", "spot_seconds": 10}],
    "cars": [
      {"name": "c1", "crop": "wheat", "target_kg": 600, "limit_kg": 700, "tolerance_kg": 5},
      {"name": "c2", "crop": "wheat", "target_kg": 600, "limit_kg": 700, "tolerance_kg": 5}
    ]
  }
  `

test "the old job stops when the idle spout would have begun, and the new one follows it" {
  output = load(two_chutes, deadline: 420)
  expect output.log == """
    00:00:01 east: c1 by A > east
    00:00:01 west: c2 by B > west
    00:00:11 east: A opens
    00:00:11 west: B opens
    00:03:31 east: A closes at 600 kg, expecting 0 more
    00:03:31 east: c1 settles at 600 kg, after 0 more
    00:03:31 east: c1 is full
    00:03:32 west: c2 is moving to a faster route
    00:03:33 east: c2 by A > east
    00:03:43 east: A opens
    00:05:56 east: A closes at 600 kg, expecting 0 more
    00:05:56 east: c2 settles at 600 kg, after 0 more
    00:05:56 east: c2 is full

    """
  expect output.report == """
    Car  Crop   Target kg  Limit kg  Loaded kg  Sources        Result
    c1   wheat        600       700        600  A 600          full
    c2   wheat        600       700        600  B 201 + A 399  full

    Bin  Crop   Drawn kg
    A    wheat       999
    B    wheat       201

    Drawn                   1,200 kg
    Loaded                  1,200 kg
    Flushed                     0 kg
    Still in the equipment      0 kg

    2 of 2 cars full after 00:05:56.

    """
}

test "a car is moved to a gate that's just twice as fast, though it won't be full" {
  expect load(two_chutes.replace(`second": 3`, `second": 2`), deadline: 400).report == """
    Car  Crop   Target kg  Limit kg  Loaded kg  Sources        Result
    c1   wheat        600       700        600  A 600          full
    c2   wheat        600       700        455  B 301 + A 154  SHORT 145 kg: time ran out

    Bin  Crop   Drawn kg
    A    wheat       754
    B    wheat       301

    Drawn                   1,055 kg
    Loaded                  1,055 kg
    Flushed                     0 kg
    Still in the equipment      0 kg

    1 of 2 cars full after 00:06:40.

    """
}

test "a car isn't moved to a gate that's less than twice as fast" {
  expect load(two_chutes.replace(`second": 1`, `second": 2`)).report == """
    Car  Crop   Target kg  Limit kg  Loaded kg  Sources  Result
    c1   wheat        600       700        600  A 600    full
    c2   wheat        600       700        600  B 600    full

    Bin  Crop   Drawn kg
    A    wheat       600
    B    wheat       600

    Drawn                   1,200 kg
    Loaded                  1,200 kg
    Flushed                     0 kg
    Still in the equipment      0 kg

    2 of 2 cars full after 00:05:11.

    """
}

test "a car isn't moved if bringing it would cost more than it gains" {
  far = two_chutes.replace(`"east", "spot_seconds": 10`, `"east", "spot_seconds": 150`)
  expect load(far, deadline: 540).report == """
    Car  Crop   Target kg  Limit kg  Loaded kg  Sources  Result
    c1   wheat        600       700        600  A 600    full
    c2   wheat        600       700        529  B 529    SHORT 71 kg: time ran out

    Bin  Crop   Drawn kg
    A    wheat       600
    B    wheat       529

    Drawn                   1,129 kg
    Loaded                  1,129 kg
    Flushed                     0 kg
    Still in the equipment      0 kg

    1 of 2 cars full after 00:09:00.

    """
}

test "the slow route finishes a moved car whose new bin runs dry" {
  low = two_chutes.replace(`1000000, "gate_kg_per_second": 3`, `750, "gate_kg_per_second": 3`)
  expect load(low).report == """
    Car  Crop   Target kg  Limit kg  Loaded kg  Sources        Result
    c1   wheat        600       700        600  A 600          full
    c2   wheat        600       700        600  B 450 + A 150  full

    Bin  Crop   Drawn kg
    A    wheat       750
    B    wheat       450

    Drawn                   1,200 kg
    Loaded                  1,200 kg
    Flushed                     0 kg
    Still in the equipment      0 kg

    2 of 2 cars full after 00:08:54.

    """
}

// The log's lines about moves, and about the jobs that begin after the first second.
fn changes(loading: Loading) -> List<Text> {
  lines = loading.log.lines().filter(line => line.contains(" moving ") or line.contains(" by "))
  lines.filter(line => not line.starts_with("00:00:01")).map(line => "{line}")
}

// A third chute, with a gate of this rate, for a third car.
fn three_chutes(kg_per_second: Int) -> Text {
  bin = `{"name": "C", "crop": "wheat", "kg": 9000, "gate_close_seconds": 0, "feeds": ["north"], `
  two_chutes
    .replace(
      `"feeds": ["west"]}`,
      `"feeds": ["west"]}, ` + bin + "\"gate_kg_per_second\": {kg_per_second}}",
    )
    .replace(`"spouts": [`, `"spouts": [{"name": "north", "spot_seconds": 11}, `)
    .replace(
      `"cars": [`,
      `"cars": [{"name": "c0", "crop": "wheat", "target_kg": 600, "limit_kg": 700},`,
    )
}

test "the car on the slowest gate is moved first, and then the earlier in the train" {
  fast = three_chutes(2).replace(`second": 3`, `second": 20`)
  expect load(fast).log.contains("00:00:01 north: c1 by C > north\n00:00:01 east: c0")
  expect changes(load(fast))[0].ends_with("west: c2 is moving to a faster route")
  tied = load(three_chutes(1))
  expect tied.log.contains("00:00:01 west: c1 by B > west")
  expect changes(tied)[0] == "00:03:32 west: c1 is moving to a faster route"
}

test "a car isn't moved a second time, even to a gate that's faster again" {
  // c0 is soon full on C, and c1 is full on A a little later.
  text = three_chutes(2)
    .replace(`second": 3`, `second": 20`)
    .replace(`"c0", "crop": "wheat", "target_kg": 600`, `"c0", "crop": "oats", "target_kg": 101`)
    .replace(`"east", "spot_seconds": 10`, `"east", "spot_seconds": 60`)
    .replace(
      `"bins": [`,
      `"bins": [{"name": "O", "crop": "oats", "kg": 999, "gate_kg_per_second": 3, "feeds": ["north"]},`,
    )
  output = load(text)
  expect changes(output).map(line => line[9..])
    == ["west: c2 is moving to a faster route", "north: c2 by C > north"]
  expect output.log.ends_with("north: c2 is full\n")
}

test "a car isn't moved to a gate whose smallest pour it has no room for" {
  // c2 would hold 201 kg when A is free, and c1 takes its grain from another bin at that spout.
  (close_seconds, move_count) = each((165, 1), (166, 0))
  oats = `{"name": "O", "crop": "oats", "kg": 999, "gate_kg_per_second": 3, "gate_close_seconds": 0, "feeds": ["east"]},`
  text = two_chutes
    .replace(`0, "feeds": ["east"]`, "{close_seconds}" + `, "feeds": ["east"]`)
    .replace(`"bins": [`, `"bins": [` + oats)
    .replace(`"c1", "crop": "wheat"`, `"c1", "crop": "oats"`)
  expect load(text).log.count("c2 is moving") == move_count
}

test "a moved car is finished on the slow route if its new conveyor fails" {
  output =
    load(two_legs.replace(`"name": "new-leg",`, `"name": "new-leg", "breaks_at_second": 1700,`))
  expect changes(output).map(line => line[9..]) == [
    "west: c2 is moving to a faster route",
    "east: c2 by A > new-leg > east",
    "west: c2 by B > old-leg > west",
  ]
  expect output.report.contains("2 of 2 cars full")
}

test "a car that would be full isn't moved to a route that keeps too much to fill it" {
  tight = two_legs.replace("101000", "100000").replace(`"residue_kg": 50`, `"residue_kg": 900`)
  expect not load(tight).log.contains("c2 is moving")
  expect load(tight, deadline: 3000).log.contains("c2 is moving")
}

// This day is short, so that many orders can be tried.
test "the order in which the two crews run doesn't change a move" {
  text = two_chutes
    .replace(`"spot_seconds": 10`, `"spot_seconds": 0`)
    .replace(`"c1", "crop": "wheat", "target_kg": 600`, `"c1", "crop": "wheat", "target_kg": 6`)
    .replace("600", "15")
  output = simulate(only: [], () => load(text))
  expect output == load(text)
  expect changes(output)
    == ["00:00:04 west: c2 is moving to a faster route", "00:00:05 east: c2 by A > east"]
}

const two_faster_chutes = `
  {
    "bins": [
      {"name": "A", "crop": "wheat", "kg": 5000, "gate_kg_per_second": 3, "gate_close_seconds": 0,
       "feeds": ["north"]},
      {"name": "B", "crop": "oats", "kg": 5000, "gate_kg_per_second": 2, "gate_close_seconds": 0,
       "feeds": ["east"]},
      {"name": "C", "crop": "wheat", "kg": 5000, "gate_kg_per_second": 1, "gate_close_seconds": 0,
       "feeds": ["west"]},
      {"name": "D", "crop": "wheat", "kg": 5000, "gate_kg_per_second": 2, "gate_close_seconds": 0,
       "feeds": ["east"]}
    ],
    "conveyors": [],
    "spouts": [
      {"name": "north", "spot_seconds": 10},
      {"name": "east", "spot_seconds": 10},
      {"name": "west", "spot_seconds": 10}
    ],
    "cars": [
      {"name": "c1", "crop": "wheat", "target_kg": 300, "limit_kg": 350, "tolerance_kg": 10},
      {"name": "c2", "crop": "oats", "target_kg": 100, "limit_kg": 150, "tolerance_kg": 10},
      {"name": "c3", "crop": "wheat", "target_kg": 900, "limit_kg": 950, "tolerance_kg": 10}
    ]
  }
  `

test "a moved car stays on its new route when a faster one comes free" {
  expect transcript(two_faster_chutes) == """
    00:00:01 north: c1 by A > north
    00:00:01 east: c2 by B > east
    00:00:01 west: c3 by C > west
    00:00:11 north: A opens
    00:00:11 east: B opens
    00:00:11 west: C opens
    00:01:01 east: B closes at 100 kg, expecting 0 more
    00:01:01 east: c2 settles at 100 kg, after 0 more
    00:01:01 east: c2 is full
    00:01:02 west: c3 is moving to a faster route
    00:01:03 east: c3 by D > east
    00:01:13 east: D opens
    00:01:51 north: A closes at 300 kg, expecting 0 more
    00:01:51 north: c1 settles at 300 kg, after 0 more
    00:01:51 north: c1 is full
    00:08:17 east: D closes at 899 kg, expecting 0 more
    00:08:17 east: c3 settles at 899 kg, after 0 more
    00:08:17 east: c3 is full

    Car  Crop   Target kg  Limit kg  Loaded kg  Sources       Result
    c1   wheat        300       350        300  A 300         full
    c2   oats         100       150        100  B 100         full
    c3   wheat        900       950        899  C 51 + D 848  full

    Bin  Crop   Drawn kg
    A    wheat       300
    B    oats        100
    C    wheat        51
    D    wheat       848

    Drawn                   1,299 kg
    Loaded                  1,299 kg
    Flushed                     0 kg
    Still in the equipment      0 kg

    3 of 3 cars full after 00:08:17.

    """
}
