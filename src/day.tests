import sim
import ./helpers/days { load, transcript }
import ./helpers/samples { two_crops, two_lines }
import ./plant/simulator { Simulator }
import ./site { BinId, ConveyorId }
import ./site_file

fn Summary.weights(self) -> List<Int> { @ledger.loads.map(load => load.values().sum()) }

test "two spouts fill the train in about half the time of one" (seed: Int) {
  both = load(two_lines, seed: seed).summary
  one = load(two_lines.replace(`["west"]`, "[]"), seed: seed).summary
  expect (both.weights() + one.weights()).all(kg => 9900 <= kg <= 10_500)
  expect both.seconds * 10 < one.seconds * 7
}

test "each route starts from the railcar backward" {
  _ = load(two_lines.replace(`["west"]`, "[]"))
  expect Plant.start.calls.map(call => Int(call.args.conveyor)) == [1, 0, 1, 0, 1, 0, 1, 0]
}

test "once a route has been learned, one pour fills a car" (seed: Int) {
  summary = load(two_lines.replace(`["west"]`, "[]"), seed: seed).summary
  expect summary.weights()[1..].all(kg => 9930 <= kg <= 10_070)
  expect Plant.open_gate.calls.size <= 4 + 1
}

test "a car whose target is its limit isn't overfilled" (seed: Int) {
  summary = load(two_lines.replace("11000", "10000"), seed: seed).summary
  expect summary.weights().all(kg => 9500 < kg <= 10_000)
}

test "a car is finished from another bin when its own runs dry" {
  summary = load(two_lines.replace("90000", "4000")).summary
  expect summary.weights().all(kg => kg >= 9900)
  expect summary.ledger.loads[0].keys() == [BinId(0), BinId(1)]
  expect summary.ledger.loads[0][BinId(0)] == 4000
}

test "the order in which the tasks run changes nothing" {
  text = two_lines.replace("90000", "4000")
  expect simulate(only: [], () => load(text).summary).ledger.loads
    == load(text).summary.ledger.loads
}

test "shared conveyors are flushed once, between the two crops" (seed: Int) {
  summary = load(two_crops, seed: seed).summary
  expect summary.shortfalls.all(shortfall => shortfall is none)
  expect Plant.flush.calls.map(call => Int(call.args.conveyor)) == [1, 2]
  expect summary.ledger.flushed_kg == [60 + 7]
  expect summary.ledger.held_kg == [15, 60, 7]
}

test "yesterday's dust is flushed before the first gate opens" {
  one_line = two_lines.replace(`["west"]`, "[]")
  summary = load(one_line.replace(`"name": "a1",`, `"name": "a1", "last_crop": "oats",`)).summary
  expect summary.shortfalls.all(shortfall => shortfall is none)
  expect Plant.flush.calls.map(call => Int(call.args.conveyor)) == [0]
}

test "whenever the deadline is, it's kept, and only residue is left on the belts" {
  deadline = each(0..140) * 11
  summary = load(two_crops, deadline: deadline).summary
  expect summary.seconds <= deadline

  // A flush that's cut short may leave one conveyor's residue on the next.
  held_kg = summary.ledger.held_kg
  expect held_kg[0] <= 15 and held_kg[1] <= 60 and held_kg[1] + held_kg[2] <= 60 + 7
  for at, kg in summary.weights() {
    expect summary.shortfalls[at] == if kg >= 9900 { none } else { :out_of_time }
  }
}

test "a pour goes on for as long as its grain can land in time" {
  summary = load(two_crops, deadline: 150).summary

  // The car is in place at 91 s. The last 39 s are for the gate to close and the belts to empty.
  expect 20 * 70 < summary.weights()[0] < 24 * 100
  expect summary.seconds >= 147
}

fn breaking(text: Str, conveyor: Str, second: Int) -> Text {
  name = "\"name\": \"{conveyor}\","
  text.replace(name, "{name} \"breaks_at_second\": {second},")
}

test "a conveyor that doesn't start gets no grain, and its car is filled elsewhere" {
  summary = load(breaking(two_lines, "a2", 0)).summary
  expect summary.shortfalls.all(shortfall => shortfall is none)
  expect summary.ledger.held_kg == [0, 0, 0, 0]
  expect Plant.start(conveyor: ConveyorId(0)) never called
}

test "a breakdown during a pour strands the grain before it, and the rest reaches the car" {
  summary = load(breaking(two_crops, "leg", 140)).summary
  expect summary.shortfalls.all(shortfall => shortfall is some(:no_route))
  expect summary.ledger.held_kg is [tunnel_kg, leg_kg, 7] and tunnel_kg > 700 and leg_kg > 1400
  expect summary.ledger.flushed_kg == [0]

  // The gate opens at 91 s, so 19 seconds of flow get past the leg. The belts keep 82 kg of it.
  expect 19 * 72 <= summary.weights()[0] + 82 <= 19 * 100
}

test "stranded grain goes to the flush bin when another route takes its conveyor" {
  with_bypass = two_crops
    .replace(`15, "feeds": ["leg"]`, `15, "feeds": ["leg", "bypass"]`)
    .replace(`["east"]}`, `["east"]}, {"name": "bypass", "transit_seconds": 90, "feeds": ["boom"]}`)
  summary = load(breaking(with_bypass, "leg", 140)).summary
  expect summary.shortfalls == [none, :no_route, none, :no_route]
  expect summary.ledger.held_kg[0] == 15 and summary.ledger.flushed_kg[0] > 700
}

// This day is short, so that many more orders can be tried.
test "two crews that pour and finish in the same seconds keep their loads apart" {
  text = `
    {
      "bins": [
        {"name": "A", "crop": "rye", "kg": 3, "gate_kg_per_second": 1, "feeds": ["east"]},
        {"name": "B", "crop": "rye", "kg": 3, "gate_kg_per_second": 1, "feeds": ["west"]}
      ],
      "conveyors": [],
      "spouts": [{"name": "east", "spot_seconds": 0}, {"name": "west", "spot_seconds": 0}],
      "cars": [
        {"name": "c1", "crop": "rye", "target_kg": 9, "limit_kg": 99, "tolerance_kg": 0},
        {"name": "c2", "crop": "rye", "target_kg": 9, "limit_kg": 99, "tolerance_kg": 0}
      ]
    }
    `
  expect simulate(only: [], () => load(text).summary).ledger.loads
    == [Map.of_pairs([(BinId(0), 3)]), Map.of_pairs([(BinId(1), 3)])]
}

test "the crews find out that a bin is empty by opening it" {
  summary = load(two_lines.replace("90000", "0")).summary
  expect Plant.open_gate.calls.count(call => call.args.bin == BinId(0)) == 1
  expect summary.shortfalls.all(shortfall => shortfall is none)
}

test "the crews find out that a conveyor is broken by starting it" {
  _ = load(breaking(two_lines, "a2", 0))
  expect Plant.start.calls.count(call => call.args.conveyor == ConveyorId(1)) == 1
}

// A is the quicker way to fill a car, but it has to go by the leg. B drops straight into the spout.
const fast_and_fine = `
  {
    "bins": [
      {"name": "A", "crop": "rye", "kg": 90000, "gate_kg_per_second": 100, "feeds": ["leg"]},
      {"name": "B", "crop": "rye", "kg": 90000, "gate_kg_per_second": 10, "feeds": ["east"]}
    ],
    "conveyors": [{"name": "leg", "transit_seconds": 10, "residue_kg": 900, "feeds": ["east"]}],
    "spouts": [{"name": "east"}],
    "cars": [
      {"name": "c1", "crop": "rye", "target_kg": 10000, "limit_kg": 12000},
      {"name": "c2", "crop": "rye", "target_kg": 10001, "limit_kg": 12000}
    ]
  }
  `

test "one route's residue doesn't keep a car from another route that has none" {
  summary = load(fast_and_fine.replace(`10001, "limit_kg": 12000`, `800, "limit_kg": 800`)).summary
  expect summary.shortfalls == [none, none]
  expect summary.ledger.loads[1].keys() == [BinId(1)]
}

test "a bin that had no room for a car isn't tried again after a coarser gate" (seed: Int) {
  text = fast_and_fine
    .replace(`10001, "limit_kg": 12000`, `800, "limit_kg": 800`)
    .replace(`"c1", "crop": "rye"`, `"c1", "crop": "oats"`)
    .replace(`second": 100,`, `second": 50, "gate_close_seconds": 0,`)
    .replace(`second": 10,`, `second": 1, "gate_close_seconds": 499,`)
  expect load(text, seed: seed).summary.ledger.loads[1].keys() == [BinId(1)]
  expect Plant.line_up.calls.map(call => Int(call.args.route.bin)) == [0, 1]
}

test "a route that's too long for the deadline doesn't keep a shorter one from its spout" {
  long_leg = fast_and_fine.replace(`"transit_seconds": 10`, `"transit_seconds": 600`)
  summary = load(long_leg, deadline: 600).summary
  expect summary.weights()[0] > 3500 and summary.seconds >= 597
}

test "a flush that's too long for the deadline doesn't keep a clean route from its spout" {
  dusty_leg =
    fast_and_fine.replace(`"residue_kg": 900`, `"last_crop": "oats", "flush_seconds": 600`)
  summary = load(dusty_leg, deadline: 600).summary
  expect summary.weights()[0] > 3500 and summary.seconds >= 597
}

test "a car that's under its spout isn't given up on for the time that it took to get there" {
  long_leg = fast_and_fine.replace(`"transit_seconds": 10`, `"transit_seconds": 600`)
  summary = load(long_leg, deadline: 180).summary

  // The car is in place at 91 s.
  expect summary.weights()[0] > 600 and summary.seconds >= 177
}

test "a car isn't said to be too near its limit once its crop has run out" {
  tight = fast_and_fine
    .replace("12000", "10001")
    .replace(`"B", "crop": "rye", "kg": 90000`, `"B", "crop": "rye", "kg": 0`)
  expect load(tight).summary.shortfalls == [:no_room, :no_room]
  expect load(tight.replace("90000", "15000")).summary.shortfalls == [:bins_dry, :bins_dry]
}

data OutputLost {}

test "a gate is closed even if the day fails in the middle of a pour" {
  (yard, hidden) = site_file.parse(two_lines)
  with Plant = Simulator.new(yard, hidden, 1) {
    expect run(yard, 86_400, (second, _) => {
      if second == 60 { fail OutputLost {} }
      :carry_on
    }) fails OutputLost {}

    expect Plant.open_gate.calls.size == 2 and Plant.close_gate.calls.size == 2
  }
}

// The leg keeps more than the last few pours into a car, and the other crop's job flushes it.
test "two short cars don't take turns pouring their crops into the flush bin" {
  tight = two_crops.replace("11000", "10000").replace(`"residue_kg": 60`, `"residue_kg": 900`)
  summary = load(tight).summary
  expect summary.ledger.flushed_kg[0] < 4 * (900 + 7)
  expect summary.shortfalls.all(shortfall => shortfall is some(:no_room))
}

const bypassed_leg = `
  {
    "bins": [
      {"name": "W", "crop": "wheat", "kg": 5000, "gate_kg_per_second": 2, "gate_close_seconds": 0,
       "feeds": ["tunnel"]}
    ],
    "conveyors": [
      {"name": "tunnel", "transit_seconds": 10, "start_seconds": 1, "feeds": ["leg", "bypass"]},
      {"name": "leg", "transit_seconds": 5, "start_seconds": 1, "breaks_at_second": 60,
       "feeds": ["east"]},
      {"name": "bypass", "transit_seconds": 20, "start_seconds": 1, "feeds": ["east"]}
    ],
    "spouts": [{"name": "east", "spot_seconds": 10}],
    "cars": [
      {"name": "c1", "crop": "wheat", "target_kg": 300, "limit_kg": 350, "tolerance_kg": 10}
    ]
  }
  `

test "stranded grain is flushed even if the same car's next job follows it" {
  expect transcript(bypassed_leg) == """
    00:00:01 east: c1 by W > tunnel > leg > east
    00:00:02 east: leg is running
    00:00:03 east: tunnel is running
    00:00:11 east: W opens
    00:01:01 east: leg has failed
    00:01:02 east: c1 by W > tunnel > bypass > east
    00:01:03 east: bypass is running
    00:01:04 east: tunnel is running
    00:01:34 east: W opens
    00:03:30 east: W closes at 240 kg, expecting 60 more
    00:04:00 east: c1 settles at 300 kg, after 60 more
    00:04:00 east: c1 is full

    Car  Crop   Target kg  Limit kg  Loaded kg  Sources  Result
    c1   wheat        300       350        300  W 300    full

    Bin  Crop   Drawn kg
    W    wheat       332

    Drawn                   332 kg
    Loaded                  300 kg
    Flushed                  20 kg
    Still in the equipment   12 kg
      leg                    12 kg

    1 of 1 car full after 00:04:00.

    """
}
