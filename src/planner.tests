import ./site_file

// W1 and W2 both reach each spout. The belts between them make a loop.
const two_lines = `
  {
    "bins": [
      {"name": "W1", "crop": "wheat", "kg": 1, "gate_kg_per_second": 100, "feeds": ["a"]},
      {"name": "W2", "crop": "wheat", "kg": 1, "gate_kg_per_second": 50, "feeds": ["a", "b"]}
    ],
    "conveyors": [
      {"name": "a", "transit_seconds": 5, "feeds": ["b", "east"]},
      {"name": "b", "transit_seconds": 5, "feeds": ["a", "west"]}
    ],
    "spouts": [{"name": "east"}, {"name": "west"}],
    "cars": [
      {"name": "c1", "crop": "wheat", "target_kg": 9000, "limit_kg": 9900},
      {"name": "c2", "crop": "wheat", "target_kg": 9000, "limit_kg": 9900},
      {"name": "c3", "crop": "wheat", "target_kg": 9000, "limit_kg": 9900}
    ]
  }
  `

fn want(car: Int) -> Want { Want { car: CarId(car), bins: [BinId(0), BinId(1)] } }

// Each job, as its car's name and then its route's.
fn planned(text: Str, wants: [Want], unavailable: [Piece] = []) -> List<Text> {
  yard = site_file.parse(text)
  soils = yard.conveyors.map(conveyor => conveyor.soil)
  plan(yard, soils, wants, Set.of(unavailable))
    .map(job => { "{yard.cars[job.car].name}: {yard.route_name(job.route)}" })
}

test "routes that run together share nothing, and the first car gets the quickest" {
  expect planned(two_lines, [want(0), want(1), want(2)])
    == ["c1: W1 > a > east", "c2: W2 > b > west"]
}

test "equipment that's taken is routed around" {
  expect planned(two_lines, [want(0)], [:spout(SpoutId(0))]) == ["c1: W1 > a > b > west"]
  expect planned(two_lines, [want(0)], [:conveyor(ConveyorId(0))]) == ["c1: W2 > b > west"]
  expect planned(two_lines, [want(0)], [:bin(BinId(1)), :conveyor(ConveyorId(0))]).is_empty()
}

test "a part-loaded car comes first, and stays under its spout" {
  started = Want { ..want(2), loaded_kg: 1, spout: SpoutId(1) }
  expect planned(two_lines, [want(0), started])[0] == "c3: W1 > a > b > west"
}

test "a car is only filled from the bins that it allows" {
  expect planned(two_lines, [Want { ..want(0), bins: [BinId(1)] }]) == ["c1: W2 > a > east"]
  expect planned(two_lines, [Want { ..want(0), bins: [] }]).is_empty()
}

test "a slower route is chosen if it saves a longer flush" {
  dusty = two_lines.replace(`"name": "a",`, `"name": "a", "last_crop": "oats",`)
  expect planned(dusty, [want(0)]) == ["c1: W2 > b > west"]
}
