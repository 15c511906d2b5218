import random
import ./helpers/random_days { random_day }

const sample = `
  {
    "bins": [{"name": "W", "crop": "wheat", "kg": 9000, "gate_kg_per_second": 50, "feeds": ["leg"]}],
    "conveyors": [{"name": "leg", "transit_seconds": 20, "feeds": ["east"]}],
    "spouts": [{"name": "east"}],
    "cars": [
      {"name": "c1", "crop": "oats", "target_kg": 5000, "limit_kg": 5500},
      {"name": "c2", "crop": "wheat", "target_kg": 4000, "limit_kg": 4000}
    ]
  }
  `

test "names become ids" {
  (parsed, _) = parse(sample)
  expect parsed.crops == ["wheat", "oats"]
  expect parsed.bins[0].feeds == [:conveyor(ConveyorId(0))]
  expect parsed.conveyors[0].feeds == [:spout(SpoutId(0))]
  expect parsed.cars.map(car => Int(car.crop)) == [1, 0]
}

test "names are compared exactly" {
  expect parse(sample.replace("oats", "Wheat")).0.crops == ["wheat", "Wheat"]
}

test "what's left out has the default that the README gives" {
  spelled_out = sample
    .replace(`"name": "W"`, `"name": "W", "gate_close_seconds": 4`)
    .replace(
      `"name": "leg"`,
      `"name": "leg", "start_seconds": 10, "flush_seconds": 120, "residue_kg": 0`,
    )
    .replace(`"name": "east"`, `"name": "east", "spot_seconds": 90`)
    .replace(`"limit_kg"`, `"tolerance_kg": 100, "limit_kg"`)
  expect parse(spelled_out).0 == parse(sample).0
}

test "a bin's weight and a breakdown leave no trace in the site that the crews get" (
  kg: Kg,
  second: Seconds,
) {
  changed = sample
    .replace(`"kg": 9000`, "\"kg\": {kg}")
    .replace(`"name": "leg"`, "\"name\": \"leg\", \"breaks_at_second\": {second}")
  expect parse(changed).0 == parse(sample).0
}

// Returns why the sample is refused once `from` is changed to `to`.
fn refusal(from: Str, to: Str) -> Text {
  _ = parse(sample.replace(from, to)) catch e { return e.reason }
  "accepted"
}

test refusal {
  `["leg"]`, `["lag"]`                   => "W feeds lag, which isn't a conveyor or a spout"
  `["east"]`, `["W"]`                    => "leg feeds W, which isn't a conveyor or a spout"
  `"W"`, `"east"`                        => "the name east is used twice"
  `"c2"`, `"c1"`                         => "the name c1 is used twice"
  `"c2"`, `"c\n2"`                       => `"cars[1].name": must be printable, and not blank`
  "5500", "4999"                         => `"cars[0]": has a target_kg above its limit_kg`
  "5000", "100"                          => `"cars[0]": needs a tolerance_kg below its target_kg`
  "9000", "-1"                           => `"bins[0].kg": must be 0 to 1000000000000`
  ": 20", ": 0"                          => `"conveyors[0].transit_seconds": must be 1 to 86400`
  `"east"}`, `"east", "spot_second": 1}` =>
    `"spouts[0]": line 4: spot_second isn't allowed here. Did you mean spot_seconds?`
}

// The sample, with these tracks at its spout and at a second one.
fn with_tracks(east: Str, west: Str) -> Text {
  sample.replace(
    `{"name": "east"}`,
    `{"name": "east", "track": ` + east + `}, {"name": "west", "track": ` + west + "}",
  )
}

test "a track keeps its own order, and an empty one is still a track" {
  (parsed, _) = parse(with_tracks(`["c2", "c1"]`, "[]"))
  expect parsed.spouts[0].track is some(cars) and cars == [CarId(1), CarId(0)]
  expect parsed.spouts[1].track is some([])
  expect parse(sample).0.spouts[0].track is none
}

fn track_refusal(east: Str, west: Str) -> Text {
  _ = parse(with_tracks(east, west)) catch e { return e.reason }
  "accepted"
}

test track_refusal {
  `["c1"]`, `["c2"]`         => "accepted"
  `["c1"]`, `["c3"]`         => "west's track has c3, which isn't a car"
  `["leg"]`, "[]"            => "east's track has leg, which isn't a car"
  `["c1", "c2", "c1"]`, "[]" => "the car c1 is on a track twice"
  `["c1", "c2"]`, `["c2"]`   => "the car c2 is on a track twice"
}

// The sample, with a second bin, and these lists for its oats car and its wheat car.
fn with_lists(c1: Str, c2: Str) -> Text {
  oats = `{"name": "O", "crop": "oats", "kg": 9000, "gate_kg_per_second": 50, "feeds": ["leg"]}, `
  sample
    .replace(`"bins": [`, `"bins": [` + oats)
    .replace(`"name": "c1"`, `"name": "c1", "from_bins": ` + c1)
    .replace(`"name": "c2"`, `"name": "c2", "from_bins": ` + c2)
}

test "the order of a car's bins means nothing" {
  (parsed, _) = parse(with_lists(`["W", "O"]`, `["O", "W"]`).replace("oats", "wheat"))
  for car in parsed.cars {
    expect car.from_bins is some(bins) and bins == [BinId(0), BinId(1)]
  }

  expect parse(sample).0.cars[0].from_bins is none
}

fn list_refusal(c1: Str, c2: Str) -> Text {
  _ = parse(with_lists(c1, c2)) catch e { return e.reason }
  "accepted"
}

test list_refusal {
  `["O"]`, `["W"]`           => "accepted"
  `["W"]`, `["W"]`           => "c1's from_bins has W, which holds wheat and not oats"
  `["O"]`, `["W", "O"]`      => "c2's from_bins has O, which holds oats and not wheat"
  `["O"]`, `["w"]`           => "c2's from_bins has w, which isn't a bin"
  `["O", "leg"]`, `["W"]`    => "c1's from_bins has leg, which isn't a bin"
  `["O", "W", "O"]`, `["W"]` => "c1's from_bins has O twice"
  `["O"]`, "[]"              => "c2's from_bins is empty"
}

test "a list is refused just if it has a bin of another crop, which the message names" (seed: Int) {
  var rng = random.new(seed)
  var today = random_day(edit rng, seed)
  var ids = List.filled_by(today.yard.bins.size, at => BinId(at))
  rng.shuffle(edit ids)
  ids.truncate(rng.between(1, 3))
  at = rng.below(today.yard.cars.size)
  today.yard.cars[at].from_bins = ids
  car = today.yard.cars[at]
  slips = ids.filter(id => today.yard.bins[id].crop != car.crop)
  _ = parse(today.site_file()) catch e {
    expect slips.any(id => {
      e.reason.starts_with("{car.name}'s from_bins has {today.yard.bins[id].name}, ")
    })

    return
  }

  expect slips.is_empty()
}
