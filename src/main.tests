// These tests run the real main on a simulated machine.
import random
import server/scenarios { CommandResult, run_command, start_command, wait }
import ./helpers/days { transcript }
import ./helpers/random_days { Day, coupled_day, listed_day, random_day }
import ./inspector/audit
import ./site { CropId }

const one_car = `
  {
    "bins": [{"name": "W", "crop": "wheat", "kg": 9000, "gate_kg_per_second": 50, "feeds": ["leg"]}],
    "conveyors": [{"name": "leg", "transit_seconds": 20, "feeds": ["east"]}],
    "spouts": [{"name": "east"}],
    "cars": [{"name": "c1", "crop": "wheat", "target_kg": 5000, "limit_kg": 5500}]
  }
  `

// Runs a test's commands on a machine that has this text in site.json.
fn with_site(text: Str, scene: fn()) {
  scenarios.run(main, autostart: false, files: [("site.json", text)], scene)
}

test "a full train exits with 0" with scenarios {
  with_site(one_car, () => {
    run = run_command("site.json --seed 7")
    expect run.exit_code == 0 and run.stdout.contains("1 of 1 car full")
  })
}

// Each bin is emptied or left alone, so no weight depends on the seed.
const hard_day = `
  {
    "bins": [
      {"name": "W1", "crop": "wheat", "kg": 3000, "gate_kg_per_second": 50, "feeds": ["leg"]},
      {"name": "W2", "crop": "wheat", "kg": 1950, "gate_kg_per_second": 5, "feeds": ["leg"]},
      {"name": "R", "crop": "rye", "kg": 9000, "gate_kg_per_second": 50, "feeds": []},
      {"name": "F", "crop": "flax", "kg": 9000, "gate_kg_per_second": 50, "feeds": ["east"]}
    ],
    "conveyors": [{"name": "leg", "transit_seconds": 20, "feeds": ["east"]}],
    "spouts": [{"name": "east"}],
    "cars": [
      {"name": "c1", "crop": "wheat", "target_kg": 5000, "limit_kg": 5500},
      {"name": "c2", "crop": "wheat", "target_kg": 5000, "limit_kg": 5500},
      {"name": "c3", "crop": "oats", "target_kg": 5000, "limit_kg": 5500},
      {"name": "c4", "crop": "rye", "target_kg": 5000, "limit_kg": 5500},
      {"name": "c5", "crop": "flax", "target_kg": 200, "limit_kg": 200}
    ]
  }
  `

test "the report gives each car's weight and sources, and why it's short" with scenarios {
  with_site(hard_day, () => {
    run = run_command("site.json")
    expect run.exit_code == 1 and run.stderr == ""
    expect run.stdout.cut_text(" after ").0 == """
      Car  Crop   Target kg  Limit kg  Loaded kg  Sources              Result
      c1   wheat      5,000     5,500      4,950  W1 3,000 + W2 1,950  full
      c2   wheat      5,000     5,500          0  -                    SHORT 5,000 kg: the wheat ran out
      c3   oats       5,000     5,500          0  -                    SHORT 5,000 kg: no bin holds oats
      c4   rye        5,000     5,500          0  -                    SHORT 5,000 kg: no working route
      c5   flax         200       200          0  -                    SHORT 200 kg: another pour could pass its limit

      Bin  Crop   Drawn kg
      W1   wheat     3,000
      W2   wheat     1,950
      R    rye           0
      F    flax          0

      Drawn                   4,950 kg
      Loaded                  4,950 kg
      Flushed                     0 kg
      Still in the equipment      0 kg

      1 of 5 cars full
      """
  })
}

fn drawn(seed: Int, make_day: fn(edit random.Rng, Int) -> Day) -> Day {
  var rng = random.new(seed)
  Day { ..make_day(edit rng, seed), stop_at: none }
}

fn compare_with_audit(today: Day) {
  audited = audit.audit(today)
  with_site(today.site_file(), () => {
    // The half second is dropped.
    deadline = if today.deadline == 86_400 { "" } else { " --deadline {today.deadline}.5s" }
    expect run_command("site.json --seed {today.seed}{deadline}") == CommandResult {
      exit_code: if audited.short_count == 0 { 0 } else { 1 },
      stdout: audited.report,
    }
  })
}

test "for a generated file, main prints the report that the inspector checked" (seed: Int)
    with scenarios {
  set_time_limit(120s)
  compare_with_audit(drawn(seed, random_day))
}

test "it does so for a file with tracks too" (seed: Int) with scenarios {
  set_time_limit(120s)
  compare_with_audit(drawn(seed, coupled_day))
}

test "it does so for a file whose cars name their bins" (seed: Int) with scenarios {
  set_time_limit(120s)
  compare_with_audit(drawn(seed, listed_day))
}

// The fast bins are behind a leg that can't be flushed in time, so both cars fall back on the
// long belt. The file names the wheat first, and the train has the oats first.
const one_belt_for_two_crops = `
  {
    "bins": [
      {"name": "W1", "crop": "wheat", "kg": 9000, "gate_kg_per_second": 50, "feeds": ["leg"]},
      {"name": "W2", "crop": "wheat", "kg": 9000, "gate_kg_per_second": 1, "feeds": ["long"]},
      {"name": "O1", "crop": "oats", "kg": 9000, "gate_kg_per_second": 50, "feeds": ["leg"]},
      {"name": "O2", "crop": "oats", "kg": 9000, "gate_kg_per_second": 1, "feeds": ["long"]}
    ],
    "conveyors": [
      {"name": "leg", "transit_seconds": 5, "flush_seconds": 300, "last_crop": "peas",
       "feeds": ["east"]},
      {"name": "long", "transit_seconds": 10, "feeds": ["east"]}
    ],
    "spouts": [{"name": "east"}],
    "cars": [
      {"name": "c1", "crop": "oats", "target_kg": 5000, "limit_kg": 5500},
      {"name": "c2", "crop": "wheat", "target_kg": 5000, "limit_kg": 5500}
    ]
  }
  `

test "it doesn't matter in which order a file names its crops" with scenarios {
  expect transcript(one_belt_for_two_crops, deadline: 200).starts_with("00:00:01 east: c1 by O2")

  // The inspector gets the same site, with the oats numbered first.
  var yard = site_file.parse(one_belt_for_two_crops).0
  yard.crops.swap(0, 1)
  for edit bin in yard.bins { bin.crop = CropId(1 - Int(bin.crop)) }
  for edit car in yard.cars { car.crop = CropId(1 - Int(car.crop)) }
  compare_with_audit(Day.quiet(yard, deadline: 200))
}

test "a missing or mistaken site exits with 2" with scenarios {
  with_site(one_car.replace(`["leg"]`, `["lag"]`), () => {
    expect run_command("x")
      == CommandResult { exit_code: 2, stderr: "graintrain: \"x\": no such file or folder\n" }
    expect run_command("site.json") == CommandResult {
      exit_code: 2,
      stderr: "graintrain: W feeds lag, which isn't a conveyor or a spout\n",
    }
  })
}

const low_limit = `
  {
    "bins": [
      {"name": "W", "crop": "wheat", "kg": 5000, "gate_kg_per_second": 2, "gate_close_seconds": 0,
       "feeds": ["east"]}
    ],
    "conveyors": [],
    "spouts": [{"name": "east", "spot_seconds": 10}],
    "cars": [
      {"name": "c1", "crop": "wheat", "target_kg": 300, "limit_kg": 299, "tolerance_kg": 10}
    ]
  }
  `

test "a car whose limit is below its target exits with 2" with scenarios {
  with_site(low_limit, () => {
    expect run_command("site.json") == CommandResult {
      exit_code: 2,
      stderr: "graintrain: \"cars[0]\": has a target_kg above its limit_kg\n",
    }
  })
}

test "a car that's on two tracks exits with 2" with scenarios {
  spouts = `{"name": "east", "track": ["c1", "c2"]}, {"name": "west", "track": ["c3", "c2"]}`
  with_site(hard_day.replace(`{"name": "east"}`, spouts), () => {
    expect run_command("site.json")
      == CommandResult { exit_code: 2, stderr: "graintrain: the car c2 is on a track twice\n" }
  })
}

test "a list of bins that's mistaken or empty exits with 2" with scenarios {
  (list, fault) = each((`["W", "leg"]`, "has leg, which isn't a bin"), ("[]", "is empty"))
  with_site(one_car.replace(`"c1"`, `"hopper7", "from_bins": ` + list), () => {
    expect run_command("site.json")
      == CommandResult { exit_code: 2, stderr: "graintrain: hopper7's from_bins {fault}\n" }
  })
}

const mixed_list = `
  {
    "bins": [
      {"name": "W", "crop": "wheat", "kg": 5000, "gate_kg_per_second": 2, "gate_close_seconds": 0,
       "feeds": ["leg"]},
      {"name": "hopper9", "crop": "canola", "kg": 5000, "gate_kg_per_second": 2,
       "gate_close_seconds": 0, "feeds": ["leg"]}
    ],
    "conveyors": [{"name": "leg", "transit_seconds": 5, "start_seconds": 1, "feeds": ["east"]}],
    "spouts": [{"name": "east", "spot_seconds": 10}],
    "cars": [
      {"name": "c1", "crop": "wheat", "target_kg": 100, "limit_kg": 150, "tolerance_kg": 10,
       "from_bins": ["W", "hopper9"]}
    ]
  }
  `

test "a list with a bin of another crop exits with 2, even beside a good bin" with scenarios {
  with_site(mixed_list, () => {
    expect run_command("site.json") == CommandResult {
      exit_code: 2,
      stderr: "graintrain: c1's from_bins has hopper9, which holds canola and not wheat\n",
    }
  })
}

test "a wheat car that lists only a barley bin isn't told that no bin holds wheat" with scenarios {
  with_site(prairie.replace(`"car-01"`, `"car-01", "from_bins": ["B1"]`), () => {
    expect run_command("site.json") == CommandResult {
      exit_code: 2,
      stderr: "graintrain: car-01's from_bins has B1, which holds barley and not wheat\n",
    }
  })
}

test "a car that's short at the deadline is reported" with scenarios {
  with_site(one_car, () => {
    run = run_command("site.json --deadline 1m")
    expect run.exit_code == 1 and run.stdout.contains("SHORT 5,000 kg: time ran out")

    // The car would take 90 s to come, so it isn't sent for.
    expect run.stdout.ends_with("0 of 1 car full after 00:00:00.\n")
    later = run_command("site.json --deadline 2m")
    expect later.exit_code == 1 and later.stdout.contains("kg: time ran out")

    // The gate closes two seconds sooner than it's rated to.
    expect later.stdout.ends_with("0 of 1 car full after 00:01:58.\n")
    expect run_command("site.json --deadline 25h").exit_code == 2
  })
}

test "the log shows each step, and is followed by the same report" with scenarios {
  with_site(one_car.replace("9000", "1000"), () => {
    (log, rest) = run_command("site.json --log").stdout.cut_text("\n\n")
    expect log.lines().map(line => line[9..])
      == ["east: c1 by W > leg > east", "east: leg is running", "east: W opens", "east: W is dry"]
    expect log.contains("00:01:31 east: W opens")
    expect rest == run_command("site.json").stdout
  })
}

test "output that can't be written exits with 3, even while crews are at work" with scenarios {
  with_site(one_car, () => {
    process = start_command(each("site.json", "site.json --log"))
    process.close_output()
    expect process.wait_for_exit(1m) == 3
  })
}

test "--speed changes how long the day takes, and not what happens" with scenarios {
  with_site(one_car, () => {
    began = Clock.monotonic()
    paced = run_command("site.json --speed 100")
    expect 2s < Clock.monotonic() - began < 3s
    expect paced == run_command("site.json")
  })
}

test "Ctrl-C closes the gate, runs the belts empty and still reports" with scenarios {
  with_site(one_car, () => {
    process = start_command("site.json --speed 10")
    wait(12s)
    process.signal(:int)
    expect process.wait_for_exit(1s) == 130
    output = process.stdout()
    expect output.contains("kg: loading was stopped")
    expect output.lines()
      .any(line => line.words().list() == ["Still", "in", "the", "equipment", "0", "kg"])
  })
}

const prairie: Str = embed "../examples/prairie.json"
const tracks: Str = embed "../examples/tracks.json"
const named_bins: Str = embed "../examples/named_bins.json"

test "the example changes bins and crops, and runs out of barley" with scenarios {
  with_site(prairie, () => {
    output = run_command("site.json").stdout
    expect output.contains("W1 49,836 + W2 ") and output.contains("9 of 10 cars full")
    expect output.contains("SHORT 30,202 kg: the barley ran out")
    expect output.contains("""
      Flushed                     165 kg
      Still in the equipment      325 kg
        north-tunnel               25 kg
      """)
  })
}

test "with no headroom above its target, no car of the example is filled" with scenarios {
  var tight: Text = prairie
  for kg in [100_000, 88_000, 80_000] {
    tight = tight.replace("{kg}, \"limit_kg\": 101000", "{kg}, \"limit_kg\": {kg}")
  }

  with_site(tight, () => {
    output = run_command("site.json").stdout
    expect output.contains("SHORT 531 kg: another pour could pass its limit")
    expect output.contains("0 of 10 cars full")
  })
}

test "the example with a track passes the car that the canola ran out for" with scenarios {
  with_site(tracks, () => {
    output = run_command("site.json --log").stdout
    expect output.contains("""
      00:55:13 east: car-03 is passed
      00:55:13 east: car-04 by W > north-leg > east
      """)
    expect output.contains("west: car-05 by W") and output.contains("4 of 5 cars full")
  })
}

test "the example with named bins leaves a car short while another bin has wheat" with scenarios {
  with_site(named_bins, () => {
    run = run_command("site.json")
    expect run.exit_code == 1 and run.stdout.contains("W2 90,000 + W3 10,097  full")
    expect run.stdout.contains("W3 59,903              SHORT 40,097 kg: its bins ran out")
  })
}
