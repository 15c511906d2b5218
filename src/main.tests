// These tests run the real main on a simulated machine.
import server/scenarios { CommandResult, run_command }

const one_car = `
  {
    "bins": [{"name": "W", "crop": "wheat", "kg": 9000, "gate_kg_per_second": 50, "feeds": ["leg"]}],
    "conveyors": [{"name": "leg", "transit_seconds": 20, "feeds": ["east"]}],
    "spouts": [{"name": "east"}],
    "cars": [{"name": "c1", "crop": "wheat", "target_kg": 5000, "limit_kg": 5500}]
  }
  `

// Runs a test's commands on a machine that has this text in site.json.
fn with_site(text: Str, scene: fn()) {
  scenarios.run(main, autostart: false, files: [("site.json", text)], scene)
}

test "a site is read" with scenarios {
  with_site(one_car, () => {
    expect run_command("site.json") == CommandResult { stdout: "1 car to load\n" }
  })
}

test "a missing or mistaken site exits with 2" with scenarios {
  with_site(one_car.replace(`["leg"]`, `["lag"]`), () => {
    expect run_command("x")
      == CommandResult { exit_code: 2, stderr: "graintrain: \"x\": no such file or folder\n" }
    expect run_command("site.json") == CommandResult {
      exit_code: 2,
      stderr: "graintrain: W feeds lag, which isn't a conveyor or a spout\n",
    }
  })
}
