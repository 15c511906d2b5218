// Which route a car gets when there's no time to fill it.
import ./day
import ./plant/simulator { Plant, Simulator }
import ./report
import ./site_file

// The report of a day on this site.
fn report_of(text: Str, deadline: Int) -> Text {
  (yard, hidden) = site_file.parse(text)
  summary = with Plant = Simulator.new(yard, hidden, 1) {
    day.run(yard, deadline, (_, _) => :carry_on)
  }

  report.text(yard, summary)
}

// A is the quickest way to fill the car, but it's behind a five-minute flush.
const three_bins = `
  {
    "bins": [
      {"name": "A", "crop": "wheat", "kg": 1000000, "gate_kg_per_second": 200, "feeds": ["leg"]},
      {"name": "B", "crop": "wheat", "kg": 1000000, "gate_kg_per_second": 5, "feeds": ["east"]},
      {"name": "C", "crop": "wheat", "kg": 1000000, "gate_kg_per_second": 100, "feeds": ["east"]}
    ],
    "conveyors": [
      {"name": "leg", "transit_seconds": 10, "flush_seconds": 300, "last_crop": "peas",
       "feeds": ["east"]}
    ],
    "spouts": [{"name": "east"}],
    "cars": [{"name": "c1", "crop": "wheat", "target_kg": 100000, "limit_kg": 102000}]
  }
  `

test "a car whose quickest route has no time gets the one that gives it the most" {
  expect report_of(three_bins, deadline: 300) == """
    Car  Crop   Target kg  Limit kg  Loaded kg  Sources   Result
    c1   wheat    100,000   102,000     16,503  C 16,503  SHORT 83,497 kg: time ran out

    Bin  Crop   Drawn kg
    A    wheat         0
    B    wheat         0
    C    wheat    16,503

    Drawn                   16,503 kg
    Loaded                  16,503 kg
    Flushed                      0 kg
    Still in the equipment       0 kg

    0 of 1 car full after 00:05:00.

    """
}

test "a car doesn't wait for a flush that leaves only seconds to pour" {
  expect report_of(three_bins, deadline: 330) == """
    Car  Crop   Target kg  Limit kg  Loaded kg  Sources   Result
    c1   wheat    100,000   102,000     18,865  C 18,865  SHORT 81,135 kg: time ran out

    Bin  Crop   Drawn kg
    A    wheat         0
    B    wheat         0
    C    wheat    18,865

    Drawn                   18,865 kg
    Loaded                  18,865 kg
    Flushed                      0 kg
    Still in the equipment       0 kg

    0 of 1 car full after 00:05:30.

    """
}
