{
  "bins": [
    {"name": "W1", "crop": "wheat", "kg": 400000, "gate_kg_per_second": 110, "feeds": ["leg"]},
    {"name": "W2", "crop": "wheat", "kg": 90000, "gate_kg_per_second": 90, "feeds": ["leg"]},
    {"name": "W3", "crop": "wheat", "kg": 70000, "gate_kg_per_second": 80, "feeds": ["leg"]}
  ],
  "conveyors": [
    {"name": "leg", "transit_seconds": 30, "residue_kg": 120, "feeds": ["east"]}
  ],
  "spouts": [
    {"name": "east"}
  ],
  "cars": [
    {"name": "car-01", "crop": "wheat", "target_kg": 100000, "limit_kg": 101000},
    {"name": "car-02", "crop": "wheat", "target_kg": 100000, "limit_kg": 101000, "from_bins": ["W2", "W3"]},
    {"name": "car-03", "crop": "wheat", "target_kg": 100000, "limit_kg": 101000, "from_bins": ["W2", "W3"]}
  ]
}
