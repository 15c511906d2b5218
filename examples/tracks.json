{
  "bins": [
    {"name": "W", "crop": "wheat", "kg": 500000, "gate_kg_per_second": 110, "feeds": ["north-leg", "south-leg"]},
    {"name": "C", "crop": "canola", "kg": 150000, "gate_kg_per_second": 100, "feeds": ["north-leg"]}
  ],
  "conveyors": [
    {"name": "north-leg", "transit_seconds": 30, "residue_kg": 120, "feeds": ["east"]},
    {"name": "south-leg", "transit_seconds": 40, "residue_kg": 120, "feeds": ["west"]}
  ],
  "spouts": [
    {"name": "east", "track": ["car-01", "car-02", "car-03", "car-04"]},
    {"name": "west"}
  ],
  "cars": [
    {"name": "car-01", "crop": "wheat", "target_kg": 100000, "limit_kg": 101000},
    {"name": "car-02", "crop": "canola", "target_kg": 88000, "limit_kg": 101000},
    {"name": "car-03", "crop": "canola", "target_kg": 88000, "limit_kg": 101000},
    {"name": "car-04", "crop": "wheat", "target_kg": 100000, "limit_kg": 101000},
    {"name": "car-05", "crop": "wheat", "target_kg": 100000, "limit_kg": 101000}
  ]
}
