{
  "bins": [
    {"name": "W1", "crop": "wheat", "kg": 250000, "gate_kg_per_second": 110, "feeds": ["north-tunnel"]},
    {"name": "W2", "crop": "wheat", "kg": 420000, "gate_kg_per_second": 90, "feeds": ["north-tunnel", "south-tunnel"]},
    {"name": "C1", "crop": "canola", "kg": 300000, "gate_kg_per_second": 100, "feeds": ["south-tunnel"]},
    {"name": "B1", "crop": "barley", "kg": 130000, "gate_kg_per_second": 80, "feeds": ["south-tunnel"]}
  ],
  "conveyors": [
    {"name": "north-tunnel", "transit_seconds": 18, "residue_kg": 25, "feeds": ["north-leg", "crossover"]},
    {"name": "south-tunnel", "transit_seconds": 22, "residue_kg": 30, "last_crop": "peas", "feeds": ["south-leg"]},
    {"name": "crossover", "transit_seconds": 9, "residue_kg": 10, "feeds": ["south-leg"]},
    {"name": "north-leg", "transit_seconds": 14, "flush_seconds": 300, "residue_kg": 120, "feeds": ["east-boom"]},
    {"name": "south-leg", "transit_seconds": 14, "flush_seconds": 300, "residue_kg": 120, "feeds": ["east-boom", "west-boom"]},
    {"name": "east-boom", "transit_seconds": 8, "residue_kg": 15, "feeds": ["east"]},
    {"name": "west-boom", "transit_seconds": 8, "residue_kg": 15, "feeds": ["west"]}
  ],
  "spouts": [
    {"name": "east"},
    {"name": "west"}
  ],
  "cars": [
    {"name": "car-01", "crop": "wheat", "target_kg": 100000, "limit_kg": 101000},
    {"name": "car-02", "crop": "wheat", "target_kg": 100000, "limit_kg": 101000},
    {"name": "car-03", "crop": "wheat", "target_kg": 100000, "limit_kg": 101000},
    {"name": "car-04", "crop": "wheat", "target_kg": 100000, "limit_kg": 101000},
    {"name": "car-05", "crop": "wheat", "target_kg": 100000, "limit_kg": 101000},
    {"name": "car-06", "crop": "canola", "target_kg": 88000, "limit_kg": 101000},
    {"name": "car-07", "crop": "canola", "target_kg": 88000, "limit_kg": 101000},
    {"name": "car-08", "crop": "canola", "target_kg": 88000, "limit_kg": 101000},
    {"name": "car-09", "crop": "barley", "target_kg": 80000, "limit_kg": 101000},
    {"name": "car-10", "crop": "barley", "target_kg": 80000, "limit_kg": 101000}
  ]
}
