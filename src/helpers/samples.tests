// Sites that several modules' tests use.

// Two wheat bins, each with its own line to its own spout. W1 also reaches W2's line.
pub const two_lines = `
  {
    "bins": [
      {"name": "W1", "crop": "wheat", "kg": 90000, "gate_kg_per_second": 100, "feeds": ["a1", "b1"]},
      {"name": "W2", "crop": "wheat", "kg": 80000, "gate_kg_per_second": 90, "feeds": ["b1"]}
    ],
    "conveyors": [
      {"name": "a1", "transit_seconds": 10, "feeds": ["a2"]},
      {"name": "a2", "transit_seconds": 20, "feeds": ["east"]},
      {"name": "b1", "transit_seconds": 11, "feeds": ["b2"]},
      {"name": "b2", "transit_seconds": 21, "feeds": ["west"]}
    ],
    "spouts": [{"name": "east", "spot_seconds": 30}, {"name": "west", "spot_seconds": 30}],
    "cars": [
      {"name": "c1", "crop": "wheat", "target_kg": 10000, "limit_kg": 11000},
      {"name": "c2", "crop": "wheat", "target_kg": 10000, "limit_kg": 11000},
      {"name": "c3", "crop": "wheat", "target_kg": 10000, "limit_kg": 11000},
      {"name": "c4", "crop": "wheat", "target_kg": 10000, "limit_kg": 11000}
    ]
  }
  `

// Wheat and canola share the leg and the boom. The train alternates between them.
pub const two_crops = `
  {
    "bins": [
      {"name": "W", "crop": "wheat", "kg": 90000, "gate_kg_per_second": 100, "feeds": ["tunnel"]},
      {"name": "C", "crop": "canola", "kg": 80000, "gate_kg_per_second": 80, "feeds": ["leg"]}
    ],
    "conveyors": [
      {"name": "tunnel", "transit_seconds": 10, "residue_kg": 15, "feeds": ["leg"]},
      {"name": "leg", "transit_seconds": 20, "residue_kg": 60, "feeds": ["boom"]},
      {"name": "boom", "transit_seconds": 5, "residue_kg": 7, "feeds": ["east"]}
    ],
    "spouts": [{"name": "east"}],
    "cars": [
      {"name": "c1", "crop": "wheat", "target_kg": 10000, "limit_kg": 11000},
      {"name": "c2", "crop": "canola", "target_kg": 10000, "limit_kg": 11000},
      {"name": "c3", "crop": "wheat", "target_kg": 10000, "limit_kg": 11000},
      {"name": "c4", "crop": "canola", "target_kg": 10000, "limit_kg": 11000}
    ]
  }
  `
