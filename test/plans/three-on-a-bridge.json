{
  "density_limit": 3.3,
  "waiting_areas": [
    {"name": "East", "area_m2": 1000},
    {"name": "West", "area_m2": 1000},
    {"name": "South", "area_m2": 1000},
    {"name": "Court", "area_m2": 1000}
  ],
  "junctions": ["Fork"],
  "exits": ["Out"],
  "walkways": [
    {"name": "E", "from": "East", "to": "Court", "length_m": 100, "width_m": 4},
    {"name": "W", "from": "West", "to": "Court", "length_m": 100, "width_m": 4},
    {"name": "S", "from": "South", "to": "Court", "length_m": 100, "width_m": 4},
    {"name": "Bridge", "from": "Court", "to": "Fork", "length_m": 100, "width_m": 4},
    {"name": "Door", "from": "Fork", "to": "Out", "length_m": 10, "width_m": 1.5},
    {"name": "Gate", "from": "Fork", "to": "Out", "length_m": 10, "width_m": 2.5},
    {"name": "Road", "from": "Fork", "to": "Out", "length_m": 100, "width_m": 4}
  ],
  "routes": [
    {"name": "RA", "walkways": ["E", "Bridge", "Door"]},
    {"name": "RB", "walkways": ["W", "Bridge", "Gate"]},
    {"name": "RC", "walkways": ["S", "Bridge", "Road"]}
  ],
  "groups": [
    {"name": "A", "size": 500, "routes": ["RA"], "earliest": "08:00", "latest": "08:30"},
    {"name": "B", "size": 500, "routes": ["RB"], "earliest": "08:00", "latest": "08:30"},
    {"name": "C", "size": 500, "routes": ["RC"], "earliest": "08:00", "latest": "08:30"}
  ]
}
