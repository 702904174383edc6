{
  "density_limit": 3,
  "waiting_areas": [{"name": "East", "area_m2": 1000}, {"name": "West", "area_m2": 1000}],
  "junctions": ["Cross"],
  "exits": ["Out"],
  "walkways": [
    {"name": "E", "from": "East", "to": "Cross", "length_m": 30, "width_m": 3},
    {"name": "W", "from": "West", "to": "Cross", "length_m": 20, "width_m": 2.3},
    {"name": "N", "from": "Cross", "to": "Out", "length_m": 20, "width_m": 4},
    {"name": "S", "from": "Cross", "to": "Out", "length_m": 20, "width_m": 2.7, "slope_percent": 8}
  ],
  "routes": [
    {"name": "EN", "walkways": ["E", "N"]},
    {"name": "ES", "walkways": ["E", "S"]},
    {"name": "WN", "walkways": ["W", "N"]},
    {"name": "WS", "walkways": ["W", "S"]}
  ],
  "groups": [
    {"name": "A", "size": 200, "routes": ["EN"], "earliest": "08:00", "latest": "08:30"},
    {"name": "B", "size": 200, "routes": ["ES"], "earliest": "08:00", "latest": "08:30"},
    {"name": "C", "size": 200, "routes": ["WN"], "earliest": "08:00", "latest": "08:30"},
    {"name": "D", "size": 200, "routes": ["WS"], "earliest": "08:00", "latest": "08:30"}
  ]
}
