{
  "density_limit": 3,
  "junctions": ["J1", "J2", "J3"],
  "exits": ["Out"],
  "waiting_areas": [{"name": "Camp", "area_m2": 1000}],
  "walkways": [
    {"name": "W1", "from": "Camp", "to": "J1", "length_m": 1005, "width_m": 4},
    {"name": "W2", "from": "J1", "to": "J2", "length_m": 1005, "width_m": 4},
    {"name": "W3", "from": "J2", "to": "J3", "length_m": 990, "width_m": 4},
    {"name": "Gate", "from": "J3", "to": "Out", "length_m": 5, "width_m": 1}
  ],
  "routes": [{"name": "R", "walkways": ["W1", "W2", "W3", "Gate"]}],
  "groups": [
    {"name": "A", "size": 250, "routes": ["R"], "earliest": "08:00", "latest": "08:30"}
  ]
}
