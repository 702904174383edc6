{
  "density_limit": 3,
  "waiting_areas": [{"name": "Camp", "area_m2": 1000}],
  "junctions": ["J1", "J2", "J3", "J4"],
  "exits": ["Out"],
  "walkways": [
    {"name": "W1", "from": "Camp", "to": "J1", "length_m": 20, "width_m": 6},
    {"name": "W2", "from": "J1", "to": "J2", "length_m": 20, "width_m": 6},
    {"name": "W3", "from": "J2", "to": "J3", "length_m": 20, "width_m": 6},
    {"name": "W4", "from": "J3", "to": "J4", "length_m": 20, "width_m": 6},
    {"name": "Gate", "from": "J4", "to": "Out", "length_m": 5, "width_m": 2}
  ],
  "routes": [{"name": "R", "walkways": ["W1", "W2", "W3", "W4", "Gate"]}],
  "groups": [{"name": "A", "size": 200, "routes": ["R"], "earliest": "08:00", "latest": "08:30"}]
}
