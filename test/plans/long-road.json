{
  "density_limit": 3,
  "junctions": ["J1"],
  "exits": ["Out"],
  "waiting_areas": [{"name": "Camp", "area_m2": 1000}],
  "walkways": [
    {"name": "W1", "from": "Camp", "to": "J1", "length_m": 3000, "width_m": 4},
    {"name": "Gate", "from": "J1", "to": "Out", "length_m": 5, "width_m": 1}
  ],
  "routes": [{"name": "R", "walkways": ["W1", "Gate"]}],
  "groups": [
    {"name": "A", "size": 250, "routes": ["R"], "earliest": "08:00", "latest": "08:30"}
  ]
}
