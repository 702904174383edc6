{
  "density_limit": 5,
  "waiting_areas": [{"name": "Camp", "area_m2": 1000}],
  "junctions": ["J"],
  "exits": ["Out"],
  "walkways": [
    {"name": "Road", "from": "Camp", "to": "J", "length_m": 60, "width_m": 3},
    {"name": "Loop", "from": "J", "to": "J", "length_m": 8, "width_m": 1},
    {"name": "Gate", "from": "J", "to": "Out", "length_m": 40, "width_m": 3}
  ],
  "routes": [{"name": "R", "walkways": ["Road", "Loop", "Loop", "Gate"]}],
  "groups": [{"name": "A", "size": 300, "routes": ["R"], "earliest": "08:00", "latest": "08:30"}]
}
