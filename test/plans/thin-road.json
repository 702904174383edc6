{
  "density_limit": 3,
  "junctions": [],
  "exits": ["Out"],
  "waiting_areas": [{"name": "Camp", "area_m2": 1000}],
  "walkways": [{"name": "W1", "from": "Camp", "to": "Out", "length_m": 1000, "width_m": 1}],
  "routes": [{"name": "R", "walkways": ["W1"]}],
  "groups": [
    {"name": "A", "size": 1, "routes": ["R"], "earliest": "08:00", "latest": "08:30"},
    {"name": "B", "size": 26, "routes": ["R"], "earliest": "08:00", "latest": "08:30"}
  ]
}
