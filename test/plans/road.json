{
  "density_limit": 3,
  "waiting_areas": [{"name": "Camp", "area_m2": 5000}],
  "exits": ["Out"],
  "walkways": [{"name": "Road", "from": "Camp", "to": "Out", "length_m": 100, "width_m": 2}],
  "routes": [{"name": "R", "walkways": ["Road"]}],
  "groups": [{"name": "A", "size": 148, "routes": ["R"], "earliest": "08:00", "latest": "08:00"}]
}
