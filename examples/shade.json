{
  "density_limit": 4,
  "waiting_areas": [{"name": "Camp", "area_m2": 2000, "shaded": true}],
  "exits": ["Out"],
  "walkways": [{"name": "Road", "from": "Camp", "to": "Out", "length_m": 800, "width_m": 6}],
  "routes": [{"name": "R", "walkways": ["Road"]}],
  "groups": [{"name": "A", "size": 250, "routes": ["R"], "earliest": "12:15", "latest": "13:00"}],
  "prayers": [{"name": "Dhuhr", "start": "12:20", "end": "12:40", "hot": true}]
}
