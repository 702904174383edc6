{
  "density_limit": 4,
  "waiting_areas": [{"name": "Camp", "area_m2": 2000, "shaded": true}],
  "exits": ["Out"],
  "walkways": [{"name": "Road", "from": "Camp", "to": "Out", "length_m": 100, "width_m": 6}],
  "routes": [{"name": "R", "walkways": ["Road"]}],
  "groups": [{"name": "A", "size": 2000, "routes": ["R"], "earliest": "23:30", "latest": "30:00"}],
  "prayers": [{"name": "Fajr", "start": "05:00", "end": "05:20"}]
}
