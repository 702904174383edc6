{
  "density_limit": 4,
  "waiting_areas": [{"name": "Camp", "area_m2": 2000, "shaded": true}],
  "exits": ["Out"],
  "walkways": [{"name": "Road", "from": "Camp", "to": "Out", "length_m": 800, "width_m": 3}],
  "routes": [{"name": "R", "walkways": ["Road"]}],
  "groups": [
    {"name": "B", "size": 400, "routes": ["R"], "earliest": "12:16", "latest": "14:00"},
    {"name": "A", "size": 400, "routes": ["R"], "earliest": "12:12", "latest": "14:00"},
    {"name": "C", "size": 400, "routes": ["R"], "earliest": "12:30", "latest": "14:00"}
  ],
  "prayers": [{"name": "Dhuhr", "start": "12:20", "end": "12:40", "hot": true}]
}
