{
  "density_limit": 3,
  "paces": [100, 200],
  "waiting_areas": [{"name": "Camp", "area_m2": 2000, "shaded": true}],
  "junctions": ["J"],
  "exits": ["Out"],
  "walkways": [
    {"name": "Road", "from": "Camp", "to": "J", "length_m": 300, "width_m": 8},
    {"name": "Gate", "from": "J", "to": "Out", "length_m": 5, "width_m": 2}
  ],
  "routes": [{"name": "R", "walkways": ["Road", "Gate"]}],
  "groups": [{"name": "A", "size": 600, "routes": ["R"], "earliest": "12:12", "latest": "13:00"}],
  "prayers": [{"name": "Dhuhr", "start": "12:20", "end": "12:40", "hot": true}]
}
