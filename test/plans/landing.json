{
  "density_limit": 3,
  "waiting_areas": [{"name": "Camp", "area_m2": 5000}],
  "junctions": ["J"],
  "exits": ["Out"],
  "walkways": [
    {"name": "Landing", "from": "Camp", "to": "J", "length_m": 4.02, "width_m": 20},
    {"name": "Road", "from": "J", "to": "Out", "length_m": 100, "width_m": 20}
  ],
  "routes": [{"name": "R", "walkways": ["Landing", "Road"]}],
  "groups": [{"name": "A", "size": 200, "routes": ["R"], "earliest": "12:20", "latest": "13:00"}],
  "prayers": [{"name": "Dhuhr", "start": "12:20", "end": "12:40", "at": ["Landing"]}]
}
