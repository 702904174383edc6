{
  "density_limit": 4,
  "waiting_areas": [{"name": "Camp", "area_m2": 2000, "shaded": true}],
  "junctions": ["J"],
  "exits": ["Out"],
  "walkways": [
    {"name": "Road", "from": "Camp", "to": "J", "length_m": 420, "width_m": 6},
    {"name": "Ramp", "from": "J", "to": "Out", "length_m": 200, "width_m": 6}
  ],
  "routes": [{"name": "R", "walkways": ["Road", "Ramp"]}],
  "groups": [{"name": "A", "size": 60, "routes": ["R"], "earliest": "12:16", "latest": "13:30"}],
  "prayers": [
    {"name": "Dhuhr", "start": "12:20", "end": "12:40", "hot": true, "at": ["Road"]},
    {"name": "Late Dhuhr", "start": "12:45", "end": "12:50", "at": ["Ramp"], "hot": true}
  ]
}
