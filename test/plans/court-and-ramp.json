{
  "density_limit": 3,
  "junctions": ["J"],
  "exits": ["Out"],
  "waiting_areas": [
    {"name": "Camp", "area_m2": 1000},
    {"name": "Court", "area_m2": 500}
  ],
  "walkways": [
    {"name": "Road", "from": "Camp", "to": "Court", "length_m": 400, "width_m": 4},
    {"name": "Ramp", "from": "Court", "to": "J", "length_m": 600, "width_m": 3, "slope_percent": 8},
    {"name": "Gate", "from": "J", "to": "Out", "length_m": 5, "width_m": 2}
  ],
  "routes": [{"name": "R", "walkways": ["Road", "Ramp", "Gate"]}],
  "groups": [
    {"name": "A", "size": 500, "routes": ["R"], "earliest": "08:00", "latest": "08:30"}
  ],
  "prayers": [{"name": "Duha", "start": "08:06", "end": "08:10"}]
}
