{
  "density_limit": 3,
  "waiting_areas": [{"name": "Camp", "area_m2": 2000}],
  "junctions": ["J"],
  "exits": ["Out"],
  "walkways": [
    {"name": "Road", "from": "Camp", "to": "J", "length_m": 100, "width_m": 8},
    {"name": "Gate", "from": "J", "to": "Out", "length_m": 5, "width_m": 3}
  ],
  "routes": [{"name": "R", "walkways": ["Road", "Gate"]}],
  "groups": [
    {"name": "A", "size": 500, "routes": ["R"], "earliest": "08:00", "latest": "09:00"},
    {"name": "B", "size": 100, "routes": ["R"], "earliest": "08:00", "latest": "09:00"},
    {"name": "C", "size": 100, "routes": ["R"], "earliest": "08:00", "latest": "09:00"}
  ]
}
