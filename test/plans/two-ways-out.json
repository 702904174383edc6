{
  "density_limit": 3,
  "waiting_areas": [{"name": "Camp", "area_m2": 2000}, {"name": "Upper", "area_m2": 500}],
  "exits": ["Out"],
  "walkways": [
    {"name": "Road", "from": "Camp", "to": "Out", "length_m": 100, "width_m": 4},
    {"name": "Lane", "from": "Camp", "to": "Out", "length_m": 100, "width_m": 2},
    {"name": "Path", "from": "Upper", "to": "Camp", "length_m": 20, "width_m": 2}
  ],
  "routes": [
    {"name": "R", "walkways": ["Road"]},
    {"name": "L", "walkways": ["Lane"]},
    {"name": "U", "walkways": ["Path", "Road"]}
  ],
  "groups": [
    {"name": "A", "size": 130, "routes": ["R"], "earliest": "08:00", "latest": "08:30"},
    {"name": "B", "size": 80, "routes": ["R"], "earliest": "08:00", "latest": "08:30"},
    {"name": "C", "size": 80, "routes": ["L"], "earliest": "08:00", "latest": "08:30"},
    {"name": "D", "size": 80, "routes": ["U"], "earliest": "08:00", "latest": "08:30"}
  ]
}
