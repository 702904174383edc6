{
  "density_limit": 3,
  "max_spread_minutes": 2,
  "waiting_areas": [{"name": "Camp", "area_m2": 1000}],
  "exits": ["North", "South", "West"],
  "walkways": [
    {"name": "Road", "from": "Camp", "to": "North", "length_m": 100, "width_m": 4},
    {"name": "Lane", "from": "Camp", "to": "South", "length_m": 100, "width_m": 1},
    {"name": "Path", "from": "Camp", "to": "West", "length_m": 100, "width_m": 2}
  ],
  "routes": [
    {"name": "N", "walkways": ["Road"]},
    {"name": "S", "walkways": ["Lane"]},
    {"name": "W", "walkways": ["Path"]}
  ],
  "groups": [
    {"name": "A", "size": 300, "routes": ["N", "S"], "earliest": "08:00", "latest": "08:30"},
    {"name": "B", "size": 100, "routes": ["W"], "earliest": "08:00", "latest": "08:30"}
  ]
}
