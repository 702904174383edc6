{
  "density_limit": 3,
  "waiting_areas": [{"name": "Camp", "area_m2": 2000}],
  "junctions": ["J"],
  "exits": ["North", "South"],
  "walkways": [
    {"name": "Road", "from": "Camp", "to": "J", "length_m": 2000, "width_m": 8},
    {"name": "Wide gate", "from": "J", "to": "North", "length_m": 5, "width_m": 8},
    {"name": "Narrow gate", "from": "J", "to": "South", "length_m": 5, "width_m": 3}
  ],
  "routes": [
    {"name": "N", "walkways": ["Road", "Wide gate"]},
    {"name": "S", "walkways": ["Road", "Narrow gate"]}
  ],
  "groups": [
    {"name": "A", "size": 2000, "routes": ["N", "S"], "earliest": "08:00", "latest": "08:30"}
  ]
}
