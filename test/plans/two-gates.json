{
  "density_limit": 3,
  "waiting_areas": [{"name": "East camp", "area_m2": 500}, {"name": "West camp", "area_m2": 500}],
  "junctions": ["East fork", "West fork"],
  "exits": ["East gate", "West gate"],
  "walkways": [
    {"name": "East road", "from": "East camp", "to": "East fork", "length_m": 60, "width_m": 3},
    {"name": "West road", "from": "West camp", "to": "West fork", "length_m": 60, "width_m": 3},
    {"name": "East ramp", "from": "East fork", "to": "East gate", "length_m": 40, "width_m": 3},
    {"name": "West ramp", "from": "West fork", "to": "West gate", "length_m": 40, "width_m": 3},
    {"name": "Eastward", "from": "West fork", "to": "East fork", "length_m": 20, "width_m": 3},
    {"name": "Westward", "from": "East fork", "to": "West fork", "length_m": 20, "width_m": 3}
  ],
  "routes": [
    {"name": "East", "walkways": ["East road", "East ramp"]},
    {"name": "West", "walkways": ["West road", "West ramp"]},
    {"name": "Cross west", "walkways": ["East road", "Westward", "West ramp"]},
    {"name": "Cross east", "walkways": ["West road", "Eastward", "East ramp"]}
  ],
  "groups": [
    {"name": "Amal", "size": 600, "routes": ["East", "Cross west"], "earliest": "08:00", "latest": "08:30"},
    {"name": "Badr", "size": 500, "routes": ["West", "Cross east"], "earliest": "08:00", "latest": "08:30"}
  ]
}
