{
  "density_limit": 3,
  "waiting_areas": [{"name": "East camp", "area_m2": 500}, {"name": "West camp", "area_m2": 500}],
  "junctions": ["Fork"],
  "exits": ["Gate"],
  "walkways": [
    {"name": "East road", "from": "East camp", "to": "Fork", "length_m": 60, "width_m": 3},
    {"name": "West road", "from": "West camp", "to": "Fork", "length_m": 60, "width_m": 3},
    {"name": "Bridge", "from": "Fork", "to": "Gate", "length_m": 40, "width_m": 3}
  ],
  "routes": [
    {"name": "East", "walkways": ["East road", "Bridge"]},
    {"name": "West", "walkways": ["West road", "Bridge"]}
  ],
  "groups": [
    {"name": "Amal", "size": 600, "routes": ["East"], "earliest": "08:00", "latest": "08:30"},
    {"name": "Badr", "size": 500, "routes": ["West"], "earliest": "08:00", "latest": "08:30"}
  ]
}
