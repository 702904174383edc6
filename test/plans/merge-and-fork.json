{
  "density_limit": 3,
  "junctions": ["Merge", "Fork"],
  "exits": ["Out"],
  "waiting_areas": [
    {"name": "East", "area_m2": 1000},
    {"name": "West", "area_m2": 1000}
  ],
  "walkways": [
    {"name": "East road", "from": "East", "to": "Merge", "length_m": 500, "width_m": 3},
    {"name": "West road", "from": "West", "to": "Merge", "length_m": 520, "width_m": 2},
    {"name": "Main", "from": "Merge", "to": "Fork", "length_m": 600, "width_m": 6},
    {"name": "Left", "from": "Fork", "to": "Out", "length_m": 200, "width_m": 3},
    {"name": "Right", "from": "Fork", "to": "Out", "length_m": 300, "width_m": 2}
  ],
  "routes": [
    {"name": "L", "walkways": ["East road", "Main", "Left"]},
    {"name": "R", "walkways": ["West road", "Main", "Right"]}
  ],
  "groups": [
    {"name": "A", "size": 600, "routes": ["L"], "earliest": "08:00", "latest": "08:30"},
    {"name": "B", "size": 400, "routes": ["R"], "earliest": "08:00", "latest": "08:30"}
  ]
}
