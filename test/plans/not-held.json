{
  "density_limit": 4,
  "waiting_areas": [
    {"name": "Camp", "area_m2": 2000, "shaded": true},
    {"name": "Field", "area_m2": 2000, "shaded": false}
  ],
  "exits": ["North", "South"],
  "walkways": [
    {"name": "Road", "from": "Camp", "to": "North", "length_m": 200, "width_m": 6},
    {"name": "Long road", "from": "Camp", "to": "South", "length_m": 800, "width_m": 6},
    {"name": "Tunnel", "from": "Camp", "to": "South", "length_m": 400, "width_m": 6, "shaded": true},
    {"name": "Track", "from": "Field", "to": "North", "length_m": 400, "width_m": 6},
    {"name": "Path", "from": "Field", "to": "South", "length_m": 400, "width_m": 6}
  ],
  "routes": [
    {"name": "R", "walkways": ["Road"]},
    {"name": "L", "walkways": ["Long road"]},
    {"name": "T", "walkways": ["Tunnel"]},
    {"name": "FN", "walkways": ["Track"]},
    {"name": "FS", "walkways": ["Path"]}
  ],
  "groups": [
    {"name": "Early", "size": 100, "routes": ["R", "L"], "earliest": "12:14", "latest": "14:00"},
    {"name": "Covered", "size": 100, "routes": ["T", "R"], "earliest": "12:18", "latest": "14:00"},
    {"name": "Open", "size": 100, "routes": ["FN", "FS"], "earliest": "12:18", "latest": "14:00"},
    {"name": "Night", "size": 100, "routes": ["R", "L"], "earliest": "19:29", "latest": "21:00"}
  ],
  "prayers": [
    {"name": "Dhuhr", "start": "12:20", "end": "12:40", "hot": true},
    {"name": "Isha", "start": "19:30", "end": "19:45", "hot": false}
  ]
}
