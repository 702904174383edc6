{
  "density_limit": 3.0,
  "max_spread_minutes": 10,
  "waiting_areas": [
    {"name": "Hill camp", "area_m2": 1200, "shaded": true},
    {"name": "Valley camp", "area_m2": 900},
    {"name": "Forecourt", "area_m2": 600}
  ],
  "junctions": ["Crossing"],
  "exits": ["North", "South"],
  "walkways": [
    {"name": "Hill road", "from": "Hill camp", "to": "Crossing", "length_m": 300, "width_m": 5},
    {"name": "Valley road", "from": "Valley camp", "to": "Crossing", "length_m": 220, "width_m": 5},
    {"name": "Tunnel", "from": "Crossing", "to": "Forecourt", "length_m": 180, "width_m": 6, "shaded": true},
    {"name": "North ramp", "from": "Forecourt", "to": "North", "length_m": 90, "width_m": 5, "slope_percent": 6},
    {"name": "South ramp", "from": "Forecourt", "to": "South", "length_m": 70, "width_m": 3, "slope_percent": 8}
  ],
  "routes": [
    {"name": "Hill-North", "walkways": ["Hill road", "Tunnel", "North ramp"]},
    {"name": "Hill-South", "walkways": ["Hill road", "Tunnel", "South ramp"]},
    {"name": "Valley-North", "walkways": ["Valley road", "Tunnel", "North ramp"]},
    {"name": "Valley-South", "walkways": ["Valley road", "Tunnel", "South ramp"]}
  ],
  "groups": [
    {"name": "Amal", "size": 1200, "routes": ["Hill-North", "Hill-South"], "earliest": "11:50", "latest": "12:10"},
    {"name": "Badr", "size": 1000, "routes": ["Valley-South", "Valley-North"], "earliest": "11:50", "latest": "12:10"},
    {"name": "Huda", "size": 900, "routes": ["Hill-North", "Hill-South"], "gathers": "11:45", "earliest": "11:55", "latest": "12:50"},
    {"name": "Noor", "size": 1100, "routes": ["Valley-South", "Valley-North"], "earliest": "12:15", "latest": "13:00"}
  ],
  "prayers": [{"name": "Dhuhr", "start": "12:20", "end": "12:40"}]
}
