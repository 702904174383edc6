{
  "density_limit": 3,
  "waiting_areas": [{"name": "Camp", "area_m2": 2000}],
  "exits": ["Out"],
  "walkways": [{"name": "Road", "from": "Camp", "to": "Out", "length_m": 100, "width_m": 4}],
  "routes": [{"name": "R", "walkways": ["Road"]}],
  "groups": [
    {"name": "A", "size": 100, "routes": ["R"], "earliest": "08:00", "latest": "08:01"},
    {"name": "B", "size": 101, "routes": ["R"], "earliest": "08:10", "latest": "08:11"},
    {"name": "C", "size": 150, "routes": ["R"], "earliest": "08:19", "latest": "08:40"}
  ],
  "prayers": [{"name": "Duha", "start": "08:20", "end": "08:25", "at": ["Camp"]}]
}
