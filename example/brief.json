{
  "max_walk": 3500,
  "stair_length": 800,
  "daylight_clearance": 300,
  "rooms": [
    {"name": "classroom", "count": 2, "min_area": 560000, "min_daylight": 700},
    {"name": "hall", "min_area": 400000, "max_area": 800000},
    {"name": "kitchen", "min_area": 200000, "next_to": ["hall"]}
  ]
}
