{
  "rooms": [
    {"floor": 0, "x": 0, "y": 700, "width": 1600, "depth": 200},
    {"floor": 0, "x": 0, "y": 0, "width": 1000, "depth": 700, "requirement": "hall"},
    {"floor": 0, "x": 1000, "y": 0, "width": 600, "depth": 700, "requirement": "kitchen"},
    {"floor": 1, "x": 0, "y": 700, "width": 1600, "depth": 200},
    {"floor": 1, "x": 0, "y": 0, "width": 800, "depth": 700, "requirement": "classroom"},
    {"floor": 1, "x": 800, "y": 0, "width": 800, "depth": 700, "requirement": "classroom"}
  ],
  "doors": [
    {"floor": 0, "x": 0, "y": 800, "kind": "entrance"},
    {"floor": 0, "x": 500, "y": 700},
    {"floor": 0, "x": 1300, "y": 700},
    {"floor": 1, "x": 400, "y": 700},
    {"floor": 1, "x": 1200, "y": 700}
  ],
  "stairs": [{"floor": 0, "x": 800, "y": 800}]
}
