{
  "room": {
    "width": 4, "depth": 3, "height": 3,
    "reflectance": {"floor": 0.2, "ceiling": 0.8, "walls": 0.6}
  },
  "spotlights": [
    {"circuit": "drawing", "at": [2, 1.8, 2.9], "aim": [2, 3, 1.5], "lumens": 300, "beam": 24},
    {"circuit": "label", "at": [2.57, 1.8, 2.9], "aim": [2.57, 3, 1.3], "lumens": 200, "beam": 15},
    {"circuit": "floor", "at": [2, 1.2, 2.9], "aim": [2, 1.2, 0], "lumens": 900, "beam": 60}
  ],
  "works": [
    {"name": "Heron", "at": [2, 3, 1.5], "facing": "south", "size": [0.5, 0.4],
     "max_lux": 50, "min_lux": 30, "essential_lux": 25, "priority": "low"}
  ],
  "labels": [
    {"name": "1", "at": [2.57, 3, 1.3], "facing": "south", "size": [0.15, 0.1],
     "max_lux": 150, "min_lux": 100, "essential_lux": 70, "priority": "high"}
  ],
  "walkways": [
    {"name": "aisle", "from": [0.5, 1.2], "to": [3.5, 1.2], "width": 1,
     "min_lux": 20, "essential_lux": 10}
  ]
}
