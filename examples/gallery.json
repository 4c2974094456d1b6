{
  "room": {
    "width": 10, "depth": 7, "height": 3.6,
    "reflectance": {"floor": 0.25, "ceiling": 0.8, "walls": 0.6, "east_wall": 0.3}
  },
  "partitions": [
    {"name": "screen", "from": [6, 4], "to": [6, 7], "height": 2.8, "reflectance": 0.6}
  ],
  "spotlights": [
    {"circuit": "painting", "at": [3, 5, 3.5], "aim": [3, 7, 1.5], "lumens": 900, "beam": 36},
    {"circuit": "drawings", "at": [8, 5.5, 3.5], "aim": [6, 5.5, 1.5], "lumens": 300, "beam": 24},
    {"circuit": "drawings", "at": [8.5, 5, 3.5], "aim": [8.5, 7, 1.5], "lumens": 300, "beam": 24},
    {"circuit": "label 1", "at": [4.2, 5.6, 3.5], "aim": [4.2, 7, 1.3], "lumens": 150, "beam": 10},
    {"circuit": "label 2", "at": [7.4, 6.3, 3.5], "aim": [6, 6.3, 1.3], "lumens": 150, "beam": 10},
    {"circuit": "label 3", "at": [8.9, 5.6, 3.5], "aim": [8.9, 7, 1.3], "lumens": 150, "beam": 15},
    {"circuit": "aisle", "at": [2, 2.5, 3.5], "aim": [2, 2.5, 0], "lumens": 1200, "beam": 60},
    {"circuit": "aisle", "at": [5, 2.5, 3.5], "aim": [5, 2.5, 0], "lumens": 1200, "beam": 60},
    {"circuit": "aisle", "at": [8, 2.5, 3.5], "aim": [8, 2.5, 0], "lumens": 1200, "beam": 60}
  ],
  "works": [
    {"name": "Harbor at Dusk", "at": [3, 7, 1.6], "facing": "south", "size": [1.4, 1],
     "max_lux": 200, "min_lux": 120},
    {"name": "Study of Hands", "at": [6, 5.5, 1.5], "facing": "east", "size": [0.4, 0.5],
     "max_lux": 50, "min_lux": 30},
    {"name": "Heron", "at": [8.5, 7, 1.5], "facing": "south", "size": [0.5, 0.4],
     "max_lux": 50}
  ],
  "labels": [
    {"name": "1", "at": [4.2, 7, 1.3], "facing": "south", "size": [0.15, 0.1], "min_lux": 100},
    {"name": "2", "at": [6, 6.3, 1.3], "facing": "east", "size": [0.15, 0.1], "min_lux": 100},
    {"name": "3", "at": [8.9, 7, 1.3], "facing": "south", "size": [0.15, 0.1], "min_lux": 100}
  ],
  "walkways": [
    {"name": "aisle", "from": [1, 2.5], "to": [9, 2.5], "width": 1.5, "min_lux": 30}
  ]
}
