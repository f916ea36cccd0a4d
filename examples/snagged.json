{
  "name": "Snagged 2U",
  "motors": 2,
  "sun": [0.35, -0.25, 1],
  "body": [100, 100, 200],
  "antennas": [
    {"name": "boom", "from": [0, 0, 100], "to": [230, 0, 260], "thickness": 6},
    {"name": "whip", "from": [0, 0, -100], "to": [150, 0, -260], "thickness": 4}
  ],
  "panels": [
    {"name": "wing", "face": "+x", "edge": "+z",
     "width": 96, "length": 196, "thickness": 3, "stowed": 0, "open": 90},
    {"name": "tip", "parent": "wing", "face": "front", "edge": "tip",
     "width": 96, "length": 190, "thickness": 3, "stowed": 0, "open": 180},
    {"name": "petal", "face": "-y", "edge": "+z",
     "width": 96, "length": 196, "thickness": 3, "stowed": 0, "open": 90}
  ]
}
