{
  "name": "One wing",
  "motors": 2,
  "body": [100, 100, 200],
  "antennas": [{"name": "mast", "from": [0, 0, 100], "to": [0, 0, 250], "thickness": 4}],
  "panels": [
    {"name": "inner", "face": "+x", "edge": "+z", "lift": 4,
     "width": 96, "length": 196, "thickness": 2, "stowed": 0, "open": 90},
    {"name": "outer", "parent": "inner", "face": "back", "edge": "tip",
     "width": 96, "length": 190, "thickness": 2, "stowed": 0, "open": 180}
  ]
}
