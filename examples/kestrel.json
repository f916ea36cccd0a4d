{
  "name": "Kestrel 3U",
  "motors": 3,
  "sun": [0.35, -0.25, 1],
  "body": [100, 100, 300],
  "antennas": [
    {"name": "mast", "from": [0, 0, 150], "to": [0, 0, 360], "thickness": 6},
    {"name": "VHF whip", "from": [50, -50, -120], "to": [190, -190, -120], "thickness": 3},
    {"name": "UHF whip", "from": [-50, 50, -120], "to": [-190, 190, -120], "thickness": 3}
  ],
  "panels": [
    {"name": "east", "face": "+x", "edge": "+z", "lift": 4,
     "width": 96, "length": 290, "thickness": 3, "stowed": 0, "open": 90},
    {"name": "east tip", "parent": "east", "face": "back", "edge": "tip",
     "width": 96, "length": 280, "thickness": 3, "stowed": 0, "open": 180},
    {"name": "east flap", "parent": "east", "face": "front", "edge": "right",
     "width": 280, "length": 94, "thickness": 3, "stowed": 0, "open": 180},
    {"name": "west", "face": "-x", "edge": "+z", "lift": 4,
     "width": 96, "length": 290, "thickness": 3, "stowed": 0, "open": 90},
    {"name": "west tip", "parent": "west", "face": "back", "edge": "tip",
     "width": 96, "length": 280, "thickness": 3, "stowed": 0, "open": 180},
    {"name": "west flap", "parent": "west", "face": "front", "edge": "right",
     "width": 280, "length": 94, "thickness": 3, "stowed": 0, "open": 180},
    {"name": "north", "face": "+y", "edge": "+z",
     "width": 96, "length": 290, "thickness": 3, "stowed": 0, "open": 90},
    {"name": "south", "face": "-y", "edge": "+z",
     "width": 96, "length": 290, "thickness": 3, "stowed": 0, "open": 90}
  ]
}
