{
  "name": "Top dam to Kelly's shed",
  "water_level_m": 210.5,
  "nozzle": {"lpm": 230, "kpa": 700},
  "profile": [
    {"at_m": 0, "height_m": 212},
    {"at_m": 240, "height_m": 226},
    {"at_m": 330, "height_m": 219},
    {"at_m": 740, "height_m": 304},
    {"at_m": 1120, "height_m": 281}
  ],
  "pump_spots": [
    {"name": "dam wall", "from_m": 0, "to_m": 10},
    {"name": "creek flat", "from_m": 280, "to_m": 380},
    {"name": "stockyards", "from_m": 550, "to_m": 580},
    {"name": "ridge track", "from_m": 720, "to_m": 900}
  ]
}
