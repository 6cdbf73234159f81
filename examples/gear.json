{
  "min_hose_kpa": 50,
  "hoses": [
    {"name": "65 mm", "count": 12, "length_m": 30, "diameter_mm": 65, "rating_kpa": 1000},
    {"name": "38 mm", "count": 30, "length_m": 30, "diameter_mm": 38, "rating_kpa": 1400},
    {"name": "38 mm short", "count": 2, "length_m": 15, "diameter_mm": 38, "rating_kpa": 1400}
  ],
  "pumps": [
    {
      "name": "Twin impeller", "count": 2, "min_intake_kpa": 100, "max_lift_m": 6,
      "curve": [{"lpm": 0, "kpa": 880}, {"lpm": 150, "kpa": 700}, {"lpm": 300, "kpa": 400}, {"lpm": 400, "kpa": 100}]
    },
    {
      "name": "Single impeller", "count": 2, "min_intake_kpa": 100, "max_lift_m": 6,
      "curve": [{"lpm": 0, "kpa": 600}, {"lpm": 250, "kpa": 440}, {"lpm": 500, "kpa": 80}]
    }
  ]
}
