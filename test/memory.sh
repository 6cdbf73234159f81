#!/bin/sh
# Ordering the gear once ran out of memory on tight routes with five kinds of hose. This is such a
# route. It takes about 32 MB, and took 1,300 MB then.
set -eu
limit_kb=80000

# GNU time gives the peak of resident memory, which leaves out address space that's only reserved.
if ! env time -f %M -o peak true 2> /dev/null; then
  echo "GNU time isn't installed" > "$SKIP_FILE"
  exit 0
fi

cat > gear.json << 'END'
{
  "min_hose_kpa": 50,
  "hoses": [
    {"name": "65 mm", "count": 24, "length_m": 30, "diameter_mm": 65, "rating_kpa": 1000},
    {"name": "50 mm", "count": 20, "length_m": 30, "diameter_mm": 50, "rating_kpa": 1400},
    {"name": "38 mm", "count": 50, "length_m": 30, "diameter_mm": 38, "rating_kpa": 1400},
    {"name": "38 mm short", "count": 6, "length_m": 15, "diameter_mm": 38, "rating_kpa": 1400},
    {"name": "45 mm", "count": 10, "length_m": 20, "diameter_mm": 45, "rating_kpa": 1200}
  ],
  "pumps": [
    {"name": "Twin", "count": 3, "min_intake_kpa": 100, "max_lift_m": 6,
      "curve": [{"lpm": 0, "kpa": 880}, {"lpm": 400, "kpa": 110}]},
    {"name": "Single", "count": 3, "min_intake_kpa": 100, "max_lift_m": 6,
      "curve": [{"lpm": 0, "kpa": 600}, {"lpm": 500, "kpa": 75}]},
    {"name": "Triple", "count": 2, "min_intake_kpa": 100, "max_lift_m": 6,
      "curve": [{"lpm": 0, "kpa": 1200}, {"lpm": 300, "kpa": 150}]}
  ]
}
END

cat > route.json << 'END'
{
  "name": "Tight", "water_level_m": -2, "nozzle": {"lpm": 230, "kpa": 700},
  "profile": [
    {"at_m": 0, "height_m": 0}, {"at_m": 250, "height_m": -29}, {"at_m": 500, "height_m": -59},
    {"at_m": 750, "height_m": -53}, {"at_m": 1000, "height_m": 13}, {"at_m": 1250, "height_m": -6},
    {"at_m": 1500, "height_m": 48}
  ],
  "pump_spots": [
    {"name": "bank", "from_m": 0, "to_m": 0}, {"name": "paddock", "from_m": 90, "to_m": 350},
    {"name": "track", "from_m": 540, "to_m": 1030}, {"name": "yard", "from_m": 1480, "to_m": 1500}
  ]
}
END

env time -f %M -o peak "$PROGRAM" gear.json route.json > card
echo "The peak was $(cat peak) KB, and the limit is $limit_kb."
grep -q '^Delivers 267.8 L/min' card
[ "$(cat peak)" -le "$limit_kb" ]
