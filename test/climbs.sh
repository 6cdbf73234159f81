#!/bin/sh
# Times a large brigade's five kinds of hose on long climbs, where the gear limits the flow, and no
# rating or crest does. Each route takes a fraction of a second.
set -eu
limit_s=10

cat > gear.json << 'END'
{
  "min_hose_kpa": 50,
  "hoses": [
    {"name": "65 mm", "count": 24, "length_m": 30, "diameter_mm": 65, "rating_kpa": 1000},
    {"name": "38 mm", "count": 50, "length_m": 30, "diameter_mm": 38, "rating_kpa": 1400},
    {"name": "50 mm", "count": 20, "length_m": 30, "diameter_mm": 50, "rating_kpa": 1400},
    {"name": "38 mm short", "count": 6, "length_m": 15, "diameter_mm": 38, "rating_kpa": 1400},
    {"name": "45 mm", "count": 10, "length_m": 20, "diameter_mm": 45, "rating_kpa": 1200}
  ],
  "pumps": [
    {"name": "Twin", "count": 3, "min_intake_kpa": 100, "max_lift_m": 6,
      "curve": [{"lpm": 0, "kpa": 880}, {"lpm": 400, "kpa": 110}]},
    {"name": "Single", "count": 3, "min_intake_kpa": 100, "max_lift_m": 6,
      "curve": [{"lpm": 0, "kpa": 600}, {"lpm": 500, "kpa": 75}]},
    {"name": "Triple", "count": 2, "min_intake_kpa": 100, "max_lift_m": 6,
      "curve": [{"lpm": 0, "kpa": 1200}, {"lpm": 300, "kpa": 150}]}
  ]
}
END

# Takes the length, the rise, where the pump spot at the source ends, and the exit code to expect.
plan() {
  cat > route.json << END
{
  "name": "Climb", "water_level_m": -2, "nozzle": {"lpm": 230, "kpa": 700},
  "profile": [{"at_m": 0, "height_m": 0}, {"at_m": $1, "height_m": $2}],
  "pump_spots": [{"name": "track", "from_m": 0, "to_m": $3}]
}
END

  code=0
  timeout "$limit_s" "$PROGRAM" gear.json route.json > card || code=$?
  if [ "$code" != "$4" ]; then
    echo "A climb of $2 m over $1 m exited with $code, where 124 means that it took over $limit_s s."
    exit 1
  fi
}

# There's no plan, and each hint takes a search of its own.
plan 2692 222 0 1
grep -q '^If pumps could stand at .* 151.6 L/min' card

# Climbs of 1.5 to 2.9 km, at 2 to 16 %, where a pump can stand anywhere.
for n in $(seq 1 30); do
  length=$((1500 + n * 587 % 1400))
  plan "$length" $((length * (2 + n * 7 % 15) / 100)) "$length" 0
done
