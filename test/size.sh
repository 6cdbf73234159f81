#!/bin/sh
# Times the built program on a large brigade's gear, and on input at the ends of its ranges.
set -eu

pump() {
  echo "{\"name\": \"$1\", \"count\": $2, \"min_intake_kpa\": 100, \"max_lift_m\": 6, \"curve\":
    [{\"lpm\": 0, \"kpa\": $3}, {\"lpm\": $4, \"kpa\": $(($3 / 8))}]}"
}

hose() {
  echo "{\"name\": \"$1\", \"count\": $2, \"length_m\": $3, \"diameter_mm\": $4, \"rating_kpa\": $5}"
}

gear() { echo "{\"min_hose_kpa\": 50, \"hoses\": [$1], \"pumps\": [$2]}" > gear.json; }

# Takes the length, the metres between survey points and the rise. The ground rolls, and a pump can
# stand on the first 100 m of every 300.
route() {
  awk -v end="$1" -v step="$2" -v rise="$3" 'BEGIN {
    printf "{\"name\": \"Long\", \"water_level_m\": -2, \"nozzle\": {\"lpm\": 230, \"kpa\": 700},"
    printf "\"profile\": ["
    for (at = 0; at <= end; at += step) {
      printf "%s{\"at_m\": %d, \"height_m\": %.2f}", at ? "," : "", at, rise * at / end + 20 * sin(at / 150)
    }
    printf "], \"pump_spots\": ["
    for (at = 0; at + 100 <= end; at += 300) {
      printf "%s{\"name\": \"track\", \"from_m\": %d, \"to_m\": %d}", at ? "," : "", at, at + 100
    }
    print "]}"
  }' > route.json
}

plan() {
  start=$(date +%s)
  "$PROGRAM" gear.json route.json > card
  echo "$1: $(grep '^Delivers' card) It took $(($(date +%s) - start)) s."
  grep -q '^Bottleneck' card
}

gear "$(hose a 24 30 65 1000), $(hose b 20 30 50 1400), $(hose c 50 30 38 1400), $(hose d 6 15 38 1400)" \
  "$(pump p 3 880 400), $(pump q 3 600 500), $(pump r 2 1200 300)"
route 2500 10 180
plan "100 hoses and 8 pumps over 2.5 km"

gear "$(hose a 1000 100 65 1400)" "$(pump p 20 880 400)"
route 100000 1 500
plan "1,000 hoses and 20 pumps over 100 km, surveyed at every metre"

gear "$(hose a 1000 1000 12 5000), $(hose b 1000 1000 300 5000)" "$(pump p 3 5000 20000)"
route 100000 1000 -300

# The nozzle needs 61 L/min to keep 50 kPa in the hose. One narrow hose can't pass that, and the wide
# hose alone would burst unless the pumps were throttled.
code=0
"$PROGRAM" gear.json route.json > card || code=$?
[ "$code" = 1 ]
[ "$(cat card)" = "NO PLAN: Long
Every placement breaks a limit on pressure, or on a pump's flow.
With --flow 612, the same gear has a plan." ]

# A much finer nozzle does hold the pressure up.
sed 's/"lpm": 230/"lpm": 3/' route.json > fine.json
mv fine.json route.json
plan "the narrowest and the widest hose over 100 km"
