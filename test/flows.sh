#!/bin/sh
# Times --flow with the example's gear on hilly routes of up to 1.25 km, and on larger jobs. Each
# takes a fraction of a second, apart from the last two.
set -eu
cp "$(dirname "$0")/../examples/gear.json" gear.json

# Takes the length, the rise, the height of the hills and the metres of every 200 where a pump can
# stand.
route() {
  awk -v end="$1" -v rise="$2" -v hills="$3" -v firm="$4" 'BEGIN {
    printf "{\"name\": \"Hills\", \"water_level_m\": -2, \"nozzle\": {\"lpm\": 150, \"kpa\": 500},"
    printf "\"profile\": ["
    for (at = 0; at <= end; at += 10) {
      printf "%s{\"at_m\": %d, \"height_m\": %.2f}", at ? "," : "", at, rise * at / end + hills * sin(at / 150)
    }
    printf "], \"pump_spots\": ["
    for (at = 0; at + firm <= end; at += 200) {
      printf "%s{\"name\": \"track\", \"from_m\": %d, \"to_m\": %d}", at ? "," : "", at, at + firm
    }
    print "]}"
  }' > route.json
}

# Takes the flow and a limit in seconds, and adds the answer to the file `answers`.
plan() {
  code=0
  timeout "$2" "$PROGRAM" --flow "$1" gear.json route.json > card || code=$?
  if [ "$code" -gt 1 ]; then
    echo "--flow $1 exited with $code, where 124 means that it took over $2 s, on $(cat route.json)"
    exit 1
  fi
  cat card >> answers
}

for n in $(seq 1 60); do
  route $((1250 - n % 3 * 170)) $((n * 37 % 260 - 100)) $((n * 23 % 140 - 70)) $((n * 41 % 200))
  for flow in 60 rated 2000; do plan "$flow" 2; done
done

[ "$(grep -c '^Delivers' answers)" -ge 30 ]
[ "$(grep -c '^The most below' answers)" -ge 30 ]

pump() {
  echo "{\"name\": \"$1\", \"count\": $2, \"min_intake_kpa\": 100, \"max_lift_m\": 6, \"curve\":
    [{\"lpm\": 0, \"kpa\": $3}, {\"lpm\": $4, \"kpa\": $(($3 / 8))}]}"
}

hose() {
  echo "{\"name\": \"$1\", \"count\": $2, \"length_m\": $3, \"diameter_mm\": $4, \"rating_kpa\": $5}"
}

gear() { echo "{\"min_hose_kpa\": 50, \"hoses\": [$1], \"pumps\": [$2]}" > gear.json; }

gear "$(hose a 24 30 65 1000), $(hose b 20 30 50 1400), $(hose c 50 30 38 1400), $(hose d 6 15 38 1400)" \
  "$(pump p 3 880 400), $(pump q 3 600 500), $(pump r 2 1200 300)"
route 2500 180 20 60
plan 120 20
grep -q '^Delivers 120.0' card

# One more hose would reach the nozzle.
route 2920 10 0 199
plan 100 20
grep -q 'only 2,910 m of hose' card

# The wide hose runs downhill at a flow that only some of the pumps can pass.
route 1600 -160 20 60
plan 2000 20
grep -q '^The most below' card

gear "$(hose a 1000 100 65 1400)" "$(pump p 20 880 400)"
route 100000 500 20 100
plan 60 60
grep -q '^Delivers 60.0' card

# With a gauge, the same line has its pumps on marks.
mv card lowest
timeout 60 "$PROGRAM" --flow 60 --gauge 50 gear.json route.json > card
[ "$(grep -c '^Set the pump' card)" = "$(grep -c '^Set the pump' lowest)" ]
grep -q '^Set the pump.*[05]0 kPa\. ' card
[ "$(grep '^Set the pump' card | grep -vc -e '[05]0 kPa\. ' -e ', between marks')" = 0 ]
