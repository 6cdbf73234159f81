#!/bin/sh
# Times a large brigade's five kinds of hose on long climbs, where the gear limits the flow, and no
# rating or crest does. Each route takes a fraction of a second.
set -eu
. "$(dirname "$0")/helpers"
limit_s=10

brigade_gear "65 mm" "38 mm" "50 mm" "38 mm short" "45 mm"

# Takes the length, the rise, and where the pump spot at the source ends.
steady_climb() { route Climb -2 230 700 "0 0 $1 $2" "$(spots track 0 "$3")"; }

# There's no plan, and each hint takes a search of its own.
steady_climb 2692 222 0
plan
expect_code 1
grep -q '^If pumps could stand at .* 151.6 L/min' card

# Climbs of 1.5 to 2.9 km, at 2 to 16 %, where a pump can stand anywhere.
for n in $(seq 1 30); do
  length=$((1500 + n * 587 % 1400))
  steady_climb "$length" $((length * (2 + n * 7 % 15) / 100)) "$length"
  plan
  expect_code 0
done
