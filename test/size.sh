#!/bin/sh
# Times the built program on a large brigade's gear, and on input at the ends of its ranges.
set -eu
. "$(dirname "$0")/helpers"
limit_s=0

# Takes the length, the metres between survey points and the rise. The ground rolls, and a pump can
# stand on the first 100 m of every 300.
long_route() {
  route Long -2 230 700 "$(rolling_ground "$1" "$2" "$3" 20)" "$(tracks "$1" 100 300)"
}

# Takes a title for the job, expects a card, and says how long it took.
time_card() {
  start=$(date +%s)
  plan
  expect_code 0
  echo "$1: $(grep '^Delivers' card) It took $(($(date +%s) - start)) s."
  grep -q '^Bottleneck' card
}

four_kinds_gear
long_route 2500 10 180
time_card "100 hoses and 8 pumps over 2.5 km"

longest_gear
long_route 100000 1 500
time_card "1,000 hoses and 20 pumps over 100 km, surveyed at every metre"

gear "$(hose a 1000 1000 12 5000), $(hose b 1000 1000 300 5000)" "$(pump p 3 100 0 5000 20000 625)"
long_route 100000 1000 -300

# The nozzle needs 61 L/min to keep 50 kPa in the hose. One narrow hose can't pass that, and the wide
# hose alone would burst unless the pumps were throttled.
plan
expect_code 1
[ "$(cat card)" = "NO PLAN: Long
Every placement breaks a limit on pressure, or on a pump's flow.
With --flow 612, the same gear has a plan." ]

# A much finer nozzle does hold the pressure up.
sed 's/"lpm": 230/"lpm": 3/' route.json > fine.json
mv fine.json route.json
time_card "the narrowest and the widest hose over 100 km"
