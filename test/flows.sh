#!/bin/sh
# Times --flow with the example's gear on hilly routes of up to 1.25 km, and on larger jobs. Each
# takes a fraction of a second, apart from the last two.
set -eu
. "$(dirname "$0")/helpers"

# Takes the length, the rise, the height of the hills and the metres of every 200 where a pump can
# stand.
hills() {
  route Hills -2 150 500 "$(rolling_ground "$1" 10 "$2" "$3")" "$(tracks "$1" "$4" 200)"
}

limit_s=2
cp "$(dirname "$0")/../examples/gear.json" gear.json
for n in $(seq 1 60); do
  hills $((1250 - n % 3 * 170)) $((n * 37 % 260 - 100)) $((n * 23 % 140 - 70)) $((n * 41 % 200))
  for flow in 60 rated 2000; do
    plan --flow "$flow"
    cat card >> answers
  done
done

[ "$(grep -c '^Delivers' answers)" -ge 30 ]
[ "$(grep -c '^The most below' answers)" -ge 30 ]

limit_s=20
four_kinds_gear
hills 2500 180 20 60
plan --flow 120
grep -q '^Delivers 120.0' card

# One more hose would reach the nozzle.
hills 2920 10 0 199
plan --flow 100
grep -q 'only 2,910 m of hose' card

# The wide hose runs downhill at a flow that only some of the pumps can pass.
hills 1600 -160 20 60
plan --flow 2000
grep -q '^The most below' card

limit_s=60
longest_gear
hills 100000 500 20 100
plan --flow 60
grep -q '^Delivers 60.0' card

# With a gauge, the same line has its pumps on marks.
mv card lowest
plan --flow 60 --gauge 50
expect_code 0
[ "$(grep -c '^Set the pump' card)" = "$(grep -c '^Set the pump' lowest)" ]
grep -q '^Set the pump.*[05]0 kPa\. ' card
[ "$(grep '^Set the pump' card | grep -vc -e '[05]0 kPa\. ' -e ', between marks')" = 0 ]
