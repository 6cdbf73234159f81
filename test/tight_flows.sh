#!/bin/sh
# Times --flow where a route takes nearly all of the hose, so that the narrow hose has to go in just
# the right places.
set -eu
. "$(dirname "$0")/helpers"
limit_s=10

# Each of these takes the length of its route.
downhill() {
  hoses=$(hose "38 mm short" 30 15 38 1400; hose "65 mm" 30 30 65 1400; hose "25 mm" 40 30 25 1400)
  pumps=$(pump Twin 1 100 0 880 150 700 300 400 400 100; pump Triple 3 100 0 1200 300 150)
  gear "$hoses" "$pumps"
  route Tight -2 475 700 "0 0 783 -87 1567 -142 $1 -226" "$(spots track 0 $1)"
}

long_fall() {
  hoses=$(
    hose "65 mm old" 40 30 65 1000; hose "25 mm" 10 30 25 1400
    hose "65 mm" 30 30 65 1400; hose "38 mm short" 40 15 38 1400
  )
  pumps=$(pump Triple 2 100 0 1200 300 150; pump Low 2 100 0 400 600 100)
  gear "$hoses" "$pumps"
  route Tight -2 230 700 "0 0 $1 -103" "$(spots track 0 10 403 551 35 223 2604 2631 331 475)"
}

downhill 2351
plan --flow 100
grep -q '^Delivers 100.0 L/min' card
[ "$(grep -c '^Set the pump' card)" = 4 ]

long_fall 2953
plan --flow rated
[ "$(cat card)" = "NO PLAN: Tight
No safe line delivers 230 L/min.
The most below that is 132 L/min." ]

# So are jobs like them, from those with a dozen hoses spare to those with one.
for n in $(seq 0 9); do
  downhill $((2180 + n * 37))
  plan_both_ways --flow $((80 + n % 4 * 10))
  long_fall $((2650 + n * 37))
  plan_both_ways --flow $((120 + n % 3 * 55))
done
