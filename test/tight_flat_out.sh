#!/bin/sh
# Times planning flat out where a route takes most of the hose, and much of it is too weak to go
# near a pump.
set -eu
. "$(dirname "$0")/helpers"
limit_s=10

# Each of these takes the length of its route.
downhill() {
  hoses=$(
    hose "50 mm" 36 15 50 700; hose "38 mm short" 22 10 38 1400
    hose "38 mm" 30 30 38 1400; hose "25 mm" 36 30 25 1000
  )
  pumps=$(
    pump Portable 2 150 0 750 100 650 200 480; pump Volume 1 50 0 400 600 300 1100 50
    pump Tanker 4 100 0 1100 500 1000 900 700
  )
  gear "$hoses" "$pumps"
  route Tight -1 115 700 "0 0 1172 -26.3 1931 -81.5 $1 -105.2" "$(spots track 0 $1)"
}

climb() {
  hoses=$(
    hose "38 mm" 32 10 38 700; hose "50 mm" 49 30 50 700
    hose "65 mm" 50 30 65 2100; hose "65 mm short" 37 10 65 2100
  )
  pumps=$(
    pump Tanker 4 150 0 1100 500 1000 900 700; pump High 4 50 0 2600 145 1700 245 1030 370 0
  )
  gear "$hoses" "$pumps"
  route Tight -4 60 500 "0 0 2096 340.3 2508 387.1 2736 405 $(($1 - 16)) 473.3 $1 471.3" \
    "$(spots track 0 10 2090 2390 77 377 423 723 858 1158 2552 2652)"
}

downhill 2186
plan
grep -q '^Delivers 135.6 L/min' card

climb 3347
plan
[ "$(cat card)" = "NO PLAN: Tight
Every placement breaks a limit on pressure, or on a pump's flow.
If pumps could stand at 0 m, 510 m, 1,170 m, 1,810 m, 2,730 m, they would deliver 98.9 L/min.
If the hose were rated for 4,722 kPa, it would deliver 167.8 L/min.
With --flow 98, the same gear has a plan." ]

# So are jobs like them.
for n in 0 1 2; do
  downhill $((2120 + n * 61))
  plan_both_ways
  climb $((3230 + n * 71))
  plan_both_ways
done
