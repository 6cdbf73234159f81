#!/bin/sh
# Ordering the gear once ran out of memory on tight routes with five kinds of hose. This is such a
# route. It takes about 32 MB, and took 1,300 MB then.
set -eu
. "$(dirname "$0")/helpers"
limit_kb=80000

# GNU time gives the peak of resident memory, which leaves out address space that's only reserved.
if ! env time -f %M -o peak true 2> /dev/null; then
  echo "GNU time isn't installed" > "$SKIP_FILE"
  exit 0
fi

brigade_gear "65 mm" "50 mm" "38 mm" "38 mm short" "45 mm"
route Tight -2 230 700 "0 0 250 -29 500 -59 750 -53 1000 13 1250 -6 1500 48" \
  "$(spots bank 0 0; spots paddock 90 350; spots track 540 1030; spots yard 1480 1500)"

env time -f %M -o peak "$PROGRAM" gear.json route.json > card
echo "The peak was $(cat peak) KB, and the limit is $limit_kb."
grep -q '^Delivers 267.8 L/min' card
[ "$(cat peak)" -le "$limit_kb" ]
