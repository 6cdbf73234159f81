#!/bin/sh
# Runs the built program, $PROGRAM, on the examples.
set -eu
examples=$(dirname "$0")/../examples

"$PROGRAM" "$examples/gear.json" "$examples/ridge.json" > card
grep -q '^Delivers 167.2 L/min' card

"$PROGRAM" --flow 120 "$examples/gear.json" "$examples/ridge.json" > card
grep -q '^Set the pump at 375 m to 613 kPa. It adds 513 of a possible 736.$' card

# A card that can't be written isn't a success.
if [ -c /dev/full ]; then
  code=0
  "$PROGRAM" "$examples/gear.json" "$examples/ridge.json" > /dev/full 2> err || code=$?
  [ "$code" = 3 ]
fi
