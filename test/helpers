# What the scripts here share. A job is the files gear.json and route.json, in the working folder.

# Takes a format and then pairs of numbers, and prints a JSON list with an item for each pair.
pairs() {
  format=$1
  shift
  echo "[$(printf "$format," "$@" | sed 's/,$//')]"
}

# Takes the name, the count, the length, the bore and the rating.
hose() {
  echo "{\"name\": \"$1\", \"count\": $2, \"length_m\": $3, \"diameter_mm\": $4, \"rating_kpa\": $5}"
}

# Takes the name, the count, the least intake, and then the curve as pairs of L/min and kPa.
pump() {
  fields="\"name\": \"$1\", \"count\": $2, \"min_intake_kpa\": $3, \"max_lift_m\": 6"
  shift 3
  echo "{$fields, \"curve\": $(pairs '{"lpm": %s, "kpa": %s}' "$@")}"
}

# Takes items one to a line, and prints them as a JSON list.
list() { echo "[$(echo "$1" | paste -sd, -)]"; }

# Takes the hoses and the pumps, one to a line.
gear() {
  echo "{\"min_hose_kpa\": 50, \"hoses\": $(list "$1"), \"pumps\": $(list "$2")}" > gear.json
}

# Makes a large brigade's gear, with eight pumps and the kinds of hose that are named. They're listed
# in that order, which is the order in which a search tries them.
brigade_gear() {
  hoses=$(for name in "$@"; do brigade_hose "$name"; done)
  pumps=$(
    pump Twin 3 100 0 880 400 110; pump Single 3 100 0 600 500 75; pump Triple 2 100 0 1200 300 150
  )
  gear "$hoses" "$pumps"
}

brigade_hose() {
  case $1 in
    "65 mm") hose "$1" 24 30 65 1000 ;;
    "50 mm") hose "$1" 20 30 50 1400 ;;
    "45 mm") hose "$1" 10 20 45 1200 ;;
    "38 mm") hose "$1" 50 30 38 1400 ;;
    "38 mm short") hose "$1" 6 15 38 1400 ;;
    *) echo "The brigade has no hose called $1." >&2; exit 1 ;;
  esac
}

# The same brigade without its 45 mm hose, which leaves 100 hoses of four kinds.
four_kinds_gear() { brigade_gear "65 mm" "50 mm" "38 mm" "38 mm short"; }

# Makes just enough gear for the longest route that a file allows.
longest_gear() { gear "$(hose a 1000 100 65 1400)" "$(pump p 20 100 0 880 400 110)"; }

# Takes a name, and then where each spot of that name starts and ends.
spots() {
  format="{\"name\": \"$1\", \"from_m\": %s, \"to_m\": %s}"
  shift
  printf "$format\n" "$@"
}

# Takes the name, the water level, the nozzle's L/min and kPa, the profile as pairs of distance and
# height, and the spots, one to a line.
route() {
  echo "{\"name\": \"$1\", \"water_level_m\": $2, \"nozzle\": {\"lpm\": $3, \"kpa\": $4},
    \"profile\": $(pairs '{"at_m": %s, "height_m": %s}' $5),
    \"pump_spots\": $(list "$6")}" > route.json
}

# Prints a profile. Takes the length, the metres between survey points, the rise and the height of
# the hills.
rolling_ground() {
  awk -v end="$1" -v step="$2" -v rise="$3" -v hills="$4" 'BEGIN {
    for (at = 0; at <= end; at += step) printf "%d %.2f\n", at, rise * at / end + hills * sin(at / 150)
  }'
}

# Prints evenly spaced spots. Takes the route's length, each spot's length, and the metres from the
# start of one to the start of the next.
tracks() {
  spots track $(for at in $(seq 0 "$3" $(($1 - $2))); do echo "$at $((at + $2))"; done)
}

# Takes any options, and leaves the answer in the file `card` and the exit code in $code. It ends
# the script unless there's a card or a NO PLAN within $limit_s seconds, where 0 is no limit.
plan() {
  code=0
  timeout "$limit_s" "$PROGRAM" "$@" gear.json route.json > card || code=$?
  if [ "$code" -gt 1 ]; then
    fail_job "It exited with $code, where 124 means that it took over $limit_s s: $*"
  fi
}

expect_code() { [ "$code" = "$1" ] || fail_job "It exited with $code, and not with $1."; }

fail_job() {
  echo "$1"
  cat gear.json route.json | cut -c -4000
  exit 1
}

headline() { sed -n '/^Delivers/s/ at .*//p; /^NO PLAN/p; /^The most/p; /^With --flow/p' card; }

backward() { echo "$1" | sed '1!G; h; $!d'; }

# Plans with $hoses and $pumps in both orders, and expects the same flow or the same NO PLAN.
plan_both_ways() {
  gear "$hoses" "$pumps"
  plan "$@"
  headline > first
  gear "$(backward "$hoses")" "$(backward "$pumps")"
  plan "$@"
  headline | cmp - first
}
