# Helpers for the scripts that time tight jobs, where a route takes nearly all of the hose.
limit_s=10

# Takes the name, the count, the length, the bore and the rating.
hose() {
  echo "{\"name\": \"$1\", \"count\": $2, \"length_m\": $3, \"diameter_mm\": $4, \"rating_kpa\": $5}"
}

# Takes a format and then pairs of numbers, and prints a JSON list with an item for each pair.
pairs() {
  format=$1
  shift
  echo "[$(printf "$format," "$@" | sed 's/,$//')]"
}

# Takes the name, the count, the least intake, and then the curve as pairs of L/min and kPa.
pump() {
  fields="\"name\": \"$1\", \"count\": $2, \"min_intake_kpa\": $3, \"max_lift_m\": 6"
  shift 3
  echo "{$fields, \"curve\": $(pairs '{"lpm": %s, "kpa": %s}' "$@")}"
}

# Takes the hoses and the pumps, one to a line.
gear() {
  echo "{\"min_hose_kpa\": 50, \"hoses\": [$(echo "$1" | paste -sd, -)],
    \"pumps\": [$(echo "$2" | paste -sd, -)]}" > gear.json
}

# Takes the water level, the nozzle's L/min and kPa, and then the profile and the spots as pairs.
route() {
  echo "{\"name\": \"Tight\", \"water_level_m\": $1, \"nozzle\": {\"lpm\": $2, \"kpa\": $3},
    \"profile\": $(pairs '{"at_m": %s, "height_m": %s}' $4),
    \"pump_spots\": $(pairs '{"name": "track", "from_m": %s, "to_m": %s}' $5)}" > route.json
}

# Takes any options, and leaves the answer in the file `card`.
plan() {
  code=0
  timeout "$limit_s" "$PROGRAM" "$@" gear.json route.json > card || code=$?
  if [ "$code" -gt 1 ]; then
    echo "It exited with $code, where 124 means that it took over $limit_s s: $*"
    cat gear.json route.json
    exit 1
  fi
}

headline() { sed -n '/^Delivers/s/ at .*//p; /^NO PLAN/p; /^The most/p; /^With --flow/p' card; }

backward() { echo "$1" | sed '1!G; h; $!d'; }

# Plans with $hoses and $pumps in both orders, and expects the same flow or the same NO PLAN.
plan_both_ways() {
  gear "$hoses" "$pumps"
  plan "$@"
  headline > first
  gear "$(backward "$hoses")" "$(backward "$pumps")"
  plan "$@"
  headline | cmp - first
}
