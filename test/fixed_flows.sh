#!/bin/sh
# Runs the built program, $PROGRAM, for a year on a dam whose turbines can take hundreds of thousands
# of separate flows. That takes a few seconds, unless each step looks through them all.
set -eu

# Twenty turbines, each of which is off or at its one flow. The schedule asks for anything at all.
awk 'function draw(below) { seed = seed * 16807 % 2147483647; return seed % below }
BEGIN {
  seed = 1
  for (at = 1; at <= 20; at++) {
    flow = sprintf("%d.%03d", 20 + draw(280), draw(1000))
    comma = at > 1 ? ", " : ""
    models = models comma "\"t" at "\": {\"power\": {\"flows\": [" flow "], \"heads\": [40, 80], \"megawatts\": [[6], [13]]}}"
    names = names comma "\"t" at "\""
  }
  print "{\"step_minutes\": 60, \"turbine_models\": {" models "}, \"dams\": [{\"name\": \"A\"," > "dams.json"
  print "\"levels\": [{\"volume\": 0, \"level\": 50}, {\"volume\": 2e7, \"level\": 70}], \"initial_volume\": 1e7," > "dams.json"
  print "\"initial_release\": 1500, \"tailwater_level\": 0, \"min_flow\": 30, \"delay_minutes\": 0," > "dams.json"
  print "\"turbines\": [" names "]}]}" > "dams.json"
  print "step,A inflow" > "inflows.csv"; print "step,A turbine" > "schedule.csv"
  for (step = 1; step <= 8760; step++) {
    print step ",1500" > "inflows.csv"; print step "," draw(3000) > "schedule.csv"
  }
}'

timeout 60 "$PROGRAM" dams.json inflows.csv schedule.csv > out \
  || { echo "expected exit code 0 within a minute, but got $?"; exit 1; }
grep -qE '^unaccounted for +0\.000$' out
grep -q 'of 8,760 releases departed from the schedule. Every rule was kept' out

# The same turbines in five-minute steps, through floods and droughts and under every rule. There
# are so many steps that even one look through all the flows in each would be too slow.
sed -e 's/"step_minutes": 60/"step_minutes": 5/' \
  -e 's/"min_flow": 30,/"min_flow": 300, "ramp_up_per_hour": 9000, "ramp_down_per_hour": 9000, "max_spill": 200,/' \
  dams.json > ruled.json
awk 'function draw(below) { seed = seed * 16807 % 2147483647; return seed % below }
BEGIN {
  seed = 2
  print "step,A inflow" > "inflows.csv"; print "step,A turbine,A spill" > "schedule.csv"
  for (step = 1; step <= 105120; step++) {
    print step "," int(step / 500) % 4 * 1500 > "inflows.csv"
    print step "," draw(4000) "," draw(300) > "schedule.csv"
  }
}'

code=0
timeout 30 "$PROGRAM" ruled.json inflows.csv schedule.csv --format summary > out || code=$?
[ "$code" = 1 ] || { echo "expected exit code 1 within 30 s, but got $code"; exit 1; }
grep -qE '^unaccounted for +0\.000$' out
for rule in overflow 'minimum flow' 'ramp down' 'ramp up'; do grep -qE "^A +$rule " out; done

# Two turbines take turns to be out, 10,000 times. Listing the others' flows anew for each outage
# would take many minutes.
awk 'BEGIN {
  print "dam,limit,from,to,value"
  for (row = 0; row < 10000; row++) print "A,turbine_out," row * 10 + 1 "," row * 10 + 7 "," row % 2 + 1
}' > limits.csv
code=0
timeout 30 "$PROGRAM" ruled.json inflows.csv schedule.csv --limits limits.csv --format summary > out || code=$?
[ "$code" = 1 ] || { echo "expected exit code 1 within 30 s with outages, but got $code"; exit 1; }
grep -qE '^unaccounted for +0\.000$' out
