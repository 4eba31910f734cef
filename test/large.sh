#!/bin/sh
# Runs the built program, $PROGRAM, on a long plan and on the largest numbers that it accepts.
set -eu
steps=${STEPS:-35040}  # a year, in quarter hours

expect_text() {
  grep -qE -- "$1" out || { echo "expected '$1', but got: $(tail -n 40 out)"; exit 1; }
}

# Runs a plan in which some rule fails.
run() {
  code=0
  "$PROGRAM" dams.json inflows.csv schedule.csv "$@" > out || code=$?
  [ "$code" = 1 ] || { echo "expected exit code 1, but got $code"; exit 1; }
}

# Ten dams with eight turbines each, through floods and droughts, on a schedule that's mostly wrong.
awk -v steps="$steps" 'BEGIN {
  print "{\"step_minutes\": 15, \"turbine_models\": {\"t\": {\"forbidden\": [{\"from\": 22, \"to\": 85}]," > "dams.json"
  print "\"power\": {\"flows\": [20, 100], \"heads\": [40, 80], \"megawatts\": [[6, 35], [13, 70]]}}}, \"dams\": [" > "dams.json"
  inflows = "step"; schedule = "step"
  for (dam = 1; dam <= 10; dam++) {
    print "{\"name\": \"D" dam "\", \"levels\": [{\"volume\": 0, \"level\": 50}, {\"volume\": 2e7, \"level\": 70}]," > "dams.json"
    print "\"initial_volume\": 1e7, \"initial_release\": 100, \"tailwater_level\": 0, \"min_flow\": 30," > "dams.json"
    print "\"ramp_up_per_hour\": 300, \"ramp_down_per_hour\": 300, \"max_spill\": 200, \"delay_minutes\": " dam * 37 "," > "dams.json"
    print "\"turbines\": [\"t\", \"t\", \"t\", \"t\", \"t\", \"t\", \"t\", \"t\"]}" (dam < 10 ? "," : "]}") > "dams.json"
    inflows = inflows ",D" dam " inflow"; schedule = schedule ",D" dam " turbine"
  }
  print inflows > "inflows.csv"; print schedule > "schedule.csv"
  for (step = 1; step <= steps; step++) {
    inflows = step; schedule = step
    for (dam = 1; dam <= 10; dam++) {
      inflow = int(step / 500) % 4 * 60
      total += inflow * 900
      inflows = inflows "," inflow; schedule = schedule "," (step * dam * 7) % 900
    }
    print inflows > "inflows.csv"; print schedule > "schedule.csv"
  }
  printf "%.0f", total > "total"
}'
run
expect_text '^unaccounted for +0\.000$'
[ "$(awk '/^inflow / { gsub(",", ""); print $2 }' out)" = "$(cat total).000" ]
run --format csv
[ "$(wc -l < out)" -eq $((steps * 10 + 1)) ]

# Adding 12 to each inflow and withdrawing it again changes only those two columns.
cut -d, -f1,2,4- out > expected
mv inflows.csv plain.csv
awk -F, -v OFS=, '{
  for (dam = 1; dam <= 10; dam++) {
    $(dam + 1) = NR == 1 ? $(dam + 1) ",D" dam " withdrawal" : ($(dam + 1) + 12) ",12"
  }
  print
}' plain.csv > inflows.csv
run --format csv
cut -d, -f1,2,4,6- out | cmp - expected
mv plain.csv inflows.csv

# The same plan under 10,000 rows. Most are levels that last the whole run and cross each other.
awk -v steps="$steps" 'BEGIN {
  print "dam,limit,from,to,value"
  for (dam = 1; dam <= 10; dam++) {
    for (row = 0; row < 350; row++) {
      a = 8 * (row / 350) ^ 2; b = 8 * (1 - row / 350) ^ 2
      printf "D%d,max_level,1,%d,%.3f to %.3f\n", dam, steps, 61 + a, 61 + b
      printf "D%d,min_level,1,%d,%.3f to %.3f\n", dam, steps, 59 - a, 59 - b
    }
    for (row = 0; row < 100; row++) {
      from = int(row * steps / 100) + 1; span = from "," from + 999
      print "D" dam ",turbine_out," span "," row % 8 + 1
      print "D" dam ",min_flow," span "," row
      print "D" dam ",max_spill," span "," 150 + row
    }
  }
}' > limits.csv
run --format csv --limits limits.csv
[ "$(wc -l < out)" -eq $((steps * 10 + 1)) ]

# The same rows, in 1,000 files.
mv out expected
awk 'NR == 1 { header = $0; next }
NR % 10 == 2 { close(file); file = "part" NR ".csv"; print header > file }
{ print > file }' limits.csv
run --format csv $(printf -- '--limits %s ' part*.csv)
cmp out expected

# The first turbine is out until step 1,000, and the levels in force are always from 57 to 63.
tr -d '"' < out | awk -F, 'NR > 1 {
  if ($1 <= 1000 && $15 !~ /^0 /) { print "a turbine ran while it was out: " $0; exit 1 }
  if ($11 > 63 && $0 !~ /FAILED maximum level/) { print "too high: " $0; exit 1 }
  if ($11 < 57 && $0 !~ /FAILED minimum level/) { print "too low: " $0; exit 1 }
}'

# Exactly as much water as a run may have, with the longest step and the largest flows.
cat > dams.json <<'END'
{"step_minutes": 1000000,
 "turbine_models": {"t": {"power": {"flows": [0, 1e7], "heads": [0, 1e5], "megawatts": [[0, 0], [0, 1e6]]}}},
 "dams": [{"name": "A", "levels": [{"volume": 0, "level": -1e5}, {"volume": 1e15, "level": 0}],
   "initial_volume": 4e14, "initial_release": 1e7, "tailwater_level": -1e5, "turbines": ["t", "t"],
   "min_flow": 1e7, "ramp_up_per_hour": 1e7, "ramp_down_per_hour": 1e7, "max_spill": 1e7,
   "delay_minutes": 1000000}]}
END
printf 'step,A inflow\n1,0\n2,0\n' > inflows.csv
printf 'step,A turbine,A spill\n1,10000000,10000000\n2,10000000,10000000\n' > schedule.csv
run
expect_text '^total out +1,000,000,000,000,000\.000$'

# A canal that asks for more litres than 64 bits can count gets all that the reservoir has.
{ echo 'step,A inflow,A withdrawal'; seq 20 | sed 's/$/,0,10000000/'; } > inflows.csv
{ echo 'step,A turbine'; seq 20 | sed 's/$/,0/'; } > schedule.csv
run
expect_text '^withdrawn +399,999,999,960,000\.000$'
expect_text '^total out +1,000,000,000,000,000\.000$'
expect_text '^A +20 +1 +2 +10000000$'
