#!/bin/sh
# Runs the built program, $PROGRAM, on the example, and checks its output and exit codes.
set -eu
example=$(dirname "$0")/../example

# Runs the program, saves what it prints in the files out and err, and checks its exit code.
expect_exit() {
  expected_code=$1
  shift
  code=0
  "$PROGRAM" "$@" > out 2> err || code=$?
  if [ "$code" != "$expected_code" ]; then
    echo "$*: expected exit code $expected_code, but got $code: $(cat err)"
    exit 1
  fi
}

expect_text() {
  grep -qE -- "$2" "$1" || { echo "expected '$2' in $1, but got: $(cat "$1")"; exit 1; }
}

cp "$example/dams.json" "$example/inflows.csv" "$example/schedule.csv" .

expect_exit 0 dams.json inflows.csv schedule.csv
expect_text out '^unaccounted for +0\.000$'
expect_text out 'Every rule was kept'

# README.md shows that whole report.
awk '/^```/ { is_inside = !is_inside; next } is_inside' "$example/../README.md" | diff - out

expect_exit 0 dams.json inflows.csv schedule.csv --limits "$example/limits.csv"
expect_text out "190 \+ 0 is 90 over the turbines' capacity of 100"

printf 'dam,limit,from,to,value\nMillrace,min_flow,1,8,500\n' > licence.csv
printf 'dam,limit,from,to,value\nHighgate,turbine_out,3,4,2\n' > outages.csv
expect_exit 1 dams.json inflows.csv schedule.csv --limits licence.csv --limits outages.csv
expect_text out 'A rule FAILED for 8 of 16'
expect_text out "190 \+ 0 is 90 over the turbines' capacity of 100"

# Millrace has too little water to last until Highgate's arrives.
sed 's/"initial_volume": 300000/"initial_volume": 0/' dams.json > dry.json
expect_exit 1 dry.json inflows.csv schedule.csv
expect_text out '^Millrace +minimum flow +3 +1 +1 +15$'

# The range is for both of Highgate's turbines together.
sed 's/"from": 30, "to": 70/"from": 110, "to": 160/' dams.json > whole.json
expect_exit 2 whole.json inflows.csv schedule.csv
expect_text err '"francis".*A range is for one turbine'

expect_exit 2 missing.json inflows.csv schedule.csv
expect_text err 'no such file or folder'

expect_exit 0 --help
expect_text out usage
