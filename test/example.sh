#!/bin/sh
# Runs README.md's examples, and compares their reports with the ones that are shown there.
set -eu

project=$(dirname "$0")/..
code=0
"$PROGRAM" "$project/examples/campaign.json" --simulator "$project/examples/target.sh" \
  --jobs 8 --slack 2s > report 2> log || code=$?
test "$code" = 1
shown() { sed -n "/^    $1/,\${s/^    //;p;/^$2/q;}" "$project/README.md"; }
shown 'plan  fault' '5 plans' | diff - report

code=0
"$PROGRAM" "$project/examples/sweep.json" --simulator "$project/examples/target.sh" \
  --slack 2s --summary > report 2> log || code=$?
test "$code" = 1
shown '{' '}' | diff - "$project/examples/sweep.json"
shown 'entry  ' '29 plans' | diff - report

# The kept plan is refused in the campaign that it came from, and fails again once that's reseeded.
kept=$(shown '{"name": "long-low"' '{')
run_kept() {
  sed -e "s/\"seed\": 42/\"seed\": $1/" -e "s/^  ]/, $kept]/" "$project/examples/sweep.json" > c.json
  code=0
  "$PROGRAM" c.json --simulator "$project/examples/target.sh" --slack 2s > report 2> log || code=$?
}

run_kept 42
test "$code" = 2
test "$(cat log)" = "stuckbus: c.json: $(shown '"plans.3.' '"')"
run_kept 43
test "$code" = 1
grep -q '^29  *stuck_low  *1300  *14489907499361736991  *crashed' report
