#!/bin/sh
# Runs README.md's examples, and compares their reports with the ones that are shown there.
set -eu

project=$(dirname "$0")/..
code=0
"$PROGRAM" "$project/examples/campaign.json" --simulator "$project/examples/target.sh" \
  --jobs 8 --slack 2s > report 2> log || code=$?
test "$code" = 1
shown() { sed -n "/^    $1/,\${s/^    //;p;/^$2/q;}" "$project/README.md"; }
shown 'plan  fault' '5 plans' | diff - report

code=0
"$PROGRAM" "$project/examples/sweep.json" --simulator "$project/examples/target.sh" \
  --slack 2s --summary > report 2> log || code=$?
test "$code" = 1
shown '{' '}' | diff - "$project/examples/sweep.json"
shown 'entry  ' '29 plans' | diff - report
