#!/bin/sh
# Runs README.md's example, and compares its report with the one that's shown there.
set -eu

project=$(dirname "$0")/..
code=0
"$PROGRAM" "$project/examples/campaign.json" --simulator "$project/examples/target.sh" \
  --jobs 8 --slack 2s > report 2> log || code=$?
test "$code" = 1
sed -n '/^    plan  fault/,/^    5 plans/{s/^    //;p;}' "$project/README.md" | diff - report
