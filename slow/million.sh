#!/bin/sh
# Runs the largest campaign, in which every plan is unexpected. It takes about 15 minutes.
# Usage: slow/million.sh tmp/main
set -eu

folder=$(mktemp -d)
trap 'rm -r "$folder"' EXIT
cat > "$folder/c.json" <<'END'
{"seed": 1, "deadline_us": 1000, "time_limit_ms": 60000, "plans": [
  {"fault": "stretch", "sweep_us": {"from": 1, "to": 1000000, "step": 1}, "expect": ["hung"]}
]}
END

code=0
"$1" "$folder/c.json" --simulator true --summary > "$folder/report" 2> /dev/null || code=$?
test "$code" = 1
test "$(sed -n 2p "$folder/report" | tr -s ' ')" = '#0 stretch 1-1000000 0 1000000 0 0 1000000'
test "$(grep -c 'printed no trace (expected hung)$' "$folder/report")" = 1000000
test "$(tail -n 1 "$folder/report")" = \
  '1000000 plans: 0 recovered, 1000000 corrupted, 0 hung, 0 crashed; 1000000 unexpected'
