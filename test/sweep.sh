#!/bin/sh
# Sweeps real targets, beside the same plans written out, and loads the largest campaign.
set -eu

cat > target <<'END'
#!/bin/sh
printf '0 SCL 0\n%s SCL 1\n' "$2"
END
chmod +x target
campaign() {
  echo '{"seed": 7, "deadline_us": 200, "time_limit_ms": 60000, "plans": ['"$1"']}' > c.json
}

run() {
  code=0
  "$PROGRAM" c.json --slack 60s "$@" > report 2> log || code=$?
}

campaign "$(seq -f '{"fault": "stretch", "duration_us": %g}' 250 | sed p | paste -s -d ,)"
run --simulator ./target
mv report written_out
sweep='"fault": "stretch", "sweep_us": {"from": 1, "to": 250, "step": 1}'
campaign "{$sweep"', "repeat": 2}'
run --simulator ./target
test "$code" = 1
diff written_out report

campaign "{$sweep"', "repeat": 4, "expect": ["hung", "recovered"]}'
run --simulator ./target --summary
test "$code" = 0
diff - report <<'END'
entry  fault    duration_us  recovered  corrupted  hung  crashed  unexpected
#0     stretch  1-200        800        0          0     0        0
#0     stretch  201-250      0          0          200   0        0

1000 plans: 800 recovered, 0 corrupted, 200 hung, 0 crashed; 0 unexpected
END

# A million named entries get as far as the first start. slow/million.sh runs that many plans.
million=$(seq -f '{"name": "n%.0f", "fault": "stretch"}' 1000000 | paste -s -d ,)
campaign "$million"
run --simulator ./missing
test "$code" = 2
grep -q "can't run ./missing for plan 0" log
campaign "$million"', {"fault": "stretch"}'
run --simulator ./missing
test "$code" = 2
grep -q 'over 1000000 plans' log
