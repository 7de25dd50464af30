#!/bin/sh
# Keeps a real target's failed plan by its seed, and loads the largest campaign of kept plans.
set -eu

cat > target <<'END'
#!/bin/sh
if [ "$2 $3" = '1000 11678959366368087537' ]; then echo 0 BYTE a5 ff; else echo 0 BYTE a5 a5; fi
END
chmod +x target
campaign() {
  echo '{"seed": '"$1"', "deadline_us": 200, "time_limit_ms": 60000, "plans": ['"$2"']}' > c.json
}

run() {
  code=0
  "$PROGRAM" c.json --simulator "$1" > report 2> log || code=$?
}

sweep() { echo '{"fault": "stretch", "sweep_us": {"from": '"$1"', "to": 1010, "step": '"$2"'}}'; }
failures() { awk '$5 == "corrupted" { print $1, $3, $4 }' report; }

# The sweep finds one bad plan, and a finer one loses it.
campaign 42 "$(sweep 15 5)"
run ./target
test "$(failures)" = '197 1000 11678959366368087537'
kept='{"fault": "stretch", "duration_us": 1000, "seed": '"$(failures | cut -d ' ' -f 3)"'}'
campaign 42 "$(sweep 4 4)"
run ./target
test "$code" = 0

# Plan 197 still has its seed, until the campaign's seed changes.
campaign 42 "$(sweep 4 4), $kept"
run ./target
test "$code" = 2
grep -q 'plans\[1\].seed.* plan 197 ' log
test "$(grep -c launched log)" = 0
campaign 43 "$(sweep 4 4), $kept"
run ./target
test "$code" = 1
test "$(failures)" = '252 1000 11678959366368087537'

# A million kept plans get as far as the first start, unless the last has the first one's seed.
most=$(seq -f '{"fault": "stretch", "seed": %.0f}' 999999 | paste -s -d ,)
campaign 42 "$most"', {"fault": "stretch", "seed": 0}'
run ./missing
test "$code" = 2
grep -q "can't run ./missing for plan 0" log
campaign 42 "$most"', {"fault": "stretch", "seed": 1}'
run ./missing
test "$code" = 2
grep -qF '"plans[999999].seed": is also the seed of plans[0]' log
