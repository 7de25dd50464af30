#!/bin/sh
# Suspends the built program while 800 targets hold the clock, until their limits have passed.
# Meanwhile 600 release it and exit, and 200 crash without a word, so none may be hung. With only
# 300, one round of catching up is enough, and this wouldn't notice if the others were left out.
set -eu

# Opening the named pipe blocks until this script opens it too. One target's release then comes
# after 40 KB of other lines. Some of those that crash have closed their output, and end after
# all the rest, so that nothing but their ends is left to catch up on.
cat > target <<'END'
#!/bin/sh
echo 0 SCL 0
if [ "$2" = 1 ]; then exec > /dev/null; fi
: > "holding/$3"
: < release
if [ "$2" = 1 ]; then sleep 3; fi
if [ "$1" = stuck_high ]; then exit 3; fi
if [ "$1" = stuck_low ]; then yes '0 SDA 1' | head -n 5000; fi
echo 1 SCL 1
END
chmod +x target
mkdir holding
mkfifo release
plans='{"fault": "stuck_low"},'$(yes '{"fault": "stretch"}' | head -n 599 | paste -s -d ,)
crashes='{"fault": "stuck_high"}, {"fault": "stuck_high", "duration_us": 1}'
plans=$plans,$(yes "$crashes" | head -n 100 | paste -s -d ,)
echo '{"seed": 1, "deadline_us": 9000000, "time_limit_ms": 10000, "plans": ['"$plans"']}' > c.json

"$PROGRAM" c.json --simulator ./target --jobs 800 > report 2> log &
campaign=$!
while [ "$(ls holding | wc -l)" -lt 800 ]; do
  kill -0 $campaign
  sleep 0.1
done
sleep 0.2
kill -STOP $campaign
exec 3<> release
sleep 11
kill -CONT $campaign
code=0
wait $campaign || code=$?
tail -n 1 report
test "$code" = 1
grep -qx '800 plans: 600 recovered, 0 corrupted, 0 hung, 200 crashed' report
