#!/bin/sh
# Suspends the built program while 600 targets hold the clock, until their limits have passed. They
# all release it and exit meanwhile, so none may be blamed. With only 300, one round of catching up
# is enough, and this wouldn't notice if the others were left out.
set -eu

# Opening the named pipe blocks until this script opens it too. One target's release then comes
# after 40 KB of other lines.
cat > target <<'END'
#!/bin/sh
echo 0 SCL 0
: > "holding/$3"
: < release
if [ "$1" = stuck_low ]; then yes '0 SDA 1' | head -n 5000; fi
echo 1 SCL 1
END
chmod +x target
mkdir holding
mkfifo release
plans='{"fault": "stuck_low"},'$(yes '{"fault": "stretch"}' | head -n 599 | paste -s -d ,)
echo '{"seed": 1, "deadline_us": 9000000, "time_limit_ms": 10000, "plans": ['"$plans"']}' > c.json

"$PROGRAM" c.json --simulator ./target --jobs 600 > report 2> log &
campaign=$!
while [ "$(ls holding | wc -l)" -lt 600 ]; do
  kill -0 $campaign
  sleep 0.1
done
sleep 0.2
kill -STOP $campaign
exec 3<> release
sleep 11
kill -CONT $campaign
wait $campaign || { tail -n 1 report; exit 1; }
grep -qx '600 plans: 600 recovered, 0 corrupted, 0 hung, 0 crashed' report
