#!/bin/sh
# Suspends the built program while 200 targets hold the clock, until their limits have passed. They
# all release it and exit meanwhile, so none may be blamed.
set -eu

cat > target <<'END'
#!/bin/sh
echo 0 SCL 0
: > "holding/$3"
while [ ! -e release ]; do sleep 0.5; done
echo 1 SCL 1
END
chmod +x target
mkdir holding
plans=$(yes '{"fault": "stretch"}' | head -n 200 | paste -s -d ,)
echo '{"seed": 1, "deadline_us": 9000000, "time_limit_ms": 10000, "plans": ['"$plans"']}' > c.json

"$PROGRAM" c.json --simulator ./target --jobs 200 > report 2> log &
campaign=$!
while [ "$(ls holding | wc -l)" -lt 200 ]; do
  kill -0 $campaign
  sleep 0.1
done
sleep 0.2
kill -STOP $campaign
: > release
sleep 11
kill -CONT $campaign
wait $campaign || { tail -n 1 report; exit 1; }
grep -qx '200 plans: 200 recovered, 0 corrupted, 0 hung, 0 crashed' report
