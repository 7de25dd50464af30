#!/bin/sh
# Targets that write remarks without end delay no kill, and are killed themselves.
set -eu

# Empty lines make the most remarks. 400 targets write them, while 5 let go of the clock too late.
cat > target <<'END'
#!/bin/sh
if [ "$1" = stretch ]; then
  : < go
  sleep 1
  echo 0 SCL 0
  sleep 1
  echo 1 SCL 1
  : > "outlived.$3"
else
  : > "ready/$3"
  : < go
  echo 0 SCL 0
  exec yes '' >&2
fi
END
chmod +x target
mkfifo go
floods=$(yes '{"fault": "stuck_low", "deadline_us": 3000000}' | head -n 400 | paste -s -d ,)
holds=$(yes '{"fault": "stretch"}' | head -n 5 | paste -s -d ,)
echo '{"seed": 1, "deadline_us": 100000, "time_limit_ms": 60000, "plans": ['"$holds,$floods"']}' > c.json

mkdir ready
"$PROGRAM" c.json --simulator ./target --jobs 405 2>&1 > report | grep -c classified > count &
while [ "$(ls ready | wc -l)" -lt 400 ]; do
  kill -0 $!
  sleep 0.1
done
exec 3<> go
wait
test "$(grep -c 'hung  *held the clock low' report) $(cat count)" = '405 405'
test "$(ls | grep -c outlived)" = 0
