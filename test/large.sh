#!/bin/sh
# Runs 1,000 plans, with more jobs than the program has file descriptors for.
set -eu

cat > target <<'END'
#!/bin/sh
case $1-$2 in
  stretch-forever) echo 0 SCL 0; exec sleep 60 ;;
  stretch-*) printf '0 SCL 0\n40 SCL 1\n' ;;
  stuck_low-*) printf '5 SDA 0\n4 SDA 1\n' ;;
  stuck_high-*) exit 3 ;;
esac
END
chmod +x target
four='{"fault": "stretch", "deadline_us": 500000}, {"fault": "stretch", "duration_us": 40},'
four="$four"'{"fault": "stuck_low"}, {"fault": "stuck_high"}'
plans=$(yes "$four" | head -n 250 | paste -s -d ,)
echo '{"seed": 7, "deadline_us": 20000000, "time_limit_ms": 30000, "plans": ['"$plans"']}' > c.json

code=0
(ulimit -n 128; exec "$PROGRAM" c.json --simulator ./target --jobs 1000 > report 2> log) || code=$?
test "$code" = 1
awk 'NR > 1 && NF && $2 != "plans:" { print $1, $5 }' report > found
seq 0 999 | awk '{ split("hung recovered corrupted crashed", class); print $1, class[$1 % 4 + 1] }' |
  diff - found
test "$(sed -n 2,1001p report | awk '{ print $4 }' | sort -u | wc -l)" = 1000
test "$(grep -c launched log)" = 1000
test "$(grep -c 'clock-hold timeout' log)" = 250
test "$(grep -c classified log)" = 1000
