#!/bin/sh
# Nobody reads standard error for a while, as after `2>&1 | less`. That mustn't change a class.
set -eu

# By its duration, a target lets go of the clock 2 s too late, fills standard error so that its
# class can't be logged, or has a remark to make while that's full.
cat > target <<'END'
#!/bin/sh
echo 0 SCL 0
case $2 in
  1) sleep 3 ;;
  2) echo 1 SCL 1; yes '' | head -n 100000 >&2 ;;
  3) echo 'a remark' >&2 ;;
esac
echo 1 SCL 1
END
chmod +x target

run_plans() {
  plans=$(seq -s , -f '{"fault": "stretch", "duration_us": %g}' "$1")
  echo '{"seed": 1, "deadline_us": 1000000, "time_limit_ms": 30000, "plans": ['"$plans"']}' > c.json
  timeout 30 "$PROGRAM" c.json --simulator ./target --jobs 2 2>&1 > report | (sleep 5; grep . > log)
  test "$(awk '$2 == "stretch" { print $5 }' report | xargs)" = "$2"
  test "$(grep -c launched log) $(grep -c classified log)" = "$1 $1"
  grep -qx 'warn: clock-hold timeout plan=0 deadline=1s' log
}

run_plans 3 'hung recovered recovered'

# Here the log is still behind when the last target ends.
run_plans 2 'hung recovered'
