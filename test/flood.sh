#!/bin/sh
# Targets that write far more remarks than the log may hold back.
set -eu

cat > target <<'END'
#!/bin/sh
echo 0 SDA 1
seq -f '%0100.0f' "$2" >&2
END
chmod +x target
echo '{"seed": 1, "deadline_us": 1000000, "time_limit_ms": 60000, "plans": [
  {"fault": "stretch", "duration_us": 200000}, {"fault": "stretch", "duration_us": 200000}]}' > c.json

# Each plan's remarks are in order, and those that aren't there are counted before its class.
check_log() {
  grep -qx '2 plans: 2 recovered, 0 corrupted, 0 hung, 0 crashed' report
  awk -F '[ ="]+' '
    $2 == "remark" { if ($6 + 0 <= last[$4]) exit 1; last[$4] = $6 + 0; count[$4]++ }
    $3 == "dropped" { count[$5] += $7 }
    $2 == "classified" { print count[$4] }' log > counts
  test "$(xargs < counts)" = '200000 200000'
}

"$PROGRAM" c.json --simulator ./target > report 2> log
check_log
test "$(grep -c dropped log)" = 0

# This reader only begins once both targets have written everything, one after the other.
echo ': > "done.$3"' >> target
"$PROGRAM" c.json --simulator ./target --jobs 1 2>&1 > report | {
  for _ in $(seq 600); do
    if [ "$(ls | grep -c '^done')" = 2 ]; then break; fi
    sleep 0.1
  done
  ls | grep -c '^done' > finished
  cat > log
}
check_log
test "$(cat finished)" = 2
megabytes=$(($(wc -c < log) >> 20))
test "$megabytes" = 16
