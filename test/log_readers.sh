#!/bin/sh
# Healthy targets that write on standard error recover, wherever the log goes.
set -eu

cat > target <<'END'
#!/bin/sh
echo "sim: starting $1 seed $3" >&2
echo "100 SCL 0"
for i in $(seq 20); do
  echo "sim: debug step $i of the controller's state machine, seed $3" >&2 || exit 74
done
echo "500 SCL 1"
END
cat > campaign <<'END'
#!/bin/sh
"$PROGRAM" c.json --simulator ./target --slack 1s > report
echo $? > code
END
chmod +x target campaign
plans=$(yes '{"fault": "stretch", "duration_us": 400}' | head -n 300 | paste -s -d ,)
echo '{"seed": 1, "deadline_us": 250000, "time_limit_ms": 2000, "plans": ['"$plans"']}' > c.json

failed=0
check() {
  found="$(tail -n 1 report), exit code $(cat code)"
  if [ "$found" != '300 plans: 300 recovered, 0 corrupted, 0 hung, 0 crashed, exit code 0' ]; then
    echo "$1: $found"
    failed=1
  fi
  rm report code
}

./campaign 2> log
check 'a file'
./campaign 2>&1 | (sleep 4; cat > late_log)
check 'a reader that pauses'
./campaign 2> /dev/full
check 'a full disk'
./campaign 2>&-
check 'a closed stream'
./campaign 2>&1 | head -n 5 > /dev/null
check 'a reader that quits'

# util-linux's script gives the campaign a terminal.
if script -V > /dev/null 2>&1; then
  script -qc 'stty tostop; ./campaign' /dev/null < /dev/null > /dev/null
  check 'a terminal with tostop'
fi

exit $failed
