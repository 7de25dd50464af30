#!/bin/sh
# Targets that write on standard error get the same class, wherever the log goes.
set -eu

cat > target <<'END'
#!/bin/sh
echo "sim: starting $1 seed $3" >&2
echo "100 SCL 0"
for i in $(seq 20); do
  echo "sim: debug step $i of the controller's state machine, seed $3" >&2 || exit 74
done
echo "500 SCL 1"
END
cat > campaign <<'END'
#!/bin/sh
"$PROGRAM" c.json --simulator ./target --slack 1s > report
echo $? > code
END
chmod +x target campaign
plans=$(yes '{"fault": "stretch", "duration_us": 400}' | head -n 300 | paste -s -d ,)
echo '{"seed": 1, "deadline_us": 250000, "time_limit_ms": 2000, "plans": ['"$plans"']}' > c.json

failed=0
check() {
  found="$(tail -n 1 report), exit code $(cat code)"
  if [ "$found" != '300 plans: 300 recovered, 0 corrupted, 0 hung, 0 crashed, exit code 0' ]; then
    echo "$1: $found"
    failed=1
  fi
  rm report code
}

./campaign 2> log
check 'a file'
./campaign 2>&1 | (sleep 4; cat > late_log)
check 'a reader that pauses'
./campaign 2> /dev/full
check 'a full disk'
./campaign 2>&-
check 'a closed stream'
./campaign 2>&1 | head -n 5 > /dev/null
check 'a reader that quits'

# util-linux's script gives the campaign a terminal.
if script -V > /dev/null 2>&1; then
  script -qc 'stty tostop; ./campaign' /dev/null < /dev/null > /dev/null
  check 'a terminal with tostop'

  # A write there would suspend a background job. This one only comes to the foreground after its
  # target has let go of the clock, far too late.
  mkdir background
  cd background
  printf '#!/bin/sh\nseq 1000 >&2; echo 0 SCL 0; sleep 3; echo 1 SCL 1\n' > target
  chmod +x target
  sed 's/"plans".*/"plans": [{"fault": "stretch"}]}/' ../c.json > c.json
  echo 'stty tostop; "$PROGRAM" c.json --simulator ./target > report & sleep 4; fg' > session
  script -qc 'sh -m session' /dev/null < /dev/null > log
  grep -q 'hung  *held the clock low' report
  test "$(grep -c remark log)" = 1000
  cd ..
fi

# Both logs have each plan's lines, in order.
for log in log late_log; do
  test "$(wc -l < $log)" = $((300 * 23))
  awk '{ step = seen[$3]++ }
       step == 0 { is_right = $2 == "launched"; seeds[$3] = substr($5, 6) }
       step == 1 { is_right = $0 ~ "^info: remark .* text=.sim: starting stretch seed " seeds[$3] }
       step > 1 { is_right = $0 ~ "^info: remark .* step " step - 1 " .* seed " seeds[$3] }
       step == 22 { is_right = $2 == "classified" }
       !is_right { print "out of place: " $0; exit 1 }' $log
done

exit $failed
