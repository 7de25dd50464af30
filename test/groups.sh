#!/bin/sh
# Real process groups: nothing of a target outlives its slot, or the program.
set -eu

# Each target crashes if a process of an earlier one is alive. Then it hangs, with a helper in its
# group and one outside it, which both ignore SIGTERM.
cat > target <<'END'
#!/bin/sh
for pid in $(cat pids); do
  if kill -0 "$pid" 2> /dev/null; then exit 9; fi
done
trap '' TERM
sleep 60 &
member=$!
setsid sleep 60 &
echo $$ $member $! > pids
echo 0 SCL 0
wait
END
chmod +x target

write_campaign() {
  : > pids
  plans=$(yes '{"fault": "stretch"}' | head -n 10 | paste -s -d ,)
  echo '{"seed": 1, "deadline_us": '"$1"', "time_limit_ms": 30000, "plans": ['"$plans"']}' > c.json
}

are_all_gone() {
  for pid in $(cat pids); do
    if kill -0 "$pid" 2> /dev/null; then return 1; fi
  done
}

within_10s() {
  for _ in $(seq 100); do
    if "$@"; then return; fi
    sleep 0.1
  done
  echo "never true: $*"
  exit 1
}

write_campaign 50000
code=0
"$PROGRAM" c.json --simulator ./target --jobs 1 > report 2> log || code=$?
test "$code" = 1
test "$(grep -c 'hung  *held the clock low' report)" = 10
are_all_gone

# A target that ends well takes its helpers with it too, and its slot doesn't wait for them.
sed 's/^wait$/echo 1 SCL 1/' target > quitter
chmod +x quitter
write_campaign 30000000
timeout 30 "$PROGRAM" c.json --simulator ./quitter --jobs 1 > report 2> log
grep -qx '10 plans: 10 recovered, 0 corrupted, 0 hung, 0 crashed' report
are_all_gone

for signal in TERM KILL; do
  write_campaign 30000000
  "$PROGRAM" c.json --simulator ./target --jobs 1 > report 2> log &
  campaign=$!
  within_10s test -s pids
  kill -s $signal $campaign
  if wait $campaign; then exit 1; fi
  within_10s are_all_gone
  test ! -s report
done
