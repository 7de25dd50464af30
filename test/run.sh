#!/bin/sh
# Runs the built program on real targets, which between them end up in every class.
set -eu

cat > target <<'END'
#!/bin/sh
case $2 in
  1) printf '0 SCL 0\n40 SCL 1\n'; echo 'a remark of the simulator' >&2 ;;
  2) printf '5 SDA 0\n4 SDA 1\n' ;;
  3) printf '5 SDA 0\n4 SDA 1\n6 SCL 0\n'; sleep 60 ;;
  4) printf '5 SCL 0\n1'; kill -KILL $$ ;;
  5) printf '0 SCL 0\n'; exec yes '1 SDA 1' ;;
  6) exec cat /dev/zero ;;
  7) kill -STOP $$ ;;
  8) echo 1 SDA 1; kill -TTIN $$ ;;
  9) echo 0 SCL 0; exec sleep 60 > /dev/null ;;
esac
END
chmod +x target
plans=$(seq -s , -f '{"fault": "stretch", "duration_us": %g}' 9)
echo '{"seed": 1, "deadline_us": 1000000, "time_limit_ms": 5000, "plans": ['"$plans"']}' > c.json

code=0
"$PROGRAM" c.json --simulator ./target --jobs 9 > report 2> log || code=$?
test "$code" = 1
tr -s ' ' < report | cut -d ' ' -f 1,5- | sed -n 2,10p > found
diff - found <<'END'
0 recovered left the bus idle
1 corrupted line 2's timestamp is earlier than the previous line's
2 hung held the clock low past its deadline, in real time
3 crashed was ended by signal 9
4 hung held the clock low past its deadline, in real time
5 hung was still running at the time limit
6 hung was still running at the time limit
7 crashed tried to use the terminal
8 hung held the clock low past its deadline, in real time
END
grep -qx 'info: remark plan=0 text="a remark of the simulator"' log
