#!/bin/sh
# Remarks from real processes, with streams that close early, helpers, crashes and kills.
set -eu

cat > target <<'END'
#!/bin/sh
case $2 in
  1) echo 'sim: starting' >&2; printf '100 SCL 0\n500 SCL 1\n'; echo '7 SCL 0' >&2 ;;
  2) printf '100 SDA 0\n190 SDA 1\n' > /dev/stderr ;;
  3) echo 100 SDA 0; printf watchdog >&2; exit 70 ;;
  4) exec 2>&-; printf '100 SCL 0\n500 SCL 1\n' ;;
  5) printf '100 SDA 0\n190 SDA 1\n'; exec >&-; sleep 0.5; echo afterword >&2 ;;
  6) sleep 60 > /dev/null & echo 100 BYTE ff ff ;;
  7) printf 'last words' >&2; echo 100 SCL 0; sleep 60 ;;
  8) printf 'a\377\000b\n' >&2; kill -KILL $$ ;;
esac
END
chmod +x target
plans=$(seq -s , -f '{"fault": "stretch", "duration_us": %g}' 8)
echo '{"seed": 1, "deadline_us": 1000000, "time_limit_ms": 30000, "plans": ['"$plans"']}' > c.json

code=0
"$PROGRAM" c.json --simulator ./target --jobs 8 > report 2> log || code=$?
test "$code" = 1

# A development build has a line of its own about the helper that it killed.
grep -v -e launched -e '^Exec: a child started with group: :tree exited' log |
  sort -s -t = -k 2,2n | sed 's/ reason=.*//' > found
diff - found <<'END'
info: remark plan=0 text="sim: starting"
info: remark plan=0 text="7 SCL 0"
info: classified plan=0 class="recovered"
info: remark plan=1 text="100 SDA 0"
info: remark plan=1 text="190 SDA 1"
info: classified plan=1 class="corrupted"
info: remark plan=2 text="watchdog"
info: classified plan=2 class="crashed"
info: classified plan=3 class="recovered"
info: remark plan=4 text="afterword"
info: classified plan=4 class="recovered"
info: classified plan=5 class="recovered"
warn: clock-hold timeout plan=6 deadline=1s
info: remark plan=6 text="last words"
info: classified plan=6 class="hung"
info: remark plan=7 text="a�\x00b"
info: classified plan=7 class="crashed"
END

# These are killed with their pipes still full of remarks.
cat > target <<'END'
#!/bin/sh
seq 30000 >&2
printf '0 SCL 0\n9999999 SDA 1\n'
sleep 60
END
code=0
"$PROGRAM" c.json --simulator ./target --jobs 8 > report 2> log || code=$?
test "$code" = 1
test "$(grep -c remark log) $(grep -c 'class="hung"' log)" = '240000 8'
