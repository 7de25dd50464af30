# Reviews
## 2027-01-07, of ab628b1
Two bugs, both seen with the built program on 4 cores.

### 1. A healthy target is hung when the log goes to a terminal, and recovered when it goes to a file
`c.json`:

    {"seed": 42, "deadline_us": 100000, "time_limit_ms": 5000,
      "plans": [{"fault": "stretch", "duration_us": 100, "repeat": 20}]}

`chatty`, which takes 18 ms by itself, against that deadline of 100 ms:

    #!/bin/sh
    echo 100 SCL 0
    seq -f 'debug: cycle %g state=idle scl=0 sda=1' 50000 >&2
    echo 200 SCL 1

Run it twice. `script` gives it a terminal that's read quickly.

    tmp/main c.json --simulator ./chatty 2>log
    script -qc 'tmp/main c.json --simulator ./chatty >report' /dev/null >/dev/null

**The right answer** is 20 recovered both times. Rule 8 in NOTES.md says that every plan gets the
same class whether the log is read quickly, slowly or not at all. NOTES.md does let a flood of
remarks cost a target time, but not a class that depends on the log's reader.

**What it did,** 5 times out of 5: the first gave 20 recovered, and the second 20 hung, each with
`held the clock low past its deadline, in real time`. Nothing says that the log was to blame.

- With a terminal that nobody read for the first 4 s, all 20 recovered. So they did in tmux, and
  with a pipe, read or stalled.
- With the examples' deadline of 25000 us, 15,000 remarks were enough for 20 hung against 20
  recovered. At `--jobs 1`, 200,000 remarks and 150000 us did the same.
- A pipe can differ too. A C target that wrote 20,000 remarks in a hold, one write each, with a
  deadline of 25000 us, recovered 100 times of 100 with a file, and was hung 74 times with a pipe
  that was read quickly, and twice with one that was stalled.

The sizes will depend on the machine's speed.

### 2. A target whose parent is killed is hung, not crashed, and its group lives on
This one is minor, since it takes a kill from outside. Run one plan, with `deadline_us` 2000000 and
`time_limit_ms` 3000, and 50 ms later run `kill -9 $(cat parent)`:

    #!/bin/sh
    echo $PPID > parent; echo 1 SCL 0; sleep 4.25; echo 2 SCL 1

**The right answer** is crashed. NOTES.md says that if the `stet-exec` process is itself killed,
"the target has crashed and what it started lives on". Were it hung, rule 3 would have its whole
group killed.

**What it did:** it waited 2 s, reported `hung  held the clock low past its deadline, in real time`,
and left `sleep` running. With `SCL 1` as the first line it did report crashed, but only at the time
limit.

### Known gaps, for the owner to decide
README.md or NOTES.md names each of these. I tried them, and each could hurt a user.
- **A kept plan can't go back into its own campaign.** The ticket's entry, after 200 plans with the
  campaign seed 42, is refused with exit code 2. That's the ticket's own use, and the way out gives
  every other plan a new seed. It's the open question in NOTES.md.
- **A hold that's too long can pass as recovered, with no warning.** A hold of 1.5 s in real time
  passed a deadline of 300 ms while the program was suspended. A hold of 1 s passed 25 ms when the
  simulator didn't flush. Holds of 28 ms passed 25 ms in 25 plans of 200, and in 112 at `--jobs 32`.
  In each case the timestamps were in time.
- **A healthy target can be hung by this program's own delay, with no warning.** One with 170 KB of
  remarks to write was hung by a suspension of 1 s. With the log in a file, targets that wrote 10,000
  remarks in a hold all recovered at `--jobs 4`, and 33 of 40 were hung at `--jobs 16`.
- **Rebuilding the simulator in place loses the report.** It was open for writing for 0.2 s, and the
  campaign stopped with exit code 2 after 160 of 400 plans. Their classes are only in the log.
- **A crash can be reported as hung.** A target that exited with 70 right after `SCL 0`, with a
  gigabyte to free, was hung at a deadline of 25 ms.
- **A bad timestamp can hide a hold.** `9000000 SCL 0; 10 SDA 1; 20 SDA 0; 50000 SCL 1` is corrupted
  and not hung, as is `100 SDA 1; 50 SCL 0; 900000 SCL 1`. Neither passes as recovered.

### What else I tried, and found right
- 2,308 random plans with sweeps, repeats, kept seeds, expectations, traces and long remarks, against
  a separate model of the seeds, the classes, the remarks' text and the summary.
- Seeds at and past their limits, or as fractions, exponents or text; names given twice; a campaign
  that's empty, cut short, doubled, piped or linked; a million kept plans loaded, and 50,000 run.
- Targets that stop themselves, close their streams, leave helpers, signal their group or print
  without end, and simulators with odd names or that can't be run.
- The log in a file shared with the report, a socket, a closed pipe and a full device. Stalled logs
  beside real holds, up to 500 jobs, limits of 6 to 47 descriptors, and stopping by six signals.

## 2027-01-07, a second review, of f904793
Three more bugs, all seen with the built program on 4 cores. The first two depend on just when the
program is suspended.

### 1. A campaign that's stopped and continued can freeze for good, and its hung target isn't killed
`c.json`:

    {"seed": 42, "deadline_us": 10000000, "time_limit_ms": 15000, "plans": [
      {"fault": "stretch"}, {"fault": "stretch", "duration_us": 100, "repeat": 10000}]}

Run this as a bash script. It pauses the program's process group, as `kill -STOP %1` would.

    setsid tmp/main c.json --simulator examples/target.sh >report 2>log &
    sleep 0.1
    for i in $(seq 500); do kill -STOP -- -$!; sleep 0.005; kill -CONT -- -$!; sleep 0.005; done
    sleep 50; tail -1 report; grep -c classified log; kill -9 $!

**The right answer** is 10000 recovered and 1 hung, by rules 1 to 3 in NOTES.md, which also has the
program catch up after a suspension. The last `CONT` came after 6 s, before plan 0's deadline.

**What it did,** in 3 runs of 5: it stopped for good after 446, 2536 and 3257 plans, with no message
and no report. After 56 s, plan 0's target was still alive with the clock low.

- `ps` showed the program in state `D`, and a second copy of it in state `T`. In another frozen run,
  neither a further `CONT` nor `TERM` did anything, and it took `KILL` to end it.
- One pause seldom does it. Eight campaigns of eight froze, each after 42 to 915 pauses.
- It didn't happen in 6,000 pauses by Ctrl-Z's `TSTP`, or in 6,000 by `STOP` to the process alone.

### 2. After Ctrl-Z for 35 s, a plan can be run twice, and its first run is lost
`c.json`:

    {"seed": 42, "deadline_us": 1000000, "time_limit_ms": 5000,
      "plans": [{"fault": "stretch", "duration_us": 100, "repeat": 100}]}

`counted`:

    #!/bin/sh
    echo $3 >> runs; echo starting >&2; echo 1 SDA 1

Start `tmp/main c.json --simulator ./counted >report 2>log`. Send its group `TSTP` 20 to 50 ms later,
and `CONT` 35 s after that.

**The right answer** is 100 lines in `runs`. README.md says that the simulator is started once for
each plan, and rule 10 that every remark is logged or counted as dropped.

**What it did,** in 9 campaigns of 100: `runs` had 101 lines, with one seed twice. The log had 100
launches, 100 remarks and none dropped. Its only hint was `warn: no room for another process yet
plan=47 running=1`, though there was plenty of room. The report had each plan once, so this matters
most where a simulator keeps files or state.

It also happened in 19 of 150 at `--jobs 2`, but in none of 500 at `--jobs 1`, and never with a pause
of 25 s.

### 3. A release in time is hung if it's the last line, has no ending, and the target lives on
This one is minor. Run a plan with `deadline_us` 100000 and `time_limit_ms` 5000:

    #!/bin/sh
    printf "1 SCL 0\n2 SCL 1"; exec >&-; sleep 0.3

**The right answer** is recovered. The target released the clock and closed its output at once.
NOTES.md says that a last line needs no line ending, and rule 2 that a target that lets go in time
isn't blamed.

**What it did,** 20 times of 20: `hung  held the clock low past its deadline, in real time`. It
recovered with a line ending, or if it exited at once.

### A known gap, for the owner to decide
- **A wrapper that saves the trace can turn a corrupted plan into a recovered one, with no warning.**
  NOTES.md says that what a target started is killed when its main process ends. That can be a `tee`
  that hasn't yet passed on the last lines. This bash script was *recovered* in 4 plans of 200, and in
  18 at `--jobs 16`, though by itself it printed the wrong byte every time:

      exec > >(tee /dev/null); echo 1 SCL 0; echo 2 SCL 1; sleep 0.05; echo 3 BYTE a5 ff

  With `{ …; } | tee` all 200 were corrupted. The first form on standard error lost a crashing
  target's last remark in 4 plans of 200. NOTES.md recommends a wrapper script without this warning.

### What else I tried, and found right
- The classes and remarks of 7,000 plans, with ten kinds of target, under 1,200 suspensions by `TSTP`
  that each outlasted the deadline and the time limit.
- 3,000 hung targets at `--jobs 3000`; crashes with the clock low at up to 400 jobs, or with 200
  helpers; a target whose main thread ends first; and this program as its own simulator.
- Deadlines, time limits, sweeps, repeats, jobs and timestamps at 2^63 - 1; odd values of `--slack` and
  `expect`; and trace lines with signs, tabs, CR, NUL or a byte-order mark, or of about 4,096 bytes.
- The log at a limit on file size, on a read-only descriptor, in a FIFO with no reader, and on a
  terminal or socket that hangs up. 100 MB of long remarks through a pipe lost none.
- A start with `SIGHUP` or `SIGCHLD` ignored, signals blocked or standard streams closed, and the
  variables, limits and descriptors that a target inherits.
