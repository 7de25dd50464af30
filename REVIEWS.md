# Reviews
## 2027-01-07, of ab628b1
Two bugs, both seen with the built program on 4 cores.

### 1. A healthy target is hung when the log goes to a terminal, and recovered when it goes to a file
`c.json`:

    {"seed": 42, "deadline_us": 100000, "time_limit_ms": 5000,
      "plans": [{"fault": "stretch", "duration_us": 100, "repeat": 20}]}

`chatty`, which takes 18 ms by itself, against that deadline of 100 ms:

    #!/bin/sh
    echo 100 SCL 0
    seq -f 'debug: cycle %g state=idle scl=0 sda=1' 50000 >&2
    echo 200 SCL 1

Run it twice. `script` gives it a terminal that's read quickly.

    tmp/main c.json --simulator ./chatty 2>log
    script -qc 'tmp/main c.json --simulator ./chatty >report' /dev/null >/dev/null

**The right answer** is 20 recovered both times. Rule 8 in NOTES.md says that every plan gets the
same class whether the log is read quickly, slowly or not at all. NOTES.md does let a flood of
remarks cost a target time, but not a class that depends on the log's reader.

**What it did,** 5 times out of 5: the first gave 20 recovered, and the second 20 hung, each with
`held the clock low past its deadline, in real time`. Nothing says that the log was to blame.

- With a terminal that nobody read for the first 4 s, all 20 recovered. So they did in tmux, and
  with a pipe, read or stalled.
- With the examples' deadline of 25000 us, 15,000 remarks were enough for 20 hung against 20
  recovered. At `--jobs 1`, 200,000 remarks and 150000 us did the same.
- A pipe can differ too. A C target that wrote 20,000 remarks in a hold, one write each, with a
  deadline of 25000 us, recovered 100 times of 100 with a file, and was hung 74 times with a pipe
  that was read quickly, and twice with one that was stalled.

The sizes will depend on the machine's speed.

### 2. A target whose parent is killed is hung, not crashed, and its group lives on
This one is minor, since it takes a kill from outside. Run one plan, with `deadline_us` 2000000 and
`time_limit_ms` 3000, and 50 ms later run `kill -9 $(cat parent)`:

    #!/bin/sh
    echo $PPID > parent; echo 1 SCL 0; sleep 4.25; echo 2 SCL 1

**The right answer** is crashed. NOTES.md says that if the `stet-exec` process is itself killed,
"the target has crashed and what it started lives on". Were it hung, rule 3 would have its whole
group killed.

**What it did:** it waited 2 s, reported `hung  held the clock low past its deadline, in real time`,
and left `sleep` running. With `SCL 1` as the first line it did report crashed, but only at the time
limit.

### Known gaps, for the owner to decide
README.md or NOTES.md names each of these. I tried them, and each could hurt a user.
- **A kept plan can't go back into its own campaign.** The ticket's entry, after 200 plans with the
  campaign seed 42, is refused with exit code 2. That's the ticket's own use, and the way out gives
  every other plan a new seed. It's the open question in NOTES.md.
- **A hold that's too long can pass as recovered, with no warning.** A hold of 1.5 s in real time
  passed a deadline of 300 ms while the program was suspended. A hold of 1 s passed 25 ms when the
  simulator didn't flush. Holds of 28 ms passed 25 ms in 25 plans of 200, and in 112 at `--jobs 32`.
  In each case the timestamps were in time.
- **A healthy target can be hung by this program's own delay, with no warning.** One with 170 KB of
  remarks to write was hung by a suspension of 1 s. With the log in a file, targets that wrote 10,000
  remarks in a hold all recovered at `--jobs 4`, and 33 of 40 were hung at `--jobs 16`.
- **Rebuilding the simulator in place loses the report.** It was open for writing for 0.2 s, and the
  campaign stopped with exit code 2 after 160 of 400 plans. Their classes are only in the log.
- **A crash can be reported as hung.** A target that exited with 70 right after `SCL 0`, with a
  gigabyte to free, was hung at a deadline of 25 ms.
- **A bad timestamp can hide a hold.** `9000000 SCL 0; 10 SDA 1; 20 SDA 0; 50000 SCL 1` is corrupted
  and not hung, as is `100 SDA 1; 50 SCL 0; 900000 SCL 1`. Neither passes as recovered.

### What else I tried, and found right
- 2,308 random plans with sweeps, repeats, kept seeds, expectations, traces and long remarks, against
  a separate model of the seeds, the classes, the remarks' text and the summary.
- Seeds at and past their limits, or as fractions, exponents or text; names given twice; a campaign
  that's empty, cut short, doubled, piped or linked; a million kept plans loaded, and 50,000 run.
- Targets that stop themselves, close their streams, leave helpers, signal their group or print
  without end, and simulators with odd names or that can't be run.
- The log in a file shared with the report, a socket, a closed pipe and a full device. Stalled logs
  beside real holds, up to 500 jobs, limits of 6 to 47 descriptors, and stopping by six signals.
