# stuckbus

Runs a fault campaign against a two-wire bus. It starts your target simulator once for each plan, as
a process group of its own, reads the trace that it prints, kills any target that holds the clock
low past its deadline, and reports each plan as recovered, corrupted, hung or crashed.

    stet build
    tmp/main examples/campaign.json --simulator examples/target.sh --jobs 8 --slack 200ms

The report goes to standard output. Each launch, timeout and class is logged on standard error.

    plan  fault       duration_us  seed                  class      reason
    0     stretch     400          13679457532755275413  recovered  left the bus idle
    1     stretch     400          2949826092126892291   hung       held the clock low past its deadline, by line 2's timestamp
    2     stretch     forever      5139283748462763858   hung       held the clock low past its deadline, in real time
    3     stuck_high  90           6349198060258255764   corrupted  line 1's byte was seen wrong
    4     stuck_low   5000         701532786141963250    crashed    exited with code 70

    5 plans: 1 recovered, 1 corrupted, 2 hung, 1 crashed

`--jobs` is how many targets run at once, 4 by default. The exit code is 0 if every plan recovered,
1 if any didn't, 2 if the campaign couldn't be run, and 3 if the report couldn't be written.

## The campaign file
It's JSON, as in [examples/campaign.json](examples/campaign.json).

| Name | What it is |
|-|-|
| `seed` | The campaign's seed, from 0 to 2^64 - 1. Plan N, counting from 0, gets SplitMix64's output N for it |
| `deadline_us` | The longest that a target may hold the clock low, in microseconds |
| `time_limit_ms` | The longest that a target may run, in real milliseconds |
| `plans` | The plans. Each has a `fault`, which is `stretch`, `stuck_low` or `stuck_high`. It may have a `duration_us`, without which the fault never ends, and a `deadline_us` of its own |

## The simulator
It's run as `SIMULATOR FAULT DURATION_US SEED`, where the duration may be `forever`. On standard
output it prints only trace lines, and **has to flush each one**. A timestamp is in microseconds.

    100 SCL 0         the clock goes low, or with 1 is released
    140 SDA 0         the same for the data line
    480 BYTE a5 ff    the byte a5 was sent, and ff was seen

Both lines start out released. A line that's earlier than the previous trace line is rejected, and
doesn't change them.

## The classes
The first row that fits decides.

| Class | The target |
|-|-|
| hung | held the clock low past its deadline, by its timestamps or in real time |
| corrupted | printed a timestamp that was earlier than the previous one |
| hung | was still running at the time limit |
| crashed | exited with a code other than 0, or was ended by a signal |
| corrupted | printed no trace, something that isn't a trace line, or a byte that was seen wrong, or left a line low |
| recovered | did none of those |

If your simulator runs slower than real time, or your deadlines are only a few milliseconds, give it
`--slack`. That's added to the deadline in real time, but not to the one for timestamps.

## What's proved, and what's only tested
Proved:
- No two plans of a campaign get the same seed.
- A line that's earlier than the previous one never changes the bus, and makes its target corrupted,
  unless that missed its deadline.
- A deadline counts as missed just when an accepted line or a check of the time finds the clock
  still held past it. No line but a release of the clock puts it off. A target that missed it is
  hung, whatever else it printed and however it ended.
- A target is only recovered if it exited with 0, missed no deadline, never went back in time and
  released the clock.
- The schedule never counts more plans as running than its limit, and is only done when every plan
  has one finding. That a plan starts and finishes at most once is checked on every call.

Only tested: reading the campaign and the trace lines, the other causes of each class, the report
and the log, and the loop that connects those rules to real processes. That includes that the time
is checked promptly, and that a hung target's whole group is gone before its slot starts another.
The scripts in test/ try those on real processes, with up to 1,000 plans.
