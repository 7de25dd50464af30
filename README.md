# stuckbus

Runs a fault campaign against a two-wire bus. It starts your target simulator once for each plan, as
a process group of its own, reads the trace that it prints, kills any target that holds the clock
low past its deadline, and reports each plan as recovered, corrupted, hung or crashed.

    stet build
    tmp/main examples/campaign.json --simulator examples/target.sh --jobs 8 --slack 200ms

The report goes to standard output. Each launch, remark, timeout and class is logged on standard
error.

    plan  fault       duration_us  seed                  class      reason
    0     stretch     400          13679457532755275413  recovered  left the bus idle
    1     stretch     400          2949826092126892291   hung       held the clock low past its deadline, by line 2's timestamp
    2     stretch     forever      5139283748462763858   hung       held the clock low past its deadline, in real time
    3     stuck_high  90           6349198060258255764   corrupted  line 1's byte was seen wrong
    4     stuck_low   5000         701532786141963250    crashed    exited with code 70

    5 plans: 1 recovered, 1 corrupted, 2 hung, 1 crashed

`--jobs` is how many targets run at once, 4 by default. The exit code is 0 if every plan is in a
class that you expected, 1 if any isn't, 2 if the campaign couldn't be run, and 3 if the report
couldn't be written. Unless you say otherwise, every plan is expected to recover.

## The campaign file
It's JSON, as in [examples/campaign.json](examples/campaign.json).

| Name | What it is |
|-|-|
| `seed` | The campaign's seed, from 0 to 2^64 - 1. Plan N, counting from 0, gets SplitMix64's output N for it, unless its entry gives a seed |
| `deadline_us` | The longest that a target may hold the clock low, in microseconds |
| `time_limit_ms` | The longest that a target may run, in real milliseconds |
| `plans` | A list of entries, each of which stands for one plan or several, up to 1000000 in all |

An entry needs only its `fault`.

| Name | What it is |
|-|-|
| `fault` | `stretch`, `stuck_low` or `stuck_high` |
| `duration_us` | How long the fault lasts. Without this or `sweep_us`, it never ends |
| `sweep_us` | Several durations, in place of `duration_us`. `{"from": 100, "to": 1100, "step": 300}` is 100, 400, 700 and 1000. All three are required and at least 1, and `from` can't be above `to` |
| `repeat` | How many plans to run for each duration, 1 by default |
| `deadline_us` | A deadline of its own |
| `seed` | A seed of its own, from 0 to 2^64 - 1, that no other plan has. The entry then stands for one plan, so it can't have `sweep_us`, or a `repeat` above 1 |
| `name` | 1 to 40 ASCII letters, digits, `-` or `_`, that no other entry has. Without one, the summary shows it as `#N`, its position from 0 |
| `expect` | One or more different classes, `["recovered"]` by default. A plan in any other is *unexpected* |

Plans are numbered by entry, then by rising duration, then by repeat. A campaign with a mistake is
refused before any target starts.

## A sweep and its summary
[examples/sweep.json](examples/sweep.json) asks how long each fault may last:

    {
      "seed": 42,
      "deadline_us": 25000,
      "time_limit_ms": 5000,
      "plans": [
        {"name": "clock", "fault": "stretch", "sweep_us": {"from": 5000, "to": 30000, "step": 5000},
          "repeat": 3, "expect": ["recovered", "hung"]},
        {"name": "never-lets-go", "fault": "stretch", "expect": ["hung"]},
        {"name": "data", "fault": "stuck_low", "sweep_us": {"from": 100, "to": 1400, "step": 300},
          "repeat": 2, "expect": ["recovered"]}
      ]
    }

With `--summary`, neighboring durations of an entry share a row if their plans fell in the same set
of classes, and only the unexpected plans are listed.

    tmp/main examples/sweep.json --simulator examples/target.sh --slack 200ms --summary

    entry          fault      duration_us  recovered  corrupted  hung  crashed  unexpected
    clock          stretch    5000-25000   15         0          0     0        0
    clock          stretch    30000        0          0          3     0        0
    never-lets-go  stretch    forever      0          0          1     0        0
    data           stuck_low  100-1000     8          0          0     0        0
    data           stuck_low  1300         0          0          0     2        2

    plan  fault      duration_us  seed                  class    reason
    27    stuck_low  1300         14489907499361736991  crashed  exited with code 70 (expected recovered)
    28    stuck_low  1300         17375492307696512263  crashed  exited with code 70 (expected recovered)

    29 plans: 23 recovered, 0 corrupted, 4 hung, 2 crashed; 2 unexpected

With or without `--summary`, an unexpected plan's reason says what was expected if its entry has
`expect`, and the totals count the unexpected plans if any entry has it.

## Keeping a plan that failed
A plan's seed comes from its number, so it changes when you add or remove plans before it. To try a
failed plan on every new firmware, copy its fault, duration and seed from the report into an entry.
This keeps plan 27 above:

    {"name": "long-low", "fault": "stuck_low", "duration_us": 1300, "seed": 14489907499361736991}

Leave out `duration_us` if the report says `forever`. The report doesn't show `deadline_us` or
`expect`, so copy those from the plan's old entry if it had them. The kept plan has that seed
wherever its entry stands, and is numbered, judged and summarized like any other.

**If you add the entry to the campaign that it came from, change that campaign's `seed` too.**
Otherwise plan 27 still gets the same seed for its number, and since no two plans may share one, the
campaign is refused:

    "plans[3].seed": is also the seed that plan 27 gets for its number, so change the campaign's seed

That gives new seeds to all but the kept plans. If you want the old ones too, put the kept plans in
a campaign file of their own instead. Two entries can't give the same seed either.

## The simulator
It's run as `SIMULATOR FAULT DURATION_US SEED`, where the duration may be `forever`. On standard
output it prints only trace lines, and **has to flush each one**. A timestamp is in microseconds.

    100 SCL 0         the clock goes low, or with 1 is released
    140 SDA 0         the same for the data line
    480 BYTE a5 ff    the byte a5 was sent, and ff was seen

Both lines start out released. A line that's earlier than the previous trace line is rejected, and
doesn't change them.

Each line that it writes on standard error is a *remark*, which is never part of the trace. A plan's
remarks are logged in order, between its launch and its class. A line of over 4,096 bytes is logged
in pieces.

    info: remark plan=3 text="sim: starting stuck_high"

Those writes succeed, and never wait for whoever reads the log. Once 16 MB of log is waiting,
further remarks are dropped, and a plan that lost any logs `warn: remarks dropped plan=N count=K`
before its class. No other line is dropped to make room. The report comes once the log has been
written. A log that can't be written at all is lost, and the campaign goes on.

One limit: if the log goes to a terminal that this program may not open, as after `su`, pausing that
terminal, as by Ctrl-S, suspends the program, which can change a plan's class. `2>&1 | cat` avoids
that.

## The classes
The first row that fits decides.

| Class | The target |
|-|-|
| hung | held the clock low past its deadline, by its timestamps or in real time |
| corrupted | printed a timestamp that was earlier than the previous one |
| hung | was still running at the time limit |
| crashed | exited with a code other than 0, or was ended by a signal |
| corrupted | printed no trace, something that isn't a trace line, or a byte that was seen wrong, or left a line low |
| recovered | did none of those |

If your simulator runs slower than real time, or your deadlines are only a few milliseconds, give it
`--slack`. That's added to the deadline in real time, but not to the one for timestamps.

Timestamps are judged exactly, but real time isn't. A hold that only real time shows to be too long
can pass if it ends within about 10 ms of its deadline, or more if the targets overload the machine.

## What's proved, and what's only tested
Proved, of the lines that were parsed from a target's output, however many there are:
- Its class is the one in the table above, given those lines, how it ended and whether it was caught
  holding the clock too long in real time. src/trace_rules.stet has the meaning of each row.
- It's hung by its timestamps just when a line comes more than the deadline after an `SCL 0`, with no
  release between them. Rejected lines don't count.
- A line that's earlier than the previous one never changes the bus.
- It's only recovered if it exited with 0 and printed a trace in which every line was readable, every
  byte was seen right, and the clock and the data line were released after each time they went low.
- It's due a kill just when it's hung by its timestamps, has held the clock for longer than the
  deadline plus the slack, or has run past its time limit. No line but a release of the clock puts
  off the deadline, and none moves the time limit.

Proved, of the campaign and the loop that runs it:
- The entries stand for just the plans that you'd get by writing them out, in the order above. Each
  has its entry's fault and its own duration, and its target is held to its entry's deadline and the
  time limit. None of that depends on `expect`.
- A plan has its entry's seed if that gives one, and otherwise the seed for its number. Passing the
  seed to the target, the report and the log is only tested.
- No two plans get the same seed, since a campaign in which they would is refused. The check for
  that refuses no other.
- No campaign of over 1000000 plans is run.
- A target is only started for a plan that's still waiting, and while fewer plans count as running
  than there are jobs. A plan counts until its target is reported to have ended. That every plan
  whose target starts is counted, and so is run just once, is only tested.
- Each time that the loop checks the time, it asks for a kill of every target that's due one and
  isn't marked as killed, and of no other. That only killed targets are so marked is only tested.
  Targets are only stopped otherwise in a campaign that ends with no report.
- If the loop finishes, every plan has exactly one class.
- The class that's recorded for a plan comes from the table above, and from the exit status that was
  reported for its target.

Proved, of what you expect and the summary:
- Of the campaign file, the loop is only given the plans, which don't say what's expected.
- Once the plans have been run, the exit code is only 0 if each is in a class that its entry expects.
- The summary's rows take in every plan once, in order, and entries never share one. The rows' counts
  for a class add up to the number of plans in it.
- The plans that are picked out as unexpected are just those in a class that their entry doesn't
  expect. Printing those plans and the rows is only tested.

Proved, of remarks and the log:
- No target is given any of this program's own streams.
- Neither taking in a target's remarks nor writing the log changes any target's trace, deadline or
  time limit, or a class that's been recorded. **But the time that they take can change a class.** A
  healthy target with over 64 KB of remarks may be kept waiting until it's hung, and that can depend
  on where the log goes. REVIEWS.md has an example.
- Splitting a target's standard error into remarks leaves out nothing but line endings, repeats
  nothing, and gives no remark of over 4,096 bytes.
- Each remark that's split off is offered to the log once, and counted if it's dropped. It's dropped
  just when 16 MB is waiting.
- At most 1 MB of a plan's remarks is left waiting to be split.

Checked at run time: that a plan is running when its output or its end arrives, and that it finishes
at most once. The program panics otherwise.

Only tested:
- Reading the campaign's JSON and refusing its other mistakes, and what each refusal says.
- Splitting a target's output into lines, parsing them and passing each to those rules, which then
  judge that same target.
- That `--jobs`, `--slack` and their defaults reach the loop, and that a target gets its plan's
  arguments.
- That remarks are cut at the right places, and reach the log under their own plan, in order and
  before its class, with the count of any that were dropped.
- That the loop finishes, and measures real time rightly: it notes when each target starts and each
  line is read, checks the time promptly beside busy targets, floods of remarks or a stalled log, and
  reads what a target has printed before it blames it.
- That a kill ends the whole group, and that an end is only reported once all of it is gone. That's
  the work of Stet's library, which gives up after 10 s on a process that can't be killed.
- Which durations share a row of the summary, and the numbers in any one row.
- The reasons and their line numbers, the report's text, the log and the other exit codes.

The scripts in test/ run real processes, with up to 1,000 plans. slow/million.sh runs 1000000.
