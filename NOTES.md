# Notes
## Open questions
- **Should a target share this program's standard error?** It does. So a healthy one that writes there may crash if that's a closed pipe, a full disk or a terminal with `stty tostop`, and may be hung if nobody is reading it. The alternative is to pipe each target's remarks into the log.

## Rules that must always hold
1. Every plan in my campaign is run, and is in the report once, in exactly one class.
2. A target that holds the clock low past its deadline is hung, whatever it printed before. One that lets go in time isn't blamed for that.
3. A hung target is killed with its whole process group, before its slot starts another.
4. A trace line that's earlier than the one before it is never accepted, and its target is corrupted, unless rule 2 makes it hung.
5. No two plans share a seed, and the same campaign always gives the same seeds.
6. No more targets run at once than I asked for.
7. A plan is never called recovered unless its target ended well and left the bus idle.

## Other rules
- README.md defines how the simulator is called, what it prints and the campaign file. A simulator that differs needs a wrapper script.
- A hold that's too long by either clock, the trace's or the real one, is hung. A simulator may jump ahead in its own time, and a stuck one prints nothing.
- Every campaign states a time limit, so that a target that never ends gets a class too.
- A rejected line is still "the previous line", for its timestamp alone. After 100, 50, 60, only the 50 is rejected.
- Time in which this program is suspended or overloaded counts against a target that's still at fault when the program catches up. So a healthy target may be hung if it had over 64 KB to print meanwhile. And a hold that's too long only in real time is missed if it ends meanwhile.
- A target that's slow to die is hung if the clock is low and it isn't gone by the deadline, as when it exits with a gigabyte to free. `--slack` avoids that.
- A hold counts from its `SCL 0`, even at a wild timestamp. So after `9000000 SCL 0; 10 SDA 1; 20 SDA 0; 5000 SCL 1` a target is corrupted, and not hung.
- A hold of exactly the deadline is in time. A second `SCL 0` doesn't restart it. If the trace went back in time during a hold, the hold counts from the earliest timestamp of its accepted `SCL 0` lines.
- In real time, a hold counts from when its line is read. Before a target is killed, what it has printed is read, up to 64 KB at least (see above), so suspending this program doesn't make it hung. A kill doesn't wait for the other targets to be quiet.
- A deadline of over 2^60 microseconds counts as that.
- A corrupted target isn't killed, since it may yet hold the clock and be hung.
- A kill is SIGKILL, with no warning. When a target's main process ends, whatever it started is killed too, even outside its group. But if a target's parent, the `stet-exec` process, is itself killed, the target has crashed and what it started lives on.
- A blank line, or one of over 4,096 bytes with its line ending, isn't a trace line. A last line needs no line ending. The simulator's standard error is passed through.
- A simulator that can't be started stops the campaign, with exit code 2 and no report, since that says nothing about a plan. But if the system is out of processes or descriptors, the plan waits for a running target to end.
- Stopping this program, by any signal, kills the targets and gives no report. The log has the classes so far, as far as its reader had room for them.
- While standard error is full, the running targets are still watched and killed, but no more are started, and the report waits. If the system can't open it for writes that don't block, the whole program waits, as if it were suspended.
- An unknown name in the campaign file is an error. A campaign with no plans gives an empty report and exit code 0.
