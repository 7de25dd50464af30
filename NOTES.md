# Notes
## Open questions
- **How is the simulator called, and what does it print?** SPEC.md doesn't say, so README.md defines both, and the campaign file. A simulator that differs needs a wrapper script.
- **Is a deadline in the trace's time or in real time?** Both. A simulator may jump ahead in its own time, and a stuck one prints nothing, so a hold that's too long by either clock is hung.
- **What about a target that never ends, but isn't holding the clock?** It has to get a class too, so every campaign states a time limit. A target that outlasts it is killed and hung, unless its timestamps went backward, which SPEC.md calls corrupted.
- **Is a rejected line still "the previous line"?** Yes, for its timestamp alone. After 100, 50, 60, only the 50 is rejected. Otherwise one wild timestamp would hide every later hold of the clock.
- **Should the time that this program is suspended count against a target?** It does, for one that's still at fault when the program resumes. So a healthy target is hung if it filled its pipe (64 KB on Linux) meanwhile, and so couldn't print its release of the clock or end. Sparing every target with a full pipe would let a babbling one put off its kill.

## Rules that must always hold
1. Every plan in my campaign is run, and is in the report once, in exactly one class.
2. A target that holds the clock low past its deadline is hung, whatever it printed before. One that lets go in time isn't blamed for that.
3. A hung target is killed with its whole process group, before its slot starts another.
4. A trace line that's earlier than the one before it is never accepted, and its target is corrupted, unless rule 2 makes it hung.
5. No two plans share a seed, and the same campaign always gives the same seeds.
6. No more targets run at once than I asked for.
7. A plan is never called recovered unless its target ended well and left the bus idle.

## Other rules
- A hold of exactly the deadline is in time. A second `SCL 0` doesn't restart it. If the trace went back in time during a hold, the hold counts from the earliest timestamp of its accepted `SCL 0` lines.
- In real time, a hold counts from when its line is read. Before a kill, all that the targets have printed is read, so suspending this program doesn't make them hung, unless their pipes fill (see above).
- A deadline of over 2^60 microseconds counts as that.
- A corrupted target isn't killed, since it may yet hold the clock and be hung.
- A kill is SIGKILL, with no warning. When a target's main process ends, whatever it started is killed too, even outside its group.
- A blank line, or one of over 4,096 bytes with its line ending, isn't a trace line. A last line needs no line ending. The simulator's standard error is passed through.
- A simulator that can't be started stops the campaign, with exit code 2 and no report, since that says nothing about a plan. But if the system is out of processes or descriptors, the plan waits for a running target to end.
- Stopping this program, by any signal, kills the targets and gives no report. The log has the classes so far.
- An unknown name in the campaign file is an error. A campaign with no plans gives an empty report and exit code 0.
