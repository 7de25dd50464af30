# Notes
## Open questions
- **May a kept plan share its seed with another plan?** The ticket doesn't say, and rule 5 and SPEC.md forbid it. Neither plan may be given another seed, so the campaign is refused. You'll meet this when you copy a plan back into the campaign that it came from: with the campaign seed 42, plan 197 has 11678959366368087537, whatever its fault or duration now is. Changing the campaign's `seed`, or keeping such plans in a file of their own, avoids it. It also stops two entries from trying one seed at two durations. To allow either, rule 5 would have to cover only the seeds that come from plans' numbers.

## Rules that must always hold
1. Every plan in my campaign is run, and is in the report once, in exactly one class.
2. A target that holds the clock low past its deadline is hung, whatever it printed before. One that lets go in time isn't blamed for that.
3. A hung target is killed with its whole process group, before its slot starts another.
4. A trace line that's earlier than the one before it is never accepted, and its target is corrupted, unless rule 2 makes it hung.
5. No two plans share a seed, and the same campaign always gives the same seeds.
6. No more targets run at once than I asked for.
7. A plan is never called recovered unless its target ended well and left the bus idle.
8. Whether the log is read quickly, slowly or not at all, and whether or not it can be written, every plan gets the same class.
9. A target that writes remarks without end can't delay a kill or use up the memory.
10. Every remark is logged under its own plan, or counted as dropped, so long as the log can be written.
11. A sweep or a repeat runs exactly the plans that I'd get by writing them out, with the same numbers, seeds and limits.
12. What I expect never changes a plan's class or when it's killed, and the exit code is 0 only if every plan is in a class that I expected.
13. The summary counts every plan once, in its own class, and lists every unexpected plan.
14. A plan whose entry gives a seed is never run with any other, wherever the entry stands and whatever the campaign's seed.
15. A plan whose entry gives no seed has the seed for its number, whatever the other entries give.

## Other rules
- README.md defines how the simulator is called, what it prints and the campaign file. A simulator that differs needs a wrapper script.
- A hold that's too long by either clock, the trace's or the real one, is hung. A simulator may jump ahead in its own time, and a stuck one prints nothing.
- Every campaign states a time limit, so that a target that never ends gets a class too.
- A rejected line is still "the previous line", for its timestamp alone. After 100, 50, 60, only the 50 is rejected.
- Time in which this program is suspended or overloaded counts against a target that's still at fault when the program catches up. So a healthy target may be hung if it had over 64 KB of trace or of remarks to print meanwhile. And a hold that's too long only in real time is missed if it ends meanwhile.
- A target that's slow to die is hung if the clock is low and it isn't gone by the deadline, as when it exits with a gigabyte to free. `--slack` avoids that.
- A hold counts from its `SCL 0`, even at a wild timestamp. So after `9000000 SCL 0; 10 SDA 1; 20 SDA 0; 5000 SCL 1` a target is corrupted, and not hung.
- A hold of exactly the deadline is in time. A second `SCL 0` doesn't restart it. If the trace went back in time during a hold, the hold counts from the earliest timestamp of its accepted `SCL 0` lines.
- In real time, a hold counts from when its line is read. Before a target is killed, what it has printed is read, up to 64 KB at least (see above), so suspending this program doesn't make it hung. A kill doesn't wait for the other targets to be quiet.
- A deadline of over 2^60 microseconds counts as that.
- A corrupted target isn't killed, since it may yet hold the clock and be hung.
- A kill is SIGKILL, with no warning. When a target's main process ends, whatever it started is killed too, even outside its group. But if a target's parent, the `stet-exec` process, is itself killed, the target has crashed and what it started lives on.
- A blank line, or one of over 4,096 bytes with its line ending, isn't a trace line. A last line needs no line ending.
- A remark ends at LF or CR LF, and a blank line is one too. Each piece of a long line counts as a remark, and none ends inside a character. Bytes that aren't UTF-8 become U+FFFD.
- A target that writes remarks faster than this program can handle them waits for the program, which takes the targets in turns. Its time keeps running meanwhile.
- The log's 16 MB are 2^24 bytes of its lines as they're written. Once less is waiting, remarks are logged again, so a plan may lose some from its middle.
- The report waits for the log's reader, so that it comes last in a pager and no remark is lost at the exit. If the log is never read, every plan is still run and classified, but the report never comes.
- While the log goes to a paused terminal that this program may not open, as after `su`, the whole program counts as suspended.
- A timeout is logged when it's found, so a plan's last remarks may come after it.
- A simulator that can't be started stops the campaign, with exit code 2 and no report, since that says nothing about a plan. The running targets are killed, and their remarks are logged, but they get no class. But if the system is out of processes or descriptors, the plan waits for a running target to end.
- Stopping this program, by any signal, kills the targets and gives no report. The log has the remarks and classes so far, as far as its reader had room for them.
- With `stty tostop`, a campaign in the background holds its log back, as if nobody were reading it. It's only suspended once no target is running.
- An unknown name in the campaign file is an error. A campaign with no plans gives an empty report and exit code 0.
- The limit of 1000000 plans covers every campaign, written out or not.
- A campaign in which two plans would share a seed is refused with exit code 2, before any target starts. A seed for a number only counts if that plan uses it, so an entry may give the one for its own number, or for that of another entry with a seed.
- A message about the campaign file gives its first mistake, and names the entry by its position, as in `plans[1].repeat`, even if it has a `name`.
- In an entry, `null` is the same as leaving the field out, except for `fault` and `repeat`, where it's refused.
- Names that differ only in case are different names.
- Three expected classes are shown as `(expected recovered or corrupted or hung)`.
