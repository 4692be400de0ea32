# Notes

## Open questions
- **When is an angle between two teeth released?** At the next tooth, since a timer's guess could release a task whose angle a stalling shaft never reaches. If the shaft stops between the two, the release waits until it turns again.
- **What becomes of a job that misses its deadline?** It's stopped there. Letting it run on would carry the overload to speeds that aren't at fault.
- **Does the kernel's own work take time?** Not here. Developers have to include it in their costs.

## Rules that must always hold
1. Each angle task is released exactly once per pass of its angle, however the speed changes.
2. A job keeps the version that was chosen at its release.
3. Within the declared acceleration limit, a job's deadline is never later than the shaft's arrival.
4. The job with the earliest deadline is the one that runs.
5. No miss goes unreported, and each is reported with the speed and acceleration where it happened.
6. Interrupts never divide.

## Other rules
- The shaft starts at 0 degrees with the kernel already synchronized, and is taken to have held the first sample's speed before that. It never turns backward.
- The timer ticks each microsecond. A pulse has the tick in which the shaft goes past the tooth, so a shaft that rests on a tooth gives no pulse until it moves off.
- Nothing is released at the trace's last instant.
- The limit is only on gaining speed, since braking can't make a deadline late.
- A version is chosen from the latest tooth period, with no hysteresis. Where the timer's rounding leaves the band in doubt, the faster band wins. For a timed task, an overdue pulse counts as a longer period.
- A job misses at its assigned deadline, even if the shaft then arrives later than predicted. Finishing exactly on the deadline meets it.
- Equal deadlines run in order of release. Within a tick, jobs end first, then angle tasks are released, and then timed ones, each in the file's order. A job whose deadline is the tick of its release misses at once, before the timed tasks are released.
- A miss is reported with the real shaft's speed and acceleration, rounded down, at the deadline, or at the shaft's arrival if that overtook the job. A deadline that falls on a sample takes the acceleration that led up to it.
- The kernel doesn't know that a job was overtaken, so that job runs until it finishes or its deadline comes.
