# Notes

## Open questions
- **When is an angle between two teeth released?** At the next tooth, since a timer's guess could release a task whose angle a stalling shaft never reaches. If the shaft stops between the two, the release waits until it turns again, and the report doesn't mention a pass that's never released. On a coarse wheel the wait can cause misses: with 4 teeth at 1,000 rpm, a task `at 1deg within 100deg` gets 1.8 ms of its 16.7. The alternative is a timer between teeth, or refusing angles that aren't on a tooth.
- **What becomes of a job that misses its deadline?** It's stopped there. Letting it run on would carry the overload to speeds that aren't at fault.
- **Does the kernel's own work take time?** Not here. Developers have to include it in their costs.
- **Is it a miss if the job would have beaten the real shaft?** Yes, since its deadline assumes that the engine gains speed at the limit. At a steady 200 rpm with 60 teeth and a limit of 1,500 rpm/s, 60 degrees take 50 ms, but a 46 ms job is stopped at 42.4 ms. The alternative is to report those apart.
- **Is a job that can no longer finish in time a miss, if the trace ends first?** No, it's unfinished, so the exit code can be 0. The alternative is to run the last jobs on to their ends.
- **Should a trace that exceeds the limit fail the run?** The report warns of it, but the exit code is 0 if nothing was missed.

## Rules that must always hold
1. Each angle task is released exactly once per pass of its angle, however the speed changes.
2. A job keeps the version that was chosen at its release.
3. Within the declared acceleration limit, a job's deadline is never later than the shaft's arrival.
4. The job with the earliest deadline is the one that runs.
5. No miss goes unreported, and each is reported with the speed where it happened and the acceleration that led to it.
6. Interrupts never divide. So they never allocate either, since the allocator divides.
7. Which of the three line ends a file of tasks uses never changes the answer.
8. An overtaken job is never reported at an acceleration below the declared limit.
9. The encoding of the text in a trace's other columns, whether UTF-8 or Latin-1, never changes the answer.

## Other rules
- The shaft starts at 0 degrees with the kernel already synchronized, and is taken to have held the first sample's speed before that. It never turns backward.
- The timer ticks each microsecond. A pulse has the tick in which the shaft goes past the tooth, so a shaft that rests on a tooth gives no pulse until it moves off.
- Nothing is released at the trace's last instant.
- An angle's offset repeats both ways, so `every 120deg at 150deg` is first released at 30 degrees. A timed task waits for its offset.
- The queue of jobs has no limit, unlike a real kernel's. It grows between interrupts.
- A trace's lines end in LF or CR LF. A CR on its own is refused there, unless it's in quotes or ends the file.
- The limit is only on gaining speed, since braking can't make a deadline late.
- A version is chosen from the latest tooth period, with no hysteresis. Where the timer's rounding leaves the band in doubt, the faster band wins. For a timed task, an overdue pulse counts as a longer period.
- A job misses at its assigned deadline, even if the shaft then arrives later than predicted. Finishing exactly on the deadline meets it.
- Equal deadlines run in order of release. Within a tick, jobs end first, then angle tasks are released, and then timed ones, each in the file's order. A job whose deadline is the tick of its release misses at once, before the timed tasks are released.
- A missed deadline that falls on a sample takes the acceleration that led up to it. For an overtaken job, a stretch between two samples has the tick at its start, and not the one at its end.
- The kernel doesn't know that a job was overtaken, so that job runs until it finishes or its deadline comes.
