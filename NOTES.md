# Notes

## Open questions
- **May an overtaken job's row begin below the limit?** Yes, since rule 8 is taken to be about the job's own acceleration, which the log gives. With a limit of 1550 rpm/s, a job at 1560 is in the row `1500 to 1599`. The alternative is to begin that row at the limit.

## Rules that must always hold
1. Each angle task is released exactly once per pass of its angle, however the speed changes.
2. A job keeps the version that was chosen at its release.
3. Within the declared acceleration limit, a job's deadline is never later than the shaft's arrival.
4. The job with the earliest deadline is the one that runs.
5. No miss goes unreported, and each is reported with the speed where it happened and the acceleration that led to it.
6. Interrupts never divide. So they never allocate either, since the allocator divides.
7. Which of the three line ends a file of tasks uses never changes the answer.
8. An overtaken job is never reported at an acceleration below the declared limit.
9. The encoding of the text in a trace's other columns, whether UTF-8 or Latin-1, never changes the answer.

## Other rules
- The shaft starts at 0 degrees with the kernel already synchronized, and is taken to have held the first sample's speed before that. It never turns backward.
- The timer ticks each microsecond. A pulse has the tick in which the shaft goes past the tooth, so a shaft that rests on a tooth gives no pulse until it moves off.
- An angle between teeth is released at the next tooth. A pass whose tooth never comes isn't released or reported.
- Nothing is released at the trace's last instant.
- An angle's offset repeats both ways, so `every 120deg at 150deg` is first released at 30 degrees. A timed task waits for its offset.
- The kernel's own work takes no time, so developers have to include it in their costs.
- The queue of jobs has no limit, unlike a real kernel's. It grows between interrupts.
- A trace's lines end in LF or CR LF. A CR on its own is refused there, unless it's in quotes or ends the file.
- A UTF-8 byte-order mark at the start of either file is skipped, even if the rest of a trace is Latin-1.
- The limit is only on gaining speed, since braking can't make a deadline late.
- A version is chosen from the latest tooth period, with no hysteresis. Where the timer's rounding leaves the band in doubt, the faster band wins. For a timed task, an overdue pulse counts as a longer period.
- A job is stopped at its deadline, and has missed even if it would have beaten the real shaft. Finishing exactly on the deadline meets it.
- A job that the trace's end cuts short is unfinished, however much work it has left. Neither that nor exceeding the limit fails a run that has no miss.
- Equal deadlines run in order of release. Within a tick, jobs end first, then angle tasks are released, and then timed ones, each in the file's order. A job whose deadline is the tick of its release misses at once, before the timed tasks are released.
- A missed deadline that falls on a sample takes the acceleration that led up to it. For an overtaken job, a stretch between two samples has the tick at its start, and not the one at its end.
- The kernel doesn't know that a job was overtaken, so that job runs until it finishes or its deadline comes.
