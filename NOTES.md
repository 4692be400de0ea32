# Notes

## Rules that must always hold
These hold on any wheel, with or without gaps.

1. Each angle task is released exactly once per pass of its angle, however the speed changes.
2. A job keeps the version that was chosen at its release.
3. Within the declared acceleration limit, a job's deadline is never later than the shaft's arrival.
4. The job with the earliest deadline is the one that runs.
5. No miss goes unreported, and each is reported with the speed where it happened and the acceleration that led to it. For an overtaken job, that's never below the declared limit. The log gives the job's own figure, and its row may begin lower.
6. Interrupts never divide. So they never allocate either, since the allocator divides.
7. No job gets a slower band than that of the trace's lowest speed. So on a trace of one steady speed, a gap is never mistaken for slowing down.
8. `hurry` changes only the versions of held-back jobs, and never to one that costs more or is of a slower band. It never changes which jobs are released, when they're released, or their deadlines.
9. Adding samples to the end of a trace never changes the version or the deadline of a job that was already released.
10. In a trace that's accepted, every line after the header that isn't blank is one sample.
11. The answer never depends on which of the three line ends a file of tasks uses, or on whether the text in a trace's other columns is UTF-8 or Latin-1.

## Other rules

### The shaft
- The shaft starts at 0 degrees with the kernel already synchronized, and is taken to have held the first sample's speed before that. It never turns backward.
- A pulse has the tick in which the shaft goes past the tooth, so a shaft that rests on a tooth gives no pulse until it moves off.

### Releases
- A pass whose tooth never comes isn't reported. One in a gap before the start is neither released nor reported.
- Nothing is released at the trace's last instant.
- An angle's offset repeats both ways, so `every 120deg at 150deg` is first released at 30 degrees. A timed task waits for its offset.

### Versions
- A version is chosen from the latest period, with no hysteresis. A period reaches a band if it's at most 60,000,000 × span ÷ (the band's rpm × places) microseconds, rounded up. So where the timer's rounding leaves the band in doubt, the faster band wins.
- If a gap ends at 0 degrees, the first pulse's period covers its whole span at the first sample's speed, rounded up. From rest, the slowest band is chosen.
- A timed task takes the slower of two bands: that of the latest period, and that of the time since the latest pulse, judged by the span of the pulse that comes next.

### Running jobs
- The kernel's own work takes no time, so developers have to include it in their costs.
- The queue of jobs has no limit, unlike a real kernel's. It grows between interrupts.
- Equal deadlines run in order of release. Within a tick, jobs end first, then angle tasks are released, and then timed ones, each in the file's order. One task's passes at a pulse go in order of angle. A job whose deadline is the tick of its release misses at once, before the timed tasks are released.
- The kernel doesn't know that a job was overtaken, so that job runs until it finishes or its deadline comes.

### Misses
- A job that's stopped at its deadline has missed even if it would have beaten the real shaft. Finishing exactly on the deadline meets it.
- A job that the trace's end cuts short is unfinished, however much work it has left. Neither that nor exceeding the limit fails a run that has no miss.
- A missed deadline that falls on a sample takes the acceleration that led up to it. For an overtaken job, a stretch between two samples has the tick at its start, and not the one at its end.

### Files
- A UTF-8 byte-order mark at the start of either file is skipped, even if the rest of a trace is Latin-1.
