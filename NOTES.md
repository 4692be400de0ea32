# Notes

## Open questions
- **When is an angle between two teeth released?** At the next tooth, since a timer's guess could release a task whose angle a stalling shaft never reaches. If the shaft stops between the two, the release waits until it turns again.
- **What becomes of a job that misses its deadline?** It's stopped there. Letting it run on would carry the overload to speeds that aren't at fault.
- **Does the kernel's own work take time?** Not here. Developers have to include it in their costs.

## Rules that must always hold
1. Each angle task is released exactly once per pass of its angle, however the speed changes.
2. A job keeps the version that was chosen at its release.
3. Within the declared acceleration limit, a job's deadline is never later than the shaft's arrival.
4. The job with the earliest deadline is the one that runs.
5. No miss goes unreported, and each is reported with the speed and acceleration where it happened.
6. Interrupts never divide.
