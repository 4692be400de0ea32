# crank

Schedules an invented truck engine's tasks by shaft angle and by time, and reports the speeds and accelerations where they miss their deadlines.

The simulated kernel sees only the crank wheel's tooth pulses. At each release it picks the task's version for the present speed, and looks up in an integer table how soon the shaft could reach the deadline's angle. The earliest deadline runs first.

    stet build -o tmp/crank
    tmp/crank examples/truck.tasks examples/hill.csv

After counting each version's jobs, that prints:

    The trace stays within the limit of 1500 rpm/s.

    5 deadlines were missed:
             rpm           rpm/s  task       version  misses  first at ms  most work left
    1700 to 1799  -1300 to -1201  injection  triple        3    24332.496          265 us
    1700 to 1799    1300 to 1399  injection  triple        2    17523.531          185 us

So triple injection is kept to too high a speed. Change `from 1800rpm` to `from 1600rpm`, and the truck climbs the hill without a miss.

`--log` also prints each job's release and end. `--rpm-step N` and `--acceleration-step N` set the width of the ranges. The exit code is 0 if no deadline was missed, 1 if any was, 2 for bad input, and 3 if output was lost.

## The tasks

    teeth 60         # evenly spaced, from 1 to 1000
    limit 1500rpm/s  # the fastest that the engine should gain speed, up to 1000000rpm/s

    task injection every 120deg at 30deg within 60deg
      version triple 4.4ms
      version single 1.5ms from 2100rpm

    task pedal every 10ms
      version only 700us

- `every` is a time, in `ms` or `us`, or a whole angle that divides the 720 degree cycle.
- `at` is the offset, and defaults to 0. `within` is the deadline, measured from the task's own angle or time, and defaults to the period. An angle deadline is at most 720 degrees, and has to lie beyond the tooth that releases the task.
- Each `version` has a name, a cost and the speed where its band begins. List them from the slowest band up.

## The trace

A CSV file with the columns `ms` and `rpm`, and any others that you like. Times rise from 0 to at most ten million seconds, with up to three decimals. Speeds are whole numbers up to 20,000, and change evenly from one sample to the next.

## How a job ends

| | |
|-|-|
| met | It finished in time. |
| missed | Its deadline came first, and it was stopped there. |
| overtaken | The shaft arrived before the job finished and before its deadline, which takes more acceleration than the limit. This counts as a miss. |
| unfinished | The trace ended first. |

## What's proved

- Each tooth pulse releases exactly one job for each task's angle that the shaft has passed since the pulse before, and no other, however the pulses are timed.
- Up to such a job's deadline, the shaft can't have reached the angle where it's due. That holds for any motion that gives those pulses, never turns backward and never gains speed faster than the limit (src/kernel/physics.stet).
- The scheduler loses no job, and hands each back with the version that it was released with. It never runs a job while another has an earlier deadline, and stops one only at its deadline.
- The simulated shaft's arithmetic can't overflow, and the timer interrupt never allocates.

## What's only tested

- That the simulator gives the kernel one pulse for each tooth, at the right time, passes every job to the scheduler, and judges it rightly. These and the scheduler's timing are compared with models that go a microsecond at a time.
- That deadlines aren't needlessly early. A table gives up less than 1% of the time, plus the timer's rounding.
- That the interrupts and the scheduler never divide, which a script checks in their machine code. It leaves out the allocator, which they call when a queue grows longer than it has been before.
- The choice of version, the release of timed tasks, reading the files, and the report.

A ten-hour trace of the example truck, sampled every 10 ms, takes about 3 seconds and 190 MB.
