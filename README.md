# crank

An engine's software has less time for each revolution as the engine speeds up. `crank` shows its developers where that time runs out. It simulates an invented truck engine's tasks over a drive, and reports the speeds and accelerations where they miss their deadlines.

Some tasks are released by a timer, and others at angles of the crankshaft. Each release is a *job*. The simulated kernel follows the shaft by the pulses from a toothed wheel. It gives each job the task's version for the present speed. For an angle task, it looks up in an integer table how soon the shaft could reach the deadline's angle. The job with the earliest deadline runs first.

## A first run

The program reads a file of tasks and a speed trace. These are the tasks in examples/truck.tasks:

    # A six-cylinder diesel in a livestock truck.
    teeth 60
    limit 1500rpm/s

    task injection every 120deg at 30deg within 60deg
      version triple 4.4ms
      version double 2.9ms from 1800rpm  # This is too late. Try 1600rpm.
      version single 1.5ms from 2100rpm

    task rail every 240deg at 36deg within 48deg
      version model 1.4ms
      version table 0.6ms from 1900rpm

    task misfire every 720deg
      version spectrum 9ms
      version threshold 3ms from 1400rpm

    task pedal every 10ms
      version only 700us

    task turbo every 20ms at 2ms
      version predictive 2.5ms
      version simple 1ms from 1500rpm

    task trailer_fans every 100ms at 5ms
      version only 6ms

So `injection` is released at 30 degrees and every 120 degrees after that, and has to finish within 60 degrees. Its `triple` version takes 4.4 ms, and cheaper ones take over at 1800 and 2100 rpm.

The trace, examples/hill.csv, gives the engine's speed as the truck starts and climbs a hill:

    ms,rpm,what happens next
    0,0,cranking
    600,200,the engine fires
    1000,650,idling
    3000,650,pulling away
    5000,1550,changing up
    5500,1150,cruising
    12000,1300,the hill drags it down
    17000,1050,changing down
    17600,1850,climbing
    24000,2200,changing up at the crest
    24600,1450,easing off
    30000,1300,

Build the program and run it, from the project's top folder:

    stet build -o tmp/crank
    tmp/crank examples/truck.tasks examples/hill.csv

It prints how each version's jobs ended, and then where the misses were:

    task          version     released   met  missed  overtaken  unfinished
    injection     triple          1346  1341       5          0           0
    injection     double           468   468       0          0           0
    injection     single           216   216       0          0           0
    rail          model            718   718       0          0           0
    rail          table            297   297       0          0           0
    misfire       spectrum         188   188       0          0           0
    misfire       threshold        151   151       0          0           0
    pedal         only            3000  3000       0          0           0
    turbo         predictive      1129  1129       0          0           0
    turbo         simple           371   371       0          0           0
    trailer_fans  only             300   300       0          0           0

    The trace stays within the limit of 1500 rpm/s.

    5 deadlines were missed:
             rpm           rpm/s  task       version  misses  first at ms  most work left
    1700 to 1799  -1300 to -1201  injection  triple        3    24332.496          265 us
    1700 to 1799    1300 to 1399  injection  triple        2    17523.531          185 us

All five misses are just below 1800 rpm, so triple injection is kept to too high a speed. If `double` takes over at 1600 rpm, the truck climbs the hill without a miss:

    sed 's/from 1800rpm/from 1600rpm/' examples/truck.tasks > tmp/mended.tasks
    tmp/crank tmp/mended.tasks examples/hill.csv

`--log` also prints each job's release and end. `--rpm-step N` and `--acceleration-step N` set the width of the ranges in the table of misses. The exit code is 0 if no deadline was missed, 1 if any was, 2 for bad input, and 3 if output was lost.

## The tasks

- `teeth 60` says that the wheel has 60 evenly spaced *places*. Each place has a tooth, unless a gap removes it. A wheel may have from 1 to 1000 places.
- `limit 1500rpm/s` is the fastest that the engine should gain speed, and may be up to 1000000rpm/s. Braking has no limit, since it can't make a deadline late.
- `every` is a time, in `ms` or `us`, or a whole angle that divides the 720 degree cycle.
- `at` is the offset, and defaults to 0. `within` is the deadline, measured from the task's own angle or time, and defaults to the period. An angle deadline is at most 720 degrees, and has to lie beyond the tooth that releases the task.
- An angle task's line may end with `hurry`, after any `at` and `within` (see Gaps). It's bad input on a timed task, or if it's given twice.
- Each `version` has a name, a cost and the speed where its band begins. List them from the slowest band up.
- The file is UTF-8. A line, and any `#` comment on it, ends at an LF, a CR LF or a CR on its own, in any mix. Nothing else ends a line.
- A comment that holds a form feed, a vertical tab, U+0085, U+2028 or U+2029 is bad input, even if nothing follows that character. Some editors show those as line ends, so they could hide a task.

## The trace

The trace is a CSV file with the columns `ms` and `rpm`, and any others that you like. Each line after the header is a *sample*, unless it's blank. The other columns may hold UTF-8, Latin-1 or other bytes that aren't UTF-8, but such a byte in a time or a speed is bad input. Times rise from 0 to at most ten million seconds, with up to three decimals. Speeds are whole numbers up to 20,000, and change evenly from one sample to the next.

A quoted cell must close on the line where it opens, in any column and in the header too. Otherwise it's bad input, since a note of several lines can't be told from two ditto marks with samples between them.

A line ends in an LF or a CR LF. A CR on its own is bad input, unless it ends the file or is inside a quoted cell. There it's accepted, and ends no line. Some editors show it as a line end, so what follows it may look like a sample, though it's only part of the cell.

The last line needs no line end, and is read as written. So a cut inside the last number can't be noticed: if `1000,1750` is cut to `1000,175`, the run ends at 175 rpm, and may pass.

## How a job ends

| | |
|-|-|
| met | It finished in time. |
| missed | Its deadline came first, and it was stopped there. |
| overtaken | The shaft arrived before the job finished and before its deadline, which takes more acceleration than the limit. This counts as a miss. |
| unfinished | The trace ended first. |

A missed job is reported with the trace's speed and acceleration at its deadline. An overtaken one has the time and speed of the shaft's arrival, and the trace's highest acceleration from the tick of the pulse before the one that released it to the tick of the arrival, both included. For the first pulse's jobs, that begins at 0 ms. Highest is by sign, so braking never beats a gain. Speeds and accelerations are rounded down.

## Gaps

A place with no tooth gives no pulse, on either turn of the cycle.

- `teeth 60-2` lacks the last two teeth, at 348 and 354 degrees.
- `gap 2 at 30deg` removes two in a row, from the first place at or after that angle, which is from 0deg to 359deg. There may be several such lines, anywhere in the file, with either form of `teeth`. Gaps that touch make one longer gap.
- A count below 1, a gap that takes in 0 or 360 degrees, and a tooth that's removed twice are bad input.

The kernel knows the wheel. It judges the period between two pulses by its *span*, which is the number of places since the tooth before. An angle is released at the first real tooth at or after it, and its deadline doesn't move.

A job is *held back* if the first place at or after its angle has no tooth. For a wheel with a gap, the report counts each task's held-back jobs, and those of them that were missed or overtaken.

A held-back job of a task with `hurry` *hurries*: it takes the cheapest among the version that it would have had without `hurry` and those of the faster bands. Of equally cheap ones, it takes the last listed. It still counts as held back, and can still miss. No other job's version changes, even at the same pulse, so `hurry` does nothing on a wheel with no gap.

To see both at work, take two teeth off the mended truck's wheel:

    (cat tmp/mended.tasks; echo 'gap 2 at 30deg') > tmp/gapped.tasks
    tmp/crank tmp/gapped.tasks examples/hill.csv

It now misses 59 deadlines, and this part of the report shows why:

    Held back by a gap:
    task       jobs  misses
    injection   677      59
    rail        339       0

Only two of the six cylinders lose time to the gap. With `hurry` on the injection task, just their jobs take the cheapest version, and the truck climbs the hill without a miss again:

    sed 's/within 60deg/& hurry/' tmp/gapped.tasks > tmp/hurried.tasks
    tmp/crank tmp/hurried.tasks examples/hill.csv

## How early a deadline can be

At a steady speed, an angle job gets at least this much time from its release, with or without gaps:

1. Take the shaft's real speed, and add what it could gain at the limit in half the time from the tooth before to the releasing tooth. The kernel can't tell a steady shaft from one that was already gaining.
2. Work out how long it would take from the releasing tooth to the deadline's angle, starting at that speed and gaining at the limit.
3. Take off 1% for the kernel's table. For the timer's rounding, take off two microseconds for each place between that tooth and the deadline, and one more.

Say the limit is 1500 rpm/s, and the deadline is 60 degrees past the tooth:

| teeth | real rpm | step 1 | step 2 | step 3 | least that a job gets |
|-|-|-|-|-|-|
| 60 | 200 | 203.75 rpm | 42447 us | 42001 us | 42391 us |
| 60 | 2100 | 2100.36 rpm | 4753 us | 4684 us | 4741 us |
| 1000 | 2100 | 2100.02 rpm | 4753 us | 4371 us | 4493 us |

**The timer's rounding counts for more on a finer wheel,** since a microsecond is more of its period. That can give earlier deadlines, as above. It can also give a faster band before its speed is reached, which may hide the slower version's misses. With `teeth 360`, a version `from 2100rpm` is already chosen at 2084 rpm.

## Time and memory

A ten-hour trace of the example truck, sampled every 10 ms, takes about 3 seconds and 190 MB. Gaps of many sizes need more tables: with 700 tasks at every degree, each with a different deadline, and some 40 gaps in 1000 places, starting takes about 15 seconds and 630 MB.

## What's proved, and what's only tested

What's proved of a whole run holds for any wheel, with or without gaps, any tasks and any trace (`run` in src/simulation.stet). The proofs begin once the files are read, and stop before anything is printed. They don't rule out a crash, except that working out the shaft's angle and speed between two samples can't overflow.

Much of the rest is tested against a model that goes a *tick*, or microsecond, at a time (src/model.tests). It runs random mixes of angle and timed tasks, with and without gaps and `hurry`, for a few milliseconds each. The program has to give just the same events, log, report and exit code.

### Each job is released once

**Proved of a whole run.** Each pass of a task's angle is released exactly once, with or without `hurry`, in the tick when the shaft passes the first real tooth at or after the angle. If it never gets past that tooth, the pass isn't released. Every other job belongs to a timed task, and is released at one of that task's times, with the right deadline.

**Only tested.** A timed task is released at every one of its times, and only once. Adding samples to the end of a trace changes no job that was already released.

### A deadline is never later than the shaft

**Proved of a whole run.** An angle job's deadline is never later than the shaft's arrival, if the trace stays within the limit from the pulse before the one that released it. That includes the first pulse's jobs, even from rest. So a trace that's all within the limit overtakes no job. The simulated shaft turns at the trace's speed in every tick (src/trace_motion.stet). That each stretch of the trace begins where the one before it ended is checked on every run.

**Proved of the kernel alone.** Its angle deadlines are safe even for a motion that no trace could describe. The shaft only has to keep the limit as above, never turn backward, and hold its starting speed before time 0 (src/kernel/physics.stet).

**Only tested.** Deadlines aren't needlessly early. Whole runs at random steady speeds, from 1 to 20,000 rpm, are held to "How early a deadline can be", with random wheels, gaps and limits. The model uses the program's tables, so those are also compared with the textbook formula.

### Each job has the right version

**Proved of a whole run.** Each job ends once, with the version and cost that it was released with. No job gets a slower band than that of the trace's lowest speed, so at a steady speed a gap is never mistaken for slowing down. An angle job's version comes from the period between the pulse that released it and the one before (src/version_rule.stet). A job that hurries gets the cheapest among the version that it would have had without `hurry` and those of the faster bands, so it never gets a slower band or costs more (src/hurrying.stet).

**Proved of the kernel alone.** A job that doesn't hurry gets its task's version for the speed that the kernel measured, allowing for any gap, and has that version's cost. A timed task gets a slower band if the wait for the next pulse shows that the shaft has slowed to it.

**Only tested.** A timed task's versions follow a changing speed through a whole run, and come from the right pulses. The first pulse's period is rightly worked out from the first sample's speed. `hurry` changes no deadline, and each job that isn't held back is released just as it would be without it.

### The earliest deadline runs first

**Proved of the scheduler alone.** It never runs a job while another has an earlier deadline, never idles while one waits, and stops one only at its deadline.

**Only tested.** Events within a tick, and jobs with equal deadlines, come in the order that NOTES.md gives.

### Every miss is reported

**Proved of a whole run.** Given when a job ended and the work that it had left, it's rightly called met, missed, overtaken or unfinished. A miss has the time, speed and acceleration that "How a job ends" describes. An overtaken job's acceleration is never below the limit, though its row in the report may begin lower.

**Proved of the report alone.** Each miss that's passed to it is counted once, in the row for its speed, acceleration, task and version. Each held-back job that's passed to it is counted once for its task, and so is its miss. No other job is counted as held back.

**Only tested.** No miss goes unreported in a whole run. The scheduler and the verdicts are each proved, but not that the run joins them rightly: that each job ends at the right time with the right work left, and is unfinished only if the trace ended first. Passing each event to the log and the report, printing those, and the exit code are also only tested. That includes each version's counts of jobs, a row's first time and most work left, and whether the trace is said to stay within the limit.

### The files are read as written

**Only tested.** Tests cover which teeth a gap removes, which tasks hurry, and which tasks and comments are refused. They check that each line of a trace after the header is one sample, unless it's blank or the trace is refused. They also check that neither the line ends in the file of tasks nor the encoding of a trace's other columns changes the answer.

### Interrupts don't allocate or divide

**Proved.** The tooth and timer interrupts never allocate memory, and nor does adding or running a job. The simulation always makes enough room beforehand.

**Only tested.** The interrupts and the scheduler never divide. A script checks that in their machine code, if objdump is installed.
