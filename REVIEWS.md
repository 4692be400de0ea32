# Reviews

## 2027-01-08, at d7534f4

No bug was found.

### What was tried

- About 46,000 random drives, against a separate model with exact fractions. They had 1 to 1000 places, gaps, `hurry`, ties in cost, speeds on a band's edge, stalls, jolts and gains right at the limit. Every line of the log, every count and row of the report, and every exit code agreed. The model took its angle deadlines from the log, and checked each against the textbook formula and the shaft's arrival.
- The 22 given cases, and the four runs in README.md's example.
- About 150 odd files and arguments, such as repeated columns, samples inside quotes, byte-order marks, Latin-1, stray CRs, huge numbers, `hurry` out of place and a file's content twice. Also links, pipes and a full disk. Each was read rightly or refused.
- Large input: 115 days, 100,000 tasks, 20,001 versions, three million waiting jobs and 100,000 columns. None took over 3 seconds. The two timings in README.md hold.

### For the owner to decide

These follow the written rules, but could mislead a user. Each has `limit 1500rpm/s`, and `teeth 60` unless it says otherwise.

1. **On a steady trace, `hurry` may not give the cheapest version.** This is the open question in NOTES.md, and it can decide whether a run passes:

       gap 2 at 30deg
       task a every 360deg at 30deg within 36deg hurry
         version c 1ms
         version d 2ms from 2400rpm

   With the samples `0,2500` and `1000,2500`, all 42 jobs get d and miss. Add `1001,2501`, which is after they've all ended, and they all get c and meet their deadlines. The ticket asks for c, and rule 10 for d. No real kernel could give both answers.

2. **A fine wheel can hide misses just below a band.** Take `teeth 360` and a task `every 120deg within 60deg`, with the versions `slow 6ms` and `fast 1ms from 2100rpm`. In a second at 2084 rpm, all 105 jobs get `fast`, and the run passes, though `slow` couldn't finish at that speed. The timer's rounding favors the faster band, and the report doesn't say so.

3. **A finer wheel can give earlier deadlines.** A task `every 360deg within 60deg` that costs 4 ms never misses in a second at 2400 rpm. With `teeth 1000` it misses all 40 times, since a microsecond is 4% of that wheel's period.

4. **A trace that's cut inside its last number is accepted.** With the samples `0,1000` and `1000,1750`, the example truck misses twice. If the file ends at `1000,175`, it passes. Only a missing line end shows the cut, and CSV allows that.

The owner has already settled these, and they work as described. A 500 ms job that's due in 100 ms doesn't fail a trace of 99 ms. Exceeding the limit doesn't fail a run. A pass isn't reported if the shaft stops before its tooth.

## 2027-01-08, at ff60804

This looked where the review above didn't, and found one small bug. Its four points for the owner are still open.

### The bug: a deadline can be earlier than README.md allows

    teeth 1000
    limit 1500rpm/s
    task a every 360deg within 60deg
      version only 4.52ms

The samples are `0,2100` and `1000,2100`.

- **The right answer** is no miss, and exit code 0. Gaining speed at the limit, the shaft needs 4753 us for 60 degrees. README.md lets a deadline give up less than 1% of that (48 us), and "up to a microsecond for each tooth" (167 us). That leaves over 4538 us, which is enough for the job.
- **The program** gives 15 of the 35 jobs only 4493 us, such as the one released at 57.142 ms. It reports 15 misses, and exits with 1.

Beyond the 1%, deadlines lost up to nearly two microseconds for each tooth. The allowance was broken from about 760 rpm with 1000 teeth, 2000 rpm with 360, and 11,600 rpm with 60, so the example truck isn't affected. The deadline is early, so it's still safe. Point 3 above is related, but its input stays within the allowance.

### What was tried

- The allowance for early deadlines, at every 10 rpm from 500 to 20,000, on nine wheels.
- 6,000 random drives, against earlier builds. Those with no gap gave just the output of ab3d7eb, from before gaps (rule 11). With `hurry` removed, they all gave that of 44c24e3, from before `hurry`.
- The same drives with one thing changed: samples added halfway along each stretch, the last sample dropped, the tasks shuffled, `hurry` removed, or other widths of range. Nothing changed that shouldn't have.
- A trace that's replaced, rewritten or deleted while it's read. Each run used the whole old file or the whole new one, or was refused.
- Pipes that stall for 70 seconds, a non-blocking pipe, closed streams, a limit on the output's size, signals, and the log piped back in as a trace. No lost output looked like a pass.
- Stray quotes in a ten-hour trace, and about 40 odd cells, names and arguments, such as exponents, thousands separators, NULs and terminal escapes.

### For the owner to decide

5. **Two stray quotes in a column that isn't read can hide misses.** Here they're ditto marks:

       ms,rpm,note
       0,1000,flat
       1000,1000,"
       2000,1750,"
       3000,1000,easing

   The example truck passes, but with `flat` for each mark it misses 4 deadlines. CSV makes everything between the quotes one cell, so the sample at 2000 ms is dropped without a word. In a ten-hour trace, two such quotes hid all but 10 of 3.6 million samples. Tests ask for notes that span lines, so it looks deliberate.

6. **A comment runs on past a form feed, a vertical tab, U+0085 or U+2028.** A task after one is dropped, and the run can pass without it, as it once did after a lone CR. README.md names only LF, CR LF and CR as line ends, but some editors show these as line breaks too.
