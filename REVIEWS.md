# Reviews

## 2027-01-08, at d7534f4

No bug was found.

### What was tried

- About 46,000 random drives, against a separate model with exact fractions. They had 1 to 1000 places, gaps, `hurry`, ties in cost, speeds on a band's edge, stalls, jolts and gains right at the limit. Every line of the log, every count and row of the report, and every exit code agreed. The model took its angle deadlines from the log, and checked each against the textbook formula and the shaft's arrival.
- The 22 given cases, and the four runs in README.md's example.
- About 150 odd files and arguments, such as repeated columns, samples inside quotes, byte-order marks, Latin-1, stray CRs, huge numbers, `hurry` out of place and a file's content twice. Also links, pipes and a full disk. Each was read rightly or refused.
- Large input: 115 days, 100,000 tasks, 20,001 versions, three million waiting jobs and 100,000 columns. None took over 3 seconds. The two timings in README.md hold.

### For the owner to decide

These follow the written rules, but could mislead a user. Each has `limit 1500rpm/s`, and `teeth 60` unless it says otherwise.

1. **On a steady trace, `hurry` may not give the cheapest version.** This is the open question in NOTES.md, and it can decide whether a run passes:

       gap 2 at 30deg
       task a every 360deg at 30deg within 36deg hurry
         version c 1ms
         version d 2ms from 2400rpm

   With the samples `0,2500` and `1000,2500`, all 42 jobs get d and miss. Add `1001,2501`, which is after they've all ended, and they all get c and meet their deadlines. The ticket asks for c, and rule 10 for d. No real kernel could give both answers.

2. **A fine wheel can hide misses just below a band.** Take `teeth 360` and a task `every 120deg within 60deg`, with the versions `slow 6ms` and `fast 1ms from 2100rpm`. In a second at 2084 rpm, all 105 jobs get `fast`, and the run passes, though `slow` couldn't finish at that speed. The timer's rounding favors the faster band, and the report doesn't say so.

3. **A finer wheel can give earlier deadlines.** A task `every 360deg within 60deg` that costs 4 ms never misses in a second at 2400 rpm. With `teeth 1000` it misses all 40 times, since a microsecond is 4% of that wheel's period.

4. **A trace that's cut inside its last number is accepted.** With the samples `0,1000` and `1000,1750`, the example truck misses twice. If the file ends at `1000,175`, it passes. Only a missing line end shows the cut, and CSV allows that.

The owner has already settled these, and they work as described. A 500 ms job that's due in 100 ms doesn't fail a trace of 99 ms. Exceeding the limit doesn't fail a run. A pass isn't reported if the shaft stops before its tooth.
