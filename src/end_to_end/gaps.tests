// Wheels that lack teeth, and the jobs that their gaps hold back.
import server/scenarios { CommandResult }
import /src/main { run_on }

test "a gap isn't mistaken for slowing down" with scenarios {
  tasks = """
    teeth 60-2
    limit 1500rpm/s
    task spark every 180deg at 0deg within 90deg
      version slow 300us from 0rpm
      version middle 200us from 1000rpm
      version fast 100us from 1001rpm
    task pedal every 1000us at 500us within 1000us
      version slow 200us from 0rpm
      version fast 100us from 900rpm
    """
  stdout = """
    task   version  released  met  missed  overtaken  unfinished
    spark  slow            0    0       0          0           0
    spark  middle          3    3       0          0           0
    spark  fast            2    2       0          0           0
    pedal  slow            0    0       0          0           0
    pedal  fast          130  130       0          0           0

    No job was held back by a gap.

    The trace stays within the limit of 1500 rpm/s.

    No deadline was missed.

    """
  expect run_on(tasks, "ms,rpm\n0.000,1000\n130.000,1000\n") == CommandResult { stdout }
}

test "a stall in a gap shows once the whole span is overdue" with scenarios {
  tasks = """
    teeth 60-2
    limit 1500rpm/s
    task a every 2000us at 58000us within 2000us
      version slow 200us from 0rpm
      version fast 100us from 1000rpm
    task b every 10000us at 60001us within 10000us
      version slow 200us from 0rpm
      version fast 100us from 1000rpm
    """
  stdout = """
    58.000 a fast released, deadline 60.000
    58.100 a fast met (job of 58.000)
    60.000 a fast released, deadline 62.000
    60.001 b slow released, deadline 70.001
    60.100 a fast met (job of 60.000)
    60.300 b slow met (job of 60.001)
    62.000 a slow released, deadline 64.000
    62.200 a slow met (job of 62.000)

    task  version  released  met  missed  overtaken  unfinished
    a     slow            1    1       0          0           0
    a     fast            2    2       0          0           0
    b     slow            1    1       0          0           0
    b     fast            0    0       0          0           0

    No job was held back by a gap.

    The trace stays within the limit of 1500 rpm/s.

    No deadline was missed.

    """
  speeds = "ms,rpm\n0.000,1000\n58.000,1000\n59.000,0\n63.000,0\n"
  expect run_on(tasks, speeds, options: "--log") == CommandResult { stdout }
}

test "a job that's held back can make another task miss" with scenarios {
  tasks = """
    teeth 60
    gap 2 at 30deg
    limit 1500rpm/s
    task injection every 120deg at 30deg within 60deg
      version only 3000us from 0rpm
    task turbo every 100000us at 7000us within 9000us
      version only 7000us from 0rpm
    """
  stdout = """
    task       version  released  met  missed  overtaken  unfinished
    injection  only            5    5       0          0           0
    turbo      only            1    0       1          0           0

    Held back by a gap:
    task       jobs  misses
    injection     2       0

    The trace stays within the limit of 1500 rpm/s.

    1 deadline was missed:
             rpm    rpm/s  task   version  misses  first at ms  most work left
    1000 to 1099  0 to 99  turbo  only          1       16.000         1000 us

    """
  speeds = "ms,rpm\n0.000,1000\n100.000,1000\n"
  expect run_on(tasks, speeds) == CommandResult { exit_code: 1, stdout }
}

test "held-back jobs are counted over several gaps, two of which touch" with scenarios {
  tasks = """
    teeth 60-2
    gap 2 at 108deg
    gap 1 at 225deg
    gap 1 at 234deg
    limit 20000rpm/s
    task sample every 6deg at 0deg within 60deg
      version only 100us from 0rpm
    task knock every 120deg at 103deg within 90deg
      version only 200us from 0rpm
    task rail every 120deg at 102deg within 90deg
      version only 200us from 0rpm
    """
  stdout = """
    task    version  released  met  missed  overtaken  unfinished
    sample  only          118  118       0          0           0
    knock   only            5    5       0          0           0
    rail    only            6    6       0          0           0

    Held back by a gap:
    task    jobs  misses
    sample    10       0
    knock      5       0

    The trace stays within the limit of 20000 rpm/s.

    No deadline was missed.

    """
  expect run_on(tasks, "ms,rpm\n0.000,1000\n40.000,1500\n85.500,1500\n") == CommandResult { stdout }
}
