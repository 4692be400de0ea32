// The versions that `hurry` gives to held-back jobs.
import server/scenarios { CommandResult }
import /src/main { run_on }
import ./inputs { hurried_injection }

const uneven_costs = """
  teeth 60-2
  limit 1500rpm/s
  task spark every 180deg at 170deg hurry
    version a 3ms
    version b 1ms from 1200rpm
    version c 1000us from 1800rpm
    version d 2ms from 2400rpm
  """

test "only the held-back jobs of a task with hurry take its cheapest version" with scenarios {
  tasks = """
    teeth 60
    gap 2 at 30deg
    limit 1500rpm/s
    {hurried_injection}
    task rail every 240deg at 36deg within 48deg
      version model 1.4ms
      version table 0.6ms from 1900rpm
    """
  stdout = """
    4.666 injection single released for 30 deg, deadline 9.977
    4.666 rail model released for 36 deg, deadline 9.314
    6.066 rail model met (job of 4.666)
    7.566 injection single met (job of 4.666)
    16.666 injection triple released for 150 deg, deadline 23.272
    21.066 injection triple met (job of 16.666)
    30.000 injection triple released for 270 deg, deadline 36.606
    30.666 rail model released for 276 deg, deadline 35.954
    32.066 rail model met (job of 30.666)
    35.800 injection triple met (job of 30.000)
    44.666 injection single released for 390 deg, deadline 49.977
    46.166 injection single met (job of 44.666)

    task       version  released  met  missed  overtaken  unfinished
    injection  triple          2    2       0          0           0
    injection  double          0    0       0          0           0
    injection  single          2    2       0          0           0
    rail       model           2    2       0          0           0
    rail       table           0    0       0          0           0

    Held back by a gap:
    task       jobs  misses
    injection     2       0
    rail          1       0

    The trace stays within the limit of 1500 rpm/s.

    No deadline was missed.

    """
  speeds = "ms,rpm\n0.000,1500\n50.000,1500\n"
  expect run_on(tasks, speeds, options: "--log") == CommandResult { stdout }
}

test "a job that shares a pulse with held-back ones doesn't hurry" with scenarios {
  tasks = """
    teeth 60
    gap 2 at 6deg
    limit 1500rpm/s
    task knock every 6deg within 30deg hurry  # after the gap
      version full 500us
      version peak 100us from 3000rpm
    """
  stdout = """
    0.000 knock full released for 0 deg, deadline 4.972
    0.500 knock full met (job of 0.000)
    3.000 knock peak released for 6 deg, deadline 5.977
    3.000 knock peak released for 12 deg, deadline 6.967
    3.000 knock full released for 18 deg, deadline 7.955
    3.100 knock peak met (job of 3.000)
    3.200 knock peak met (job of 3.000)
    3.700 knock full met (job of 3.000)
    4.000 knock full released for 24 deg, deadline 8.972
    4.500 knock full met (job of 4.000)

    task   version  released  met  missed  overtaken  unfinished
    knock  full            3    3       0          0           0
    knock  peak            2    2       0          0           0

    Held back by a gap:
    task   jobs  misses
    knock     2       0

    The trace stays within the limit of 1500 rpm/s.

    No deadline was missed.

    """
  speeds = "ms,rpm\n0.000,1000\n4.800,1000\n"
  expect run_on(tasks, speeds, options: "--log") == CommandResult { stdout }
}

test "the cheapest version goes by cost, and a tie goes to the last" with scenarios {
  stdout = """
    task   version  released  met  missed  overtaken  unfinished
    spark  a               2    2       0          0           0
    spark  b               0    0       0          0           0
    spark  c               2    2       0          0           0
    spark  d               0    0       0          0           0

    Held back by a gap:
    task   jobs  misses
    spark     2       0

    The trace stays within the limit of 1500 rpm/s.

    No deadline was missed.

    """
  expect run_on(uneven_costs, "ms,rpm\n0.000,1000\n125.000,1000\n") == CommandResult { stdout }
}

test "no job hurries into a slower band, whether or not the whole trace is steady" with scenarios {
  last_rpm = each(2500, 2501, 2499)
  speeds = "ms,rpm\n0,2500\n30,2500\n40,{last_rpm}\n"
  log = run_on(uneven_costs, speeds, options: "--log").stdout
  expect log.contains("spark d released for 170 deg")
  expect log.contains("spark d released for 350 deg")
}

test "a later sample doesn't hide the misses of jobs that hurried" with scenarios {
  slow_versions = "version cranking 0.5ms\n  version triple 4.4ms from 400rpm"
  tasks = """
    teeth 60
    gap 8 at 30deg
    limit 1500rpm/s
    {hurried_injection.replace("version triple 4.4ms", slow_versions)}
    """
  stdout = """
    task       version   released  met  missed  overtaken  unfinished
    injection  cranking         0    0       0          0           0
    injection  triple         500  500       0          0           0
    injection  double           0    0       0          0           0
    injection  single         250    0     250          0           0

    Held back by a gap:
    task       jobs  misses
    injection   250     250

    The trace stays within the limit of 1500 rpm/s.

    250 deadlines were missed:
             rpm    rpm/s  task       version  misses  first at ms  most work left
    1500 to 1599  0 to 99  injection  single      250        9.990          176 us

    """
  speeds = "ms,rpm\n0.000,1500\n10000.000,1500\n" + each("", "10001.000,1501\n")
  expect run_on(tasks, speeds) == CommandResult { exit_code: 1, stdout }
}

test "a job hurries from the band that it would have had, as the speed changes" with scenarios {
  tasks = """
    teeth 60
    gap 2 at 30deg
    limit 20000rpm/s
    task spark every 360deg at 30deg within 90deg hurry
      version a 500us from 0rpm
      version b 1000us from 1200rpm
      version c 1000us from 1800rpm
      version d 2000us from 2400rpm
    """
  speeds = "ms,rpm\n0.000,1000\n20.000,1000\n45.000,1500\n65.000,1500\n90.000,2000\n"
    + "100.000,2000\n125.000,2500\n150.000,2500\n160.000,1000\n230.000,1000\n"
  stdout = """
    7.000 spark a released for 30 deg, deadline 18.340
    7.500 spark a met (job of 7.000)
    55.500 spark c released for 390 deg, deadline 63.615
    56.500 spark c met (job of 55.500)
    91.000 spark c released for 750 deg, deadline 97.237
    92.000 spark c met (job of 91.000)
    119.163 spark c released for 1110 deg, deadline 124.488
    120.163 spark c met (job of 119.163)
    143.300 spark d released for 1470 deg, deadline 148.368
    145.300 spark d met (job of 143.300)
    185.750 spark a released for 1830 deg, deadline 197.090
    186.250 spark a met (job of 185.750)

    task   version  released  met  missed  overtaken  unfinished
    spark  a               2    2       0          0           0
    spark  b               0    0       0          0           0
    spark  c               3    3       0          0           0
    spark  d               1    1       0          0           0

    Held back by a gap:
    task   jobs  misses
    spark     6       0

    The trace stays within the limit of 20000 rpm/s.

    No deadline was missed.

    """
  expect run_on(tasks, speeds, options: "--log") == CommandResult { stdout }
}

test "a job that hurries is still held back, and can still miss" with scenarios {
  tasks = """
    teeth 60
    gap 8 at 30deg
    limit 1500rpm/s
    {hurried_injection}
    """
  stdout = """
    task       version  released  met  missed  overtaken  unfinished
    injection  triple          2    2       0          0           0
    injection  double          3    3       0          0           0
    injection  single          3    0       3          0           0

    Held back by a gap:
    task       jobs  misses
    injection     3       3

    The trace stays within the limit of 1500 rpm/s.

    3 deadlines were missed:
             rpm         rpm/s  task       version  misses  first at ms  most work left
    1500 to 1599  1300 to 1399  injection  single        1        9.632          225 us
    1600 to 1699  1300 to 1399  injection  single        2       47.441          295 us

    """
  speeds = "ms,rpm\n0.000,1550\n100.000,1680\n"
  expect run_on(tasks, speeds) == CommandResult { exit_code: 1, stdout }
}

test "hurry changes nothing on a wheel with no gap" with scenarios {
  tasks = """
    teeth 60
    limit 1500rpm/s
    task hurry every 120deg hurry
      version slow 2ms
      version quick 1ms from 2000rpm
    """
  stdout = """
    task   version  released  met  missed  overtaken  unfinished
    hurry  slow            3    3       0          0           0
    hurry  quick           0    0       0          0           0

    The trace stays within the limit of 1500 rpm/s.

    No deadline was missed.

    """
  expect run_on(tasks, "ms,rpm\n0.000,1000\n50.000,1000\n") == CommandResult { stdout }
}
