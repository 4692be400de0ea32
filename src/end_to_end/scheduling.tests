// When jobs are released, with which versions and deadlines, and which runs first.
import server/scenarios { CommandResult }
import /src/main { run_on }
import ./inputs { fuel_and_pedal }

test "the cheap version keeps up at a high speed" with scenarios {
  stdout = """
    task   version  released  met  missed  overtaken  unfinished
    fuel   full            0    0       0          0           0
    fuel   cheap           2    2       0          0           0
    pedal  only            2    2       0          0           0

    The trace stays within the limit of 1000 rpm/s.

    No deadline was missed.

    """
  expect run_on(fuel_and_pedal, "ms,rpm\n0,2000\n60,2000\n") == CommandResult { stdout }
}

test "an angle's offset repeats both ways, but a timed task waits for its own" with scenarios {
  tasks = """
    teeth 60
    limit 1500rpm/s
    task injection every 120deg at 150deg within 60deg
      version only 2000us from 0rpm
    task turbo every 10000us at 25000us within 10000us
      version only 1000us from 0rpm
    """
  speeds = "ms,rpm\n0.000,1000\n45.000,1000\n"
  stdout = """
    5.000 injection only released for 30 deg, deadline 14.909
    7.000 injection only met (job of 5.000)
    25.000 injection only released for 150 deg, deadline 34.909
    25.000 turbo only released, deadline 35.000
    27.000 injection only met (job of 25.000)
    28.000 turbo only met (job of 25.000)
    35.000 turbo only released, deadline 45.000
    36.000 turbo only met (job of 35.000)

    task       version  released  met  missed  overtaken  unfinished
    injection  only            2    2       0          0           0
    turbo      only            2    2       0          0           0

    The trace stays within the limit of 1500 rpm/s.

    No deadline was missed.

    """
  expect run_on(tasks, speeds, options: "--log") == CommandResult { stdout }
}

test "a shaft at rest on a tooth releases nothing until it moves off" with scenarios {
  tasks = """
    teeth 60
    limit 10000rpm/s
    task spark every 6deg at 0deg within 12deg
      version cranking 900us from 0rpm
      version running 300us from 100rpm
    """
  speeds = "ms,rpm\n0.000,0\n5.000,0\n35.000,300\n"
  stdout = """
    5.000 spark cranking released for 0 deg, deadline 15.352
    5.900 spark cranking met (job of 5.000)
    19.142 spark cranking released for 6 deg, deadline 29.494
    20.042 spark cranking met (job of 19.142)
    25.000 spark running released for 12 deg, deadline 33.282
    25.300 spark running met (job of 25.000)
    29.494 spark running released for 18 deg, deadline 36.605
    29.794 spark running met (job of 29.494)
    33.284 spark running released for 24 deg, deadline 39.623
    33.584 spark running met (job of 33.284)

    task   version   released  met  missed  overtaken  unfinished
    spark  cranking         2    2       0          0           0
    spark  running          3    3       0          0           0

    The trace stays within the limit of 10000 rpm/s.

    No deadline was missed.

    """
  expect run_on(tasks, speeds, options: "--log") == CommandResult { stdout }
}

test "equal deadlines run in order of release, and then in the file's order" with scenarios {
  tasks = """
    teeth 60
    limit 1500rpm/s
    task fans every 20000us at 2000us within 8000us
      version only 3000us from 0rpm
    task turbo every 20000us at 0us within 10000us
      version only 4000us from 0rpm
    task pedal every 20000us at 0us within 10000us
      version only 3000us from 0rpm
    task lamp every 20000us at 2000us within 8000us
      version only 1us from 0rpm
    """
  speeds = "ms,rpm\n0.000,1000\n20.000,1000\n"
  stdout = """
    0.000 turbo only released, deadline 10.000
    0.000 pedal only released, deadline 10.000
    2.000 fans only released, deadline 10.000
    2.000 lamp only released, deadline 10.000
    4.000 turbo only met (job of 0.000)
    7.000 pedal only met (job of 0.000)
    10.000 fans only met (job of 2.000)
    10.000 lamp only missed at 1000 rpm and 0 rpm/s, 1 us left (job of 2.000)

    task   version  released  met  missed  overtaken  unfinished
    fans   only            1    1       0          0           0
    turbo  only            1    1       0          0           0
    pedal  only            1    1       0          0           0
    lamp   only            1    0       1          0           0

    The trace stays within the limit of 1500 rpm/s.

    1 deadline was missed:
             rpm    rpm/s  task  version  misses  first at ms  most work left
    1000 to 1099  0 to 99  lamp  only          1       10.000            1 us

    """
  expect run_on(tasks, speeds, options: "--log") == CommandResult { exit_code: 1, stdout }
}

test "the timer's rounding on a fine wheel can make a job miss" with scenarios {
  stdout = """
    task  version  released  met  missed  overtaken  unfinished
    a     only           35   20      15          0           0

    The trace stays within the limit of 1500 rpm/s.

    15 deadlines were missed:
             rpm    rpm/s  task  version  misses  first at ms  most work left
    2100 to 2199  0 to 99  a     only         15       61.635           27 us

    """
  tasks = "teeth 1000\nlimit 1500rpm/s\ntask a every 360deg within 60deg\n  version only 4.52ms\n"
  speeds = "ms,rpm\n0.000,2100\n1000.000,2100\n"
  expect run_on(tasks, speeds) == CommandResult { exit_code: 1, stdout }
}
