// When jobs are released, with which versions and deadlines, and which runs first.
import server/scenarios { CommandResult }
import /src/main { run_on }
import ./inputs { fuel_and_pedal }

test "the cheap version keeps up at a high speed" with scenarios {
  stdout = """
    task   version  released  met  missed  overtaken  unfinished
    fuel   full            0    0       0          0           0
    fuel   cheap           2    2       0          0           0
    pedal  only            2    2       0          0           0

    The trace stays within the limit of 1000 rpm/s.

    No deadline was missed.

    """
  expect run_on(fuel_and_pedal, "ms,rpm\n0,2000\n60,2000\n") == CommandResult { stdout }
}

test "the timer's rounding on a fine wheel can make a job miss" with scenarios {
  stdout = """
    task  version  released  met  missed  overtaken  unfinished
    a     only           35   20      15          0           0

    The trace stays within the limit of 1500 rpm/s.

    15 deadlines were missed:
             rpm    rpm/s  task  version  misses  first at ms  most work left
    2100 to 2199  0 to 99  a     only         15       61.635           27 us

    """
  tasks = "teeth 1000\nlimit 1500rpm/s\ntask a every 360deg within 60deg\n  version only 4.52ms\n"
  speeds = "ms,rpm\n0.000,2100\n1000.000,2100\n"
  expect run_on(tasks, speeds) == CommandResult { exit_code: 1, stdout }
}
