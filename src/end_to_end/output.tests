// The report, the log and the exit code.
import server/scenarios { CommandResult }
import /src/main { run_on }
import ./inputs { fuel_and_pedal, slow, slow_report }

test "a miss is reported, and the exit code is 1" with scenarios {
  expect run_on(fuel_and_pedal, slow) == CommandResult { exit_code: 1, stdout: slow_report }
  regrouped = run_on(fuel_and_pedal, slow, options: "--rpm-step 300 --acceleration-step 10")
  expect regrouped.stdout.contains("900 to 1199  0 to 9  fuel")
}

test "ranges of any width begin at a multiple of it, even below zero" with scenarios {
  tasks = """
    teeth 60
    limit 1500rpm/s
    task pedal every 100000us at 0us within 100000us
      version only 100250us from 0rpm
    """
  speeds = "ms,rpm\n0.000,1000\n200.000,1260\n400.000,1130\n"
  stdout = """
    task   version  released  met  missed  overtaken  unfinished
    pedal  only            4    0       4          0           0

    The trace stays within the limit of 1500 rpm/s.

    4 deadlines were missed:
             rpm         rpm/s  task   version  misses  first at ms  most work left
    1000 to 1249  -800 to -401  pedal  only          2      300.000          250 us
    1000 to 1249  1200 to 1599  pedal  only          1      100.000          250 us
    1250 to 1499  1200 to 1599  pedal  only          1      200.000          250 us

    """
  expect run_on(tasks, speeds, options: "--rpm-step 250 --acceleration-step 400")
    == CommandResult { exit_code: 1, stdout }
}

test "--log lists each release and end before the report" with scenarios {
  stdout = """
    0.000 fuel full released for 0 deg, deadline 14.867
    1.000 pedal only released, deadline 6.000
    4.000 pedal only met (job of 1.000)
    14.867 fuel full missed at 1000 rpm and 0 rpm/s, 133 us left (job of 0.000)
    41.000 pedal only released, deadline 46.000
    44.000 pedal only met (job of 41.000)
    60.000 fuel full released for 360 deg, deadline 74.867
    65.000 fuel full unfinished, 7000 us left (job of 60.000)

    {slow_report}
    """
  expect run_on(fuel_and_pedal, slow, options: "--log") == CommandResult { exit_code: 1, stdout }
}

test "neither a hopeless job that's cut short nor exceeding the limit fails a run" with scenarios {
  stdout = """
    task  version  released  met  missed  overtaken  unfinished
    a     only            1    0       0          0           1

    The trace exceeds the limit of 1500 rpm/s, so the shaft may arrive before a deadline.
    It first does at 0.000 ms, and is steepest at 0.000 ms, with at least 100000 rpm/s.

    No deadline was missed.

    """
  tasks = "teeth 60\nlimit 1500rpm/s\ntask a every 200ms\n  version only 300ms\n"
  expect run_on(tasks, "ms,rpm\n0,1000\n10,2000\n100,2000\n") == CommandResult { stdout }
}
