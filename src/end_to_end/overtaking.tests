// Jobs that the shaft overtakes, and the acceleration that's blamed.
import server/scenarios { CommandResult }
import /src/main { run_on }
import ./inputs { fuel_and_pedal }

fn injection(places: Int, angles: Str, cost: Str) -> Text {
  "teeth {places}\nlimit 1500rpm/s\ntask inj every 720deg {angles}\n  version only {cost}\n"
}

test "a jolt beyond the limit is reported, with the job that it overtook" with scenarios {
  jolted = run_on(fuel_and_pedal, "ms,rpm\n0,1000\n1,3000\n16,3000\n", options: "--log")
  expect jolted.exit_code == 1
  expect jolted.stdout.contains("14.867 fuel full overtaken at 5.333, 3000 rpm and 2000000 rpm/s")
  expect jolted.stdout.contains("The trace exceeds the limit of 1000 rpm/s")
}

test "an overtaken job is blamed on the jolt, though that's over" with scenarios {
  stdout = """
    0.000 inj only released for 0 deg, deadline 19.675
    15.000 inj only overtaken at 11.500, 2000 rpm and 500000 rpm/s (job of 0.000)

    task  version  released  met  missed  overtaken  unfinished
    inj   only            1    0       0          1           0

    The trace exceeds the limit of 1500 rpm/s, so the shaft may arrive before a deadline.
    It first does at 2.000 ms, and is steepest at 2.000 ms, with at least 500000 rpm/s.

    1 deadline was missed:
             rpm             rpm/s  task  version  misses  first at ms  most work left
    2000 to 2099  500000 to 500099  inj   only          1       11.500       overtaken

    """
  tasks = injection(60, "at 0deg within 120deg", "15ms")
  speeds = "ms,rpm\n0,1000\n2,1000\n4,2000\n30,2000\n"
  expect run_on(tasks, speeds, options: "--log") == CommandResult { exit_code: 1, stdout }
}

test "an overtaken job isn't blamed on the braking after a jolt" with scenarios {
  stdout = """
    task  version  released  met  missed  overtaken  unfinished
    inj   only            1    0       0          1           0

    The trace exceeds the limit of 1500 rpm/s, so the shaft may arrive before a deadline.
    It first does at 13.000 ms, and is steepest at 13.000 ms, with at least 1000000 rpm/s.

    1 deadline was missed:
             rpm               rpm/s  task  version  misses  first at ms  most work left
    1900 to 1999  1000000 to 1000099  inj   only          1       21.906       overtaken

    """
  tasks = injection(4, "at 90deg within 90deg", "12ms")
  speeds = "ms,rpm\n0,1000\n13,1000\n14,2000\n34,1800\n"
  expect run_on(tasks, speeds) == CommandResult { exit_code: 1, stdout }
}

// In these two, the pulse before the release is at 15 ms, and the shaft arrives at 19.529 ms.
test "a stretch that ends at the earlier pulse's tick isn't blamed" with scenarios {
  stdout = """
    task  version  released  met  missed  overtaken  unfinished
    inj   only            1    0       0          1           0

    The trace exceeds the limit of 1500 rpm/s, so the shaft may arrive before a deadline.
    It first does at 0.000 ms, and is steepest at 19.530 ms, with at least 1000000 rpm/s.

    1 deadline was missed:
             rpm             rpm/s  task  version  misses  first at ms  most work left
    3400 to 3499  200000 to 200099  inj   only          1       19.529       overtaken

    """
  tasks = injection(4, "at 180deg within 90deg", "4.8ms")
  speeds = "ms,rpm\n0,0\n10,3000\n15,3000\n17,3400\n19.53,3400\n19.63,3500\n25,3500\n"
  expect run_on(tasks, speeds) == CommandResult { exit_code: 1, stdout }
}

test "a stretch that starts at the arrival's tick is blamed" with scenarios {
  stdout = """
    task  version  released  met  missed  overtaken  unfinished
    inj   only            1    0       0          1           0

    The trace exceeds the limit of 1500 rpm/s, so the shaft may arrive before a deadline.
    It first does at 0.000 ms, and is steepest at 19.529 ms, with at least 1000000 rpm/s.

    1 deadline was missed:
             rpm               rpm/s  task  version  misses  first at ms  most work left
    3400 to 3499  1000000 to 1000099  inj   only          1       19.529       overtaken

    """
  tasks = injection(4, "at 180deg within 90deg", "4.8ms")
  speeds = "ms,rpm\n0,0\n10,3000\n15,3000\n17,3400\n19.529,3400\n19.629,3500\n25,3500\n"
  expect run_on(tasks, speeds) == CommandResult { exit_code: 1, stdout }
}

test "an overtaken job is blamed on a jolt early in the gap" with scenarios {
  tasks = """
    teeth 12-2
    limit 1500rpm/s
    task injection every 360deg at 330deg within 120deg
      version only 8000us from 0rpm
    """
  stdout = """
    task       version  released  met  missed  overtaken  unfinished
    injection  only            1    0       0          1           0

    Held back by a gap:
    task       jobs  misses
    injection     1       1

    The trace exceeds the limit of 1500 rpm/s, so the shaft may arrive before a deadline.
    It first does at 46.000 ms, and is steepest at 46.000 ms, with at least 500000 rpm/s.

    1 deadline was missed:
             rpm             rpm/s  task       version  misses  first at ms  most work left
    2000 to 2099  500000 to 500099  injection  only          1       61.000       overtaken

    """
  speeds = "ms,rpm\n0.000,1000\n46.000,1000\n48.000,2000\n75.000,2000\n"
  expect run_on(tasks, speeds) == CommandResult { exit_code: 1, stdout }
}
