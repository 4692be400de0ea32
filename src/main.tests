// These tests run the real main on a simulated machine.
import server/scenarios { CommandResult, run_command }
import ./drives { Drive }
import ./end_to_end/inputs { fuel_and_pedal, slow, slow_report }
import ./model { simulate_slowly }
import ./model_output { held_back_table, job_table, limit_summary, log_line, miss_table, squeezed }

pub fn run_on(tasks: [u8], speeds: [u8], options: Str = "") -> CommandResult {
  run_with_arguments("tasks trace {options}", tasks, speeds)
}

// The machine has just two files, named `tasks` and `trace`.
pub fn run_with_arguments(arguments: Str, tasks: [u8], speeds: [u8]) -> CommandResult {
  var ran: CommandResult? = none
  scenarios.run(main, autostart: false, files: [("tasks", tasks), ("trace", speeds)], () => {
    ran = run_command(arguments)
  })

  ran else panic("the scene runs the command")
}

test "the cheap version keeps up at a high speed" with scenarios {
  stdout = """
    task   version  released  met  missed  overtaken  unfinished
    fuel   full            0    0       0          0           0
    fuel   cheap           2    2       0          0           0
    pedal  only            2    2       0          0           0

    The trace stays within the limit of 1000 rpm/s.

    No deadline was missed.

    """
  expect run_on(fuel_and_pedal, "ms,rpm\n0,2000\n60,2000\n") == CommandResult { stdout }
}

test "a miss is reported, and the exit code is 1" with scenarios {
  expect run_on(fuel_and_pedal, slow) == CommandResult { exit_code: 1, stdout: slow_report }
  regrouped = run_on(fuel_and_pedal, slow, options: "--rpm-step 300 --acceleration-step 10")
  expect regrouped.stdout.contains("900 to 1199  0 to 9  fuel")
}

test "--log lists each release and end before the report" with scenarios {
  stdout = """
    0.000 fuel full released for 0 deg, deadline 14.867
    1.000 pedal only released, deadline 6.000
    4.000 pedal only met (job of 1.000)
    14.867 fuel full missed at 1000 rpm and 0 rpm/s, 133 us left (job of 0.000)
    41.000 pedal only released, deadline 46.000
    44.000 pedal only met (job of 41.000)
    60.000 fuel full released for 360 deg, deadline 74.867
    65.000 fuel full unfinished, 7000 us left (job of 60.000)

    {slow_report}
    """
  expect run_on(fuel_and_pedal, slow, options: "--log") == CommandResult { exit_code: 1, stdout }
}

test "a jolt beyond the limit is reported, with the job that it overtook" with scenarios {
  jolted = run_on(fuel_and_pedal, "ms,rpm\n0,1000\n1,3000\n16,3000\n", options: "--log")
  expect jolted.exit_code == 1
  expect jolted.stdout.contains("14.867 fuel full overtaken at 5.333, 3000 rpm and 2000000 rpm/s")
  expect jolted.stdout.contains("The trace exceeds the limit of 1000 rpm/s")
}

test "the log, the report and the exit code are the model's" (
  seed: u64,
  rpm_step: Step,
  gain_step: Step,
) with scenarios {
  set_time_limit(120s)
  compare_with_model(Drive(seed), rpm_step, gain_step)
}

test "on a wheel with gaps, they're the model's too" (seed: u64) with scenarios {
  set_time_limit(120s)
  compare_with_model(Drive.with_gaps(seed), 100, 100)
}

test "with tasks that hurry, they're the model's too" (seed: u64) with scenarios {
  set_time_limit(120s)
  compare_with_model(Drive.with_hurry(seed), 100, 100)
}

test "a drive with over a thousand misses is reported as the model says" with scenarios {
  set_time_limit(120s)
  compare_with_model(Drive(1_722_021), 1, 1)
}

fn compare_with_model(drive: Drive, rpm_step: Step, gain_step: Step) {
  events = simulate_slowly(drive.plan, drive.samples)
  blank: List<Text> = [""]
  expected = events.map(event => log_line(drive.plan, event))
    + blank
    + job_table(drive.plan, events)
    + blank
    + held_back_table(drive.plan, events)
    + limit_summary(drive.plan.engine.limit, drive.samples)
    + blank
    + miss_table(drive.plan, events, rpm_step, gain_step)
  has_misses = events.any(event => event is :ended(_, :missed(_) | :overtaken(_)))

  options = "--log --rpm-step {rpm_step} --acceleration-step {gain_step}"
  ran = run_on(drive.task_file(), drive.trace_file(), options)
  expect ran.stderr == "" and ran.exit_code == Int(has_misses)
  lines = squeezed(ran.stdout)
  for index in 0..max(lines.size, expected.size) { expect lines.get(index) == expected.get(index) }
}

fn injection(teeth: Int, angles: Str, cost: Str) -> Text {
  "teeth {teeth}\nlimit 1500rpm/s\ntask inj every 720deg {angles}\n  version only {cost}\n"
}

test "an overtaken job is blamed on the jolt, though that's over" with scenarios {
  stdout = """
    0.000 inj only released for 0 deg, deadline 19.675
    15.000 inj only overtaken at 11.500, 2000 rpm and 500000 rpm/s (job of 0.000)

    task  version  released  met  missed  overtaken  unfinished
    inj   only            1    0       0          1           0

    The trace exceeds the limit of 1500 rpm/s, so the shaft may arrive before a deadline.
    It first does at 2.000 ms, and is steepest at 2.000 ms, with at least 500000 rpm/s.

    1 deadline was missed:
             rpm             rpm/s  task  version  misses  first at ms  most work left
    2000 to 2099  500000 to 500099  inj   only          1       11.500       overtaken

    """
  tasks = injection(60, "at 0deg within 120deg", "15ms")
  speeds = "ms,rpm\n0,1000\n2,1000\n4,2000\n30,2000\n"
  expect run_on(tasks, speeds, options: "--log") == CommandResult { exit_code: 1, stdout }
}

test "an overtaken job isn't blamed on the braking after a jolt" with scenarios {
  stdout = """
    task  version  released  met  missed  overtaken  unfinished
    inj   only            1    0       0          1           0

    The trace exceeds the limit of 1500 rpm/s, so the shaft may arrive before a deadline.
    It first does at 13.000 ms, and is steepest at 13.000 ms, with at least 1000000 rpm/s.

    1 deadline was missed:
             rpm               rpm/s  task  version  misses  first at ms  most work left
    1900 to 1999  1000000 to 1000099  inj   only          1       21.906       overtaken

    """
  tasks = injection(4, "at 90deg within 90deg", "12ms")
  speeds = "ms,rpm\n0,1000\n13,1000\n14,2000\n34,1800\n"
  expect run_on(tasks, speeds) == CommandResult { exit_code: 1, stdout }
}

// In these two, the pulse before the release is at 15 ms, and the shaft arrives at 19.529 ms.
test "a stretch that ends at the earlier pulse's tick isn't blamed" with scenarios {
  stdout = """
    task  version  released  met  missed  overtaken  unfinished
    inj   only            1    0       0          1           0

    The trace exceeds the limit of 1500 rpm/s, so the shaft may arrive before a deadline.
    It first does at 0.000 ms, and is steepest at 19.530 ms, with at least 1000000 rpm/s.

    1 deadline was missed:
             rpm             rpm/s  task  version  misses  first at ms  most work left
    3400 to 3499  200000 to 200099  inj   only          1       19.529       overtaken

    """
  tasks = injection(4, "at 180deg within 90deg", "4.8ms")
  speeds = "ms,rpm\n0,0\n10,3000\n15,3000\n17,3400\n19.53,3400\n19.63,3500\n25,3500\n"
  expect run_on(tasks, speeds) == CommandResult { exit_code: 1, stdout }
}

test "a stretch that starts at the arrival's tick is blamed" with scenarios {
  stdout = """
    task  version  released  met  missed  overtaken  unfinished
    inj   only            1    0       0          1           0

    The trace exceeds the limit of 1500 rpm/s, so the shaft may arrive before a deadline.
    It first does at 0.000 ms, and is steepest at 19.529 ms, with at least 1000000 rpm/s.

    1 deadline was missed:
             rpm               rpm/s  task  version  misses  first at ms  most work left
    3400 to 3499  1000000 to 1000099  inj   only          1       19.529       overtaken

    """
  tasks = injection(4, "at 180deg within 90deg", "4.8ms")
  speeds = "ms,rpm\n0,0\n10,3000\n15,3000\n17,3400\n19.529,3400\n19.629,3500\n25,3500\n"
  expect run_on(tasks, speeds) == CommandResult { exit_code: 1, stdout }
}

test "neither a hopeless job that's cut short nor exceeding the limit fails a run" with scenarios {
  stdout = """
    task  version  released  met  missed  overtaken  unfinished
    a     only            1    0       0          0           1

    The trace exceeds the limit of 1500 rpm/s, so the shaft may arrive before a deadline.
    It first does at 0.000 ms, and is steepest at 0.000 ms, with at least 100000 rpm/s.

    No deadline was missed.

    """
  tasks = "teeth 60\nlimit 1500rpm/s\ntask a every 200ms\n  version only 300ms\n"
  expect run_on(tasks, "ms,rpm\n0,1000\n10,2000\n100,2000\n") == CommandResult { stdout }
}

test "the timer's rounding on a fine wheel can make a job miss" with scenarios {
  stdout = """
    task  version  released  met  missed  overtaken  unfinished
    a     only           35   20      15          0           0

    The trace stays within the limit of 1500 rpm/s.

    15 deadlines were missed:
             rpm    rpm/s  task  version  misses  first at ms  most work left
    2100 to 2199  0 to 99  a     only         15       61.635           27 us

    """
  tasks = "teeth 1000\nlimit 1500rpm/s\ntask a every 360deg within 60deg\n  version only 4.52ms\n"
  speeds = "ms,rpm\n0.000,2100\n1000.000,2100\n"
  expect run_on(tasks, speeds) == CommandResult { exit_code: 1, stdout }
}

test "an overtaken job is blamed on a jolt early in the gap" with scenarios {
  tasks = """
    teeth 12-2
    limit 1500rpm/s
    task injection every 360deg at 330deg within 120deg
      version only 8000us from 0rpm
    """
  stdout = """
    task       version  released  met  missed  overtaken  unfinished
    injection  only            1    0       0          1           0

    Held back by a gap:
    task       jobs  misses
    injection     1       1

    The trace exceeds the limit of 1500 rpm/s, so the shaft may arrive before a deadline.
    It first does at 46.000 ms, and is steepest at 46.000 ms, with at least 500000 rpm/s.

    1 deadline was missed:
             rpm             rpm/s  task       version  misses  first at ms  most work left
    2000 to 2099  500000 to 500099  injection  only          1       61.000       overtaken

    """
  speeds = "ms,rpm\n0.000,1000\n46.000,1000\n48.000,2000\n75.000,2000\n"
  expect run_on(tasks, speeds) == CommandResult { exit_code: 1, stdout }
}
