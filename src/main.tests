// These tests run the real main on a simulated machine.
import server/scenarios { CommandResult, run_command }
import ./drives { Drive }
import ./end_to_end/inputs { fuel_and_pedal, hurried_injection, slow, slow_report }
import ./model { simulate_slowly }
import ./model_output { held_back_table, job_table, limit_summary, log_line, miss_table, squeezed }

pub fn run_on(tasks: [u8], speeds: [u8], options: Str = "") -> CommandResult {
  run_with_arguments("tasks trace {options}", tasks, speeds)
}

// The machine has just two files, named `tasks` and `trace`.
pub fn run_with_arguments(arguments: Str, tasks: [u8], speeds: [u8]) -> CommandResult {
  var ran: CommandResult? = none
  scenarios.run(main, autostart: false, files: [("tasks", tasks), ("trace", speeds)], () => {
    ran = run_command(arguments)
  })

  ran else panic("the scene runs the command")
}

test "the cheap version keeps up at a high speed" with scenarios {
  stdout = """
    task   version  released  met  missed  overtaken  unfinished
    fuel   full            0    0       0          0           0
    fuel   cheap           2    2       0          0           0
    pedal  only            2    2       0          0           0

    The trace stays within the limit of 1000 rpm/s.

    No deadline was missed.

    """
  expect run_on(fuel_and_pedal, "ms,rpm\n0,2000\n60,2000\n") == CommandResult { stdout }
}

test "a miss is reported, and the exit code is 1" with scenarios {
  expect run_on(fuel_and_pedal, slow) == CommandResult { exit_code: 1, stdout: slow_report }
  regrouped = run_on(fuel_and_pedal, slow, options: "--rpm-step 300 --acceleration-step 10")
  expect regrouped.stdout.contains("900 to 1199  0 to 9  fuel")
}

test "--log lists each release and end before the report" with scenarios {
  stdout = """
    0.000 fuel full released for 0 deg, deadline 14.867
    1.000 pedal only released, deadline 6.000
    4.000 pedal only met (job of 1.000)
    14.867 fuel full missed at 1000 rpm and 0 rpm/s, 133 us left (job of 0.000)
    41.000 pedal only released, deadline 46.000
    44.000 pedal only met (job of 41.000)
    60.000 fuel full released for 360 deg, deadline 74.867
    65.000 fuel full unfinished, 7000 us left (job of 60.000)

    {slow_report}
    """
  expect run_on(fuel_and_pedal, slow, options: "--log") == CommandResult { exit_code: 1, stdout }
}

test "a jolt beyond the limit is reported, with the job that it overtook" with scenarios {
  jolted = run_on(fuel_and_pedal, "ms,rpm\n0,1000\n1,3000\n16,3000\n", options: "--log")
  expect jolted.exit_code == 1
  expect jolted.stdout.contains("14.867 fuel full overtaken at 5.333, 3000 rpm and 2000000 rpm/s")
  expect jolted.stdout.contains("The trace exceeds the limit of 1000 rpm/s")
}

test "the log, the report and the exit code are the model's" (
  seed: u64,
  rpm_step: Step,
  gain_step: Step,
) with scenarios {
  set_time_limit(120s)
  compare_with_model(Drive(seed), rpm_step, gain_step)
}

test "on a wheel with gaps, they're the model's too" (seed: u64) with scenarios {
  set_time_limit(120s)
  compare_with_model(Drive.with_gaps(seed), 100, 100)
}

test "with tasks that hurry, they're the model's too" (seed: u64) with scenarios {
  set_time_limit(120s)
  compare_with_model(Drive.with_hurry(seed), 100, 100)
}

test "a drive with over a thousand misses is reported as the model says" with scenarios {
  set_time_limit(120s)
  compare_with_model(Drive(1_722_021), 1, 1)
}

fn compare_with_model(drive: Drive, rpm_step: Step, gain_step: Step) {
  events = simulate_slowly(drive.plan, drive.samples)
  blank: List<Text> = [""]
  expected = events.map(event => log_line(drive.plan, event))
    + blank
    + job_table(drive.plan, events)
    + blank
    + held_back_table(drive.plan, events)
    + limit_summary(drive.plan.engine.limit, drive.samples)
    + blank
    + miss_table(drive.plan, events, rpm_step, gain_step)
  has_misses = events.any(event => event is :ended(_, :missed(_) | :overtaken(_)))

  options = "--log --rpm-step {rpm_step} --acceleration-step {gain_step}"
  ran = run_on(drive.task_file(), drive.trace_file(), options)
  expect ran.stderr == "" and ran.exit_code == Int(has_misses)
  lines = squeezed(ran.stdout)
  for index in 0..max(lines.size, expected.size) { expect lines.get(index) == expected.get(index) }
}

fn injection(teeth: Int, angles: Str, cost: Str) -> Text {
  "teeth {teeth}\nlimit 1500rpm/s\ntask inj every 720deg {angles}\n  version only {cost}\n"
}

test "an overtaken job is blamed on the jolt, though that's over" with scenarios {
  stdout = """
    0.000 inj only released for 0 deg, deadline 19.675
    15.000 inj only overtaken at 11.500, 2000 rpm and 500000 rpm/s (job of 0.000)

    task  version  released  met  missed  overtaken  unfinished
    inj   only            1    0       0          1           0

    The trace exceeds the limit of 1500 rpm/s, so the shaft may arrive before a deadline.
    It first does at 2.000 ms, and is steepest at 2.000 ms, with at least 500000 rpm/s.

    1 deadline was missed:
             rpm             rpm/s  task  version  misses  first at ms  most work left
    2000 to 2099  500000 to 500099  inj   only          1       11.500       overtaken

    """
  tasks = injection(60, "at 0deg within 120deg", "15ms")
  speeds = "ms,rpm\n0,1000\n2,1000\n4,2000\n30,2000\n"
  expect run_on(tasks, speeds, options: "--log") == CommandResult { exit_code: 1, stdout }
}

test "an overtaken job isn't blamed on the braking after a jolt" with scenarios {
  stdout = """
    task  version  released  met  missed  overtaken  unfinished
    inj   only            1    0       0          1           0

    The trace exceeds the limit of 1500 rpm/s, so the shaft may arrive before a deadline.
    It first does at 13.000 ms, and is steepest at 13.000 ms, with at least 1000000 rpm/s.

    1 deadline was missed:
             rpm               rpm/s  task  version  misses  first at ms  most work left
    1900 to 1999  1000000 to 1000099  inj   only          1       21.906       overtaken

    """
  tasks = injection(4, "at 90deg within 90deg", "12ms")
  speeds = "ms,rpm\n0,1000\n13,1000\n14,2000\n34,1800\n"
  expect run_on(tasks, speeds) == CommandResult { exit_code: 1, stdout }
}

// In these two, the pulse before the release is at 15 ms, and the shaft arrives at 19.529 ms.
test "a stretch that ends at the earlier pulse's tick isn't blamed" with scenarios {
  stdout = """
    task  version  released  met  missed  overtaken  unfinished
    inj   only            1    0       0          1           0

    The trace exceeds the limit of 1500 rpm/s, so the shaft may arrive before a deadline.
    It first does at 0.000 ms, and is steepest at 19.530 ms, with at least 1000000 rpm/s.

    1 deadline was missed:
             rpm             rpm/s  task  version  misses  first at ms  most work left
    3400 to 3499  200000 to 200099  inj   only          1       19.529       overtaken

    """
  tasks = injection(4, "at 180deg within 90deg", "4.8ms")
  speeds = "ms,rpm\n0,0\n10,3000\n15,3000\n17,3400\n19.53,3400\n19.63,3500\n25,3500\n"
  expect run_on(tasks, speeds) == CommandResult { exit_code: 1, stdout }
}

test "a stretch that starts at the arrival's tick is blamed" with scenarios {
  stdout = """
    task  version  released  met  missed  overtaken  unfinished
    inj   only            1    0       0          1           0

    The trace exceeds the limit of 1500 rpm/s, so the shaft may arrive before a deadline.
    It first does at 0.000 ms, and is steepest at 19.529 ms, with at least 1000000 rpm/s.

    1 deadline was missed:
             rpm               rpm/s  task  version  misses  first at ms  most work left
    3400 to 3499  1000000 to 1000099  inj   only          1       19.529       overtaken

    """
  tasks = injection(4, "at 180deg within 90deg", "4.8ms")
  speeds = "ms,rpm\n0,0\n10,3000\n15,3000\n17,3400\n19.529,3400\n19.629,3500\n25,3500\n"
  expect run_on(tasks, speeds) == CommandResult { exit_code: 1, stdout }
}

test "neither a hopeless job that's cut short nor exceeding the limit fails a run" with scenarios {
  stdout = """
    task  version  released  met  missed  overtaken  unfinished
    a     only            1    0       0          0           1

    The trace exceeds the limit of 1500 rpm/s, so the shaft may arrive before a deadline.
    It first does at 0.000 ms, and is steepest at 0.000 ms, with at least 100000 rpm/s.

    No deadline was missed.

    """
  tasks = "teeth 60\nlimit 1500rpm/s\ntask a every 200ms\n  version only 300ms\n"
  expect run_on(tasks, "ms,rpm\n0,1000\n10,2000\n100,2000\n") == CommandResult { stdout }
}

test "the timer's rounding on a fine wheel can make a job miss" with scenarios {
  stdout = """
    task  version  released  met  missed  overtaken  unfinished
    a     only           35   20      15          0           0

    The trace stays within the limit of 1500 rpm/s.

    15 deadlines were missed:
             rpm    rpm/s  task  version  misses  first at ms  most work left
    2100 to 2199  0 to 99  a     only         15       61.635           27 us

    """
  tasks = "teeth 1000\nlimit 1500rpm/s\ntask a every 360deg within 60deg\n  version only 4.52ms\n"
  speeds = "ms,rpm\n0.000,2100\n1000.000,2100\n"
  expect run_on(tasks, speeds) == CommandResult { exit_code: 1, stdout }
}

test "a gap isn't mistaken for slowing down" with scenarios {
  tasks = """
    teeth 60-2
    limit 1500rpm/s
    task spark every 180deg at 0deg within 90deg
      version slow 300us from 0rpm
      version middle 200us from 1000rpm
      version fast 100us from 1001rpm
    task pedal every 1000us at 500us within 1000us
      version slow 200us from 0rpm
      version fast 100us from 900rpm
    """
  stdout = """
    task   version  released  met  missed  overtaken  unfinished
    spark  slow            0    0       0          0           0
    spark  middle          3    3       0          0           0
    spark  fast            2    2       0          0           0
    pedal  slow            0    0       0          0           0
    pedal  fast          130  130       0          0           0

    No job was held back by a gap.

    The trace stays within the limit of 1500 rpm/s.

    No deadline was missed.

    """
  expect run_on(tasks, "ms,rpm\n0.000,1000\n130.000,1000\n") == CommandResult { stdout }
}

test "a job that's held back can make another task miss" with scenarios {
  tasks = """
    teeth 60
    gap 2 at 30deg
    limit 1500rpm/s
    task injection every 120deg at 30deg within 60deg
      version only 3000us from 0rpm
    task turbo every 100000us at 7000us within 9000us
      version only 7000us from 0rpm
    """
  stdout = """
    task       version  released  met  missed  overtaken  unfinished
    injection  only            5    5       0          0           0
    turbo      only            1    0       1          0           0

    Held back by a gap:
    task       jobs  misses
    injection     2       0

    The trace stays within the limit of 1500 rpm/s.

    1 deadline was missed:
             rpm    rpm/s  task   version  misses  first at ms  most work left
    1000 to 1099  0 to 99  turbo  only          1       16.000         1000 us

    """
  speeds = "ms,rpm\n0.000,1000\n100.000,1000\n"
  expect run_on(tasks, speeds) == CommandResult { exit_code: 1, stdout }
}

test "held-back jobs are counted over several gaps, two of which touch" with scenarios {
  tasks = """
    teeth 60-2
    gap 2 at 108deg
    gap 1 at 225deg
    gap 1 at 234deg
    limit 20000rpm/s
    task sample every 6deg at 0deg within 60deg
      version only 100us from 0rpm
    task knock every 120deg at 103deg within 90deg
      version only 200us from 0rpm
    task rail every 120deg at 102deg within 90deg
      version only 200us from 0rpm
    """
  stdout = """
    task    version  released  met  missed  overtaken  unfinished
    sample  only          118  118       0          0           0
    knock   only            5    5       0          0           0
    rail    only            6    6       0          0           0

    Held back by a gap:
    task    jobs  misses
    sample    10       0
    knock      5       0

    The trace stays within the limit of 20000 rpm/s.

    No deadline was missed.

    """
  expect run_on(tasks, "ms,rpm\n0.000,1000\n40.000,1500\n85.500,1500\n") == CommandResult { stdout }
}

test "a stall in a gap shows once the whole span is overdue" with scenarios {
  tasks = """
    teeth 60-2
    limit 1500rpm/s
    task a every 2000us at 58000us within 2000us
      version slow 200us from 0rpm
      version fast 100us from 1000rpm
    task b every 10000us at 60001us within 10000us
      version slow 200us from 0rpm
      version fast 100us from 1000rpm
    """
  stdout = """
    58.000 a fast released, deadline 60.000
    58.100 a fast met (job of 58.000)
    60.000 a fast released, deadline 62.000
    60.001 b slow released, deadline 70.001
    60.100 a fast met (job of 60.000)
    60.300 b slow met (job of 60.001)
    62.000 a slow released, deadline 64.000
    62.200 a slow met (job of 62.000)

    task  version  released  met  missed  overtaken  unfinished
    a     slow            1    1       0          0           0
    a     fast            2    2       0          0           0
    b     slow            1    1       0          0           0
    b     fast            0    0       0          0           0

    No job was held back by a gap.

    The trace stays within the limit of 1500 rpm/s.

    No deadline was missed.

    """
  speeds = "ms,rpm\n0.000,1000\n58.000,1000\n59.000,0\n63.000,0\n"
  expect run_on(tasks, speeds, options: "--log") == CommandResult { stdout }
}

test "an overtaken job is blamed on a jolt early in the gap" with scenarios {
  tasks = """
    teeth 12-2
    limit 1500rpm/s
    task injection every 360deg at 330deg within 120deg
      version only 8000us from 0rpm
    """
  stdout = """
    task       version  released  met  missed  overtaken  unfinished
    injection  only            1    0       0          1           0

    Held back by a gap:
    task       jobs  misses
    injection     1       1

    The trace exceeds the limit of 1500 rpm/s, so the shaft may arrive before a deadline.
    It first does at 46.000 ms, and is steepest at 46.000 ms, with at least 500000 rpm/s.

    1 deadline was missed:
             rpm             rpm/s  task       version  misses  first at ms  most work left
    2000 to 2099  500000 to 500099  injection  only          1       61.000       overtaken

    """
  speeds = "ms,rpm\n0.000,1000\n46.000,1000\n48.000,2000\n75.000,2000\n"
  expect run_on(tasks, speeds) == CommandResult { exit_code: 1, stdout }
}

test "only the held-back jobs of a task with hurry take its cheapest version" with scenarios {
  tasks = """
    teeth 60
    gap 2 at 30deg
    limit 1500rpm/s
    {hurried_injection}
    task rail every 240deg at 36deg within 48deg
      version model 1.4ms
      version table 0.6ms from 1900rpm
    """
  stdout = """
    4.666 injection single released for 30 deg, deadline 9.977
    4.666 rail model released for 36 deg, deadline 9.314
    6.066 rail model met (job of 4.666)
    7.566 injection single met (job of 4.666)
    16.666 injection triple released for 150 deg, deadline 23.272
    21.066 injection triple met (job of 16.666)
    30.000 injection triple released for 270 deg, deadline 36.606
    30.666 rail model released for 276 deg, deadline 35.954
    32.066 rail model met (job of 30.666)
    35.800 injection triple met (job of 30.000)
    44.666 injection single released for 390 deg, deadline 49.977
    46.166 injection single met (job of 44.666)

    task       version  released  met  missed  overtaken  unfinished
    injection  triple          2    2       0          0           0
    injection  double          0    0       0          0           0
    injection  single          2    2       0          0           0
    rail       model           2    2       0          0           0
    rail       table           0    0       0          0           0

    Held back by a gap:
    task       jobs  misses
    injection     2       0
    rail          1       0

    The trace stays within the limit of 1500 rpm/s.

    No deadline was missed.

    """
  speeds = "ms,rpm\n0.000,1500\n50.000,1500\n"
  expect run_on(tasks, speeds, options: "--log") == CommandResult { stdout }
}

test "a job that shares a pulse with held-back ones doesn't hurry" with scenarios {
  tasks = """
    teeth 60
    gap 2 at 6deg
    limit 1500rpm/s
    task knock every 6deg within 30deg hurry  # after the gap
      version full 500us
      version peak 100us from 3000rpm
    """
  stdout = """
    0.000 knock full released for 0 deg, deadline 4.972
    0.500 knock full met (job of 0.000)
    3.000 knock peak released for 6 deg, deadline 5.977
    3.000 knock peak released for 12 deg, deadline 6.967
    3.000 knock full released for 18 deg, deadline 7.955
    3.100 knock peak met (job of 3.000)
    3.200 knock peak met (job of 3.000)
    3.700 knock full met (job of 3.000)
    4.000 knock full released for 24 deg, deadline 8.972
    4.500 knock full met (job of 4.000)

    task   version  released  met  missed  overtaken  unfinished
    knock  full            3    3       0          0           0
    knock  peak            2    2       0          0           0

    Held back by a gap:
    task   jobs  misses
    knock     2       0

    The trace stays within the limit of 1500 rpm/s.

    No deadline was missed.

    """
  speeds = "ms,rpm\n0.000,1000\n4.800,1000\n"
  expect run_on(tasks, speeds, options: "--log") == CommandResult { stdout }
}

const uneven_costs = """
  teeth 60-2
  limit 1500rpm/s
  task spark every 180deg at 170deg hurry
    version a 3ms
    version b 1ms from 1200rpm
    version c 1000us from 1800rpm
    version d 2ms from 2400rpm
  """

test "the cheapest version goes by cost, and a tie goes to the last" with scenarios {
  stdout = """
    task   version  released  met  missed  overtaken  unfinished
    spark  a               2    2       0          0           0
    spark  b               0    0       0          0           0
    spark  c               2    2       0          0           0
    spark  d               0    0       0          0           0

    Held back by a gap:
    task   jobs  misses
    spark     2       0

    The trace stays within the limit of 1500 rpm/s.

    No deadline was missed.

    """
  expect run_on(uneven_costs, "ms,rpm\n0.000,1000\n125.000,1000\n") == CommandResult { stdout }
}

test "no job hurries into a slower band, whether or not the whole trace is steady" with scenarios {
  last_rpm = each(2500, 2501, 2499)
  speeds = "ms,rpm\n0,2500\n30,2500\n40,{last_rpm}\n"
  log = run_on(uneven_costs, speeds, options: "--log").stdout
  expect log.contains("spark d released for 170 deg")
  expect log.contains("spark d released for 350 deg")
}

test "a later sample doesn't hide the misses of jobs that hurried" with scenarios {
  slow_versions = "version cranking 0.5ms\n  version triple 4.4ms from 400rpm"
  tasks = """
    teeth 60
    gap 8 at 30deg
    limit 1500rpm/s
    {hurried_injection.replace("version triple 4.4ms", slow_versions)}
    """
  stdout = """
    task       version   released  met  missed  overtaken  unfinished
    injection  cranking         0    0       0          0           0
    injection  triple         500  500       0          0           0
    injection  double           0    0       0          0           0
    injection  single         250    0     250          0           0

    Held back by a gap:
    task       jobs  misses
    injection   250     250

    The trace stays within the limit of 1500 rpm/s.

    250 deadlines were missed:
             rpm    rpm/s  task       version  misses  first at ms  most work left
    1500 to 1599  0 to 99  injection  single      250        9.990          176 us

    """
  speeds = "ms,rpm\n0.000,1500\n10000.000,1500\n" + each("", "10001.000,1501\n")
  expect run_on(tasks, speeds) == CommandResult { exit_code: 1, stdout }
}

test "a job hurries from the band that it would have had, as the speed changes" with scenarios {
  tasks = """
    teeth 60
    gap 2 at 30deg
    limit 20000rpm/s
    task spark every 360deg at 30deg within 90deg hurry
      version a 500us from 0rpm
      version b 1000us from 1200rpm
      version c 1000us from 1800rpm
      version d 2000us from 2400rpm
    """
  speeds = "ms,rpm\n0.000,1000\n20.000,1000\n45.000,1500\n65.000,1500\n90.000,2000\n"
    + "100.000,2000\n125.000,2500\n150.000,2500\n160.000,1000\n230.000,1000\n"
  stdout = """
    7.000 spark a released for 30 deg, deadline 18.340
    7.500 spark a met (job of 7.000)
    55.500 spark c released for 390 deg, deadline 63.615
    56.500 spark c met (job of 55.500)
    91.000 spark c released for 750 deg, deadline 97.237
    92.000 spark c met (job of 91.000)
    119.163 spark c released for 1110 deg, deadline 124.488
    120.163 spark c met (job of 119.163)
    143.300 spark d released for 1470 deg, deadline 148.368
    145.300 spark d met (job of 143.300)
    185.750 spark a released for 1830 deg, deadline 197.090
    186.250 spark a met (job of 185.750)

    task   version  released  met  missed  overtaken  unfinished
    spark  a               2    2       0          0           0
    spark  b               0    0       0          0           0
    spark  c               3    3       0          0           0
    spark  d               1    1       0          0           0

    Held back by a gap:
    task   jobs  misses
    spark     6       0

    The trace stays within the limit of 20000 rpm/s.

    No deadline was missed.

    """
  expect run_on(tasks, speeds, options: "--log") == CommandResult { stdout }
}

test "a job that hurries is still held back, and can still miss" with scenarios {
  tasks = """
    teeth 60
    gap 8 at 30deg
    limit 1500rpm/s
    {hurried_injection}
    """
  stdout = """
    task       version  released  met  missed  overtaken  unfinished
    injection  triple          2    2       0          0           0
    injection  double          3    3       0          0           0
    injection  single          3    0       3          0           0

    Held back by a gap:
    task       jobs  misses
    injection     3       3

    The trace stays within the limit of 1500 rpm/s.

    3 deadlines were missed:
             rpm         rpm/s  task       version  misses  first at ms  most work left
    1500 to 1599  1300 to 1399  injection  single        1        9.632          225 us
    1600 to 1699  1300 to 1399  injection  single        2       47.441          295 us

    """
  speeds = "ms,rpm\n0.000,1550\n100.000,1680\n"
  expect run_on(tasks, speeds) == CommandResult { exit_code: 1, stdout }
}

test "hurry changes nothing on a wheel with no gap" with scenarios {
  tasks = """
    teeth 60
    limit 1500rpm/s
    task hurry every 120deg hurry
      version slow 2ms
      version quick 1ms from 2000rpm
    """
  stdout = """
    task   version  released  met  missed  overtaken  unfinished
    hurry  slow            3    3       0          0           0
    hurry  quick           0    0       0          0           0

    The trace stays within the limit of 1500 rpm/s.

    No deadline was missed.

    """
  expect run_on(tasks, "ms,rpm\n0.000,1000\n50.000,1000\n") == CommandResult { stdout }
}
