import ./kernel/scheduler { Job }
import ./samples { angle_task, truck }
import ./shaft { Ramp }

fn one_task() -> Plan { Plan { engine: truck, tasks: [angle_task(720, 0, 90)] } }

fn ending(version: Size, work_left: Int) -> Ending {
  Ending { job: Job { task: 0, version, cost: 900, released: 0, deadline: 1 }, time: 1, work_left }
}

const at_the_limit = Ramp { start: 0, end: 1_000_000, from_rpm: 0, to_rpm: 1000 }

test "misses are grouped by speed and acceleration, in rising order" {
  var tally = Tally(one_task(), Steps { rpm: 100, acceleration: 50 })
  tally.add(ending(0, 0), :met)
  tally.add(ending(1, 5), :unfinished)
  expect tally.miss_table(one_task()) == "No deadline was missed.\n"

  tally.add(ending(1, 0), :overtaken(Conditions { time: 7, rpm: 1500, acceleration: 50 }))
  tally.add(ending(0, 30), :missed(Conditions { time: 1200, rpm: 1499, acceleration: 49 }))
  tally.add(ending(0, 20), :missed(Conditions { time: 3000, rpm: 1400, acceleration: 0 }))
  tally.add(ending(0, 10), :missed(Conditions { time: 4000, rpm: 1400, acceleration: -1 }))
  expect tally.report(one_task(), [at_the_limit]) == """
    task   version  released  met  missed  overtaken  unfinished
    angle  full            4    1       3          0           0
    angle  cheap           2    0       0          1           1

    The trace stays within the limit of 1000 rpm/s.

    4 deadlines were missed:
             rpm      rpm/s  task   version  misses  first at ms  most work left
    1400 to 1499  -50 to -1  angle  full          1        4.000           10 us
    1400 to 1499    0 to 49  angle  full          2        1.200           30 us
    1500 to 1599   50 to 99  angle  cheap         1        0.007       overtaken

    """
}

test "a trace that exceeds the limit is pointed out" {
  steep = at_the_limit.followed_by(2_000_000, 2001)
  expect limit_summary(one_task(), [at_the_limit, steep, steep.followed_by(2_100_000, 2501)]) == """
    The trace exceeds the limit of 1000 rpm/s, so the shaft may arrive before a deadline.
    It first does at 1000.000 ms, and is steepest at 2000.000 ms, with at least 5000 rpm/s.
    """
}
