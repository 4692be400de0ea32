import /src/engine { Engine }
import /src/plan { Angles }
import /src/samples { angle_task, truck, without_teeth }

type FewPlaces = Int where 1 <= it <= 13

// Returns all that's released by pulses with these periods, after a first one at time 0.
fn jobs_for(plan: Plan, periods: [Int]) -> List<Job> {
  var crank = Crank(plan, 1000), jobs = List<Job>(), now = 0
  var released = crank.job_buffer()
  crank.on_pulse(0, edit released)
  jobs.extend(released.items())
  for period in periods {
    now += period
    crank.on_pulse(now, edit released)
    jobs.extend(released.items())
  }

  jobs
}

test "an angle on a tooth is released by that tooth, in each cycle" {
  plan = Plan { engine: truck, tasks: [angle_task(720, 12, 90)] }
  first = Job { task: 0, version: 0, cost: 900, released: 2000, deadline: 16_867, angle: 12 }
  expect jobs_for(plan, List.filled(239, 1000))
    == [first, Job { ..first, released: 122_000, deadline: 136_867, angle: 732 }]
}

test "an angle between teeth waits for the next, and its deadline doesn't move" {
  plan = Plan { engine: truck, tasks: [angle_task(720, 7, 95)] }
  expect jobs_for(plan, [1000, 1000]).map(job => (job.released, job.deadline)) == [(2000, 16_867)]
}

test "an angle at the end of the cycle isn't released before its first pass" {
  plan = Plan { engine: truck, tasks: [angle_task(720, 719, 90)] }
  expect jobs_for(plan, List.filled(120, 1000)).map(job => job.released) == [120_000]
}

test "the first pulse's deadline is safe, from a crawl to the top speed" {
  plan = Plan { engine: Engine { places: 60, limit: 1500 }, tasks: [angle_task(720, 0, 90)] }
  for rpm in [1, 650, 9000, 17_777, 20_000] {
    var crank = Crank(plan, rpm), released = crank.job_buffer()
    crank.on_pulse(0, edit released)

    // At a steady 1 rpm, a quarter turn takes 15 seconds.
    expect released.items()[0].deadline * rpm < 15_000_000
  }
}

test "the version follows the latest period" {
  plan = Plan { engine: truck, tasks: [angle_task(6, 0, 6)] }
  expect jobs_for(plan, [668, 667, 5000]).map(job => job.cost) == [900, 900, 300, 900]
}

test "silence counts as a long period" {
  var crank = Crank(Plan { engine: truck, tasks: [angle_task(720, 0, 90)] }, 2000)
  var released = crank.job_buffer()
  crank.on_pulse(0, edit released)
  expect crank.version_at(0, each(0, 667)) == 1 and crank.version_at(0, 668) == 0
}

test "each pass is released once, whatever the pulses' timing" (
  places: FewPlaces,
  angles: Angles,
  periods: List<u16>,
) {
  set_time_limit(120s)

  // The deadline is a whole cycle, so that even a wheel with one tooth can serve it.
  task = angle_task(angles.period, angles.offset, 720)
  plan = Plan { engine: Engine { places, limit: 1000 }, tasks: [task] }
  var expected = List<Int?>()
  for degree in 0..=periods.size * 360 / places {
    if degree % angles.period == angles.offset % angles.period { expected.push(degree) }
  }

  expect jobs_for(plan, periods.map(period => Int(period) + 1)).map(job => job.angle) == expected
}

test "the tooth after a gap releases the passes in it, in order" {
  plan = Plan { engine: without_teeth(truck, [1, 2]), tasks: [angle_task(6, 0, 90)] }
  expect jobs_for(plan, [3000]).map(job => (job.angle, job.released))
    == [(0, 0), (6, 3000), (12, 3000), (18, 3000)]
}

test "silence in a gap is judged by the gap's span, and after it by one place" {
  plan = Plan { engine: without_teeth(truck, [1, 2]), tasks: [angle_task(720, 0, 90)] }
  var crank = Crank(plan, 2000), released = crank.job_buffer()
  crank.on_pulse(0, edit released)
  expect crank.version_at(0, 2000) == 1 and crank.version_at(0, 2001) == 0
  crank.on_pulse(2000, edit released)
  expect crank.version_at(0, 2667) == 1 and crank.version_at(0, 2668) == 0
}

test "the first pulse's period covers a gap that ends at 0 degrees" {
  plan = Plan { engine: without_teeth(truck, [58, 59]), tasks: [angle_task(720, 0, 90)] }
  var crank = Crank(plan, 1800), released = crank.job_buffer()
  crank.on_pulse(0, edit released)
  expect crank.timing == Timing { period: 1667, span: 3 }
}
