type Few = Int where 0 <= it <= 12

data Arrival { delay: Few, cost: Few, allowed: Few }

fn job(task: Size, released: Int, cost: Interval, deadline: Int) -> Job {
  Job { task, version: task % 3, cost, released, deadline }
}

fn schedule(jobs: [Job], end: Int) -> List<Ending> {
  var scheduler = Scheduler(), endings = List<Ending>()
  for next in jobs {
    while scheduler.run(next.released) is some(ending) { endings.push(ending) }
    scheduler.make_room(1)
    scheduler.add(next)
  }

  while scheduler.run(end) is some(ending) { endings.push(ending) }
  endings
}

fn outline(jobs: [Job]) -> List<(Int, Int, Int)> {
  schedule(jobs, 100).map(ending => (ending.job.task, ending.time, ending.work_left))
}

// Gives out the processor a tick at a time, and returns the endings in the order of the jobs.
fn schedule_slowly(jobs: [Job], end: Int) -> List<Ending> {
  var endings = jobs.map(each => Ending { job: each, time: each.deadline, work_left: each.cost })
  for tick in 0..end {
    chosen = endings
        .filter(each => each.job.released <= tick < each.job.deadline and each.work_left > 0)
        .min_by(each => (each.job.deadline, each.job.task))?.job.task
      else continue
    endings[chosen].work_left -= 1
    if endings[chosen].work_left == 0 { endings[chosen].time = tick + 1 }
  }

  endings
}

test "an earlier deadline preempts, and the other job resumes" {
  expect outline([job(0, 0, 10, 50), job(1, 4, 3, 20)]) == [(1, 7, 0), (0, 13, 0)]
}

test "an equal deadline waits its turn" {
  expect outline([job(0, 0, 10, 50), job(1, 4, 3, 50)]) == [(0, 10, 0), (1, 13, 0)]
}

test "finishing on the deadline meets it" { expect outline([job(0, 0, 10, 10)]) == [(0, 10, 0)] }

test "a job is stopped at its deadline, even if it never began" {
  expect outline([job(0, 0, 11, 10), job(1, 0, 5, 10), job(2, 0, 1, 11)])
    == [(0, 10, 1), (1, 10, 5), (2, 11, 0)]
}

test "the scheduler agrees with one that decides at every tick" (arrivals: List<Arrival>) {
  var jobs = List<Job>(), time = 0
  for task, arrival in arrivals {
    time += arrival.delay / 2
    jobs.push(job(task, time, arrival.cost + 1, time + 2 * arrival.allowed))
  }

  expect schedule(jobs, time + 24).sorted_by(ending => ending.job.task)
    == schedule_slowly(jobs, time + 24)
}
