import /src/samples { angle_task, timed_task, truck }

fn first_jobs(plan: Plan, count: Size) -> List<Job> {
  var crank = Crank(plan, 2000), timer = Timer(plan), jobs = List<Job>()
  var released = crank.job_buffer()
  crank.on_pulse(0, edit released)
  jobs.extend(released.items())
  for _ in 0..count { jobs.push(timer.on_alarm(crank)) }
  jobs
}

test "tasks are released at their offsets, and ties go in the plan's order" {
  plan = Plan { engine: truck, tasks: [timed_task(30, 10, 5), timed_task(20, 0, 20)] }
  expect first_jobs(plan, 5).map(job => (job.task, job.released, job.deadline))
    == [(1, 0, 20), (0, 10, 15), (1, 20, 40), (0, 40, 45), (1, 40, 60)]
}

test "a timed task goes back to its full version when the pulses stop" {
  plan = Plan { engine: truck, tasks: [timed_task(400, 0, 400)] }
  expect first_jobs(plan, 3).map(job => (job.version, job.cost)) == [(1, 300), (1, 300), (0, 900)]
}

test "angle tasks set no alarm" {
  expect Timer(Plan { engine: truck, tasks: [angle_task(720, 0, 90)] }).next_alarm() is none
}
