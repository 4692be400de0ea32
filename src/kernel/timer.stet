// The timer interrupt, which releases the timed tasks.
import /src/plan { Plan, Times }
import ./bands { Timing, slower }
import ./crank { Crank, has_usual_version }
import ./scheduler { Job }

data Alarm { due: Int, task: Size, times: Times }

fn rings_before(a: Alarm, b: Alarm) -> Bool { (a.due, a.task) < (b.due, b.task) }

pub type Timer { alarms: Heap<Alarm> }

pub spec fn Timer.is_for(self, plan: Plan) -> Bool {
  every alarm in @alarms.items() { is_set_by(alarm, plan) }
}

spec fn is_set_by(alarm: Alarm, plan: Plan) -> Bool {
  plan.tasks.get(alarm.task)?.trigger == :timed(alarm.times)
    and is_release_time(alarm.due, alarm.times)
}

spec fn is_release_time(time: Int, times: Times) -> Bool {
  time >= times.offset and (time - times.offset).floor_mod(times.period) == 0
}

// The job belongs to a timed task, and has one of that task's times and the deadline for it.
pub spec fn is_timed_job(job: Job, plan: Plan) -> Bool {
  job.task < plan.tasks.size
    and plan.tasks[job.task].trigger is :timed(times)
    and is_release_time(job.released, times)
    and job.deadline == job.released + times.deadline
}

pub fn Timer.new(plan: Plan) -> Timer {
  claim result.is_for(plan)

  var alarms = Heap<Alarm>()
  for task in 0..plan.tasks.size {
    :timed(times) = plan.tasks[task].trigger else continue
    alarms.push(Alarm { due: times.offset, task, times }, rings_before)
  }

  Timer { alarms }
}

// Returns none if there are no timed tasks.
pub fn Timer.next_alarm(self) -> Int? {
  claim never allocates

  @alarms.peek()?.due
}

// Releases the job that's due at `next_alarm`, and sets its task's alarm again.
pub fn Timer.on_alarm(edit self, crank: Crank) -> Job {
  claim never allocates
  claim result.released == (old self).next_alarm(), result.angle is none
  claim any wait: Timing {
    crank.is_wait_at(wait, result.released)
      and has_usual_version(result, crank.plan, slower(crank.timing, wait))
  }

  claim if (old self).is_for(crank.plan) {
    @is_for(crank.plan) and is_timed_job(result, crank.plan)
  }

  Alarm { due, task, times } = @alarms.peek() else panic("only an alarm that's set can ring")
  @alarms.replace_first(Alarm { due: due + times.period, task, times }, rings_before)
  version = crank.version_at(task, due)
  cost = crank.plan.tasks[task].versions[version].cost
  Job { task, version, cost, released: due, deadline: due + times.deadline }
}
