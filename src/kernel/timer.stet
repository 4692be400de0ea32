// The timer interrupt, which releases the timed tasks.
import /src/plan { Plan, Times }
import ./crank { Crank, has_version_for }
import ./scheduler { Job }

data Alarm { due: Int, task: Size, times: Times }

fn rings_before(a: Alarm, b: Alarm) -> Bool { (a.due, a.task) < (b.due, b.task) }

pub type Timer { alarms: Heap<Alarm> }

pub fn Timer.new(plan: Plan) -> Timer {
  var alarms = Heap<Alarm>()
  for task in 0..plan.tasks.size {
    :timed(times) = plan.tasks[task].trigger else continue
    alarms.push(Alarm { due: times.offset, task, times }, rings_before)
  }

  Timer { alarms }
}

// Returns none if there are no timed tasks.
pub fn Timer.next_alarm(self) -> Int? { @alarms.peek()?.due }

// Releases the job that's due at `next_alarm`, and sets its task's alarm again.
pub fn Timer.on_alarm(edit self, crank: Crank) -> Job {
  claim never allocates
  claim result.released == (old self).next_alarm(), result.angle is none
  claim has_version_for(result, crank.plan, max(crank.period, result.released - crank.last_pulse))

  Alarm { due, task, times } = @alarms.peek() else panic("only an alarm that's set can ring")
  @alarms.replace_first(Alarm { due: due + times.period, task, times }, rings_before)
  version = crank.version_at(task, due)
  cost = crank.plan.tasks[task].versions[version].cost
  Job { task, version, cost, released: due, deadline: due + times.deadline }
}
