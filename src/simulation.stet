// Drives the kernel with the shaft's pulses, and judges each job against the real shaft.
import ./engine { Engine, steps_per_tooth }
import ./kernel/crank { Crank }
import ./kernel/predictor {
  Motion, is_past, is_within_limit, never_reverses, passes, speed, starts_at,
}
import ./kernel/scheduler { Ending, Job, Scheduler }
import ./kernel/timer { Timer }
import ./plan { Plan }
import ./shaft { Ramp }

part judging, trace_motion

pub type Trace = List<Ramp>
  where it.size > 0 and it[0].start == 0 and every i in 1..it.size { it[i].follows(it[i - 1]) }

pub type Event = released(Job) | ended(Ending, Verdict)

pub type Verdict =
  | met
  | missed(Conditions)     // Its deadline came before it finished.
  | overtaken(Conditions)  // The shaft arrived before it finished, and before its deadline.
  | unfinished             // The trace ended before any of those.

// What the real shaft was doing at the time of a miss.
pub data Conditions { time: Int, rpm: Int, acceleration: Int }

// Events are observed in order of time. Within a tick, jobs end first, then the tooth interrupt
// runs, and then the timer's.
pub fn run<E>(plan: Plan, ramps: Trace, observe: fn(Event) fails E) {
  var crank = Crank(plan, ramps[0].from_rpm), timer = Timer(plan), scheduler = Scheduler()
  var sensor = Sensor {}, released = List<Job>()
  end = ramps[ramps.size - 1].end
  var pulse = sensor.next_pulse(plan, ramps) else end
  loop {
    now = min(pulse, timer.next_alarm() else end)
    while scheduler.run(now) is some(ending) { observe(:ended(ending, judge(plan, ramps, ending))) }
    if now == end { break }

    if now == pulse {
      crank.on_pulse(now, edit released)
      pulse = sensor.next_pulse(plan, ramps) else end
    } else {
      released.clear()
      released.push(timer.on_alarm(crank))
    }

    for job in released {
      scheduler.add(job)
      observe(:released(job))
    }
  }

  for ending in scheduler.unfinished() { observe(:ended(ending, judge(plan, ramps, ending))) }
}

type Sensor { ramp: Size = 0, tooth: Size = 0 }

fn Sensor.next_pulse(edit self, plan: Plan, ramps: Trace) -> Int? {
  while ramps.get(@ramp) is some(ramp) {
    if ramp.passing_time(@tooth * steps_per_tooth, plan.engine.teeth) is some(time) {
      @tooth += 1
      return time
    }

    @ramp += 1
  }

  none
}

fn judge(plan: Plan, ramps: Trace, ending: Ending) -> Verdict {
  claim is_right_verdict(result, ending, plan, ramps)

  if plan.tasks[ending.job.task].trigger is :angular(angles) and ending.job.angle is some(angle) {
    teeth = plan.engine.teeth
    due = (angle + angles.deadline) * teeth
    last_ramp = ramp_leading_to(ramps, ending.time)
    prove due_angle(ending.job, plan) == due
    proof ramp_sees_shaft(ramps, plan.engine, last_ramp, due, ending.time)
    if last_ramp.is_past(due, teeth, ending.time) {
      ramp = ramps[ramps.partition_point(each => not each.is_past(due, teeth, each.end))]
      arrival = ramp.passing_time(due, teeth) else panic("this ramp ends past the angle")
      proof ramp_sees_shaft(ramps, plan.engine, ramp, due, arrival)
      proof ramp_sees_shaft(ramps, plan.engine, ramp, due, arrival + 1)
      prove passes(motion_of(ramps, plan.engine), due, arrival)
      return :overtaken(conditions(ramp, arrival))
    }
  }

  if ending.work_left == 0 { return :met }
  if ending.time < ending.job.deadline { return :unfinished }
  :missed(conditions(ramp_leading_to(ramps, ending.time), ending.time))
}

// Where two ramps meet, this takes the earlier, since that's the one in which a job ran out of
// time.
fn ramp_leading_to(ramps: Trace, time: Int) -> Ramp {
  require time >= 0
  claim ramps.has(result), time <= result.end, time > result.start or time == 0 == result.start

  ramps[ramps.partition_point(ramp => ramp.end < time)]
}

fn conditions(ramp: Ramp, time: Int) -> Conditions {
  claim result.time == time, describes(result, ramp)

  Conditions { time, rpm: ramp.rpm_at(time), acceleration: ramp.acceleration() }
}
