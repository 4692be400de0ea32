// What `run` claims of the events that it announces, and its lemmas. None of this runs.
part of simulation

spec fn releases_for(events: [Event], task: Int, angle: Int) -> Int {
  events.count(event => event is :released(job) and job.task == task and job.angle == angle)
}

spec fn releases_of(events: [Event], job: Job) -> Int {
  events.count(event => event is :released(other) and other == job)
}

spec fn endings_of(events: [Event], job: Job) -> Int {
  events.count(event => event is :ended(ending, _) and ending.job == job)
}

spec fn is_right_event(event: Event, plan: Plan, ramps: Trace) -> Bool {
  match event {
    :released(job) => is_right_job(job, plan, ramps) and version_follows_trace(job, plan, ramps)
    :ended(ending, verdict) => is_right_verdict(verdict, ending, plan, ramps)
      and not (verdict is :overtaken(_) and keeps_limit(ramps, plan.engine))
      and not (verdict is :overtaken(at) and at.acceleration < plan.engine.limit)
  }
}

// An angle task's job is released as the shaft passes its tooth. At every tick up to its deadline,
// the shaft is still short of where it's due, if it has kept the limit since the tooth before.
spec fn is_right_job(job: Job, plan: Plan, ramps: Trace) -> Bool {
  angle = job.angle else return is_timed_job(job, plan)
  due = due_angle(job, plan) else return false
  shaft = motion_of(ramps, plan.engine)
  passes(shaft, releasing_tooth(plan.engine, angle) * steps_per_place, job.released)
    and every tick, turned in shaft.angles {
      if keeps_limit_since(ramps, plan.engine, tooth_before_release(plan.engine, angle), tick) {
        tick > job.deadline or turned < due * shaft.scale
      }
    }
}

// Each event is right, and each job that was released has either ended or is still waiting.
spec fn accounts_for(events: [Event], scheduler: Scheduler, plan: Plan, ramps: Trace) -> Bool {
  scheduler.now >= 0
    and every event in events { is_right_event(event, plan, ramps) }
    and every job: Job {
      releases_of(events, job) == endings_of(events, job) + scheduler.copies_of(job)
        and (scheduler.copies_of(job) <= 0 or is_right_job(job, plan, ramps))
    }
}

spec fn has_same_releases(events: [Event], others: [Event]) -> Bool {
  every task: Int {
    every angle: Int {
      releases_for(events, task, angle) == releases_for(others, task, angle)
    }
  }
}

spec fn adds_releases(events: [Event], before: [Event], jobs: [Job]) -> Bool {
  every task: Int {
    every angle: Int {
      releases_for(events, task, angle)
        == releases_for(before, task, angle)
          + jobs.count(job => job.task == task and job.angle == angle)
    }
  }
}

// The angles up to the tooth before this one have each been released once, and no others.
spec fn has_released(events: [Event], plan: Plan, next_tooth: Int) -> Bool {
  every task: Int {
    every angle: Int {
      releases_for(events, task, angle) == Int(
        is_angle_of(plan, task, angle)
          and angle >= 0
          and angle * plan.engine.places
            <= last_tooth_before(plan.engine, next_tooth) * steps_per_place
      )
    }
  }
}

// `pulse` is the time of the tooth that the crank expects, or else the end of the trace.
spec fn is_next_pulse(pulse: Int, sensor: Sensor, crank: Crank, ramps: Trace) -> Bool {
  shaft = motion_of(ramps, crank.plan.engine)
  steps = crank.next_tooth() * steps_per_place
  crank.is_in_step_with(shaft)
    and if pulse == end_of(ramps) {
      not is_past(shaft, steps, pulse)
    } else {
      pulse < end_of(ramps)
        and passes(shaft, steps, pulse)
        and sensor.tooth == first_tooth_from(crank.plan.engine, crank.next_tooth() + 1)
        and sensor.ramp < ramps.size
    }
}

proof fn pulse_releases_right_job(job: Job, plan: Plan, ramps: Trace, tooth: Int) {
  require job.angle is some(angle) and wheel.is_pass(plan, job.task, angle, tooth)
  require passes(motion_of(ramps, plan.engine), tooth * steps_per_place, job.released)
  require job.released <= job.deadline
  require crank.is_due_before_arrival(job, plan, motion_of(ramps, plan.engine), tooth)
  claim is_right_job(job, plan, ramps)

  shaft = motion_of(ramps, plan.engine)
  earlier_tooth = last_tooth_before(plan.engine, tooth)
  prove every tick in 0..shaft.angles.size {
    if keeps_limit_since(ramps, plan.engine, earlier_tooth, tick) {
      is_within_limit(shaft, plan.engine, earlier_tooth * steps_per_place, tick)
    }
  } by {
    shaft_keeps_limit(ramps, plan.engine, earlier_tooth, tick)
  }
}

// The shaft arrived by the deadline, so some ramp in the run-up exceeded the limit.
proof fn overtaking_takes_a_jolt(at: Conditions, ending: Ending, plan: Plan, ramps: Trace) {
  require is_right_job(ending.job, plan, ramps), 0 <= ending.time <= ending.job.deadline
  require is_right_verdict(:overtaken(at), ending, plan, ramps)
  claim at.acceleration >= plan.engine.limit, not keeps_limit(ramps, plan.engine)

  shaft_is_a_motion(ramps, plan.engine)
  prove 0 <= at.time < ending.time
  angle = ending.job.angle else return
  prove not keeps_limit_since(
    ramps,
    plan.engine,
    tooth_before_release(plan.engine, angle),
    at.time + 1,
  )
}

proof fn last_tooth_is_last_passed(crank: Crank, ramps: Trace) {
  require crank.is_in_step_with(motion_of(ramps, crank.plan.engine))
  require not is_past(
    motion_of(ramps, crank.plan.engine),
    crank.next_tooth() * steps_per_place,
    end_of(ramps),
  )
  claim every angle: Int {
    (angle * crank.plan.engine.places <= crank.last_tooth() * steps_per_place) == is_past(
      motion_of(ramps, crank.plan.engine),
      releasing_tooth(crank.plan.engine, angle) * steps_per_place,
      end_of(ramps),
    )
  }

  shaft_is_a_motion(ramps, crank.plan.engine)
}
