// Which version every job of a run has to have, whether or not it hurries. None of this runs.
part of simulation

// `run` claims this of each job that it releases. The kernel's claims take a timing as given, and
// this also says that an angle job's timing is the one that the trace gives its pulse.
pub spec fn version_follows_trace(job: Job, plan: Plan, ramps: Trace) -> Bool {
  is_fast_enough(job, plan, ramps)
    and plan.tasks[job.task].versions.get(job.version)?.cost == job.cost
    and (job.angle is none or any timing: Timing {
      is_timing_of(timing, job, ramps, plan.engine)
        and has_usual_or_hurried_version(job, plan, timing)
    })
}

// This is what the timer measures at the pulse that releases the job.
spec fn is_timing_of(timing: Timing, job: Job, ramps: Trace, engine: Engine) -> Bool {
  angle = job.angle else return false
  tooth = releasing_tooth(engine, angle)
  timing.span == tooth - last_tooth_before(engine, tooth)
    and passes(motion_of(ramps, engine), tooth * steps_per_place, job.released)
    and is_pulse_before(job.released - timing.period, tooth, ramps, engine)
}

// The tooth before this one gave its pulse at this time. Before the start, the shaft held the first
// sample's speed.
spec fn is_pulse_before(time: Int, tooth: Int, ramps: Trace, engine: Engine) -> Bool {
  if tooth == 0 {
    return time == -period_at(ramps[0].from_rpm, engine.places, engine.span_at(0))
  }

  passes(motion_of(ramps, engine), last_tooth_before(engine, tooth) * steps_per_place, time)
}

proof fn pulse_gives_right_version(job: Job, plan: Plan, ramps: Trace, tooth: Int, timing: Timing) {
  require job.angle is some(angle) and wheel.is_pass(plan, job.task, angle, tooth)
  require passes(motion_of(ramps, plan.engine), tooth * steps_per_place, job.released)
  require timing.span == tooth - last_tooth_before(plan.engine, tooth)
  require is_pulse_before(job.released - timing.period, tooth, ramps, plan.engine)
  require has_usual_or_hurried_version(job, plan, timing),
    shows_least_speed(timing, ramps, plan.engine)
  claim version_follows_trace(job, plan, ramps)
}
