// What `hurry` may do to a job's version, and why that does no harm. None of this runs.
part of simulation

// `run` claims this of each job that it releases.
pub spec fn has_right_version(job: Job, plan: Plan, ramps: Trace) -> Bool {
  is_fast_enough(job, plan, ramps)
    and plan.tasks[job.task].versions.get(job.version)?.cost == job.cost
    and (job.angle is none or any timing: Timing {
      is_timing_of(timing, job, ramps, plan.engine) and suits_pulse(job, plan, timing)
    })
}

// This is what the timer measures at the pulse that releases the job.
spec fn is_timing_of(timing: Timing, job: Job, ramps: Trace, engine: Engine) -> Bool {
  angle = job.angle else return false
  tooth = releasing_tooth(engine, angle)
  timing.span == tooth - last_tooth_before(engine, tooth)
    and passes(motion_of(ramps, engine), tooth * steps_per_place, job.released)
    and is_pulse_before(job.released - timing.period, tooth, ramps, engine)
}

// The tooth before this one gave its pulse at this time. Before the start, the shaft held the first
// sample's speed.
spec fn is_pulse_before(time: Int, tooth: Int, ramps: Trace, engine: Engine) -> Bool {
  if tooth == 0 {
    return time == -period_at(ramps[0].from_rpm, engine.places, engine.span_at(0))
  }

  passes(motion_of(ramps, engine), last_tooth_before(engine, tooth) * steps_per_place, time)
}

proof fn pulse_gives_right_version(job: Job, plan: Plan, ramps: Trace, tooth: Int, timing: Timing) {
  require job.angle is some(angle) and wheel.is_pass(plan, job.task, angle, tooth)
  require passes(motion_of(ramps, plan.engine), tooth * steps_per_place, job.released)
  require timing.span == tooth - last_tooth_before(plan.engine, tooth)
  require is_pulse_before(job.released - timing.period, tooth, ramps, plan.engine)
  require suits_pulse(job, plan, timing), shows_least_speed(timing, ramps, plan.engine)
  claim has_right_version(job, plan, ramps)
}

// At a steady speed, no job gets a slower band than that speed's, whether or not it hurries.
pub proof fn steady_speed_keeps_its_band(job: Job, plan: Plan, ramps: Trace, rpm: Rpm) {
  require has_right_version(job, plan, ramps)
  require every ramp in ramps { ramp.from_rpm == rpm == ramp.to_rpm }
  claim every at, version in plan.tasks[job.task].versions {
    if version.from_rpm <= rpm { job.version >= at }
  }
}

// `usual` is the same pass's job, in a run of the same trace without `hurry`. The job that hurries
// has the cheapest version from that one's band up, so it's neither of a slower band nor dearer.
pub proof fn hurry_does_no_harm(job: Job, plan: Plan, usual: Job, calm: Plan, ramps: Trace) {
  require has_right_version(job, plan, ramps), wheel.is_hurried(plan, job.task, job.angle)
  require has_right_version(usual, calm, ramps), not wheel.is_hurried(calm, usual.task, usual.angle)
  require plan.engine == calm.engine, job.angle == usual.angle
  require plan.tasks[job.task].versions == calm.tasks[usual.task].versions
  claim is_cheapest_from(job.version, usual.version, plan.tasks[job.task].versions)
  claim job.version >= usual.version, job.cost <= usual.cost

  prove every timing: Timing {
    every other: Timing {
      if is_timing_of(timing, job, ramps, plan.engine)
          and is_timing_of(other, usual, ramps, plan.engine) {
        timing == other
      }
    }
  } by {
    shaft_is_a_motion(ramps, plan.engine)
  }
}
