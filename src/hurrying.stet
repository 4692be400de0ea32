// What `hurry` may do to a job's version, and why that does no harm. None of this runs.
part of simulation

spec fn steady_speed(ramps: Trace) -> Int? {
  rpm = ramps[0].from_rpm
  if every ramp in ramps { ramp.from_rpm == rpm == ramp.to_rpm } { rpm } else { none }
}

// `run` claims this of each job that it releases.
pub spec fn has_right_version(job: Job, plan: Plan, ramps: Trace) -> Bool {
  is_fast_enough(job, plan, ramps)
    and if hurries(job, plan) {
      has_cheapest_version(job, plan, steady_speed(ramps) else 0)
    } else {
      plan.tasks[job.task].versions.get(job.version)?.cost == job.cost
    }
}

// At a steady speed, no job gets a slower band than that speed's, whether or not it hurries.
pub proof fn steady_speed_keeps_its_band(job: Job, plan: Plan, ramps: Trace, rpm: Rpm) {
  require has_right_version(job, plan, ramps)
  require every ramp in ramps { ramp.from_rpm == rpm == ramp.to_rpm }
  claim every at, version in plan.tasks[job.task].versions {
    if version.from_rpm <= rpm { job.version >= at }
  }
}

// A job that hurries costs no more than any of its task's jobs in a run of that trace without it.
pub proof fn hurry_never_costs_more(job: Job, plan: Plan, usual: Job, calm: Plan, ramps: Trace) {
  require has_right_version(job, plan, ramps), hurries(job, plan)
  require has_right_version(usual, calm, ramps), not hurries(usual, calm)
  require plan.tasks[job.task].versions == calm.tasks[usual.task].versions
  claim job.cost <= usual.cost
}
