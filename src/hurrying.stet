// What `hurry` may do to a job's version, and why that does no harm. None of this runs.
part of simulation

// `usual` is the same pass's job, in a run of the same trace without `hurry`. The job that hurries
// has the cheapest version from that one's band up, so it's neither of a slower band nor dearer.
pub proof fn hurry_does_no_harm(job: Job, plan: Plan, usual: Job, calm: Plan, ramps: Trace) {
  require version_follows_trace(job, plan, ramps), wheel.is_hurried(plan, job.task, job.angle)
  require version_follows_trace(usual, calm, ramps),
    not wheel.is_hurried(calm, usual.task, usual.angle)
  require plan.engine == calm.engine, job.angle == usual.angle
  require plan.tasks[job.task].versions == calm.tasks[usual.task].versions
  claim is_cheapest_from(job.version, usual.version, plan.tasks[job.task].versions)
  claim job.version >= usual.version, job.cost <= usual.cost

  prove every timing: Timing {
    every other: Timing {
      if is_timing_of(timing, job, ramps, plan.engine)
          and is_timing_of(other, usual, ramps, plan.engine) {
        timing == other
      }
    }
  } by {
    shaft_is_a_motion(ramps, plan.engine)
  }
}
