// Why a gap is never mistaken for slowing down. None of this runs.
part of simulation

spec fn never_drops_below(ramps: Trace, rpm: Int) -> Bool {
  every ramp in ramps { ramp.from_rpm >= rpm and ramp.to_rpm >= rpm }
}

// The job's band is no slower than that of the trace's lowest speed.
spec fn is_fast_enough(job: Job, plan: Plan, ramps: Trace) -> Bool {
  job.task < plan.tasks.size and every at, version in plan.tasks[job.task].versions {
    if never_drops_below(ramps, version.from_rpm) { job.version >= at }
  }
}

// At a steady speed, no job gets a slower band than that speed's, whether or not it hurries.
pub proof fn steady_speed_keeps_its_band(job: Job, plan: Plan, ramps: Trace, rpm: Rpm) {
  require version_follows_trace(job, plan, ramps)
  require every ramp in ramps { ramp.from_rpm == rpm == ramp.to_rpm }
  claim every at, version in plan.tasks[job.task].versions {
    if version.from_rpm <= rpm { job.version >= at }
  }
}

spec fn shows_least_speed(timing: Timing, ramps: Trace, engine: Engine) -> Bool {
  every rpm: Rpm {
    if never_drops_below(ramps, rpm) { reaches(timing, rpm, engine.places) }
  }
}

// The next pulse hasn't come before `now`, so the shaft is still within its span.
proof fn wait_shows_least_speed(crank: Crank, ramps: Trace, now: Int) {
  spec shaft = motion_of(ramps, crank.plan.engine)

  require crank.is_in_step_with(shaft), now <= end_of(ramps)
  require not is_past(shaft, crank.next_tooth() * steps_per_place, now)

  claim every wait: Timing {
    if crank.is_wait_at(wait, now) { shows_least_speed(wait, ramps, crank.plan.engine) }
  } by {
    span_shows_least_speed(wait, ramps, crank.plan.engine, crank.next_tooth(), now)
  }
}

proof fn span_shows_least_speed(
  timing: Timing,
  ramps: Trace,
  engine: Engine,
  tooth: Int,
  now: Int,
) {
  spec shaft = motion_of(ramps, engine)

  require is_past(shaft, (tooth - timing.span) * steps_per_place, now - timing.period + 1)
  require now <= end_of(ramps), not is_past(shaft, tooth * steps_per_place, now)

  claim shows_least_speed(timing, ramps, engine)

  prove every rpm: Rpm {
    if never_drops_below(ramps, rpm) { reaches(timing, rpm, engine.places) }
  } by {
    bands.reaching_needs_no_division(timing, rpm, engine.places)
    if timing.period > 0 { least_travel(ramps, engine, rpm, now, timing.period - 1) }
  }
}

proof fn least_travel(ramps: Trace, engine: Engine, rpm: Rpm, now: Int, ticks: Int) {
  spec shaft = motion_of(ramps, engine)

  require never_drops_below(ramps, rpm), now <= end_of(ramps), ticks >= 0

  claim (shaft.angle_at(now) - shaft.angle_at(now - ticks)) * 1_000_000
    >= ticks * rpm * 6 * engine.places * shaft.scale

  if ticks == 0 { return }
  least_travel(ramps, engine, rpm, now, ticks - 1)
  tick = now - ticks
  prove speed(shaft, tick) * 1_000_000 >= rpm * 6 * engine.places * shaft.scale by {
    if tick >= 0 {
      tick_keeps_speed(shaft, ramps[ramp_of(ramps, tick, ramps.size)], engine.places, tick, rpm)
    }
  }
}

proof fn tick_keeps_speed(motion: Motion, ramp: Ramp, places: Int, tick: Int, rpm: Int) {
  require is_on_ramp(motion, ramp, places), ramp.start <= tick < ramp.end, places > 0
  require ramp.from_rpm >= rpm, ramp.to_rpm >= rpm
  claim speed(motion, tick) * 1_000_000 >= rpm * 6 * places * motion.scale

  turns_at_trace_speed(motion, ramp, places, tick)
  blend = ramp.from_rpm * (2 * (ramp.end - tick) - 1) + ramp.to_rpm * (2 * (tick - ramp.start) + 1)
  mean_is_at_least(
    speed(motion, tick) * 1_000_000,
    6 * places * motion.scale,
    blend,
    2 * ramp.duration(),
    rpm,
  )
}

proof fn mean_is_at_least(mean: Int, unit: Int, total: Int, weight: Int, least: Int) {
  require unit >= 0, weight > 0, mean * weight == total * unit, total >= least * weight
  claim mean >= least * unit
}
