// What it means for a verdict to be right, and the lemmas for `judge`. None of this runs.
part of simulation

// By the time that the job ended, the shaft had gone past the angle where it was due.
spec fn is_late(ending: Ending, plan: Plan, shaft: Motion) -> Bool {
  due_angle(ending.job, plan) is some(due) and is_past(shaft, due, ending.time)
}

// This is in steps, and is none for a timed task.
spec fn due_angle(job: Job, plan: Plan) -> Int? {
  :angular(angles) = (try plan.tasks.get(job.task)).trigger else return none
  ((try job.angle) + angles.deadline) * plan.engine.teeth
}

spec fn is_right_verdict(verdict: Verdict, ending: Ending, plan: Plan, ramps: Trace) -> Bool {
  shaft = motion_of(ramps, plan.engine)
  is_cut_short = not is_late(ending, plan, shaft) and ending.work_left != 0
  match verdict {
    :met => not is_late(ending, plan, shaft) and ending.work_left == 0
    :unfinished => is_cut_short and ending.time < ending.job.deadline

    // A deadline that falls on a sample takes the acceleration that led up to it.
    :missed(at) => is_cut_short
      and at.time == ending.time >= ending.job.deadline
      and any ramp in ramps {
        describes(at, ramp) and (at.time > ramp.start or at.time == 0)
      }

    :overtaken(at) => is_late(ending, plan, shaft)
      and due_angle(ending.job, plan) is some(due)
      and passes(shaft, due, at.time)
      and any ramp in ramps { describes(at, ramp) and at.time < ramp.end }
  }
}

// These are the ramp's speed and acceleration at that time, rounded down.
spec fn describes(at: Conditions, ramp: Ramp) -> Bool {
  duration = ramp.end - ramp.start
  rpm = ramp.from_rpm * (ramp.end - at.time) + ramp.to_rpm * (at.time - ramp.start)
  gain = (ramp.to_rpm - ramp.from_rpm) * 1_000_000
  ramp.start <= at.time <= ramp.end
    and at.rpm * duration <= rpm < (at.rpm + 1) * duration
    and at.acceleration * duration <= gain < (at.acceleration + 1) * duration
}

// A ramp's own arithmetic agrees with the shaft's motion.
proof fn ramp_sees_shaft(ramps: Trace, engine: Engine, ramp: Ramp, angle: Int, time: Int) {
  require ramps.has(ramp), ramp.start <= time <= ramp.end
  claim is_past(motion_of(ramps, engine), angle, time)
    == (travel_at(ramp, time) * 3 * engine.teeth > angle * 1_000_000 * ramp.duration())

  shaft = motion_of(ramps, engine)
  prove is_on_ramp(shaft, ramp, engine.teeth)
  same_side(
    shaft.angles[time],
    shaft.scale,
    travel_at(ramp, time) * 3 * engine.teeth,
    1_000_000 * ramp.duration(),
    angle,
  )
}

// If two fractions are equal, they're on the same side of any number.
proof fn same_side(a: Int, a_parts: Int, b: Int, b_parts: Int, number: Int) {
  require a_parts > 0, b_parts > 0, a * b_parts == b * a_parts
  claim (a > number * a_parts) == (b > number * b_parts)
}
