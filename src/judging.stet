// What it means for a verdict to be right, and the lemmas for `judge`. None of this runs.
part of simulation

// By the time that the job ended, the shaft had gone past the angle where it was due.
spec fn is_late(ending: Ending, plan: Plan, shaft: Motion) -> Bool {
  due_angle(ending.job, plan) is some(due) and is_past(shaft, due, ending.time)
}

// This is in steps, and is none for a timed task.
spec fn due_angle(job: Job, plan: Plan) -> Int? {
  :angular(angles) = (try plan.tasks.get(job.task)).trigger else return none
  ((try job.angle) + angles.deadline) * plan.engine.places
}

spec fn is_right_verdict(verdict: Verdict, ending: Ending, plan: Plan, ramps: Trace) -> Bool {
  shaft = motion_of(ramps, plan.engine)
  is_cut_short = not is_late(ending, plan, shaft) and ending.work_left != 0
  match verdict {
    :met => not is_late(ending, plan, shaft) and ending.work_left == 0
    :unfinished => is_cut_short and ending.time < ending.job.deadline

    // A deadline that falls on a sample takes the acceleration that led up to it.
    :missed(at) => is_cut_short
      and at.time == ending.time >= ending.job.deadline
      and any ramp in ramps {
        has_speed_of(at, ramp)
          and has_acceleration_of(at, ramp)
          and (at.time > ramp.start or at.time == 0)
      }

    // An overtaken job takes the highest acceleration in the run-up to the shaft's arrival.
    :overtaken(at) => is_late(ending, plan, shaft)
      and due_angle(ending.job, plan) is some(due)
      and passes(shaft, due, at.time)
      and any ramp in ramps { has_speed_of(at, ramp) and at.time < ramp.end }
      and ending.job.angle is some(angle)
      and has_highest_acceleration(at, ramps, shaft, tooth_before_release(plan.engine, angle))
  }
}

spec fn has_highest_acceleration(at: Conditions, ramps: Trace, shaft: Motion, tooth: Int) -> Bool {
  any ramp in ramps {
    is_in_run_up(ramp, shaft, tooth, at.time) and has_acceleration_of(at, ramp)
  }
    and every ramp in ramps {
      if is_in_run_up(ramp, shaft, tooth, at.time) { gains_less_than(ramp, at.acceleration + 1) }
    }
}

// This is the ramp's speed at that time, rounded down.
spec fn has_speed_of(at: Conditions, ramp: Ramp) -> Bool {
  duration = ramp.end - ramp.start
  rpm = ramp.from_rpm * (ramp.end - at.time) + ramp.to_rpm * (at.time - ramp.start)
  ramp.start <= at.time <= ramp.end and at.rpm * duration <= rpm < (at.rpm + 1) * duration
}

// This is the ramp's acceleration, rounded down.
spec fn has_acceleration_of(at: Conditions, ramp: Ramp) -> Bool {
  gains_less_than(ramp, at.acceleration + 1) and not gains_less_than(ramp, at.acceleration)
}

spec fn gains_less_than(ramp: Ramp, acceleration: Int) -> Bool {
  (ramp.to_rpm - ramp.from_rpm) * 1_000_000 < acceleration * (ramp.end - ramp.start)
}

// The run-up is just the ramps from `first` to `last`.
proof fn peak_is_of_run_up(
  at: Conditions,
  ramps: Trace,
  shaft: Motion,
  tooth: Int,
  first: Int,
  last: Int,
) {
  require is_highest(at.acceleration, ramps, first, last + 1)
  require every index, ramp in ramps {
    is_past(shaft, tooth * steps_per_place, ramp.end) == (index >= first)
  }

  require ramps[last].start <= at.time < ramps[last].end
  claim has_highest_acceleration(at, ramps, shaft, tooth)

  ramps_are_in_order(ramps)
}
