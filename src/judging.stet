// Judges how each job ended, against the real shaft. The spec functions say what a right verdict
// is.
import ./engine { place_for, steps_per_place, tooth_before_release }
import ./kernel/predictor { Motion, is_past, passes }
import ./kernel/scheduler { Ending, Job }
import ./peaks { Peaks, is_highest }
import ./plan { Plan }
import ./shaft { Ramp }
import ./speed_trace {
  Trace, is_in_run_up, motion_of, ramp_leading_to, ramp_passing, ramp_sees_shaft,
  ramps_are_in_order,
}

pub type Verdict =
  | met
  | missed(Conditions)     // Its deadline came before it finished.
  | overtaken(Conditions)  // The shaft arrived before it finished, and before its deadline.
  | unfinished             // The trace ended before any of those.

// What the real shaft was doing at the time of a miss.
pub data Conditions { time: Int, rpm: Int, acceleration: Int }

pub fn judge(plan: Plan, ramps: Trace, peaks: Peaks, ending: Ending) -> Verdict {
  proved require peaks.is_for(ramps)
  claim is_right_verdict(result, ending, plan, ramps)

  if plan.tasks[ending.job.task].trigger is :angular(angles) and ending.job.angle is some(angle) {
    places = plan.engine.places
    due = (angle + angles.deadline) * places
    last_ramp = ramp_leading_to(ramps, ending.time)
    prove due_angle(ending.job, plan) == due
    proof ramp_sees_shaft(ramps, plan.engine, last_ramp, due, ending.time)
    if last_ramp.is_past(due, places, ending.time) {
      last = ramp_passing(ramps, plan.engine, due)
      ramp = ramps[last]
      arrival = ramp.passing_time(due, places) else panic("this ramp ends past the angle")
      proof ramp_sees_shaft(ramps, plan.engine, ramp, due, arrival)
      proof ramp_sees_shaft(ramps, plan.engine, ramp, due, arrival + 1)
      prove passes(motion_of(ramps, plan.engine), due, arrival)

      // The deadline was predicted from the tooth period before the release, so the jolt that beat
      // it can be as early as that period's start.
      place = place_for(angle * places)
      earlier_tooth = place - plan.engine.span_at(place)
      first = ramp_passing(ramps, plan.engine, earlier_tooth * steps_per_place)
      acceleration = peaks.highest(ramps, first, last + 1)
      at = Conditions { ..conditions(ramp, arrival), acceleration }
      prove earlier_tooth == tooth_before_release(plan.engine, angle)
      proof peak_is_of_run_up(at, ramps, motion_of(ramps, plan.engine), earlier_tooth, first, last)
      return :overtaken(at)
    }
  }

  if ending.work_left == 0 { return :met }
  if ending.time < ending.job.deadline { return :unfinished }
  :missed(conditions(ramp_leading_to(ramps, ending.time), ending.time))
}

fn conditions(ramp: Ramp, time: Int) -> Conditions {
  claim result.time == time, has_speed_of(result, ramp), has_acceleration_of(result, ramp)

  Conditions { time, rpm: ramp.rpm_at(time), acceleration: ramp.acceleration() }
}

// By the time that the job ended, the shaft had gone past the angle where it was due.
spec fn is_late(ending: Ending, plan: Plan, shaft: Motion) -> Bool {
  due_angle(ending.job, plan) is some(due) and is_past(shaft, due, ending.time)
}

// This is in steps, and is none for a timed task.
pub spec fn due_angle(job: Job, plan: Plan) -> Int? {
  :angular(angles) = (try plan.tasks.get(job.task)).trigger else return none
  ((try job.angle) + angles.deadline) * plan.engine.places
}

pub spec fn is_right_verdict(verdict: Verdict, ending: Ending, plan: Plan, ramps: Trace) -> Bool {
  shaft = motion_of(ramps, plan.engine)
  is_cut_short = not is_late(ending, plan, shaft) and ending.work_left != 0
  match verdict {
    :met => not is_late(ending, plan, shaft) and ending.work_left == 0
    :unfinished => is_cut_short and ending.time < ending.job.deadline

    // A deadline that falls on a sample takes the acceleration that led up to it.
    :missed(at) => is_cut_short
      and at.time == ending.time >= ending.job.deadline
      and any ramp in ramps {
        has_speed_of(at, ramp)
          and has_acceleration_of(at, ramp)
          and (at.time > ramp.start or at.time == 0)
      }

    // An overtaken job takes the highest acceleration in the run-up to the shaft's arrival.
    :overtaken(at) => is_late(ending, plan, shaft)
      and due_angle(ending.job, plan) is some(due)
      and passes(shaft, due, at.time)
      and any ramp in ramps { has_speed_of(at, ramp) and at.time < ramp.end }
      and ending.job.angle is some(angle)
      and has_highest_acceleration(at, ramps, shaft, tooth_before_release(plan.engine, angle))
  }
}

spec fn has_highest_acceleration(at: Conditions, ramps: Trace, shaft: Motion, tooth: Int) -> Bool {
  any ramp in ramps {
    is_in_run_up(ramp, shaft, tooth, at.time) and has_acceleration_of(at, ramp)
  }
    and every ramp in ramps {
      if is_in_run_up(ramp, shaft, tooth, at.time) { gains_less_than(ramp, at.acceleration + 1) }
    }
}

// This is the ramp's speed at that time, rounded down.
spec fn has_speed_of(at: Conditions, ramp: Ramp) -> Bool {
  duration = ramp.end - ramp.start
  rpm = ramp.from_rpm * (ramp.end - at.time) + ramp.to_rpm * (at.time - ramp.start)
  ramp.start <= at.time <= ramp.end and at.rpm * duration <= rpm < (at.rpm + 1) * duration
}

// This is the ramp's acceleration, rounded down.
spec fn has_acceleration_of(at: Conditions, ramp: Ramp) -> Bool {
  gains_less_than(ramp, at.acceleration + 1) and not gains_less_than(ramp, at.acceleration)
}

spec fn gains_less_than(ramp: Ramp, acceleration: Int) -> Bool {
  (ramp.to_rpm - ramp.from_rpm) * 1_000_000 < acceleration * (ramp.end - ramp.start)
}

// The run-up is just the ramps from `first` to `last`.
proof fn peak_is_of_run_up(
  at: Conditions,
  ramps: Trace,
  shaft: Motion,
  tooth: Int,
  first: Int,
  last: Int,
) {
  require is_highest(at.acceleration, ramps, first, last + 1)
  require every index, ramp in ramps {
    is_past(shaft, tooth * steps_per_place, ramp.end) == (index >= first)
  }

  require ramps[last].start <= at.time < ramps[last].end
  claim has_highest_acceleration(at, ramps, shaft, tooth)

  ramps_are_in_order(ramps)
}
