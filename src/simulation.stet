// Drives the kernel with the sensor's pulses, and announces each job's release and verdict.
import ./engine {
  Engine, first_tooth_from, last_tooth_before, releasing_tooth, steps_per_place,
  tooth_before_release,
}
import ./judging { Conditions, Verdict, due_angle, is_right_verdict, judge }
import ./kernel/bands { Timing, is_cheapest_from, period_at, reaches }
import ./kernel/crank { Crank, has_usual_or_hurried_version, next_tooth_is_real }
import ./kernel/predictor { Motion, is_past, is_within_limit, passes, speed }
import ./kernel/scheduler { Ending, Job, Scheduler }
import ./kernel/timer { Timer, is_timed_job }
import ./kernel/wheel
import ./peaks { Peaks }
import ./plan { Plan, Rpm, is_angle_of }
import ./sensor { Sensor }
import ./shaft { Ramp }
import ./speed_trace {
  Trace, end_of, is_on_ramp, keeps_limit, keeps_limit_since, motion_of, ramp_of, shaft_is_a_motion,
  shaft_keeps_limit, turns_at_trace_speed,
}

part history, hurrying, least_speed, version_rule

pub type Event = released(Job) | ended(Ending, Verdict)

// The events that have been observed. Only claims read it, and it's never built.
pub type History = ProofOnly<List<Event>>

// Events are observed in order of time. Within a tick, jobs end first, then the tooth interrupt
// runs, and then the timer's.
pub fn run<E>(plan: Plan, ramps: Trace, observe: fn(Event) fails E) -> ignorable History {
  // Each pass of a task's angle is released once, if the shaft gets as far as its tooth.
  claim if succeeds {
    every task: Int {
      every angle: Int {
        releases_for(result, task, angle) == Int(
          is_angle_of(plan, task, angle)
            and angle >= 0
            and is_past(
              motion_of(ramps, plan.engine),
              releasing_tooth(plan.engine, angle) * steps_per_place,
              end_of(ramps),
            )
        )
      }
    }
  }

  // Each job ends once, with the version that it was released with.
  claim if succeeds {
    every job: Job { endings_of(result, job) == releases_of(result, job) }
  }

  // Each verdict is right, and within the limit no deadline is later than the shaft's arrival. No
  // overtaken job is blamed on an acceleration below the limit. A gap is never mistaken for
  // slowing down, and no job hurries into a slower band or a dearer version.
  claim if succeeds {
    every event in result { is_right_event(event, plan, ramps) }
  }

  var crank = Crank(plan, ramps[0].from_rpm)
  var timer = Timer(plan), scheduler = Scheduler()
  var sensor = Sensor(), released = crank.job_buffer(), history: History = proof_only([])
  peaks = Peaks(ramps)
  end = ramps[ramps.size - 1].end
  var pulse = sensor.next_pulse(plan, ramps) else end
  proof shaft_is_a_motion(ramps, plan.engine)
  loop {
    invariant crank.plan == plan
      and timer.is_for(plan)
      and is_next_pulse(pulse, sensor, crank, ramps)
    invariant crank.fits_in(released) and released.capacity() >= 1  // No interrupt has to grow it.
    invariant shows_least_speed(crank.timing, ramps, plan.engine)
    invariant is_pulse_before(crank.last_pulse, crank.next_tooth(), ramps, plan.engine)
    invariant has_released(history, plan, crank.next_tooth())
    invariant accounts_for(history, scheduler, plan, ramps)  // No job has been lost.

    now = min(pulse, timer.next_alarm() else end)
    end_jobs(edit scheduler, now, plan, ramps, peaks, observe, edit history)
    if now == end { break }

    proof predictor.later_is_further(motion_of(ramps, plan.engine), now, pulse)
    proof wait_shows_least_speed(crank, ramps, now)
    scheduler.make_room(released.capacity())
    if now == pulse {
      spec tooth = crank.next_tooth()
      proof next_tooth_is_real(crank)
      proof engine.next_tooth_looks_back(plan.engine, tooth)
      prove crank.could_be_seeing(motion_of(ramps, plan.engine), now)
      crank.on_pulse(now, edit released)
      prove every job in released.items() { is_right_job(job, plan, ramps) } by {
        pulse_releases_right_job(job, plan, ramps, tooth)
      }

      prove every job in released.items() { version_follows_trace(job, plan, ramps) } by {
        pulse_gives_right_version(job, plan, ramps, tooth, crank.timing)
      }

      pulse = sensor.next_pulse(plan, ramps) else end
    } else {
      released.clear()
      released.push(timer.on_alarm(crank))
    }

    add_jobs(edit scheduler, released.items(), plan, ramps, observe, edit history)
  }

  proof last_tooth_is_last_passed(crank, ramps)
  unfinished = scheduler.unfinished()
  spec before = history
  for done, ending in unfinished {
    // The jobs that were cut short are judged rightly too.
    invariant every event in history { is_right_event(event, plan, ramps) }
    invariant every job: Job {
      releases_of(history, job) == releases_of(before, job)
        and endings_of(history, job)
          == endings_of(before, job) + unfinished[..done].count(each => each.job == job)
    }

    prove scheduler.copies_of(ending.job) > 0
    announce_ending(ending, plan, ramps, peaks, observe, edit history)
  }

  history
}

// These helpers are inline because calling them adds 5% to the instructions of a run.
inline fn end_jobs<E>(
  edit scheduler: Scheduler,
  until: Int,
  plan: Plan,
  ramps: Trace,
  peaks: Peaks,
  observe: fn(Event) fails E,
  edit history: History,
) {
  proved require peaks.is_for(ramps)
  proved require accounts_for(history, scheduler, plan, ramps)
  claim if succeeds {
    accounts_for(history, scheduler, plan, ramps) and has_same_releases(history, old history)
  }

  while scheduler.run(until) is some(ending) {
    invariant accounts_for(history, scheduler, plan, ramps)
      and has_same_releases(history, old history)

    announce_ending(ending, plan, ramps, peaks, observe, edit history)
  }
}

inline fn add_jobs<E>(
  edit scheduler: Scheduler,
  jobs: [Job],
  plan: Plan,
  ramps: Trace,
  observe: fn(Event) fails E,
  edit history: History,
) {
  proved require accounts_for(history, scheduler, plan, ramps)
  proved require scheduler.room() >= jobs.size
  proved require every job in jobs { is_right_job(job, plan, ramps) }
  proved require every job in jobs { version_follows_trace(job, plan, ramps) }
  claim if succeeds { accounts_for(history, scheduler, plan, ramps) }
  claim if succeeds { adds_releases(history, old history, jobs) }

  for done, job in jobs {
    invariant adds_releases(history, old history, jobs[..done])

    scheduler.add(job)
    announce(:released(job), observe, edit history)
  }
}

inline fn announce_ending<E>(
  ending: Ending,
  plan: Plan,
  ramps: Trace,
  peaks: Peaks,
  observe: fn(Event) fails E,
  edit history: History,
) {
  proved require peaks.is_for(ramps)
  proved require is_right_job(ending.job, plan, ramps), 0 <= ending.time <= ending.job.deadline
  claim if succeeds {
    history.last() is some(event)
      and history == old history + [event]
      and is_right_event(event, plan, ramps)
      and event is :ended(told, _)
      and told == ending
  }

  verdict = judge(plan, ramps, peaks, ending)
  proof if verdict is :overtaken(at) { overtaking_takes_a_jolt(at, ending, plan, ramps) }
  announce(:ended(ending, verdict), observe, edit history)
}

// Every event has to go through here, or the claims won't see it.
inline fn announce<E>(event: Event, observe: fn(Event) fails E, edit history: History) {
  observe(event)
  history = proof_only(history + [event])
}
