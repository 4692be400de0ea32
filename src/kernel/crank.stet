// The tooth interrupt, which tracks the shaft and releases the angle tasks.
//
// Only the count of pulses decides what's released, so no change of speed can skip or repeat a
// pass.
import /src/engine {
  Span, degrees_per_cycle, first_tooth_from, is_tooth, last_tooth_before, steps_per_place,
}
import /src/plan { Plan, Rpm }
import ./bands {
  Bands, Timing, cheapest_by_band, is_cheapest_by_band, is_cheapest_from, is_fastest_band_reached,
  period_at, reaches, slower,
}
import ./buffer { Buffer }
import ./predictor { Motion, Period, is_past, is_within_limit, never_reverses, passes, starts_at }
import ./scheduler { Job, blank_job }
import ./wheel { Mark, has_each_pass_once, is_hurried, is_pass, is_sound }

part crank_proofs

pub type Crank {
  pub readonly plan: Plan,
  marks: List<List<Mark>>,
  spans_after: List<Span>,  // This says how far the next tooth is from each place.
  bands: List<Bands>,
  cheapest: List<List<Size>>,  // This has the version for a job that hurries, by task and band.
  tooth: Size = 0,             // This is the place of the tooth that comes next.
  next_span: Span,
  cycle: Size = 0,
  pub readonly last_pulse: Int,
  pub readonly timing: Timing,  // This is the latest pulse's.
}
  claim @tooth < @marks.size, @marks.size == 2 * @plan.engine.places
  claim every tooth, marks in @marks {
    has_each_pass_once(marks, @plan, tooth) and is_sound(marks, @plan, tooth)
  }
  claim @spans_after.size == @marks.size
  claim every place, span in @spans_after {
    place + span == first_tooth_from(@plan.engine, place + 1) and span <= @plan.engine.places
  }
  claim is_tooth(@plan.engine, @tooth),
    @tooth - @next_span == last_tooth_before(@plan.engine, @tooth)
  claim @next_span <= @plan.engine.places, @timing.span <= @plan.engine.places
  claim @bands.size == @plan.tasks.size
  claim every task, each in @bands { each.is_for(@plan.tasks[task].versions, @plan.engine.places) }
  claim @cheapest.size == @plan.tasks.size
  claim every task, by_band in @cheapest {
    is_cheapest_by_band(by_band, @plan.tasks[task].versions)
  }

pub spec fn Crank.next_tooth(self) -> Int { @cycle * 2 * @plan.engine.places + @tooth }
pub spec fn Crank.last_tooth(self) -> Int { last_tooth_before(@plan.engine, @next_tooth()) }

// This has the time since the last pulse, and the span of the next.
pub spec fn Crank.is_wait_at(self, wait: Timing, now: Int) -> Bool {
  wait.period == now - @last_pulse and wait.span == @next_tooth() - @last_tooth()
}

// The shaft was past the last tooth by the end of the tick that's recorded for it. This also suits
// a shaft that has always been at rest, and never gave that pulse.
pub spec fn Crank.is_in_step_with(self, motion: Motion) -> Bool {
  is_past(motion, @last_tooth() * steps_per_place, @last_pulse + 1)
}

// The motion never turns backward, agrees with the last pulse, and gives the next one at `now`.
pub spec fn Crank.could_be_seeing(self, motion: Motion, now: Int) -> Bool {
  never_reverses(motion)
    and @is_in_step_with(motion)
    and passes(motion, @next_tooth() * steps_per_place, now)
}

// Up to its deadline, the shaft is short of the angle where this tooth's job is due, for as long as
// it has kept the limit since the tooth before.
pub spec fn is_due_before_arrival(job: Job, plan: Plan, motion: Motion, tooth: Int) -> Bool {
  job.task < plan.tasks.size
    and plan.tasks[job.task].trigger is :angular(angles)
    and job.angle is some(angle)
    and every tick in 0..min(job.deadline + 1, motion.angles.size) {
      if is_within_limit(
        motion,
        plan.engine,
        last_tooth_before(plan.engine, tooth) * steps_per_place,
        tick,
      ) {
        motion.angle_at(tick) < (angle + angles.deadline) * plan.engine.places * motion.scale
      }
    }
}

// The job has its own task's version for this timing's band, and that version's cost.
pub spec fn has_usual_version(job: Job, plan: Plan, timing: Timing) -> Bool {
  job.task < plan.tasks.size
    and is_fastest_band_reached(
      job.version,
      plan.tasks[job.task].versions,
      plan.engine.places,
      timing,
    )
    and job.cost == plan.tasks[job.task].versions[job.version].cost
}

// The job has its own task's cheapest version from this timing's band up, and that version's cost.
pub spec fn has_hurried_version(job: Job, plan: Plan, timing: Timing) -> Bool {
  task = plan.tasks.get(job.task) else return false
  task.versions.get(job.version)?.cost == job.cost and any band in 0..task.versions.size {
    is_fastest_band_reached(band, task.versions, plan.engine.places, timing)
      and is_cheapest_from(job.version, band, task.versions)
  }
}

// The job has whichever of those two a pulse should give it.
pub spec fn has_usual_or_hurried_version(job: Job, plan: Plan, timing: Timing) -> Bool {
  if is_hurried(plan, job.task, job.angle) {
    has_hurried_version(job, plan, timing)
  } else {
    has_usual_version(job, plan, timing)
  }
}

// The shaft is just reaching 0 degrees, and has held `rpm` since the tooth before.
pub fn Crank.new(plan: Plan, rpm: Rpm) -> Crank {
  claim result.plan == plan, result.next_tooth() == 0, result.last_pulse < 0
  claim result.is_wait_at(result.timing, 0)
  claim result.timing.period == period_at(rpm, plan.engine.places, result.timing.span)
  claim every band: Rpm {
    if band <= rpm { reaches(result.timing, band, plan.engine.places) }
  } by {
    bands.steady_period_reaches(band, rpm, plan.engine.places, result.timing.span)
  }

  // So what `on_pulse` claims of its deadlines covers the first pulse too.
  claim every motion: Motion {
    if starts_at(motion, rpm, plan.engine) { result.is_in_step_with(motion) }
  }

  span = plan.engine.span_at(0)
  period = period_at(rpm, plan.engine.places, span)
  Crank {
    plan,
    marks: wheel.marks_by_place(plan),
    spans_after: List.filled_by(
      2 * plan.engine.places,
      place => 1 + plan.engine.places_to_tooth(place + 1),
    ),
    bands: plan.tasks.map(task => Bands(task.versions, plan.engine.places)),
    cheapest: plan.tasks.map(task => cheapest_by_band(task.versions)),
    next_span: span,
    last_pulse: -period,
    timing: Timing { period, span },
  }
}

// Returns a buffer that's large enough for either interrupt's jobs.
pub fn Crank.job_buffer(self) -> Buffer<Job> {
  claim @fits_in(result), result.capacity() >= 1

  var most: Size = 1
  for marks in @marks { most = max(most, marks.size) }
  Buffer(most, blank_job)
}

pub spec fn Crank.fits_in(self, buffer: Buffer<Job>) -> Bool {
  every marks in @marks { marks.size <= buffer.capacity() }
}

// Replaces the contents of `released` with this tooth's jobs.
pub fn Crank.on_pulse(edit self, now: Int, edit released: Buffer<Job>) {
  proved require @fits_in(released)
  require now > @last_pulse
  claim never allocates
  claim @fits_in(released), released.capacity() == (old released).capacity()
  claim @plan == old @plan, @last_pulse == now
  claim @next_tooth() == first_tooth_from(@plan.engine, (old self).next_tooth() + 1)
  claim (old self).is_wait_at(@timing, now)
  claim every job in released.items() { has_usual_or_hurried_version(job, @plan, @timing) }

  claim every job in released.items() {
    job.released == now <= job.deadline and job.angle is not none
  }

  // Each angle that the shaft has passed since the last pulse is released once, and no other is.
  claim every task: Int {
    every angle: Int {
      released.items().count(job => job.task == task and job.angle == angle)
        == Int(angle >= 0 and is_pass(@plan, task, angle, (old self).next_tooth()))
    }
  }

  // No deadline is later than the shaft's arrival, however it moves within the limit.
  claim every job in released.items() {
    every motion: Motion {
      if (old self).could_be_seeing(motion, now) {
        is_due_before_arrival(job, @plan, motion, (old self).next_tooth())
      }
    }
  }

  period = now - @last_pulse
  timing = Timing { period, span: @next_span }
  released.clear()
  for done, mark in @marks[@tooth] {
    invariant every task: Int {
      every angle: Int {
        released.items().count(job => job.task == task and job.angle == angle)
          == if angle < 0 {
            0
          } else {
            marks_for(@marks[@tooth][..done], task, angle - @cycle * degrees_per_cycle)
          }
      }
    }

    angle = @cycle * degrees_per_cycle + mark.degree
    if angle < 0 { continue }  // The shaft was already past it at the start.
    version = @version_for(mark, timing)
    proof mark_hurries_in_every_cycle(@plan, mark, @cycle)
    job = Job {
      task: mark.task,
      version,
      cost: @plan.tasks[mark.task].versions[version].cost,
      released: now,
      deadline: now + mark.predictor.safe_time(period),
      angle,
    }

    prove every motion: Motion {
      if @could_be_seeing(motion, now) { is_due_before_arrival(job, @plan, motion, @next_tooth()) }
    } by {
      job_is_due_before_arrival(self, mark, period, job, motion)
    }

    released.push(job)
  }

  proof table_serves_every_cycle(self)
  proof span_leads_to_next_tooth(self)
  @timing = timing
  @last_pulse = now
  @next_span = @spans_after[@tooth]
  @tooth += @next_span
  if @tooth == @marks.size {
    @tooth = 0
    @cycle += 1
  }
}

// Chooses a version at a pulse.
fn Crank.version_for(self, mark: Mark, timing: Timing) -> Size {
  proved require mark.task < @plan.tasks.size, timing.span <= @plan.engine.places

  band = @band_for(mark.task, timing)
  if mark.takes_cheapest { @cheapest[mark.task][band] } else { band }
}

// Returns how long the next pulse has been coming.
pub fn Crank.wait_at(self, now: Int) -> Timing {
  claim @is_wait_at(result, now)

  proof span_leads_to_next_tooth(self)
  Timing { period: now - @last_pulse, span: @next_span }
}

// Chooses a version between pulses. An overdue pulse shows that the shaft has slowed, so a stalled
// engine doesn't still look fast.
pub fn Crank.version_at(self, task: Size, now: Int) -> Size {
  require task < @plan.tasks.size
  claim is_fastest_band_reached(
    result,
    @plan.tasks[task].versions,
    @plan.engine.places,
    slower(@timing, @wait_at(now)),
  )

  @band_for(task, slower(@timing, @wait_at(now)))
}

// Returns the position of the task's usual version for this timing.
fn Crank.band_for(self, task: Size, timing: Timing) -> Size {
  proved require task < @plan.tasks.size, timing.span <= @plan.engine.places
  spec versions = @plan.tasks[task].versions
  claim is_fastest_band_reached(result, versions, @plan.engine.places, timing)

  proof bands.version_suits_timing(@bands[task], versions, @plan.engine.places, timing)
  @bands[task].version_for(timing)
}
